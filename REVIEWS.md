# Reviews

## 2027-01-08, of fde73f3
Three bugs, all in what the service works out. None lost data or showed it to the wrong caller.

### What was tried
All of it was on the running server, with Postgres.
- 500 random lines, plans and margins against a new liter-by-liter model: zones, times, routes and batches'
  warnings, and then the same forecasts recorded as readings and voided. They agreed, but that model
  grows zones as the program does, so it couldn't show bug 1.
- Strangers and the roles below admin, on a sample of routes and another terminal's tank. Readings and voids
  sent 20 at once, eight lines written at once, and retries across a `kill -9`. Each counted once.
- Odd times (year 0, nanoseconds, offsets), names, numbers, paging and JSON. None gave a 5xx.
- Lines of 30 terminals and 250 batches, with 250 runs and 1,000 deliveries: 0.5 s at most. On a line of 100
  batches, a reading slowed from 30 ms to 110 ms over 5,500 readings, much as README.md warns.

### Bugs, worst first
Times are on 2027-01-04, in UTC. Each line opens at 06:00, and each plan starts then, at 500,000 an hour.

**1. A zone doesn't grow when it follows fuel of its own batch's product, so a clean tank opens early.**
- Input: README.md's Coast line, full of diesel (batch 1), with zones of 10,000 to Midway and 20,000 to Harbor.
  Midway has J, for jet and the mixture of diesel and jet. Harbor has D1 for diesel, and Slop for that mixture,
  with room for 15,000. Plan 500,000 of jet (batch 2) and then 4,000,000 of diesel (batch 3). J takes all of
  batch 2: 10,000 mixed and 490,000 clean. Get Harbor's schedule.
- Right: batch 3's zone of diesel and jet is 20,000 at Harbor, D1 reopens at 13:02:24, and Slop gets
  `tank_full`. NOTES.md says that a zone grows to the section's size as it enters, out of the batch behind it.
  "Batches of one product don't mix" doesn't cover this, since the zone exists already and has jet in it.
- Seen: the zone stays at 10,000, D1 reopens at 13:01:12, and there's no warning. So 10,000 liters of zone are
  sent to a clean tank. If J takes 9,999 mixed, the zone does grow to 20,000. After readings that do the same,
  `GET /lines/1/fill` also shows a zone of 10,000 in Harbor's section.

**2. A zone that was wholly delivered gets `unmet_delivery`, depending on what its products are called.**
- Input: a line full of `gas` (batch 1), with sections of 1,000,000 and 2,000,000, and zones of 20,000 and
  10,000. Midway has G, for diesel and the mixture of diesel and gas. Harbor has a tank for gas, one for jet,
  Wide for the mixture of all three, and Narrow for diesel and jet.
  - Plan 500,000 of diesel (batch 2), all to G (20,000 mixed and 480,000 clean), and then 4,000,000 of jet
    (batch 3), with 10,000 mixed to Wide and 10,000 mixed to Narrow. Harbor has no warning.
  - At 07:00, record 500,000 of batch 2 pumped, and as much gas delivered at Harbor.
  - At 13:03, record 3,020,000 of batch 3 pumped: G's two deliveries, 2,500,000 of gas, and all 20,000 of
    batch 3's zone into Wide.
- Right: no warning. Wide got its own 10,000 of all three products, and the 10,000 of diesel and jet that was
  planned for Narrow. NOTES.md says that fuel which went to another tank still counts against the plan, unless
  the planned tank may not take it.
- Seen: Harbor's schedule and the shipper's `GET /batches/3` both say that Narrow is 10,000 short. With `gas`
  named `avgas` and nothing else changed, there's no warning. If the zone goes to a third tank, the order of
  the plan's two deliveries decides it too.

**3. A tank that's overfull already is said to fill when the plan starts, which may be weeks away.**
- Input: README.md's example through its 07:00 reading, but with D1's capacity 400,000, so that it's 100,000
  over. Put the plan `{"starts_at": "2027-01-20T06:00:00Z", "runs": []}`, and get Harbor's schedule.
- Right: D1's `tank_full` has an `at` no later than 07:00 on the 4th, as it had before the plan changed. It's
  the time that the tank is full, and no plan can put that off once the fuel is in it.
- Seen: `"at": "2027-01-20T06:00:00.000Z"`, so the operator seems to have 16 days. The same happens if a
  reading says that the line stands still, and the example's own plan is moved to the 20th.

### For the owner to decide
Each was seen, and looks deliberate.
- **A run can be dropped with no warning.** Record one liter of another batch partway through the example's
  batch 2, and the other 3,500,000 of its run leave the forecast. Unless a delivery was planned for them, its
  shipper has `"warnings": []`. A plan that has that run is still accepted. So is a run of 1,000,000 for the
  opening batch, which pumps nothing, since the opening 3,000,000 count as pumped.
- **A reading may call any amount of clean fuel margin.** With no margin set and no zone near, 500,000 of
  diesel was accepted into a tank for `gas` whose only mixture was `["diesel", "diesel"]`.
- **Margin that went elsewhere hides a shortfall.** At the end of the line, recording unplanned margin just as
  forecast shrank the `unmet_delivery` of planned margin, in 10 of the 500 random cases. The last ticket
  settled that rule, and shippers now see its effect.
- **A shipper's `no_tank` isn't the schedule's,** though the ticket asks for that: it has `["jet"]` where a
  controller gets `["jet", "diesel"]`. This is NOTES.md's open question.
- **`DELETE /accounts/1/token` answers 204,** and `ADMIN_TOKEN` goes on working.
