# Reviews
Bugs 1 to 5 below have since been fixed.

## 2027-01-08, of fde73f3
Three bugs, all in what the service works out. None lost data or showed it to the wrong caller.

### What was tried
All of it was on the running server, with Postgres.
- 500 random lines, plans and margins against a new liter-by-liter model: zones, times, routes and batches'
  warnings, and then the same forecasts recorded as readings and voided. They agreed, but that model
  grows zones as the program does, so it couldn't show bug 1.
- Strangers and the roles below admin, on a sample of routes and another terminal's tank. Readings and voids
  sent 20 at once, eight lines written at once, and retries across a `kill -9`. Each counted once.
- Odd times (year 0, nanoseconds, offsets), names, numbers, paging and JSON. None gave a 5xx.
- Lines of 30 terminals and 250 batches, with 250 runs and 1,000 deliveries: 0.5 s at most. On a line of 100
  batches, a reading slowed from 30 ms to 110 ms over 5,500 readings, much as README.md warns.

### Bugs, worst first
Times are on 2027-01-04, in UTC. Each line opens at 06:00, and each plan starts then, at 500,000 an hour.

**1. A zone doesn't grow when it follows fuel of its own batch's product, so a clean tank opens early.**
- Input: README.md's Coast line, full of diesel (batch 1), with zones of 10,000 to Midway and 20,000 to Harbor.
  Midway has J, for jet and the mixture of diesel and jet. Harbor has D1 for diesel, and Slop for that mixture,
  with room for 15,000. Plan 500,000 of jet (batch 2) and then 4,000,000 of diesel (batch 3). J takes all of
  batch 2: 10,000 mixed and 490,000 clean. Get Harbor's schedule.
- Right: batch 3's zone of diesel and jet is 20,000 at Harbor, D1 reopens at 13:02:24, and Slop gets
  `tank_full`. NOTES.md says that a zone grows to the section's size as it enters, out of the batch behind it.
  "Batches of one product don't mix" doesn't cover this, since the zone exists already and has jet in it.
- Seen: the zone stays at 10,000, D1 reopens at 13:01:12, and there's no warning. So 10,000 liters of zone are
  sent to a clean tank. If J takes 9,999 mixed, the zone does grow to 20,000. After readings that do the same,
  `GET /lines/1/fill` also shows a zone of 10,000 in Harbor's section.

**2. A zone that was wholly delivered gets `unmet_delivery`, depending on what its products are called.**
- Input: a line full of `gas` (batch 1), with sections of 1,000,000 and 2,000,000, and zones of 20,000 and
  10,000. Midway has G, for diesel and the mixture of diesel and gas. Harbor has a tank for gas, one for jet,
  Wide for the mixture of all three, and Narrow for diesel and jet.
  - Plan 500,000 of diesel (batch 2), all to G (20,000 mixed and 480,000 clean), and then 4,000,000 of jet
    (batch 3), with 10,000 mixed to Wide and 10,000 mixed to Narrow. Harbor has no warning.
  - At 07:00, record 500,000 of batch 2 pumped, and as much gas delivered at Harbor.
  - At 13:03, record 3,020,000 of batch 3 pumped: G's two deliveries, 2,500,000 of gas, and all 20,000 of
    batch 3's zone into Wide.
- Right: no warning. Wide got its own 10,000 of all three products, and the 10,000 of diesel and jet that was
  planned for Narrow. NOTES.md says that fuel which went to another tank still counts against the plan, unless
  the planned tank may not take it.
- Seen: Harbor's schedule and the shipper's `GET /batches/3` both say that Narrow is 10,000 short. With `gas`
  named `avgas` and nothing else changed, there's no warning. If the zone goes to a third tank, the order of
  the plan's two deliveries decides it too.

**3. A tank that's overfull already is said to fill when the plan starts, which may be weeks away.**
- Input: README.md's example through its 07:00 reading, but with D1's capacity 400,000, so that it's 100,000
  over. Put the plan `{"starts_at": "2027-01-20T06:00:00Z", "runs": []}`, and get Harbor's schedule.
- Right: D1's `tank_full` has an `at` no later than 07:00 on the 4th, as it had before the plan changed. It's
  the time that the tank is full, and no plan can put that off once the fuel is in it.
- Seen: `"at": "2027-01-20T06:00:00.000Z"`, so the operator seems to have 16 days. The same happens if a
  reading says that the line stands still, and the example's own plan is moved to the 20th.

### For the owner to decide
Each was seen, and looks deliberate.
- **A run can be dropped with no warning.** Record one liter of another batch partway through the example's
  batch 2, and the other 3,500,000 of its run leave the forecast. Unless a delivery was planned for them, its
  shipper has `"warnings": []`. A plan that has that run is still accepted. So is a run of 1,000,000 for the
  opening batch, which pumps nothing, since the opening 3,000,000 count as pumped.
- **A reading may call any amount of clean fuel margin.** With no margin set and no zone near, 500,000 of
  diesel was accepted into a tank for `gas` whose only mixture was `["diesel", "diesel"]`.
- **Margin that went elsewhere hides a shortfall.** At the end of the line, recording unplanned margin just as
  forecast shrank the `unmet_delivery` of planned margin, in 10 of the 500 random cases. The last ticket
  settled that rule, and shippers now see its effect.
- **A shipper's `no_tank` isn't the schedule's,** though the ticket asks for that: it has `["jet"]` where a
  controller gets `["jet", "diesel"]`. This is NOTES.md's open question.
- **`DELETE /accounts/1/token` answers 204,** and `ADMIN_TOKEN` goes on working.

## 2027-01-08, a second review, of 79eda99
Two more bugs, both when a tank is emptied and put to another use. The code hasn't changed, so the three
above still stand.

### What was tried
All of it was on the running server, with Postgres, in places that the first review doesn't list.
- 250 random lines with plans and margins, each run partway by its forecast, and then again in seven ways
  that should change nothing: products renamed, volumes times 100 million, planned deliveries split, readings
  split, a reading's deliveries shuffled, readings voided and recorded again, and the plan saved again. Fills
  and schedules always agreed. These readings followed the forecast, so they didn't show bug 2 above.
- Two servers on one database, with readings and voids on four lines while trucks loaded from 40 tanks. For
  half of that minute, the database's connections were cut every 2 s. Every tank's level came out exact. The
  slowest reading took 10 s.
- An upgrade from the first finished build (e0e005c), which kept fills and schedules as they were, and the
  build before margins (173eb9f) running beside this one.
- An `Idempotency-Key` used again for another tank, body or caller, and after its token was revoked.
  Misspelled fields, products named `null`, `87` and `-`, a plan that ends in 2287, and callers who hang up.
- A line with 4,000 finished batches (14 ms to add and pump one), a batch with 120,000 deliveries (0.5 s a
  reading), and zones of 28 mixtures each (0.2 s for all the schedules).
- Changing tanks and plans partway through a batch, which is where the bugs are.

### Bugs, worst first
Both begin with README.md's Coast example, through its 07:00 reading. Times are on 2027-01-04, in UTC.

**4. A plan can't be saved again once a tank that has had its whole delivery changes product.**
- Input: add J3 at Midway, for jet, with a capacity of 400,000. Plan 300,000 of batch 2 to J1 and then
  200,000 to J3, in place of the example's delivery.
  - At 08:42, record 850,000 of batch 2 pumped: 510,000 of batch 1 to D1, and of batch 2, 300,000 to J1 and
    40,000 to J3.
  - Adjust J1 by -300,000, and change its product to diesel. Midway's schedule rightly sends J3 its other
    160,000, with no warning.
  - `GET /lines/1/plan`, and `PUT` it back, either unchanged or with a `not_before` on the run.
- Right: 204. J1 took that fuel while it was allowed to, and the plan sends it no more. README.md has a plan
  keep its totals as it's carried out, and says to plan a stop by setting `not_before`.
- Seen: 409 `not_allowed`, for J1. The obvious way out, dropping J1's finished delivery, is accepted and
  silently cancels J3's, since J1's 300,000 then count against it. J3's 160,000 go onward, and neither Midway
  nor the shipper is warned. The schedule is right again if the plan says, untruly, 500,000 to J3.

**5. A void takes other fuel out of a slop tank that's now for another mixture.**
- Input: add the products `gas` and `premium`.
  - At 13:03, record 3,020,000 of batch 2 pumped: 500,000 of it to J1, 2,500,000 of batch 1 to D1, and the
    20,000 of its zone to Slop.
  - Adjust Slop by -20,000, change its `mixtures` to `[["gas", "premium"]]`, and adjust it by 30,000.
  - Void the reading.
- Right: 409 `not_enough`, with Slop still at 30,000. NOTES.md refuses a void if a tank "is now for another
  product", and Slop is now for neither diesel nor jet, and holds none. That's the answer if the same change
  also gives Slop `"product": "gas"`.
- Seen: 204, and Slop's gas and premium fall to 10,000, so it seems to have 20,000 more room than it has. The
  same reading is then refused as `not_allowed` if it's recorded again.

### For the owner to decide
Each was seen, and looks deliberate.
- **A delivery that's planned partway through a batch can be ignored, with no warning.** Harbor had put 230,000
  of batch 2 into J2, unplanned. A new delivery of 200,000 to another jet tank then counted as made, so that
  tank never opened, though 250,000 were still to come.
- **A tank that holds fuel can have its mixtures changed.** With 20,000 of diesel and jet in it, Slop was changed
  to gas and premium, and the forecast sent that zone in on top. A change of product needs an empty tank.
- **A short batch can lose its `before_liters`.** Take diesel, 20,000 of jet and then gas, with zones of 10,000
  and margins of 5,000 before and 10,000 after. All the clean jet guards the first zone, so a tank that may
  not take gas stays open until the very moment that the gas zone is due.
- **A zone that has just passed when a line opens gets no margin.** With its tail right at Midway and
  `after_liters` of 10,000, the clean jet tank opens at once.
- **Of two controllers who edit the plan together, the later wipes out the other's change,** and both get 204.
- **A mistaken reading that overfills a tank is hard to void once a truck has loaded.** The void is refused as
  `not_enough`, and putting the truck's liters back is refused as `no_room`.
- **Older builds leave two gaps.** The build before margins still starts on this database, and one reading
  through it erased the 9,000 liters of margin that were due behind a zone, so the clean tank opened 65 s early.
  And a reading that the first build recorded can be voided after its tank has changed product, which took
  500,000 out of the new product.
