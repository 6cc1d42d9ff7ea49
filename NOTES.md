# Notes
These rules add to SPEC.md and README.md, and use the terms that README.md explains.

## What must always hold
1. The batches in a line add up exactly to its volume, and no liter of a batch is lost or made up.
2. One batch never overtakes another.
3. Wherever two products meet in a section there's a mixed zone, and mixed fuel never loses a product.
   Clean fuel never enters a section right behind a zone that's smaller than that section's `mix_liters`.
4. A terminal draws only what is passing it.
5. No reading or forecast puts clean fuel, a zone or margin into a tank that may not take it. A forecast
   treats every clean liter within a terminal's margin as margin.
6. A void never takes liters out of a tank that may no longer take them, whichever build saved the reading.
7. A reading counts once or not at all, even if it's sent twice or two are sent together.
8. A terminal's margin setting never changes which readings are accepted.
9. A tank's level equals its adjustments plus what the readings that stand have metered into it.
10. A plan is never refused as `not_allowed` for a delivery that has no liters left.
11. A forecast accounts for every liter that's still to be pumped, and leaves out no warning.
12. When the latest reading pumped a run that has liters left, the forecast has that run go on from the
    time of that reading, with no wait.
13. Unplanned fuel never takes a tank's kept room while a tank that may take that fuel has spare room.
14. A batch's warnings come from the same forecast as the arrivals beside them. They account for every
    liter of it that the schedules say will fall short or go nowhere, and for no other.
15. A shipper sees only their own batches, and an operator only their own terminal. A shipper isn't
    told another batch's shipper or product, or what their zone is mixed with. An operator isn't told
    who ships a batch.

## Other rules

### Lines and zones
- Volumes are whole liters, with no correction for temperature or pressure.
- A line has one source, flows one way, and keeps the sections that it opened with.
- A new zone forms wherever different products meet, as when a terminal has drawn what lay between
  them. It has every product of the fuel just ahead of it. Clean batches of one product don't mix.
- A zone grows out of the fuel behind it, even if it follows clean fuel of its own product. It grows only
  as it enters a section, however small it was saved, and one that's larger than `mix_liters` keeps its size.
- Mixed liters of one product with no clean fuel between them are one zone, whatever their batches and
  mixtures. Up to `mix_liters`, each takes on the products of the liter ahead of it as it enters.

### Readings
- A reading has to be later than the last, and at most a minute ahead of the server's clock.
- A reading pumps one batch, so a change of batch at the source needs a reading. A batch can't be pumped
  again once another has entered behind it.
- A reading that overfills a tank is accepted, with a warning, since the fuel has already moved.
- Any terminal may draw any batch that passes, into a tank that may take it, whatever the plan says.
  Several may draw in one reading.
- If a batch's zone has several mixtures, a delivery takes the first to pass that its tank may take.
  A reading's deliveries are made in the order that it lists them. That can decide which tank gets
  which mixture, but not whether the reading is accepted.
- The list of readings keeps those that were voided. A page of it ends early once it has 10,000
  deliveries, and its `next` leads to the rest.
- The first builds didn't save what a tank was for. So a change of product stops the void of one of their
  readings only if the tank may no longer take the fuel.

### Tanks
- Tanks are the terminal's, and shippers' fuel shares them.
- An adjustment can't take a tank below empty, or add fuel beyond its capacity. The capacity may be set
  below what the tank holds.

### Forecasts
- A forecast finishes the batch at the source first, wherever the plan lists it.
- A terminal takes the whole stream while it draws, from the head of the batch, and the line beyond it
  stands still. Terminals on the way take only what's planned.
- A forecast assumes that nothing is loaded out of a tank, and that pumping carries on past a warning.
- A tank keeps no room for liters that are recorded already or will be left unmet. Nor does it keep any
  for unplanned fuel that no other tank may take. So clean diesel can fill the one tank that may take the
  zone behind it. Planning the zone's delivery avoids that.
- Recorded fuel counts against its own tank's planned deliveries first, and then against the terminal's
  others in the plan's order, unless it's a zone that the planned tank may not take. Within that order it
  covers as many planned liters as it can. A batch's clean fuel, zone and margin are counted separately.

### Margins
- A terminal's `before_liters` and `after_liters` start at 0.
- A zone has margin even if readings took it past, or the plan stops short of it, whenever the setting was
  made. One that had wholly passed when the line opened, or before the service had margins, gets none.
- Margin stays part of its own batch. It's never shown as mixed, and no delivery may be both.
- Planned margin takes only its batch's margin, the first to pass whose guarded mixture its tank may take.
  Other planned deliveries take no margin.
- Recorded margin counts whatever it guarded, even against a planned tank that may not take that mixture.
  So at the end of the line, unplanned margin at a batch's head can use up a delivery that was planned for
  the margin at its tail, which is then placed as unplanned. Planning both avoids that.
- Unplanned margin at a terminal on the way is shown as margin there, and goes onward as ordinary clean
  fuel. At the end of the line, a schedule's `no_tank` for it names its own batch and the guarded
  mixture's products, with the batch's own first.
- Beside a zone of several mixtures, margin guards that of the zone's nearest liter.
- An operator's arrivals split margin where the zone that it guards changes, but a switch marks only a
  change of destination.

### What a shipper sees
- A shipper may know whatever follows from the facts about their own fuel: where it's mixed or margin,
  when it arrives, whether it will be drawn, and which of its planned deliveries will fall short. So they
  can tell that some other product is ahead of theirs or behind it, that no tank or not the planned one
  may take part of their zone or margin, or that a terminal's draw is holding them up.
- A shipper's view isn't split or ordered by mixture or by what margin guards. Only an `unmet_delivery`
  tells tanks apart, by the planned tank's id. At each terminal, `delivered` lists zone, then margin, then
  clean.
- A batch gets its warnings even if it hasn't been pumped, or has left the line. They're listed by
  terminal, from the source outward, and at one terminal in the schedule's order.

### Accounts and limits
- The first admin signs in with `ADMIN_TOKEN`, which only changing that setting revokes.
- An account's requests for a schedule or a batch's view are answered two at a time on each server.
  One that has waited 20 s gets 429, with the code `busy`.
- The limits are 32 products; for a line, 30 terminals and 250 batches in it at once; 50 tanks for a
  terminal and 20 mixtures for a tank; 250 runs in a plan; 1,000 deliveries in a plan or a reading;
  and 10 billion liters in any one volume. A run lasts at most a year, and starts within ten.
