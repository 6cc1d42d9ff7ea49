# Notes

## Open questions
- **Should a tank also keep room for unplanned fuel that only it may take?** It doesn't. Clean diesel
  can fill the one tank that may take the zone behind it, which then gets `tank_full` while another
  diesel tank stands empty. Planning the zone's delivery avoids that.

## What must always hold
1. The batches in a line add up exactly to its volume, and no liter of a batch is lost or made up.
2. One batch never overtakes another.
3. A terminal draws only what is passing it.
4. A mixed zone goes only to a tank that's allowed to take that mixture, and a pure product only to
   a tank of that product. That holds for what's recorded and for what's projected.
5. A reading counts once or not at all, even if it's sent twice or two are sent together.
6. A shipper sees only their own batches, and an operator only their own terminal. A shipper isn't
   told another batch's shipper or product, or what their zone is mixed with. An operator isn't told
   who ships a batch.
7. Wherever two products meet in a section there's a mixed zone, and mixed fuel never loses a product.
8. A tank's level equals its adjustments plus what the readings that stand have metered into it.
9. A forecast accounts for every liter that's still to be pumped, and leaves out no warning.
10. When the latest reading pumped a run that has liters left, the forecast has that run go on from the
    time of that reading, with no wait.
11. Unplanned fuel never takes a tank's kept room while a tank that may take that fuel has spare room.

## Other rules
- Volumes are whole liters, with no correction for temperature or pressure.
- A line has one source, flows one way, and keeps the sections that it opened with.
- Each section has a set size of zone. A zone grows to that size as it enters the section, out of the
  batch behind it.
- A new zone forms wherever different products meet, as when a terminal has drawn what lay between
  them. It has every product of the fuel just ahead of it. Batches of one product don't mix.
- A reading has to be later than the last, and at most a minute ahead of the server's clock. It pumps
  one batch, so a change of batch at the source needs a reading.
- A reading whose liters in and out differ is refused, so the controller settles the difference first.
- A reading that overfills a tank is accepted, with a warning, since the fuel has already moved.
- A batch can't be pumped again once another has entered behind it.
- Any terminal may draw any batch that passes, into a tank that may take it, whatever the plan says.
  Several may draw in one reading. Tanks are the terminal's, and shippers' fuel shares them.
- If a batch's zone has several mixtures, a delivery takes the first to pass that its tank may take.
  A reading's deliveries are made in the order that it lists them. That can decide which tank gets
  which mixture, but not whether the reading is accepted.
- A voided reading stays on the list. It can't be voided if a tank now holds less than it delivered,
  or is now for another product.
- A page of readings ends early once it has 10,000 deliveries, and its `next` leads to the rest.
- An adjustment can't take a tank below empty or above full. Only an empty tank can change product.
- A forecast finishes the batch at the source first, and drops the rest of any that was cut short.
- If the latest reading that isn't voided pumped a batch that has a run, the plan is under way, whenever
  it was saved and even if that run is finished. The forecast then waits neither for `starts_at` nor for
  that run's `not_before`, but each later run waits for its own. Otherwise all the waits apply.
- In a forecast, a terminal takes the whole stream while it draws, from the head of the batch, and
  the line beyond it stands still. Terminals on the way take only what's planned.
- At any point in a forecast, a tank's *kept room* is the liters that the forecast will still send it as
  planned deliveries, clean or mixed. Liters that are recorded already, or left unmet, keep no room.
  Its *spare room* is whatever room it then has beyond that.
- Fuel that reaches the end unplanned goes to the tanks that may take it, in the order they were added:
  into their spare room, then into the room that they still have, and once all are full, into the first.
- Fuel that went to another of the terminal's tanks than planned still counts against the plan,
  unless it's a mixture that the planned tank may not take.
- A forecast assumes that nothing is loaded out of a tank, and that pumping carries on past a warning.
- An account's requests for a schedule or a batch's view are answered two at a time on each server.
  One that has waited 20 s gets 429, with the code `busy`.
- A shipper may know whatever follows from the facts about their own fuel: where it's mixed, when it
  arrives and whether it will be drawn. So they can tell that some other product is ahead of theirs,
  that no tank may take part of their zone, or that a terminal's draw is holding them up.
- A shipper's view isn't split or ordered by mixture or by tank.
- All history is kept, with no quota on adjustments. README.md gives the cost.
- The first admin signs in with `ADMIN_TOKEN`, which only changing that setting revokes.
- The limits are 32 products; for a line, 30 terminals and 250 batches in it at once; 50 tanks for a
  terminal and 20 mixtures for a tank; 250 runs in a plan; 1,000 deliveries in a plan or a reading;
  and 10 billion liters in any one volume. A run lasts at most a year, and starts within ten.
