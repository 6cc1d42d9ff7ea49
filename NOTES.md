# Notes

## Open questions
- **May a reading from the first builds be voided once its tank has changed product?** The second review
  lists that among the choices that are to stay as they are, but rule 19 forbids it where the reading gave
  the tank clean fuel. The rule wins, so that void gets `not_enough`. Otherwise such a reading is still
  voided after a change of product, since it doesn't say what the tank was for.

## What must always hold
1. The batches in a line add up exactly to its volume, and no liter of a batch is lost or made up.
2. One batch never overtakes another.
3. A terminal draws only what is passing it.
4. A mixed zone goes only to a tank that's allowed to take that mixture, and a pure product only to
   a tank of that product. The one exception is margin, whose tank has to list its product in a
   mixture. That holds for what's recorded and for what's projected.
5. A reading counts once or not at all, even if it's sent twice or two are sent together.
6. A shipper sees only their own batches, and an operator only their own terminal. A shipper isn't
   told another batch's shipper or product, or what their zone is mixed with. An operator isn't told
   who ships a batch.
7. Wherever two products meet in a section there's a mixed zone, and mixed fuel never loses a product.
8. A tank's level equals its adjustments plus what the readings that stand have metered into it.
9. A forecast accounts for every liter that's still to be pumped, and leaves out no warning.
10. When the latest reading pumped a run that has liters left, the forecast has that run go on from the
    time of that reading, with no wait.
11. Unplanned fuel never takes a tank's kept room while a tank that may take that fuel has spare room.
12. A forecast never sends a liter that's within a terminal's margin into a tank there that may not take
    the mixture it guards.
13. With no margin set, planned or recorded, margins change no time, route or warning.
14. A terminal's margin setting never changes which readings are accepted.
15. A batch's warnings account for every liter of it that the schedules say will fall short or go
    nowhere, and for no other.
16. A batch's warnings come from the same forecast as the arrivals that are shown beside them.
17. Clean fuel never enters a section right behind a zone that's smaller than that section's size of zone.
18. A plan is never refused as `not_allowed` for a delivery that has no liters left.
19. A void never takes liters out of a tank that may no longer take them.

## Other rules
- Volumes are whole liters, with no correction for temperature or pressure.
- A line has one source, flows one way, and keeps the sections that it opened with.
- Each section has a set size of zone. A zone grows to that size as it enters the section, out of the
  fuel behind it, even behind clean fuel of its own product. A larger zone keeps its size.
- Mixed liters of one product with no clean fuel between them are one zone, whatever their batches and
  mixtures. Up to the section's size, each takes on the products of the liter ahead of it as it enters.
- A zone that an older build saved too small stays as it is until it enters the next section.
- A new zone forms wherever different products meet, as when a terminal has drawn what lay between
  them. It has every product of the fuel just ahead of it. Clean batches of one product don't mix.
- A reading has to be later than the last, and at most a minute ahead of the server's clock. It pumps
  one batch, so a change of batch at the source needs a reading.
- A reading whose liters in and out differ is refused, so the controller settles the difference first.
- A reading that overfills a tank is accepted, with a warning, since the fuel has already moved.
- A batch can't be pumped again once another has entered behind it.
- Any terminal may draw any batch that passes, into a tank that may take it, whatever the plan says.
  Several may draw in one reading. Tanks are the terminal's, and shippers' fuel shares them.
- If a batch's zone has several mixtures, a delivery takes the first to pass that its tank may take.
  A reading's deliveries are made in the order that it lists them. That can decide which tank gets
  which mixture, but not whether the reading is accepted.
- A voided reading stays on the list. It can't be voided if a tank now holds less than it delivered,
  is now for another product, or may no longer take what it delivered, as a new reading would be judged.
- A page of readings ends early once it has 10,000 deliveries, and its `next` leads to the rest.
- An adjustment can't take a tank below empty or above full. Only an empty tank can change product.
- A forecast finishes the batch at the source first, and drops the rest of any that was cut short.
- If the latest reading that isn't voided pumped a batch that has a run, the plan is under way, whenever
  it was saved and even if that run is finished. The forecast then waits neither for `starts_at` nor for
  that run's `not_before`, but each later run waits for its own. Otherwise all the waits apply.
- In a forecast, a terminal takes the whole stream while it draws, from the head of the batch, and
  the line beyond it stands still. Terminals on the way take only what's planned.
- At any point in a forecast, a tank's *kept room* is the liters that the forecast will still send it as
  planned deliveries, clean, margin or mixed. Liters that are recorded already, or left unmet, keep no
  room. Its *spare room* is whatever room it then has beyond that.
- A tank keeps no room for unplanned fuel, even if no other tank may take it. So clean diesel can fill
  the one tank that may take the zone behind it. Planning the zone's delivery avoids that.
- Fuel that reaches the end unplanned goes to the tanks that may take it, in the order they were added:
  into their spare room, then into the room that they still have, and once all are full, into the first.
- Recorded fuel counts against its own tank's deliveries first, and then against the terminal's others in
  the plan's order, unless it's a mixture that the planned tank may not take. Within that order it covers
  as many planned liters as it can, whatever the products are called.
- A forecast assumes that nothing is loaded out of a tank, and that pumping carries on past a warning.
- An account's requests for a schedule or a batch's view are answered two at a time on each server.
  One that has waited 20 s gets 429, with the code `busy`.
- A shipper may know whatever follows from the facts about their own fuel: where it's mixed or margin,
  when it arrives, whether it will be drawn, and which of its planned deliveries will fall short. So they
  can tell that some other product is ahead of theirs or behind it, that no tank or not the planned one
  may take part of their zone or margin, or that a terminal's draw is holding them up.
- A shipper's view isn't split or ordered by mixture or by what margin guards. Only an `unmet_delivery`
  tells tanks apart, by the planned tank's id. At each terminal, `delivered` lists zone, then margin, then
  clean.
- All history is kept, with no quota on adjustments. README.md gives the cost.
- The first admin signs in with `ADMIN_TOKEN`, which only changing that setting revokes.
- The limits are 32 products; for a line, 30 terminals and 250 batches in it at once; 50 tanks for a
  terminal and 20 mixtures for a tank; 250 runs in a plan; 1,000 deliveries in a plan or a reading;
  and 10 billion liters in any one volume. A run lasts at most a year, and starts within ten.

### Margins
- A terminal's `before_liters` and `after_liters` start at 0. Each is at most the liters of its section.
- In a forecast, a clean liter is *margin* at a terminal if it's among the `after_liters` that pass there
  next after a mixed liter, or the `before_liters` just before one. It stays part of its own batch. It
  *guards* the mixture of the last mixed liter if that's within `after_liters`, and otherwise the next's.
- A zone counts even if readings took it past, or the plan stops short of it, whenever the setting was
  made. One that had wholly passed when the line opened, or before the service had margins, gets none.
- A delivery can't be both `mixed` and `margin`. A tank that doesn't list the batch's product in a mixture
  is `not_allowed` its margin, in a reading or in what's left of a plan.
- In a reading, margin and ordinary deliveries share the batch's clean liters that passed.
- Planned margin takes only its batch's margin, the first to pass whose guarded mixture its tank may take.
  Other planned deliveries take no margin.
- Recorded margin counts only against that terminal's planned margin of that batch, its own tank's first.
  Nothing else counts against planned margin.
- Recorded margin counts whatever it guarded, even against a planned tank that may not take that mixture.
  So at the end of the line, unplanned margin at a batch's head can use up a delivery that was planned for
  the margin at its tail, which is then placed as unplanned. Planning both avoids that.
- Unplanned margin at a terminal on the way is shown as margin there, and goes onward as ordinary clean
  fuel. At the end of the line it's placed as unplanned fuel of the guarded mixture would be. Its `no_tank`
  names its own batch and that mixture's products, with the batch's own first.
- Margin is never shown as mixed. An operator's arrivals split it where the zone that it guards changes,
  but a switch marks only a change of destination.

### A batch's warnings
- They're listed by terminal, from the source outward, and at one terminal in the schedule's order.
- A batch that hasn't been pumped, or has left the line, still gets its warnings.
- A shipper gets one `no_tank` for each of the batch's arrivals that isn't drawn at the end of the line,
  and its `products` has only the batch's own. So where the schedule splits a zone by mixture, or margin
  by what it guards, they get one warning, with the first one's time and all the liters.
