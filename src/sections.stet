// A section is the pipe that leads to a terminal, from the source or from the terminal before.
// It's always full, so whatever enters it pushes as much out of its far end.
import json { Json }
import ./margins { NearZone }
import ./parcels {
  Batch, Ingredient, Liters, Parcel, all_lead, comes_from, has_zones, in_order, is_in_liter,
  liters_of, liters_with, may_lead, total, zone_at,
}

// A mixed zone grows to `mix_liters` as it enters the pipe. It has to fit, since a zone that's
// still forming is measured from the fuel ahead of it.
pub data Pipe { terminal: Int, liters: Liters, meters: Int, mix_liters: Liters }
  where mix_liters <= liters

// `last_zone` is the last to have left the far end. It's kept whatever the terminal's margin is,
// since that can be widened later.
pub type Section {
  pub readonly pipe: Pipe,
  pub readonly parcels: List<Parcel>,
  pub last_zone: NearZone? = none,
}
  claim @parcels.sum(parcel => parcel.liters) == @pipe.liters
  // allow(slow-guard): a line holds a few hundred parcels at most, and only the server saves one.
  claim every j in 0..@parcels.size {
    every i in 0..j { may_lead(@parcels[i].batch, @parcels[j].batch) }
  }
  claim has_zones(@parcels)

pub Section is Json

pub fn Section.full_of(pipe: Pipe, batch: Batch) -> Section {
  Section { pipe, parcels: [Parcel { batch, liters: pipe.liters }] }
}

// Returns what leaves the far end.
pub fn Section.push(edit self, inflow: [Parcel]) -> List<Parcel> {
  proved require in_order(inflow) and all_lead(@parcels, inflow)

  claim @pipe == old @pipe
  claim total(result) == total(inflow)
  claim every batch: Batch {
    liters_of(result, batch) + liters_of(@parcels, batch)
      == liters_of(old @parcels, batch) + liters_of(inflow, batch)
  }

  // What leaves is what was furthest along.
  claim in_order(result) and all_lead(result, @parcels)
  claim comes_from(result, old @parcels + inflow) and comes_from(@parcels, old @parcels + inflow)

  // Fuel that goes right through has its zones too.
  claim has_zones(result + @parcels)

  // Clean fuel never enters right behind a zone that's too small for this pipe.
  claim has_full_zones(result + @parcels, @pipe.liters, @pipe.mix_liters)

  // No liter loses a product, so mixed fuel never turns clean.
  claim keeps_products(old @parcels, inflow, result + @parcels)
  claim every part: Ingredient {
    liters_with(result, part) + liters_with(@parcels, part)
      >= liters_with(old @parcels, part) + liters_with(inflow, part)
  }

  for at, parcel in inflow {
    invariant every batch: Batch {
      liters_of(@parcels, batch) == liters_of(old @parcels, batch) + liters_of(inflow[..at], batch)
    }

    invariant in_order(@parcels) and all_lead(@parcels, inflow[at..])
    invariant has_full_zones(@parcels, @pipe.liters, @pipe.mix_liters)
    invariant keeps_products(old @parcels, inflow[..at], @parcels)
    invariant total(@parcels) == total(old @parcels) + total(inflow[..at])
    invariant every part: Ingredient {
      liters_with(@parcels, part)
        >= liters_with(old @parcels, part) + liters_with(inflow[..at], part)
    }

    enter(edit @parcels, parcel, @pipe.mix_liters)
  }

  outflow = take_front(edit @parcels, inflow.sum(parcel => parcel.liters))
  @last_zone = margins.last_zone(@last_zone, outflow)
  outflow
}

// Whether `after` is `before` with that much of the batch added at the back, and nothing else
// changed.
spec fn is_extended(before: [Parcel], after: [Parcel], added: Batch, liters: Int) -> Bool {
  total(after) == total(before) + liters
    and (every batch: Batch {
      liters_of(after, batch) == liters_of(before, batch) + if batch == added { liters } else { 0 }
    })
    and before.size <= after.size
    and every i in 0..after.size {
      after[i].batch == if i < before.size { before[i].batch } else { added }
    }
}

// Each liter of `before`, and of what's added behind it, still has all its products in `after`.
spec fn keeps_products(before: [Parcel], added: [Parcel], after: [Parcel]) -> Bool {
  every product: Text {
    every liter: Int {
      if is_in_liter(product, before, liter) or is_in_liter(product, added, liter - total(before)) {
        is_in_liter(product, after, liter)
      }
    }
  }
}

// Each clean liter from `start` on, if it's right behind a mixed one, is behind at least
// `mix_liters` mixed liters of one product.
spec fn has_full_zones(fuel: [Parcel], start: Int, mix_liters: Int) -> Bool {
  every liter in start..total(fuel) {
    if zone_at(fuel, liter) is none and zone_at(fuel, liter - 1) is not none {
      every ahead in liter - mix_liters..liter { zone_at(fuel, ahead) == zone_at(fuel, liter - 1) }
    }
  }
}

spec fn have_same_zones(a: [Parcel], b: [Parcel]) -> Bool {
  total(a) == total(b) and every liter in 0..total(a) { zone_at(a, liter) == zone_at(b, liter) }
}

// The first `mix_liters` of a zone mix with all that's in the fuel just ahead of them. A zone
// starts where the product changes, or where mixed fuel follows clean.
fn enter(edit queue: List<Parcel>, parcel: Parcel, mix_liters: Liters) {
  claim keeps_products(old queue, [parcel], queue)
  claim every part: Ingredient {
    liters_with(queue, part) >= liters_with(old queue, part) + parcel.liters_with(part)
  }

  claim if has_zones(old queue) { has_zones(queue) }
  claim is_extended(old queue, queue, parcel.batch, parcel.liters)

  claim every start: Int {
    if mix_liters <= start <= total(old queue) and has_full_zones(old queue, start, mix_liters) {
      has_full_zones(queue, start, mix_liters)
    }
  }

  product = parcel.batch.product
  ahead = queue[queue.size - 1]
  missing = if ahead.is_all(product) { 0 } else { mix_liters - zone_at_back(queue, product) }
  to_mix = min(missing, parcel.liters)
  if to_mix <= 0 {
    append(edit queue, parcel)
    proof zones_stay_full(old queue, queue, mix_liters, total(old queue))
    return
  }

  append(edit queue, parcel.sized(to_mix).blended_with(ahead))
  if to_mix < parcel.liters { append(edit queue, parcel.sized(parcel.liters - to_mix)) }
  proof zones_stay_full(old queue, queue, mix_liters, total(old queue) + to_mix)
}

// How many of the queue's last liters are a zone of that product, whatever their batch or mixture.
fn zone_at_back(queue: [Parcel], product: Text) -> Int {
  claim 0 <= result <= total(queue)
  claim every liter in total(queue) - result..total(queue) { zone_at(queue, liter) == product }
  claim if queue.last() is some(last) and last.batch.product != product { result == 0 }

  var liters = 0
  for parcel in reverse queue {
    if parcel.batch.product != product or parcel.is_all(product) { break }
    liters += parcel.liters
  }

  liters
}

fn append(edit queue: List<Parcel>, take parcel: Parcel) {
  claim keeps_products(old queue, [parcel], queue)
  claim every part: Ingredient {
    liters_with(queue, part) == liters_with(old queue, part) + parcel.liters_with(part)
  }

  claim queue.last() is some(last) and last.is_like(parcel)
  claim if has_zones(old queue + [parcel]) { has_zones(queue) }
  claim every liter: Int {
    zone_at(queue, liter) == zone_at(old queue + [parcel], liter)
  }

  claim is_extended(old queue, queue, parcel.batch, parcel.liters)

  if queue.last() is some(last) and last.is_like(parcel) {
    queue[queue.size - 1].liters += parcel.liters
  } else {
    queue.push(parcel)
  }
}

// Removes the first `liters` of the queue, and returns them.
fn take_front(edit queue: List<Parcel>, liters: Int) -> List<Parcel> {
  proved require liters >= 0

  claim total(result) == liters and total(queue) == total(old queue) - liters
  claim every batch: Batch {
    liters_of(result, batch) + liters_of(queue, batch) == liters_of(old queue, batch)
  }

  claim if in_order(old queue) {
    in_order(result) and in_order(queue) and all_lead(result, queue)
  }

  claim comes_from(result, old queue) and comes_from(queue, old queue)
  claim if has_zones(old queue) { has_zones(queue) and has_zones(result + queue) }
  claim have_same_zones(result + queue, old queue)
  claim keeps_products(old queue, [], result + queue)
  claim every part: Ingredient {
    liters_with(result, part) + liters_with(queue, part) == liters_with(old queue, part)
  }

  var whole = 0, left = liters
  while left >= queue[whole].liters {
    invariant 0 <= whole <= queue.size and left >= 0 and left + total(queue[..whole]) == liters

    left -= queue[whole].liters
    whole += 1
  }

  var front = copy queue[..whole]
  queue.remove_range(0, whole)
  if left > 0 {
    front.push(queue[0].sized(left))
    queue[0].liters -= left

    // One parcel was cut in two, and both parts have its products.
    spec was = old queue
    spec cut = was[whole]

    // The old queue and the new differ only at that parcel.
    prove was == was[..whole] + [cut] + was[whole + 1..]
    prove queue == [queue[0]] + was[whole + 1..]
    prove front + queue == was[..whole] + [front[whole]] + [queue[0]] + was[whole + 1..]
    proof split_keeps_products(was[..whole], cut, front[whole], queue[0], was[whole + 1..])
    prove every part: Ingredient {
      front[whole].liters_with(part) + queue[0].liters_with(part) == cut.liters_with(part)
    }
  }

  front
}

proof fn split_keeps_products(
  ahead: [Parcel],
  whole: Parcel,
  head: Parcel,
  tail: Parcel,
  behind: [Parcel],
) {
  require head.is_like(whole) and tail.is_like(whole) and head.liters + tail.liters == whole.liters

  claim keeps_products(ahead + [whole] + behind, [], ahead + [head] + [tail] + behind)
  claim have_same_zones(ahead + [head] + [tail] + behind, ahead + [whole] + behind)
}

// Fuel is added behind `before`, and only the liter at `edge` can be the first clean one after a
// zone.
proof fn zones_stay_full(before: [Parcel], after: [Parcel], mix_liters: Int, edge: Int) {
  require mix_liters > 0
  require every liter in 0..total(before) { zone_at(after, liter) == zone_at(before, liter) }
  require every liter in total(before)..total(after) {
    if zone_at(after, liter) is none and zone_at(after, liter - 1) is not none { liter == edge }
  }

  require if edge < total(after)
      and zone_at(after, edge) is none
      and zone_at(after, edge - 1) is not none {
    every ahead in edge - mix_liters..edge { zone_at(after, ahead) == zone_at(after, edge - 1) }
  }

  claim every start: Int {
    if mix_liters <= start and has_full_zones(before, start, mix_liters) {
      has_full_zones(after, start, mix_liters)
    }
  }
}
