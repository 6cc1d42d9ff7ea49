// Where a terminal will send each stretch of the fuel that's going to pass it.
import ./parcels { Ingredient, Liters, Parcel, guards_at, in_order, liters_with, total }
import ./tanks { Draw, Meter, Tank, is_among, metered }
import ./unplanned

// `nowhere` is for fuel that reaches the end of the line when no tank there may take it.
pub type Route = onward | tank(Int) | nowhere

// A cut `is_planned` if it goes toward a planned delivery.
pub data Cut { parcel: Parcel, route: Route, is_planned: Bool = false }

// `unmet` has what's left of the deliveries that the passing fuel can't fill.
pub data Routing { cuts: List<Cut>, unmet: List<Draw> }

// `deliveries` are those that are planned at this terminal. `end_tanks` has its tanks if the
// line ends there, since it then has to take whatever comes.
pub fn route(passing: [Parcel], deliveries: [Draw], end_tanks: [Tank]?) -> Routing {
  claim every cut in result.cuts {
    is_among(cut.parcel, passing) and is_allowed(cut, deliveries, end_tanks)
  }

  claim result.cuts.sum(cut => cut.parcel.liters) == total(passing)
  claim if in_order(passing) { in_order(result.cuts.map(cut => cut.parcel)) }
  claim every part: Ingredient {
    result.cuts.sum(cut => cut.parcel.liters_with(part)) == liters_with(passing, part)
  }

  // No liter of margin is routed as if it were ordinary fuel, or guarded another zone.
  claim has_guards_of(result.cuts, passing)

  // What's planned is either sent or left unmet.
  claim every meter: Meter {
    metered(deliveries, meter)
      <= result.cuts.sum(cut => sent_through(meter, cut.parcel, cut.route))
        + metered(result.unmet, meter)
  }

  // A tank's planned cuts add up to its deliveries, less what's unmet.
  claim every id: Int {
    planned_for(result.cuts, id) == due_to(deliveries, id) - due_to(result.unmet, id)
  }

  claim if end_tanks is some(all) { leaves_kept_room(result.cuts, result.cuts, all) }

  // A tank that has room for its planned cuts overflows only with fuel that had no other place.
  claim if end_tanks is some(all) and have_own_ids(all) {
    every tank in all {
      room = tank.capacity - tank.level
      if planned_for(result.cuts, tank.id) <= room < sent_to(result.cuts, tank.id) {
        any cut in result.cuts {
          cut.route == :tank(tank.id) and every other in all {
            not other.may_take_in_forecast(cut.parcel)
              or other.level + sent_to(result.cuts, other.id) >= other.capacity
          }
        }
      }
    }
  }

  // Deliveries come first, since a tank keeps room only for the liters that it will really get.
  planned = make_deliveries(passing, deliveries)
  candidates = end_tanks else return planned
  cuts = unplanned.place(planned.cuts, candidates)
  proof no_needless_overflow(cuts, cuts, candidates)
  Routing { cuts, unmet: planned.unmet }
}

// Whatever isn't planned goes onward.
fn make_deliveries(passing: [Parcel], deliveries: [Draw]) -> Routing {
  claim every cut in result.cuts {
    is_among(cut.parcel, passing)
      and is_allowed(cut, deliveries, none)
      and cut.is_planned == (cut.route is :tank(_))
  }

  claim result.cuts.sum(cut => cut.parcel.liters) == total(passing)
  claim if in_order(passing) { in_order(result.cuts.map(cut => cut.parcel)) }
  claim every part: Ingredient {
    result.cuts.sum(cut => cut.parcel.liters_with(part)) == liters_with(passing, part)
  }

  claim has_guards_of(result.cuts, passing)
  claim every meter: Meter {
    metered(deliveries, meter) <= planned_through(result.cuts, meter) + metered(result.unmet, meter)
  }

  claim every id: Int {
    planned_for(result.cuts, id) == due_to(deliveries, id) - due_to(result.unmet, id)
  }

  var cuts = List<Cut>(), wanted = deliveries.map(delivery => Int(delivery.liters))
  for at, parcel in passing {
    invariant every cut in cuts {
      is_among(cut.parcel, passing[..at]) and is_allowed(cut, deliveries, none)
    }

    invariant cuts.sum(cut => cut.parcel.liters) == total(passing[..at])

    var left: Int = parcel.liters
    while left > 0 {
      invariant left >= 0 and cuts.sum(cut => cut.parcel.liters) + left == total(passing[..=at])
      invariant if in_order(passing) { in_order(cuts.map(cut => cut.parcel)) }
      invariant every part: Ingredient {
        cuts.sum(cut => cut.parcel.liters_with(part))
            + (if parcel.liters_with(part) > 0 { left } else { 0 })
          == liters_with(passing[..=at], part)
      }

      invariant every cut in cuts { cut.is_planned == (cut.route is :tank(_)) }
      invariant is_accounted_for(deliveries, wanted, cuts) and wanted.all(liters => liters >= 0)
      invariant every id: Int {
        planned_for(cuts, id) + wanted_for(deliveries, wanted, id) == due_to(deliveries, id)
      }

      rest = parcel.sized(left)
      cut = planned_cut(rest, deliveries, edit wanted) else Cut { parcel: rest, route: :onward }
      proof guards_go_on(cuts, cut, passing, at)
      left -= cut.parcel.liters
      cuts.push(cut)
    }
  }

  var unmet = List<Draw>()
  for at, delivery in deliveries {
    invariant every meter: Meter {
      metered(unmet, meter) >= still_wanted(deliveries, wanted, at, meter)
    }

    invariant every id: Int {
      due_to(unmet, id) == wanted_for(deliveries[..at], wanted, id)
    }

    if wanted[at] > 0 { unmet.push(Draw { ..copy delivery, liters: wanted[at] }) }
  }

  Routing { cuts, unmet }
}

// Fills the first open delivery for the parcel. `wanted` has the liters that each still needs.
fn planned_cut(parcel: Parcel, deliveries: [Draw], edit wanted: List<Int>) -> Cut? {
  claim if result is some(cut) {
    cut.is_from(parcel)
      and cut.is_planned
      and cut.route is :tank(_)
      and is_allowed(cut, deliveries, none)
  }

  claim wanted.size == old wanted.size
  claim if (old wanted).all(liters => liters >= 0) { wanted.all(liters => liters >= 0) }
  claim every id: Int {
    wanted_for(deliveries, old wanted, id)
      == wanted_for(deliveries, wanted, id)
        + if result is some(cut) { cut.liters_to(id) } else { 0 }
  }

  claim every meter: Meter {
    still_wanted(deliveries, old wanted, deliveries.size, meter)
      <= still_wanted(deliveries, wanted, deliveries.size, meter)
        + if result is some(cut) { sent_through(meter, cut.parcel, cut.route) } else { 0 }
  }

  for at, delivery in deliveries {
    is_named = delivery.batch == parcel.batch.id and delivery.portion == parcel.portion()
    if wanted[at] > 0 and is_named and delivery.tank.may_take_in_forecast(parcel) {
      liters = min(wanted[at], parcel.liters)
      wanted[at] -= liters
      proof wanting_less(deliveries, old wanted, wanted, at, deliveries.size)
      return Cut { parcel: parcel.sized(liters), route: :tank(delivery.tank.id), is_planned: true }
    }
  }

  none
}

// ## Terms for claims

spec fn Cut.liters_to(self, tank: Int) -> Int {
  if @route is :tank(id) and id == tank { @parcel.liters } else { 0 }
}

pub spec fn sent_to(cuts: [Cut], tank: Int) -> Int { cuts.sum(cut => cut.liters_to(tank)) }

pub spec fn planned_through(cuts: [Cut], meter: Meter) -> Int {
  cuts.sum(cut => if cut.is_planned { sent_through(meter, cut.parcel, cut.route) } else { 0 })
}

pub spec fn Cut.is_from(self, parcel: Parcel) -> Bool {
  parcel.is_like(@parcel) and @parcel.liters <= parcel.liters
}

// Each liter that has been cut guards what it did in `passing`.
pub spec fn has_guards_of(cuts: [Cut], passing: [Parcel]) -> Bool {
  every liter in 0..cuts.sum(cut => cut.parcel.liters) {
    guards_at(cuts.map(cut => cut.parcel), liter) == guards_at(passing, liter)
  }
}

pub spec fn is_allowed(cut: Cut, deliveries: [Draw], end_tanks: [Tank]?) -> Bool {
  match cut.route {
    :onward => end_tanks is none
    :nowhere => end_tanks is some(all)
      and every tank in all { not tank.may_take_in_forecast(cut.parcel) }
    :tank(id) => (any delivery in deliveries {
      delivery.tank.id == id and delivery.tank.may_take_in_forecast(cut.parcel)
    })
      or (end_tanks is some(all)
        and any tank in all { tank.id == id and tank.may_take_in_forecast(cut.parcel) })
  }
}

pub spec fn sent_through(meter: Meter, parcel: Parcel, to: Route) -> Int {
  if to == :tank(meter.tank.id) and meter.names(parcel) { parcel.liters } else { 0 }
}

// Unplanned fuel fits in its tank's spare room, unless no other tank that may take it has any.
// `cuts` are those made so far, and `all` has every planned cut of the forecast.
pub spec fn leaves_kept_room(cuts: [Cut], all: [Cut], end_tanks: [Tank]) -> Bool {
  every at, cut in cuts {
    cut.is_planned
      or (any tank in end_tanks {
        cut.route == :tank(tank.id) and cut.parcel.liters <= spare_after(cuts[..at], all, tank)
      })
      or every other in end_tanks {
        cut.route == :tank(other.id)
          or not other.may_take_in_forecast(cut.parcel)
          or spare_after(cuts[..at], all, other) <= 0
      }
  }
}

// The tank's room after the `earlier` cuts, beyond what's kept for the planned ones to come.
spec fn spare_after(earlier: [Cut], all: [Cut], tank: Tank) -> Int {
  kept = planned_for(all, tank.id) - planned_for(earlier, tank.id)
  tank.capacity - tank.level - sent_to(earlier, tank.id) - kept
}

pub spec fn planned_for(cuts: [Cut], tank: Int) -> Int {
  cuts.sum(cut => if cut.is_planned { cut.liters_to(tank) } else { 0 })
}

spec fn due_to(deliveries: [Draw], tank: Int) -> Int {
  deliveries.sum(delivery => if delivery.tank.id == tank { delivery.liters } else { 0 })
}

// What the tank's deliveries still need.
spec fn wanted_for(deliveries: [Draw], wanted: [Int], tank: Int) -> Int {
  last = deliveries.last() else return 0
  wanted_for(deliveries[..deliveries.size - 1], wanted, tank)
    + if last.tank.id == tank { wanted.get(deliveries.size - 1) else 0 } else { 0 }
}

spec fn have_own_ids(all: [Tank]) -> Bool {
  every a in all {
    every b in all { a.id != b.id or a == b }
  }
}

// What the first `count` deliveries still need.
spec fn still_wanted(deliveries: [Draw], wanted: [Int], count: Int, meter: Meter) -> Int {
  if not 0 < count <= min(deliveries.size, wanted.size) { return 0 }
  still_wanted(deliveries, wanted, count - 1, meter)
    + if meter.counts(deliveries[count - 1]) { wanted[count - 1] } else { 0 }
}

spec fn is_accounted_for(deliveries: [Draw], wanted: [Int], cuts: [Cut]) -> Bool {
  wanted.size == deliveries.size and every meter: Meter {
    metered(deliveries, meter)
      <= planned_through(cuts, meter) + still_wanted(deliveries, wanted, deliveries.size, meter)
  }
}

proof fn wanting_less(deliveries: [Draw], before: [Int], after: [Int], at: Int, count: Int) {
  require 0 <= at < before.size == after.size and at < deliveries.size
  require every i in 0..before.size { i == at or before[i] == after[i] }

  claim every meter: Meter {
    still_wanted(deliveries, before, count, meter) - still_wanted(deliveries, after, count, meter)
      == if at < count <= min(deliveries.size, before.size) and meter.counts(deliveries[at]) {
        before[at] - after[at]
      } else {
        0
      }
  }
}

// A tank's spare room never grows, so one that had none when a cut was made has none at the end.
proof fn no_needless_overflow(cuts: [Cut], all: [Cut], end_tanks: [Tank]) {
  require leaves_kept_room(cuts, all, end_tanks)

  claim every tank in end_tanks {
    if have_own_ids(end_tanks) and spare_after(cuts, all, tank) < 0 <= spare_after([], all, tank) {
      any cut in cuts {
        cut.route == :tank(tank.id) and every other in end_tanks {
          not other.may_take_in_forecast(cut.parcel) or spare_after(cuts, all, other) <= 0
        }
      }
    }
  }

  if cuts.size > 0 { no_needless_overflow(cuts[..cuts.size - 1], all, end_tanks) }
}

// The next cut lies within `passing[at]`, and guards the same.
pub proof fn guards_go_on(cuts: [Cut], next: Cut, passing: [Parcel], at: Int) {
  require has_guards_of(cuts, passing) and 0 <= at < passing.size
  require next.parcel.guards == passing[at].guards
  require total(passing[..at])
    <= cuts.sum(cut => cut.parcel.liters)
    <= total(passing[..=at]) - next.parcel.liters

  claim has_guards_of(cuts + [next], passing)

  prove passing == passing[..=at] + passing[at + 1..]

  parcels.guards_of_joined(passing[..=at], passing[at + 1..])
}
