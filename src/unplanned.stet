// Which tanks get the fuel that reaches the end of the line with no delivery planned for it.
import ./parcels { Ingredient, Liters, Parcel, in_order }
import ./routing {
  Cut, has_guards_of, is_allowed, leaves_kept_room, planned_for, planned_through, sent_to,
}
import ./tanks { Meter, Tank }

// By tank, the liters that have been `sent` so far, and the room that's `kept` for planned cuts
// that are still to come.
type Intake { sent: Map<Int, Int> = Map(), kept: Map<Int, Size> = Map() }

fn Intake.room(self, tank: Tank) -> Int { tank.capacity - tank.level - (@sent.get(tank.id) else 0) }

fn Intake.spare_room(self, tank: Tank) -> Int { @room(tank) - (@kept.get(tank.id) else 0) }

// Leaves the planned cuts as they are, and shares the others among the tanks.
pub fn place(cuts: [Cut], end_tanks: [Tank]) -> List<Cut> {
  claim every piece in result { is_placed(piece, cuts, end_tanks) }
  claim has_same_fuel(result, cuts)
  claim if in_order(cuts.map(cut => cut.parcel)) { in_order(result.map(cut => cut.parcel)) }
  claim has_guards_of(result, cuts.map(cut => cut.parcel))
  claim has_same_deliveries(result, cuts)
  claim leaves_kept_room(result, cuts, end_tanks)

  var intake = Intake {}
  for at, cut in cuts {
    invariant every id: Int { (intake.kept.get(id) else 0) == planned_for(cuts[..at], id) }

    if cut.is_planned and cut.route is :tank(id) {
      intake.kept.get_or_insert(id, 0) += cut.parcel.liters
    }
  }

  var placed = List<Cut>()
  for at, cut in cuts {
    invariant every piece in placed { is_placed(piece, cuts[..at], end_tanks) }
    invariant has_same_fuel(placed, cuts[..at])
    invariant if in_order(cuts.map(each => each.parcel)) {
      in_order(placed.map(each => each.parcel))
    }

    invariant has_guards_of(placed, cuts.map(each => each.parcel))
    invariant has_same_deliveries(placed, cuts[..at])
    invariant intake.is_after(placed, cuts)
    invariant leaves_kept_room(placed, cuts, end_tanks)

    if cut.is_planned and cut.route is :tank(id) {
      intake.kept.get_or_insert(id, 0) -= cut.parcel.liters
      intake.sent.get_or_insert(id, 0) += cut.parcel.liters
      proof routing.guards_go_on(placed, cut, cuts.map(each => each.parcel), at)
      placed.push(cut)
      continue
    }

    var left: Int = cut.parcel.liters
    while left > 0 {
      invariant every piece in placed { is_placed(piece, cuts[..=at], end_tanks) }
      invariant left >= 0
        and placed.sum(each => each.parcel.liters) + left
          == cuts[..=at].sum(each => each.parcel.liters)
      invariant every part: Ingredient {
        placed.sum(each => each.parcel.liters_with(part))
            + (if cut.parcel.liters_with(part) > 0 { left } else { 0 })
          == cuts[..=at].sum(each => each.parcel.liters_with(part))
      }

      invariant if in_order(cuts.map(each => each.parcel)) {
        in_order(placed.map(each => each.parcel))
      }

      invariant has_guards_of(placed, cuts.map(each => each.parcel))
      invariant has_same_deliveries(placed, cuts[..=at])
      invariant intake.is_after(placed, cuts)
      invariant leaves_kept_room(placed, cuts, end_tanks)

      piece = next_cut(cut.parcel.sized(left), end_tanks, intake)
      prove is_placed(piece, cuts[..=at], end_tanks)
      if piece.route is :tank(id) { intake.sent.get_or_insert(id, 0) += piece.parcel.liters }
      left -= piece.parcel.liters
      proof routing.guards_go_on(placed, piece, cuts.map(each => each.parcel), at)
      placed.push(piece)
    }
  }

  placed
}

// This fills the spare room of the tanks that may take the parcel, in turn, and then their kept
// room. Once they're all full, the rest is counted against the first, which gets a warning.
fn next_cut(parcel: Parcel, end_tanks: [Tank], intake: Intake) -> Cut {
  claim result.is_from(parcel) and is_allowed(result, [], end_tanks) and not result.is_planned
  claim (any tank in end_tanks {
    result.route == :tank(tank.id) and result.parcel.liters <= intake.exact_spare(tank)
  })
    or every other in end_tanks {
      result.route == :tank(other.id)
        or not other.may_take_in_forecast(result.parcel)
        or intake.exact_spare(other) <= 0
    }

  open = end_tanks.first_where(
    tank => intake.room(tank) > 0 and tank.may_take_in_forecast(parcel)
  ) else {
    first = end_tanks.first_where(tank => tank.may_take_in_forecast(parcel))
      else return Cut { parcel, route: :nowhere }
    return Cut { parcel, route: :tank(first.id) }
  }

  // If no other tank has spare room, this one's spare and kept room are filled by one cut.
  other = end_tanks.first_where(
    tank => tank.id != open.id and intake.spare_room(tank) > 0 and tank.may_take_in_forecast(parcel)
  ) else return cut_to_fit(parcel, open, intake.room(open))
  chosen = if intake.spare_room(open) > 0 { open } else { other }
  cut_to_fit(parcel, chosen, intake.spare_room(chosen))
}

fn cut_to_fit(parcel: Parcel, tank: Tank, room: Liters) -> Cut {
  Cut { parcel: parcel.sized(min(room, parcel.liters)), route: :tank(tank.id) }
}

// ## Terms for claims

spec fn Intake.exact_spare(self, tank: Tank) -> Int {
  tank.capacity - tank.level - (@sent.get(tank.id) else 0) - (@kept.get(tank.id) else 0)
}

spec fn Intake.is_after(self, placed: [Cut], all: [Cut]) -> Bool {
  every id: Int {
    (@sent.get(id) else 0) == sent_to(placed, id)
      and (@kept.get(id) else 0) == planned_for(all, id) - planned_for(placed, id)
  }
}

spec fn is_placed(piece: Cut, cuts: [Cut], end_tanks: [Tank]) -> Bool {
  any cut in cuts {
    piece.is_from(cut.parcel)
      and if piece.is_planned { piece == cut } else { is_allowed(piece, [], end_tanks) }
  }
}

spec fn has_same_fuel(placed: [Cut], cuts: [Cut]) -> Bool {
  placed.sum(cut => cut.parcel.liters) == cuts.sum(cut => cut.parcel.liters)
    and every part: Ingredient {
      placed.sum(cut => cut.parcel.liters_with(part))
        == cuts.sum(cut => cut.parcel.liters_with(part))
    }
}

spec fn has_same_deliveries(placed: [Cut], cuts: [Cut]) -> Bool {
  (every id: Int { planned_for(placed, id) == planned_for(cuts, id) }) and every meter: Meter {
    planned_through(placed, meter) == planned_through(cuts, meter)
  }
}
