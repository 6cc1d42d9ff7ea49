// A delivery, as a reading or a plan lists it, and the replies that refuse one.
import error
import json { Json }
import ./api { Volume }
import ./parcels { Portion }
import ./tanks { BadDraw, Draw, Tank }

const max_deliveries = 1000

// With `mixed`, the liters come from the mixed zone at the batch's head. With `margin`, they're
// clean fuel that's cut with a zone.
pub data Delivery is Json {
  tank: Int,
  batch: Int,
  mixed: Bool = false,
  margin: Bool = false,
  liters: Volume,
} where not (mixed and margin), "can't be both mixed and margin"

pub type Deliveries = List<Delivery> where it.size <= max_deliveries

fn Delivery.portion(self) -> Portion {
  if @mixed { :mixed } else if @margin { :margin } else { :clean }
}

// Fails with 400 unless its tank is one of the line's.
pub fn Delivery.to_draw(self, line_tanks: Map<Int, Tank>) -> Draw {
  tank = line_tanks.get(@tank)
    else fail error.bad_request("This line has no tank {@tank}.", code: "unknown_tank")
  Draw { tank, batch: @batch, portion: @portion(), liters: @liters }
}

pub fn refusal(bad: BadDraw) -> error.Error {
  match bad {
    :not_passing(tank, batch, available) => error.conflict(
      "Only {available} liters of that part of batch {batch} passed for tank {tank} to draw.",
      code: "not_passing",
    )
    :not_allowed(tank, batch) => error.conflict(
      "Tank {tank} isn't allowed to take that part of batch {batch}.",
      code: "not_allowed",
    )
  }
}
