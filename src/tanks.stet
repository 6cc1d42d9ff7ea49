// What a tank may take, and how a terminal draws it from the fuel that passes.
import ./parcels {
  Batch, Ingredient, Liters, Parcel, Portion, RecordedFuel, comes_from, in_order, liters_of,
  liters_with, total,
}

// A tank with no `product` takes only mixed zones and their margins. Each of `mixtures` lists
// products that may arrive mixed with each other. They're shared, since every draw and receipt has
// a copy of its tank, and a tank may list hundreds of names.
pub data Tank {
  id: Int,
  terminal: Int,
  product: Text?,
  mixtures: Frozen<List<List<Text>>>,
  capacity: Int,
  level: Int,
}

// ## What a tank may take
// A plan, a reading and a forecast each know more about the fuel than the one before, so each has
// its own test.

// A plan doesn't know what a zone will be mixed with, since that depends on the draws upstream.
pub fn Tank.may_take_in_plan(self, product: Text, portion: Portion) -> Bool {
  match portion {
    :clean => @product == product
    :mixed | :margin => @mixes(product)
  }
}

// A reading knows a zone's mixture, but not what margin guarded. A void asks this again, of the
// fuel that it would take back.
pub fn Tank.may_take_in_reading(self, fuel: RecordedFuel) -> Bool {
  match fuel.portion() {
    :clean => @product == fuel.product
    :mixed => @has_mixture(fuel.product, fuel.mixed_with)
    :margin => @mixes(fuel.product)
  }
}

// A forecast also knows what margin guards.
pub fn Tank.may_take_in_forecast(self, parcel: Parcel) -> Bool {
  // A tank takes all that was listed for it, and nothing else.
  claim if parcel.mixed_with.is_empty() and parcel.guards is none {
    result == (@product == parcel.batch.product)
  }

  claim if not parcel.mixed_with.is_empty() {
    result == any mixture in @mixtures {
      mixture.has(parcel.batch.product) and every other in parcel.mixed_with { mixture.has(other) }
    }
  }

  // Margin may go just where the mixture that it guards may.
  claim if parcel.mixed_with.is_empty() and parcel.guards is some(guarded) {
    result == any mixture in @mixtures {
      mixture.has(parcel.batch.product) and every product in guarded { mixture.has(product) }
    }
  }

  if parcel.is_mixed() { return @has_mixture(parcel.batch.product, parcel.mixed_with) }

  if parcel.guards is some(guarded) { return @has_mixture(parcel.batch.product, guarded) }
  @product == parcel.batch.product
}

fn Tank.has_mixture(self, product: Text, mixed_with: [Text]) -> Bool {
  @mixtures.any(mixture => mixture.has(product) and mixed_with.all(other => mixture.has(other)))
}

fn Tank.mixes(self, product: Text) -> Bool {
  claim result == any mixture in @mixtures {
    any listed in mixture { listed == product }
  }

  @mixtures.any(mixture => mixture.has(product))
}

// ## Drawing from the line

// A delivery whose tank has been looked up: so many liters of one portion of a batch. A reading's
// draws have been made, and a plan's are still to be.
pub data Draw { tank: Tank, batch: Int, portion: Portion, liters: Liters }

// Any of a batch's clean liters can be recorded as margin, whatever the terminal's setting.
fn Draw.names(self, parcel: Parcel) -> Bool {
  parcel.batch.id == @batch and parcel.is_mixed() == (@portion is :mixed)
}

fn Draw.can_use(self, parcel: Parcel) -> Bool {
  // Apart from margin, a reading lets a tank take just what a forecast would.
  claim result
    == (parcel.batch.id == @batch
      and (parcel.mixed_with.size > 0) == (@portion is :mixed)
      and match @portion {
        :clean => @tank.product == parcel.batch.product
        :mixed => @tank.may_take_in_forecast(parcel)
        :margin => @tank.mixes(parcel.batch.product)
      })

  // A void judges the fuel that it would take back just as a new reading would.
  claim if @names(parcel) {
    result == @tank.may_take_in_reading(parcel.recorded_as(@portion))
  }

  @names(parcel) and @tank.may_take_in_reading(parcel.recorded_as(@portion))
}

// What a tank received. Only `draw_from` makes one.
pub type Receipt {
  pub readonly tank: Tank,
  pub readonly parcel: Parcel,
  pub readonly portion: Portion,
}
  claim @parcel.is_mixed() == (@portion is :mixed)
  claim match @portion {
    :clean => @tank.product == @parcel.batch.product
    :mixed => @tank.may_take_in_forecast(@parcel)
    :margin => any mixture in @tank.mixtures { mixture.has(@parcel.batch.product) }
  }

pub spec fn received(receipts: [Receipt], batch: Batch) -> Int {
  receipts.sum(receipt => if receipt.parcel.batch == batch { receipt.parcel.liters } else { 0 })
}

pub spec fn received_with(receipts: [Receipt], part: Ingredient) -> Int {
  receipts.sum(receipt => receipt.parcel.liters_with(part))
}

// What a reading counts separately: one portion of a batch, going into one tank.
pub data Meter { tank: Tank, batch: Int, portion: Portion }

pub spec fn Meter.counts(self, draw: Draw) -> Bool {
  draw.tank == @tank and draw.batch == @batch and draw.portion == @portion
}

pub spec fn Meter.names(self, parcel: Parcel) -> Bool {
  parcel.batch.id == @batch and parcel.portion() == @portion
}

pub spec fn metered(draws: [Draw], meter: Meter) -> Int {
  draws.sum(draw => if meter.counts(draw) { draw.liters } else { 0 })
}

spec fn Meter.covers(self, receipt: Receipt) -> Bool {
  receipt.tank == @tank and receipt.parcel.batch.id == @batch and receipt.portion == @portion
}

pub spec fn delivered(receipts: [Receipt], meter: Meter) -> Int {
  receipts.sum(receipt => if meter.covers(receipt) { receipt.parcel.liters } else { 0 })
}

pub spec fn drawn_at(draws: [Draw], terminal: Int) -> Int {
  draws.sum(draw => if draw.tank.terminal == terminal { draw.liters } else { 0 })
}

pub type BadDraw =
  | not_passing(tank: Int, batch: Int, available: Int)
  | not_allowed(tank: Int, batch: Int)

// Makes the draws that are at this terminal, in order. Returns the fuel that carries on past it,
// and what its tanks received.
pub fn draw_all(passing: [Parcel], terminal: Int, draws: [Draw]) -> (List<Parcel>, List<Receipt>) {
  claim if succeeds { is_shared_out(passing, terminal, result.0, result.1) }
  claim if succeeds {
    every meter: Meter {
      delivered(result.1, meter)
        == if meter.tank.terminal == terminal { metered(draws, meter) } else { 0 }
    }
  }

  claim if succeeds {
    total(result.0) == total(passing) - drawn_at(draws, terminal)
  }

  claim if has_enough(passing, terminal, draws) { succeeds }

  var rest = copy passing, receipts = List<Receipt>()
  for at, draw in draws {
    invariant is_shared_out(passing, terminal, rest, receipts)

    invariant every other: Draw {
      drawable(rest, other) >= drawable(passing, other) - asked_for(draws[..at], terminal, other)
    }

    if draw.tank.terminal != terminal { continue }
    (left, taken) = draw_from(rest, draw)
    rest = left
    receipts.append(taken)
  }

  (rest, receipts)
}

// Each liter that passes either carries on, in its place, or goes to one of the terminal's tanks.
pub spec fn is_shared_out(
  passing: [Parcel],
  terminal: Int,
  rest: [Parcel],
  receipts: [Receipt],
) -> Bool {
  (every batch: Batch {
    liters_of(rest, batch) + received(receipts, batch) == liters_of(passing, batch)
  })
    and (every part: Ingredient {
      liters_with(rest, part) + received_with(receipts, part) == liters_with(passing, part)
    })
    and (if in_order(passing) { in_order(rest) })
    and (every parcel in rest { is_among(parcel, passing) })
    and every receipt in receipts {
      receipt.tank.terminal == terminal and is_among(receipt.parcel, passing)
    }
}

// For each draw at the terminal, enough passes that it may take to cover both it and the earlier
// draws of the same fuel.
pub spec fn has_enough(passing: [Parcel], terminal: Int, draws: [Draw]) -> Bool {
  every at, draw in draws {
    if draw.tank.terminal == terminal {
      asked_for(draws[..at], terminal, draw) + draw.liters <= drawable(passing, draw)
    }
  }
}

spec fn asked_for(draws: [Draw], terminal: Int, like: Draw) -> Int {
  draws.sum(draw => if draw.tank.terminal == terminal and draw.has_fuel_of(like) {
    draw.liters
  } else {
    0
  })
}

// Margin shares a batch's clean liters with its ordinary draws.
spec fn Draw.has_fuel_of(self, other: Draw) -> Bool {
  @batch == other.batch and (@portion is :mixed) == (other.portion is :mixed)
}

pub spec fn is_among(part: Parcel, parcels: [Parcel]) -> Bool {
  any parcel in parcels { parcel.is_like(part) }
}

// A draw takes the first liters to pass that it names and that its tank may take.
fn draw_from(passing: [Parcel], draw: Draw) -> (List<Parcel>, List<Receipt>) {
  // It's refused only if too little passes that the draw names and the tank may take.
  claim fails == (drawable(passing, draw) < draw.liters)

  claim if succeeds {
    is_shared_out(passing, draw.tank.terminal, result.0, result.1)
  }

  claim if succeeds { draw.is_met_by(result.1, draw.liters) }
  claim if succeeds { total(result.0) == total(passing) - draw.liters }
  claim if succeeds {
    every meter: Meter {
      delivered(result.1, meter) == if meter.counts(draw) { draw.liters } else { 0 }
    }
  }

  claim if succeeds {
    every other: Draw {
      drawable(result.0, other)
        >= drawable(passing, other) - if draw.has_fuel_of(other) { draw.liters } else { 0 }
    }
  }

  var rest = List<Parcel>(), receipts = List<Receipt>(), left: Int = draw.liters
  for at, parcel in passing {
    invariant left == max(draw.liters - drawable(passing[..at], draw), 0)
    invariant is_shared_out(passing[..at], draw.tank.terminal, rest, receipts)
    invariant draw.is_met_by(receipts, draw.liters - left)
    invariant total(rest) == total(passing[..at]) - (draw.liters - left)

    invariant every other: Draw {
      drawable(rest, other)
        >= drawable(passing[..at], other)
          - if draw.has_fuel_of(other) { draw.liters - left } else { 0 }
    }

    taken = if draw.can_use(parcel) { min(left, parcel.liters) } else { 0 }
    if taken > 0 {
      receipts.push(Receipt { tank: draw.tank, parcel: parcel.sized(taken), portion: draw.portion })
    }

    if taken < parcel.liters { rest.push(parcel.sized(parcel.liters - taken)) }
    left -= taken
  }

  if left > 0 { fail why_refused(passing, draw) }
  (rest, receipts)
}

spec fn drawable(passing: [Parcel], draw: Draw) -> Int {
  passing.sum(parcel => if draw.can_use(parcel) { parcel.liters } else { 0 })
}

spec fn Draw.is_met_by(self, receipts: [Receipt], liters: Int) -> Bool {
  receipts.sum(receipt => receipt.parcel.liters) == liters and every receipt in receipts {
    receipt.tank == @tank and receipt.portion == @portion and @names(receipt.parcel)
  }
}

fn why_refused(passing: [Parcel], draw: Draw) -> BadDraw {
  available = passing.sum(parcel => if draw.names(parcel) { Int(parcel.liters) } else { 0 })
  if available < draw.liters { return :not_passing(draw.tank.id, draw.batch, available) }
  :not_allowed(draw.tank.id, draw.batch)
}
