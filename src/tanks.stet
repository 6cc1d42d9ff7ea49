// What a tank may take, and how a terminal draws it from the fuel that passes.
import ./parcels { Batch, Liters, Parcel, comes_from, in_order, liters_of, total }

// A tank with no `product` takes only mixed zones. Each of `mixtures` lists products that may
// arrive mixed with each other.
pub data Tank {
  id: Int,
  terminal: Int,
  product: Text?,
  mixtures: List<List<Text>>,
  capacity: Int,
  level: Int,
}

pub fn Tank.accepts(self, parcel: Parcel) -> Bool {
  // A tank is never sent a product that wasn't listed for it.
  claim if result and parcel.mixed_with.is_empty() { @product == parcel.batch.product }
  claim if result and not parcel.mixed_with.is_empty() {
    any mixture in @mixtures {
      mixture.has(parcel.batch.product) and every other in parcel.mixed_with { mixture.has(other) }
    }
  }

  if not parcel.is_mixed() { return @product == parcel.batch.product }
  @mixtures.any(mixture => {
    mixture.has(parcel.batch.product) and parcel.mixed_with.all(other => mixture.has(other))
  })
}

// A metered volume that went into a tank, from either a batch's clean product or its mixed zone.
pub data Draw { tank: Tank, batch: Int, is_mixed: Bool, liters: Liters }

pub fn Draw.names(self, parcel: Parcel) -> Bool {
  parcel.batch.id == @batch and parcel.is_mixed() == @is_mixed
}

// What a tank received. Only `draw_from` makes one.
pub type Receipt { pub readonly tank: Tank, pub readonly parcel: Parcel }
  claim @tank.accepts(@parcel)

pub spec fn received(receipts: [Receipt], batch: Batch) -> Int {
  receipts.sum(receipt => if receipt.parcel.batch == batch { receipt.parcel.liters } else { 0 })
}

pub type BadDraw =
  | not_passing(tank: Int, batch: Int, available: Int)
  | not_allowed(tank: Int, batch: Int)

// Returns the fuel that carries on past the terminal, and what the tank received.
pub fn draw_from(passing: [Parcel], draw: Draw) -> (List<Parcel>, List<Receipt>) {
  // It's refused only if too little passes that the draw names and the tank may take.
  claim fails == (drawable(passing, draw) < draw.liters)

  claim if succeeds {
    (rest, receipts) = result
    receipts.sum(receipt => receipt.parcel.liters) == draw.liters
      and total(rest) == total(passing) - draw.liters
      and (every batch: Batch {
        liters_of(rest, batch) + received(receipts, batch) == liters_of(passing, batch)
      })
      and every receipt in receipts {
        receipt.tank == draw.tank
          and draw.names(receipt.parcel)
          and any parcel in passing { parcel.is_like(receipt.parcel) }
      }
  }

  claim if succeeds {
    comes_from(result.0, passing) and if in_order(passing) { in_order(result.0) }
  }

  var rest = List<Parcel>(), receipts = List<Receipt>(), left: Int = draw.liters
  for at, parcel in passing {
    invariant left == max(draw.liters - drawable(passing[..at], draw), 0)
    invariant receipts.sum(receipt => receipt.parcel.liters) == draw.liters - left
    invariant total(rest) == total(passing[..at]) - (draw.liters - left)
    invariant every batch: Batch {
      liters_of(rest, batch) + received(receipts, batch) == liters_of(passing[..at], batch)
    }

    invariant every receipt in receipts {
      receipt.tank == draw.tank
        and draw.names(receipt.parcel)
        and any other in passing { other.is_like(receipt.parcel) }
    }

    invariant comes_from(rest, passing[..at]) and if in_order(passing) { in_order(rest) }

    taken = if draw.names(parcel) and draw.tank.accepts(parcel) {
      min(left, parcel.liters)
    } else {
      0
    }

    if taken > 0 {
      receipts.push(Receipt { tank: draw.tank, parcel: parcel.sized(taken) })
    }

    if taken < parcel.liters { rest.push(parcel.sized(parcel.liters - taken)) }
    left -= taken
  }

  if left > 0 { fail why_refused(passing, draw) }
  (rest, receipts)
}

pub spec fn drawable(passing: [Parcel], draw: Draw) -> Int {
  passing.sum(parcel => if draw.names(parcel) and draw.tank.accepts(parcel) {
    parcel.liters
  } else {
    0
  })
}

fn why_refused(passing: [Parcel], draw: Draw) -> BadDraw {
  available = passing.sum(parcel => if draw.names(parcel) { Int(parcel.liters) } else { 0 })
  if available < draw.liters { return :not_passing(draw.tank.id, draw.batch, available) }
  :not_allowed(draw.tank.id, draw.batch)
}
