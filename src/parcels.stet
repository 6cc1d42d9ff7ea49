// The fuel in a pipeline. Volumes are whole liters, so they add up exactly.
import json { Json }
import sql { Row }

// `turn` is the batch's place in the order of pumping, so a lower one is further down the line.
pub data Batch { id: Int, turn: Int, product: Text }

pub type Liters = Int where it >= 1

// An unbroken stretch of one batch. It's in a mixed zone if `mixed_with` names other products,
// which are kept sorted. A zone counts as part of the batch behind it.
//
// A forecast sets `guards` on clean fuel that's margin at the terminal it's passing, to the
// products of the zone that it guards. Fuel in the line has none.
pub data Parcel is Json {
  batch: Batch,
  mixed_with: List<Text> = [],
  guards: List<Text>? = none,
  liters: Liters,
}

pub fn Parcel.is_mixed(self) -> Bool { not @mixed_with.is_empty() }

// The portions of a batch that are delivered and counted separately. `margin` is clean fuel that's
// cut with a zone.
pub type Portion = mixed | margin | clean

pub fn Parcel.portion(self) -> Portion {
  claim (result is :mixed) == (@mixed_with.size > 0)
  claim (result is :clean) == (@mixed_with.size == 0 and @guards is none)

  if @is_mixed() { :mixed } else if @guards is none { :clean } else { :margin }
}

pub fn Parcel.products(self) -> List<Text> { [copy @batch.product] + @mixed_with }

// Whether it has nothing in it but that product.
//
// `blended_with` never puts a batch's own product in `mixed_with`, and `is_mixed` relies on that.
// But the type doesn't rule it out, and the claims about a zone's size are proved of any Parcel. So
// this function, which decides where a zone grows, has to allow for it as `zone_at` does.
pub fn Parcel.is_all(self, product: Text) -> Bool {
  @batch.product == product and @mixed_with.all(other => other == product)
}

// Whether the two differ only in their size.
pub fn Parcel.is_like(self, other: Parcel) -> Bool {
  @batch == other.batch and @mixed_with == other.mixed_with and @guards == other.guards
}

pub fn Parcel.sized(self, liters: Liters) -> Parcel {
  Parcel { batch: @batch, mixed_with: @mixed_with, guards: @guards, liters }
}

// What the parcel becomes once it has mixed with the fuel ahead of it.
pub fn Parcel.blended_with(self, ahead: Parcel) -> Parcel {
  claim result.batch == @batch and result.liters == @liters
  claim every product: Text {
    result.contains(product) == (@contains(product) or ahead.contains(product))
  }

  claim if not ahead.is_all(@batch.product) { not result.is_all(@batch.product) }

  var others = (@mixed_with + ahead.products()).filter(product => product != @batch.product)
  others.sort()
  others.dedup()
  Parcel { batch: @batch, mixed_with: others, guards: none, liters: @liters }
}

// Fuel as a reading records it. Unlike a forecast's Parcel, it doesn't say what its margin guards.
pub data RecordedFuel is Row { product: Text, mixed_with: List<Text>, is_margin: Bool }

pub fn RecordedFuel.portion(self) -> Portion {
  if @is_margin { :margin } else if @mixed_with.is_empty() { :clean } else { :mixed }
}

pub fn Parcel.recorded_as(self, portion: Portion) -> RecordedFuel {
  RecordedFuel { product: @batch.product, mixed_with: @mixed_with, is_margin: portion is :margin }
}

// ## Terms for claims
// A list of parcels runs in the order that they'd pass a point, so the furthest along is first.

pub spec fn total(parcels: [Parcel]) -> Int { parcels.sum(parcel => parcel.liters) }

pub spec fn liters_of(parcels: [Parcel], batch: Batch) -> Int {
  parcels.sum(parcel => if parcel.batch == batch { parcel.liters } else { 0 })
}

pub fn may_lead(ahead: Batch, behind: Batch) -> Bool { ahead.turn < behind.turn or ahead == behind }

pub spec fn in_order(parcels: [Parcel]) -> Bool {
  every j in 0..parcels.size {
    every i in 0..j { may_lead(parcels[i].batch, parcels[j].batch) }
  }
}

pub spec fn all_lead(ahead: [Parcel], behind: [Parcel]) -> Bool {
  every a in ahead {
    every b in behind { may_lead(a.batch, b.batch) }
  }
}

// Whether every batch in `parcels` is also in `source`.
pub spec fn comes_from(parcels: [Parcel], source: [Parcel]) -> Bool {
  every parcel in parcels {
    any other in source { other.batch == parcel.batch }
  }
}

pub spec fn Parcel.contains(self, product: Text) -> Bool {
  product == @batch.product or @mixed_with.has(product)
}

// Wherever two products meet, the one behind is mixed with all that's in the fuel ahead.
pub spec fn has_zones(parcels: [Parcel]) -> Bool {
  every at in 1..parcels.size { may_touch(parcels[at - 1], parcels[at]) }
}

pub spec fn may_touch(ahead: Parcel, behind: Parcel) -> Bool {
  behind.batch.product == ahead.batch.product
    or (behind.mixed_with.has(ahead.batch.product)
      and every product in ahead.mixed_with { behind.contains(product) })
}

// A product that may be in some of a batch's liters.
pub data Ingredient { batch: Batch, product: Text }

// How many of the batch's liters have the product in them.
pub spec fn liters_with(parcels: [Parcel], part: Ingredient) -> Int {
  parcels.sum(parcel => parcel.liters_with(part))
}

pub spec fn Parcel.liters_with(self, part: Ingredient) -> Int {
  if @batch == part.batch and @contains(part.product) { @liters } else { 0 }
}

// Whether the product is in that liter, counting from 0.
pub spec fn is_in_liter(product: Text, parcels: [Parcel], liter: Int) -> Bool {
  last = parcels.last() else return false
  ahead = parcels[..parcels.size - 1]
  is_in_liter(product, ahead, liter)
    or (0 <= liter - total(ahead) < last.liters and last.contains(product))
}

pub proof fn liters_of_joined(ahead: [Parcel], behind: [Parcel], product: Text, liter: Int) {
  about is_in_liter(product, ahead + behind, liter)
  claim is_in_liter(product, ahead + behind, liter)
    == (is_in_liter(product, ahead, liter) or is_in_liter(product, behind, liter - total(ahead)))
}

// The batch's product if that liter is mixed, counting from 0.
pub spec fn zone_at(parcels: [Parcel], liter: Int) -> Text? {
  last = try parcels.last()
  ahead = parcels[..parcels.size - 1]
  if liter < total(ahead) { return zone_at(ahead, liter) }
  is_mixed = any other in last.mixed_with { other != last.batch.product }
  if liter < total(parcels) and is_mixed { last.batch.product } else { none }
}

pub proof fn zones_of_joined(ahead: [Parcel], behind: [Parcel], liter: Int) {
  about zone_at(ahead + behind, liter)
  claim zone_at(ahead + behind, liter)
    == if liter < total(ahead) {
      zone_at(ahead, liter)
    } else {
      zone_at(behind, liter - total(ahead))
    }
}

// What that liter guards, counting from 0.
pub spec fn guards_at(parcels: [Parcel], liter: Int) -> List<Text>? {
  last = try parcels.last()
  ahead = parcels[..parcels.size - 1]
  if liter < total(ahead) { return guards_at(ahead, liter) }
  if liter < total(parcels) { last.guards } else { none }
}

pub proof fn guards_of_joined(ahead: [Parcel], behind: [Parcel]) {
  claim every liter: Int {
    guards_at(ahead + behind, liter)
      == if liter < total(ahead) {
        guards_at(ahead, liter)
      } else {
        guards_at(behind, liter - total(ahead))
      }
  }
}
