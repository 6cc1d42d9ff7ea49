// A model of a line that moves one liter at a time. It calls none of the code that it checks.
import ./margins { Margin }
import ./parcels { Parcel, Portion }

// It has `guards` only while it's margin at a terminal.
pub data Liter { batch: Int, product: Text, contains: Set<Text>, guards: Set<Text> = Set() }

pub fn Liter.new(batch: Int, product: Text) -> Liter {
  Liter { batch, product, contains: Set.of([copy product]) }
}

pub fn Liter.is_mixed(self) -> Bool { @contains.size > 1 }

pub fn Liter.portion(self) -> Portion {
  if @is_mixed() { :mixed } else if @guards.size > 0 { :margin } else { :clean }
}

// The liter that's furthest along is first. `passed` has all that have left.
pub data Tube { liters: List<Liter>, mix_liters: Int, passed: List<Liter> = [] }

pub fn Tube.new(liters: Int, mix_liters: Int, full_of: Liter) -> Tube {
  Tube { liters: List.filled(liters, full_of), mix_liters }
}

// Returns the liter that leaves the far end.
pub fn Tube.push(edit self, take liter: Liter) -> Liter {
  (nearest, ahead) = (@liters.last_items(@mix_liters), @liters[@liters.size - 1])
  is_new_product = nearest.any(other => other.product != liter.product)
  is_behind_small_zone = ahead.is_mixed() and nearest.any(other => not other.is_mixed())
  if is_new_product or is_behind_small_zone { liter.contains.add_all(ahead.contains) }

  @liters.push(liter)
  @passed.push(@liters[0])
  @liters.remove(0)
}

pub fn liters_in(parcel: Parcel) -> List<Liter> {
  var liter = Liter(parcel.batch.id, parcel.batch.product)
  liter.contains.extend(parcel.mixed_with)
  if parcel.guards is some(products) { liter.guards.extend(products) }
  List.filled(parcel.liters, liter)
}

// Returns the liter as a terminal sees it, given all that pass there before it and after it.
pub fn Liter.between(self, passed: [Liter], coming: [Liter], margin: Margin) -> Liter {
  if @is_mixed() { return self }
  guarded = passed.last_items(margin.after_liters).last_where(each => each.is_mixed())
    else coming.first_items(margin.before_liters).first_where(each => each.is_mixed())
    else return self
  Liter { ..copy self, guards: guarded.contains }
}
