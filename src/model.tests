// A model of a line that moves one liter at a time. It calls none of the code that it checks.
import ./parcels { Parcel, Portion }

pub data Liter { batch: Int, product: Text, contains: Set<Text> }

pub fn Liter.new(batch: Int, product: Text) -> Liter {
  Liter { batch, product, contains: Set.of([copy product]) }
}

pub fn Liter.is_mixed(self) -> Bool { @contains.size > 1 }

pub fn Liter.portion(self) -> Portion {
  if @is_mixed() { :mixed } else { :clean }
}

// The liter that's furthest along is first. `passed` has all that have left.
pub data Tube { liters: List<Liter>, mix_liters: Int, passed: List<Liter> = [] }

pub fn Tube.new(liters: Int, mix_liters: Int, full_of: Liter) -> Tube {
  Tube { liters: List.filled(liters, full_of), mix_liters }
}

// Returns the liter that leaves the far end.
pub fn Tube.push(edit self, take liter: Liter) -> Liter {
  if @liters.last_items(@mix_liters).any(other => other.product != liter.product) {
    liter.contains.add_all(@liters[@liters.size - 1].contains)
  }

  @liters.push(liter)
  @passed.push(@liters[0])
  @liters.remove(0)
}

pub fn liters_in(parcel: Parcel) -> List<Liter> {
  var liter = Liter(parcel.batch.id, parcel.batch.product)
  liter.contains.extend(parcel.mixed_with)
  List.filled(parcel.liters, liter)
}
