// A real zone never arrives to the liter, so a terminal cuts wide of it. The clean fuel that it
// cuts with a zone is its margin.
import json { Json }
import sql { Row }
import ./parcels { Parcel, comes_from, in_order, total }

// How many liters a terminal cuts on each side of a zone.
pub data Margin is Json, Row { before_liters: Size, after_liters: Size }

// The nearest mixed liter on one side of a point. `gap` is the clean liters that lie between.
pub data NearZone { products: List<Text>, gap: Size } where not products.is_empty()

// Looks back from the end of `passed`. `earlier` is what was found from its start.
pub fn last_zone(earlier: NearZone?, passed: [Parcel]) -> NearZone? {
  var gap = 0
  for parcel in reverse passed {
    if parcel.is_mixed() { return NearZone { products: parcel.products(), gap } }
    gap += parcel.liters
  }

  zone = try earlier
  NearZone { products: copy zone.products, gap: zone.gap + gap }
}

// Looks on from the start of `coming`. `later` is what was found from its end.
pub fn next_zone(coming: [Parcel], later: NearZone?) -> NearZone? {
  var gap = 0
  for parcel in coming {
    if parcel.is_mixed() { return NearZone { products: parcel.products(), gap } }
    gap += parcel.liters
  }

  zone = try later
  NearZone { products: copy zone.products, gap: zone.gap + gap }
}

// Returns the same fuel, with its margin in parcels that say what they guard. `earlier` is the last
// zone before this fuel, and `later` is the first after it.
pub fn Margin.mark(self, earlier: NearZone?, passing: [Parcel], later: NearZone?) -> List<Parcel> {
  claim total(result) == total(passing) and comes_from(result, passing)
  claim if in_order(passing) { in_order(result) }

  var marked = List<Parcel>()
  for at, parcel in passing {
    invariant total(marked) == total(passing[..at]) and comes_from(marked, passing[..at])
    invariant if in_order(passing) { in_order(marked) }

    if parcel.is_mixed() {
      marked.push(parcel)
    } else {
      (last, next) = (last_zone(earlier, passing[..at]), next_zone(passing[at + 1..], later))
      marked.append(@split(last, parcel, next))
    }
  }

  marked
}

// A clean parcel's head may guard the last zone, and the tail of what's left may guard the next.
fn Margin.split(self, last: NearZone?, clean: Parcel, next: NearZone?) -> List<Parcel> {
  claim total(result) == clean.liters and every part in result { part.batch == clean.batch }

  head = min(reach(last, @after_liters), clean.liters)
  tail = min(reach(next, @before_liters), clean.liters - head)
  part_of(clean, head, last)
    + part_of(clean, clean.liters - head - tail, none)
    + part_of(clean, tail, next)
}

// How far a margin of that width extends beyond the zone's gap.
fn reach(near: NearZone?, width: Size) -> Size {
  if near is some(zone) and zone.gap < width { width - zone.gap } else { 0 }
}

fn part_of(clean: Parcel, liters: Int, guarded: NearZone?) -> List<Parcel> {
  if liters == 0 { return [] }
  [Parcel { batch: clean.batch, guards: guarded?.products, liters }]
}
