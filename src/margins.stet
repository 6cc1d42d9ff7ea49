// A real zone never arrives to the liter, so a terminal cuts wide of it. The clean fuel that it
// cuts with a zone is its margin.
import json { Json }
import sql { Row }
import ./parcels { Parcel, comes_from, guards_at, in_order, total }

// How many liters a terminal cuts on each side of a zone.
pub data Margin is Json, Row { before_liters: Size, after_liters: Size }

// The nearest mixed liter on one side of a point. `gap` is the clean liters that lie between.
pub data NearZone { products: List<Text>, gap: Size } where not products.is_empty()

// Looks back from the end of `passed`. `earlier` is what was found from its start.
pub fn last_zone(earlier: NearZone?, passed: [Parcel]) -> NearZone? {
  claim every at, parcel in passed {
    if parcel.is_mixed() and are_clean(passed[at + 1..]) {
      is_zone(result, parcel, total(passed[at + 1..]))
    }
  }

  claim if are_clean(passed) { is_further(result, earlier, total(passed)) }

  var gap = 0
  for parcel in reverse passed {
    if parcel.is_mixed() { return NearZone { products: parcel.products(), gap } }
    gap += parcel.liters
  }

  zone = try earlier
  NearZone { products: copy zone.products, gap: zone.gap + gap }
}

// Looks on from the start of `coming`. `later` is what was found from its end.
pub fn next_zone(coming: [Parcel], later: NearZone?) -> NearZone? {
  claim every at, parcel in coming {
    if parcel.is_mixed() and are_clean(coming[..at]) {
      is_zone(result, parcel, total(coming[..at]))
    }
  }

  claim if are_clean(coming) { is_further(result, later, total(coming)) }

  var gap = 0
  for parcel in coming {
    if parcel.is_mixed() { return NearZone { products: parcel.products(), gap } }
    gap += parcel.liters
  }

  zone = try later
  NearZone { products: copy zone.products, gap: zone.gap + gap }
}

// Returns the same fuel, with its margin in parcels that say what they guard. `earlier` is the last
// zone before this fuel, and `later` is the first after it.
pub fn Margin.mark(self, earlier: NearZone?, passing: [Parcel], later: NearZone?) -> List<Parcel> {
  claim total(result) == total(passing) and comes_from(result, passing)
  claim if in_order(passing) { in_order(result) }

  // Each clean liter is margin just if it's near enough to a zone, and guards the right one.
  claim every at, parcel in passing {
    every liter in 0..parcel.liters {
      parcel.is_mixed()
        or guards_at(result, total(passing[..at]) + liter) == @guarded(
          last_zone(earlier, passing[..at]),
          parcel,
          liter,
          next_zone(passing[at + 1..], later),
        )
    }
  }

  // With no margin set, the fuel is left just as it was.
  claim if @before_liters == 0
      and @after_liters == 0
      and passing.all(parcel => parcel.guards is none) {
    result == passing
  }

  var marked = List<Parcel>()
  for at, parcel in passing {
    invariant total(marked) == total(passing[..at]) and comes_from(marked, passing[..at])
    invariant every done in 0..at {
      every liter in 0..passing[done].liters {
        passing[done].is_mixed()
          or guards_at(marked, total(passing[..done]) + liter) == @guarded(
            last_zone(earlier, passing[..done]),
            passing[done],
            liter,
            next_zone(passing[done + 1..], later),
          )
      }
    }

    if parcel.is_mixed() {
      marked.push(parcel)
    } else {
      (last, next) = (last_zone(earlier, passing[..at]), next_zone(passing[at + 1..], later))
      marked.append(@split(last, parcel, next))
    }
  }

  marked
}

// A clean parcel's head may guard the last zone, and the tail of what's left may guard the next.
fn Margin.split(self, last: NearZone?, clean: Parcel, next: NearZone?) -> List<Parcel> {
  claim total(result) == clean.liters and every part in result { part.batch == clean.batch }
  claim every liter in 0..clean.liters {
    guards_at(result, liter) == @guarded(last, clean, liter, next)
  }

  head = min(reach(last, @after_liters), clean.liters)
  tail = min(reach(next, @before_liters), clean.liters - head)
  part_of(clean, head, last)
    + part_of(clean, clean.liters - head - tail, none)
    + part_of(clean, tail, next)
}

// How far a margin of that width extends beyond the zone's gap.
fn reach(near: NearZone?, width: Size) -> Size {
  if near is some(zone) and zone.gap < width { width - zone.gap } else { 0 }
}

fn part_of(clean: Parcel, liters: Int, guarded: NearZone?) -> List<Parcel> {
  if liters == 0 { return [] }
  [Parcel { batch: clean.batch, guards: guarded?.products, liters }]
}

// ## Terms for claims

// What one liter of a clean parcel should guard, given the zones nearest to the parcel's two ends.
pub spec fn Margin.guarded(
  self,
  last: NearZone?,
  clean: Parcel,
  liter: Int,
  next: NearZone?,
) -> List<Text>? {
  if last is some(zone) and zone.gap + liter + 1 <= @after_liters { return zone.products }
  if next is some(zone) and zone.gap + clean.liters - liter <= @before_liters {
    return zone.products
  }

  none
}

spec fn are_clean(fuel: [Parcel]) -> Bool {
  every parcel in fuel { not parcel.is_mixed() }
}

spec fn is_zone(found: NearZone?, mixed: Parcel, gap: Int) -> Bool {
  found is some(zone)
    and zone.gap == gap
    and every product: Text { zone.products.has(product) == mixed.contains(product) }
}

spec fn is_further(found: NearZone?, near: NearZone?, liters: Int) -> Bool {
  from = near else return found is none
  found is some(zone) and zone.products == from.products and zone.gap == from.gap + liters
}
