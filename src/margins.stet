// A real zone never arrives to the liter, so a terminal cuts wide of it. The clean fuel that it
// cuts with a zone is its margin.
import json { Json }
import sql { Row }
import ./parcels { Parcel }

// How many liters a terminal cuts on each side of a zone.
pub data Margin is Json, Row { before_liters: Size, after_liters: Size }

// The nearest mixed liter on one side of a point. `gap` is the clean liters that lie between.
pub data NearZone { products: List<Text>, gap: Size } where not products.is_empty()

// Looks back from the end of `passed`. `earlier` is what was found from its start.
pub fn last_zone(take earlier: NearZone?, passed: [Parcel]) -> NearZone? {
  var gap = 0
  for parcel in reverse passed {
    if parcel.is_mixed() { return NearZone { products: parcel.products(), gap } }
    gap += parcel.liters
  }

  zone = try earlier
  NearZone { products: zone.products, gap: zone.gap + gap }
}
