import ./model { liters_in }
import ./parcels { Liters }
import ./samples { jet }

fn zone_with(product: Text, gap: Size) -> NearZone { NearZone { products: ["jet", product], gap } }

// Marks that much clean jet fuel, with a margin of 5 liters before a zone and 10 after.
fn sketch(earlier: NearZone?, liters: Liters, later: NearZone?) -> List<Text> {
  margin = Margin { before_liters: 5, after_liters: 10 }
  marked = margin.mark(earlier, [Parcel { batch: jet, liters }], later)
  marked.map(parcel => "{parcel.liters} {parcel.guards?.last() else "clean"}")
}

test "margin that's within reach of two zones guards the one that has passed" {
  (last, next) = (zone_with("diesel", 0), zone_with("regular", 0))
  expect sketch(last, 16, next) == ["10 diesel", "1 clean", "5 regular"]
  expect sketch(last, 12, next) == ["10 diesel", "2 regular"]
  expect sketch(last, 4, next) == ["4 diesel"]
}

test "the liters that lie between count toward a margin" {
  expect sketch(zone_with("diesel", 9), 9, zone_with("regular", 4))
    == ["1 diesel", "7 clean", "1 regular"]
  expect sketch(zone_with("diesel", 10), 9, zone_with("regular", 5)) == ["9 clean"]
}

type Other = diesel | regular
type Few = Int where 1 <= it <= 6
type Width = Int where 0 <= it <= 12

fn parcels_of(drafts: [(Other?, Few)]) -> List<Parcel> {
  drafts.map(((other, liters)) => {
    mixed_with: List<Text> = if other is some(fuel) { [Text(fuel.name)] } else { [] }
    Parcel { batch: jet, mixed_with, liters }
  })
}

test "margin is marked as in the model, whatever has passed or is still to come" (
  drafts: [List<(Other?, Few)>; 3],
  before_liters: Width,
  after_liters: Width,
) {
  (passed, passing, coming) = (parcels_of(drafts[0]), parcels_of(drafts[1]), parcels_of(drafts[2]))
  margin = Margin { before_liters, after_liters }
  all = (passed + passing + coming).flat_map(liters_in)
  expected = List.filled_by(all.size, at => all[at].between(all[..at], all[at + 1..], margin))
  expect margin.mark(last_zone(none, passed), passing, next_zone(coming, none)).flat_map(liters_in)
    == expected[passed.flat_map(liters_in).size..all.size - coming.flat_map(liters_in).size]
}
