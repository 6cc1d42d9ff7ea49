import ./model { Liter, Tube, liters_in }
import ./samples { diesel, jet }

const more_jet = Batch { id: 3, turn: 3, product: "jet" }
const regular = Batch { id: 4, turn: 4, product: "regular" }

fn diesel_section() -> Section {
  Section.full_of(Pipe { terminal: 1, liters: 100, meters: 1, mix_liters: 10 }, diesel)
}

fn clean(batch: Batch, liters: Liters) -> Parcel { Parcel { batch, liters } }

fn mixed(batch: Batch, mixed_with: List<Text>, liters: Liters) -> Parcel {
  Parcel { batch, mixed_with, liters }
}

test "a new product pushes the old one out, with a mixed zone between them" {
  var section = diesel_section()
  expect section.push([clean(jet, 30)]) == [clean(diesel, 30)]
  expect section.parcels == [clean(diesel, 70), mixed(jet, ["diesel"], 10), clean(jet, 20)]
}

test "more than the section holds goes right through it" {
  var section = diesel_section()
  expect section.push([clean(jet, 150)])
    == [clean(diesel, 100), mixed(jet, ["diesel"], 10), clean(jet, 40)]
  expect section.parcels == [clean(jet, 100)]
}

test "a zone carries on into the next batch of the same product, and no new one forms" {
  var section = diesel_section()
  _ = section.push([clean(jet, 4), clean(more_jet, 16)])
  expect section.parcels[1..]
    == [mixed(jet, ["diesel"], 4), mixed(more_jet, ["diesel"], 6), clean(more_jet, 10)]
}

test "a batch that's shorter than its zone leaves a mixture of three products" {
  var section = diesel_section()
  _ = section.push([clean(jet, 4), clean(regular, 10)])
  expect section.parcels[1..] == [mixed(jet, ["diesel"], 4), mixed(regular, ["diesel", "jet"], 10)]
}

test "a smaller zone grows as it enters" {
  var section = diesel_section()
  _ = section.push([mixed(jet, ["diesel"], 3), clean(jet, 17)])
  expect section.parcels[1..] == [mixed(jet, ["diesel"], 10), clean(jet, 10)]
}

test "a saved section that doesn't add up, is out of order or lacks a zone can't be read" {
  var section = diesel_section()
  _ = section.push([clean(jet, 30)])
  saved = json.encode(section)
  expect json.try_decode<Section>(saved) == section
  expect json.try_decode<Section>(saved.replace("70", "71")) is none
  expect json.try_decode<Section>(saved.replace(`"turn":1`, `"turn":3`)) is none
  expect json.try_decode<Section>(saved.replace(`["diesel"]`, "[]")) is none
}

test "what a zone grows by has all of the zone's products" {
  var section = diesel_section()
  _ = section.push([mixed(regular, ["jet"], 3), clean(regular, 7)])
  expect section.parcels[1..] == [mixed(regular, ["diesel", "jet"], 10)]
}

test "behind clean fuel of its own product, mixed liters of any batch or mixture are one zone" {
  var section = diesel_section()
  _ = section.push([clean(jet, 100)])
  _ = section.push([mixed(jet, ["diesel"], 3), mixed(more_jet, ["regular"], 4), clean(more_jet, 9)])
  expect section.parcels[1..]
    == [mixed(jet, ["diesel"], 3), mixed(more_jet, ["diesel", "regular"], 7), clean(more_jet, 6)]
}

test "a larger zone keeps its size" {
  var section = diesel_section()
  inflow = [mixed(diesel, ["jet"], 11), clean(diesel, 9)]
  _ = section.push(inflow)
  expect section.parcels[1..] == inflow
}

test "a small zone that an older build saved stays as it is until it enters the next section" {
  saved = [clean(diesel, 4), mixed(diesel, ["jet"], 6), clean(diesel, 90)]
  var next = diesel_section()
  var section = json.decode<Section>(json.encode(Section { pipe: next.pipe, parcels: saved }))
  outflow = section.push([clean(diesel, 100)])
  expect outflow == saved

  _ = next.push(outflow)
  expect next.parcels == [clean(diesel, 4), mixed(diesel, ["jet"], 10), clean(diesel, 86)]
}

// ## Against the model

type Fuel = diesel | jet | regular
type Few = Int where 1 <= it <= 12

// Terminals upstream can draw whatever lay between two parcels, so any may follow any other.
data Piece { new_batch: Fuel?, mixed_with: Fuel?, liters: Few }

test "whatever enters a section mixes as the model says" (pushes: List<[Piece; 2]>) {
  var section = Section.full_of(Pipe { terminal: 1, liters: 12, meters: 1, mix_liters: 10 }, diesel)
  var tube = Tube(12, 10, Liter(diesel.id, diesel.product)), batch = diesel
  for pieces in pushes {
    var inflow = List<Parcel>()
    for piece in pieces {
      if piece.new_batch is some(fuel) {
        batch = Batch { id: batch.id + 1, turn: batch.turn + 1, product: fuel.name }
      }

      inflow.push(
        if piece.mixed_with is some(other) and other.name != batch.product {
          mixed(batch, [Text(other.name)], piece.liters)
        } else {
          clean(batch, piece.liters)
        }
      )
    }

    outflow = section.push(inflow)
    for liter in inflow.flat_map(liters_in) { _ = tube.push(liter) }

    expect outflow.flat_map(liters_in)
      == tube.passed.last_items(inflow.sum(each => Int(each.liters)))
    expect section.parcels.flat_map(liters_in) == tube.liters
  }
}
