// Where each stretch of fuel is, measured from the source.
import json { Json }
import ./linefill { Linefill }
import ./parcels { Parcel }

// `liters` is the volume of pipe between the source and the point, and is exact. `meters` is
// rounded down, and takes each section to be of one bore.
pub data Point is Json { liters: Int, meters: Int }

// The head is the end that's further along.
pub data Span is Json {
  batch: Int,
  product: Text,
  mixed_with: List<Text>,
  liters: Int,
  tail: Point,
  head: Point,
}

// Returns the spans from the source outward. One that lies across a terminal isn't split there.
pub fn spans(fill: Linefill) -> List<Span> {
  var found = List<Span>(), start = Point { liters: 0, meters: 0 }
  for section in fill.sections {
    var tail = start, filled = 0
    for parcel in reverse section.parcels {
      filled += parcel.liters
      head = Point {
        liters: start.liters + filled,
        meters: start.meters + section.pipe.meters * filled / section.pipe.liters,
      }

      add(edit found, parcel, tail, head)
      tail = head
    }

    start = tail
  }

  found
}

fn add(edit found: List<Span>, parcel: Parcel, tail: Point, head: Point) {
  if edit found.last() is some(last)
      and last.batch == parcel.batch.id
      and last.mixed_with == parcel.mixed_with {
    last.liters += parcel.liters
    last.head = head
    return
  }

  found.push(Span {
    batch: parcel.batch.id,
    product: parcel.batch.product,
    mixed_with: parcel.mixed_with,
    liters: parcel.liters,
    tail,
    head,
  })
}
