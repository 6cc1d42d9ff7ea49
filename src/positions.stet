// Where each stretch of fuel is, measured from the source.
import json { Json }
import ./linefill { Linefill }
import ./parcels { Parcel, total }

// `liters` is the volume of pipe between the source and the point, and is exact. `meters` is
// rounded down, and takes each section to be of one bore.
pub data Point is Json { liters: Int, meters: Int }

// The head is the end that's further along.
pub data Span is Json {
  batch: Int,
  product: Text,
  mixed_with: List<Text>,
  liters: Int,
  tail: Point,
  head: Point,
}

// Returns the spans from the source outward. One that lies across a terminal isn't split there.
pub fn spans(fill: Linefill) -> List<Span> {
  claim covers(result, fill.sections.sum(section => section.pipe.liters))

  var found = List<Span>(), start = Point { liters: 0, meters: 0 }
  for at, section in fill.sections {
    invariant start.liters == fill.sections[..at].sum(each => each.pipe.liters)
      and covers(found, start.liters)

    var tail = start, filled = 0
    for index, parcel in reverse section.parcels {
      invariant filled == total(section.parcels[index..]) and tail.liters == start.liters + filled

      filled += parcel.liters
      head = Point {
        liters: start.liters + filled,
        meters: start.meters + section.pipe.meters * filled / section.pipe.liters,
      }

      add(edit found, parcel, tail, head)
      tail = head
    }

    start = tail
  }

  found
}

fn add(edit found: List<Span>, parcel: Parcel, tail: Point, head: Point) {
  claim if covers(old found, tail.liters) and head.liters == tail.liters + parcel.liters {
    covers(found, head.liters)
  }

  if edit found.last() is some(last)
      and last.batch == parcel.batch.id
      and last.mixed_with == parcel.mixed_with {
    last.liters += parcel.liters
    last.head = head
    return
  }

  found.push(Span {
    batch: parcel.batch.id,
    product: parcel.batch.product,
    mixed_with: parcel.mixed_with,
    liters: parcel.liters,
    tail,
    head,
  })
}

// The spans run from the source to that many liters, with no gap or overlap.
pub spec fn covers(found: [Span], liters: Int) -> Bool {
  found.sum(span => span.liters) == liters
    and reach(found, found.size) == liters
    and every at, span in found {
      span.liters > 0
        and span.tail.liters == reach(found, at)
        and span.head.liters == span.tail.liters + span.liters
    }
}

spec fn reach(found: [Span], count: Int) -> Int {
  if 0 < count <= found.size { found[count - 1].head.liters } else { 0 }
}
