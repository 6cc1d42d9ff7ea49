import ./margins { NearZone }
import ./model { Liter, Tube, liters_in }
import ./samples { opened, tank_at, with_mixtures }
import ./tanks { Tank }

fn regular(liters: Liters) -> Injection { Injection { batch: 3, product: "regular", liters } }

fn draw(terminal: Int, batch: Int, product: Text?, liters: Liters) -> Draw {
  tank = tank_at(terminal, 9, product)
  Draw { tank, batch, portion: if product is none { :mixed } else { :clean }, liters }
}

// Writes each section's parcels, the furthest along first.
fn sketch(fill: Linefill) -> List<Text> {
  fill.sections.map(section => {
    section.parcels.map(parcel => "{parcel.liters} {parcel.products().join("+")}").join(", ")
  })
}

test "a line opens with its mixed zones in place" {
  expect sketch(opened()) == ["20 diesel, 10 jet+diesel, 70 jet", "200 diesel"]
}

test "what a terminal draws doesn't move the line beyond it" {
  (fill, _) = opened().after(regular(15), [draw(1, 1, "diesel", 15)])
  expect sketch(fill)
    == ["5 diesel, 10 jet+diesel, 70 jet, 10 regular+jet, 5 regular", "200 diesel"]
}

test "a zone forms again when a terminal takes it out" {
  (fill, _) = opened().after(regular(60), [draw(1, 2, none, 10), draw(2, 1, "diesel", 50)])
  expect sketch(fill)[1] == "170 diesel, 20 jet+diesel, 10 jet"
}

test "when a terminal takes a whole batch, its neighbors mix" {
  draws = [draw(1, 2, none, 10), draw(1, 2, "jet", 70), draw(2, 1, "diesel", 50)]
  (fill, _) = opened().after(regular(130), draws)
  expect sketch(fill)[1] == "170 diesel, 20 regular+diesel+jet, 10 regular"
}

test "a terminal can't draw a batch that hasn't come, or has gone by" {
  expect opened().after(regular(30), [draw(1, 2, "jet", 30)]) fails tanks.BadDraw.not_passing(
    9,
    2,
    0,
  )
  (fill, _) = opened().after(regular(30), [draw(2, 1, "diesel", 30)])
  expect fill.after(regular(5), [draw(1, 1, "diesel", 5)]) fails tanks.BadDraw.not_passing(9, 1, 0)
}

test "as much has to leave as enters" {
  expect opened().after(regular(5), [draw(2, 1, "diesel", 4)]) fails BadBalance.unbalanced(5, 4)
  expect opened().after(regular(5), [draw(3, 1, "diesel", 5)]) fails BadBalance.off_the_line
}

test "a terminal remembers a zone unless it had wholly passed when the line opened" {
  past_midway = each(9, 10)
  (fill, _) = opened(jet_liters: 100 + past_midway).after(regular(5), [draw(2, 1, "diesel", 5)])
  expected: NearZone? = if past_midway == 9 {
    NearZone { products: ["jet", "diesel"], gap: 4 }
  } else {
    none
  }

  expect fill.sections[0].last_zone == expected
}

// ## Against the model

type Fuel = diesel | jet | regular
type Few = Int where 1 <= it <= 12
type Stop = Int where 0 <= it <= 2

// `stops` says which terminal draws, for each liter in turn, and starts again when it runs out.
data Step { new_batch: Fuel?, liters: Few, stops: [Stop; 3] }

// Draws the liter into a tank that's meant for just what it contains.
fn draw_of(liter: Liter, terminal: Int) -> Draw {
  tank = with_mixtures(tank_at(terminal, 9, liter.product, capacity: 1), [liter.contains.keys()])
  Draw { tank, batch: liter.batch, portion: liter.portion(), liters: 1 }
}

// No liter that has passed has a product that its batch's liter ahead lacks. What's left of a plan
// relies on that, and so does sharing a zone among tanks.
fn have_narrowing_zones(tubes: [Tube]) -> Bool {
  tubes.all(tube => {
    tube.passed.chunks_by(liter => liter.batch).all(own => {
      every at in 1..own.size { own[at - 1].contains.has_all(own[at].contains) }
    })
  })
}

test "a linefill agrees with the model" (steps: List<Step>) {
  small: List<Pipe> = [
    Pipe { terminal: 0, liters: 6, meters: 1, mix_liters: 2 },
    Pipe { terminal: 1, liters: 4, meters: 1, mix_liters: 4 },
    Pipe { terminal: 2, liters: 7, meters: 1, mix_liters: 3 },
  ]
  var batch = 1, product: Text = "diesel"
  var fill = Linefill.opening(small, [Injection { batch, product, liters: 17 }])
  var tubes = small.map(pipe => Tube(pipe.liters, pipe.mix_liters, Liter(batch, product)))

  for step in steps {
    if step.new_batch is some(fuel) {
      batch += 1
      product = fuel.name
    }

    var draws = List<Draw>(), drawn = List<Liter>()
    for count in 0..step.liters {
      var liter = Liter(batch, product)
      stop = step.stops[count % 3]
      for at in 0..=stop { liter = tubes[at].push(liter) }

      draws.push(draw_of(liter, stop))
      drawn.push(liter)
    }

    (next, receipts) = fill.after(Injection { batch, product, liters: step.liters }, draws)
    fill = next
    expect fill.sections.map(section => section.parcels.flat_map(liters_in))
      == tubes.map(tube => copy tube.liters)
    for at, tube in tubes {
      last_mixed = tube.passed.find_last_where(liter => liter.is_mixed())
      expect fill.sections[at].last_zone.map(zone => (Set.of(zone.products), Int(zone.gap)))
        == last_mixed.map(index => (copy tube.passed[index].contains, tube.passed.size - 1 - index))
    }

    expect receipts.size == drawn.size
    for liter in drawn {
      expect receipts.count(receipt => liters_in(receipt.parcel) == [copy liter])
        == drawn.count(other => other == liter)
    }
  }

  expect have_narrowing_zones(tubes)
}

// Zones are longest in the first section, so a later one adds products to just their heads.
const tapering: List<Pipe> =
  [0, 1, 2].map(stop => Pipe { terminal: stop, liters: 6, meters: 1, mix_liters: 6 - 2 * stop })

test "a line opens with its batches in the order given, and the model's zones" (
  lots: List<(Fuel, Few)>,
) {
  // The first batch has whatever room the others leave.
  var batches: List<Injection> = [Injection { batch: 0, product: "diesel", liters: 18 }]
  var tubes = tapering.map(pipe => Tube(pipe.liters, pipe.mix_liters, Liter(0, "diesel")))
  for (fuel, liters) in lots {
    if liters >= batches[0].liters { continue }
    batches[0].liters -= liters
    for _ in 0..liters {
      var liter = Liter(batches.size, fuel.name)
      for edit tube in tubes { liter = tube.push(liter) }
    }

    batches.push(Injection { batch: batches.size, product: fuel.name, liters })
  }

  fill = Linefill.opening(tapering, batches)
  found = fill.sections.map(section => section.parcels.flat_map(liters_in))
  expect found == tubes.map(tube => copy tube.liters)
  expect found.reversed().flat_map(section => section.map(liter => liter.batch))
    == batches.flat_map(each => List.filled(each.liters, each.batch))
}

// Each liter that reaches `stop` goes into a tank for what it contains, and maybe more.
data Sharing { fuel: Fuel, liters: Few, stop: Stop, also_takes: [Fuel?; 3], places: [Few; 12] }

test "a zone can be shared among tanks, in whatever order a reading lists them" (
  steps: List<Sharing>,
) {
  var fill = Linefill.opening(tapering, [Injection { batch: 0, product: "diesel", liters: 18 }])
  var tubes = tapering.map(pipe => Tube(pipe.liters, pipe.mix_liters, Liter(0, "diesel")))
  for index, step in steps {
    injection = Injection { batch: index + 1, product: step.fuel.name, liters: step.liters }
    var placed = List<(Few, Draw)>()
    for count in 0..step.liters {
      var liter = Liter(injection.batch, injection.product)
      for at in 0..=step.stop { liter = tubes[at].push(liter) }

      var next = draw_of(liter, step.stop)
      if step.also_takes[count % 3] is some(fuel) {
        next.tank.mixtures.edit_value(all => all[0].push(fuel.name))
      }

      placed.push((step.places[count], next))
    }

    draws = placed.sorted_by(((place, _)) => place).map(((_, each)) => copy each)
    fill = fill.after(injection, draws).0
    expect fill.sections.map(section => section.parcels.flat_map(liters_in))
      == tubes.map(tube => copy tube.liters)
  }

  expect have_narrowing_zones(tubes)
}
