import ./samples { tank_at, with_mixtures }
import ./tanks { Tank }

// Each of four batches is planned at 100 liters.
fn runs_left(pumped: [Int], at_source: Int) -> List<(Int, Int)> {
  planned = [0, 1, 2, 3].map(batch => Run {
    batch,
    product: "jet",
    liters: 100,
    liters_per_hour: 1,
    not_before: none,
  })

  runs(planned, batch => pumped[batch], at_source, is_pumping: false)
    .map(run => (run.batch, Int(run.liters)))
}

expect runs_left([100, 30, 0, 0], 1) == [(1, 70), (2, 100), (3, 100)]

test "a batch that was cut short or overpumped has nothing left" {
  expect runs_left([60, 100, 0, 0], 1) == [(2, 100), (3, 100)]
  expect runs_left([60, 120, 0, 0], 1) == [(2, 100), (3, 100)]
}

test "a batch that was started out of turn is finished first" {
  expect runs_left([100, 0, 30, 0], 2) == [(2, 70), (1, 100), (3, 100)]
}

// Tanks 10 and 11 are at terminal 1, and tank 20 is at terminal 2. Each is to get 50 liters.
fn deliveries_left(received: [Received], portion: Portion = :clean) -> List<(Int, Int)> {
  planned = [10, 11, 20].map(id => Draw {
    tank: tank_at(id / 10, id, "jet"),
    batch: 1,
    portion,
    liters: 50,
  })

  deliveries(planned, received).map(delivery => (delivery.tank.id, Int(delivery.liters)))
}

fn got(tank: Int, liters: Int, mixed_with: List<Text> = [], is_margin: Bool = false) -> Received {
  fuel = RecordedFuel { product: "jet", mixed_with, is_margin }
  Received { terminal: tank / 10, tank, batch: 1, fuel, liters }
}

test "a delivery counts against its own tank first, and then the terminal's others" {
  expect deliveries_left([got(11, 50)]) == [(10, 50), (20, 50)]
  expect deliveries_left([got(11, 60)]) == [(10, 40), (20, 50)]
  expect deliveries_left([got(12, 70)]) == [(11, 30), (20, 50)]
  expect deliveries_left([got(10, 500), got(20, 1)]) == [(20, 49)]
}

test "another batch, or the batch's mixed zone, doesn't count" {
  others = [Received { ..got(10, 50), batch: 2 }, got(10, 50, mixed_with: ["diesel"])]
  expect deliveries_left(others) == [(10, 50), (11, 50), (20, 50)]
}

test "recorded margin counts only against planned margin, and nothing else does" {
  margin = got(11, 60, is_margin: true)
  expect deliveries_left([copy margin], :margin) == [(10, 40), (20, 50)]
  expect deliveries_left([copy margin], each(:clean, :mixed)) == [(10, 50), (11, 50), (20, 50)]

  others = [got(10, 50), got(10, 50, mixed_with: ["diesel"]), Received { ..margin, batch: 2 }]
  expect deliveries_left(others, :margin) == [(10, 50), (11, 50), (20, 50)]
}

test "a zone that went to another tank counts only if the planned tank may take it" {
  tank = with_mixtures(tank_at(1, 10, none), [["diesel", "jet"]])
  delivery = Draw { tank, batch: 1, portion: :mixed, liters: 50 }
  received = [
    got(11, 20, mixed_with: ["diesel", "regular"]),
    got(11, 5, mixed_with: ["diesel"]),
    // The planned tank has stopped taking this mixture since.
    got(10, 1, mixed_with: ["regular"]),
  ]
  expect deliveries([copy delivery], received) == [Draw { ..delivery, liters: 44 }]
}

// ## Against a search of every way to count a zone

type Other = diesel | gas | premium
type TankId = Int where 10 <= it <= 12
type Few = Int where 1 <= it <= 2

// Each of a zone's mixtures has all the products of the next, as linefill.tests checks. So one is
// given by how many other products it has, and a tank by the most that it may take.
type Width = Int where 1 <= it <= 3
type Limit = Int where 0 <= it <= 3

data ZoneLiter { tank: TankId, width: Width }
data Wish { tank: TankId, liters: Few }

// The liters that each wish gets from its own tank, and from others. A greater one is better, since
// that puts own tanks first, and then the plan's order.
type Cover = (List<Int>, List<Int>)

// Returns every cover that can be had, by counting each liter against one wish or none.
fn covers(wishes: [Wish], limits: [Limit], zone: [ZoneLiter]) -> Set<Cover> {
  var found = Set.of([(List.filled(wishes.size, 0), List.filled(wishes.size, 0))])
  for liter in zone {
    for (own, others) in found.keys() {
      for at, wish in wishes {
        if own[at] + others[at] == wish.liters { continue }
        var next = (copy own, copy others)
        if wish.tank == liter.tank {
          next.0[at] += 1
        } else if liter.width <= limits[wish.tank - 10] {
          next.1[at] += 1
        }

        found.add(next)
      }
    }
  }

  found
}

test "a zone covers all that it can, its own tanks' deliveries first and then in the plan's order" (
  wishes: [Wish; 3],
  limits: [Limit; 3],
  zone: List<ZoneLiter>,
  ranks: [Limit; 3],
) {
  // The products join the zone in any order of their names, and the liters are listed in any order.
  names = Other.all.sorted_by(other => ranks[Int(other)]).map(other => Text(other.name))
  received = zone.map(liter => got(liter.tank, 1, mixed_with: names[..liter.width].sorted()))
  planned = wishes.map(wish => {
    mixtures: List<List<Text>> = [copy names[..limits[wish.tank - 10]] + [Text("jet")]]
    tank = with_mixtures(tank_at(1, wish.tank, none), mixtures)
    Draw { tank, batch: 1, portion: :mixed, liters: wish.liters }
  })

  all = covers(wishes, limits, zone).keys()
  (own, others) = all.max() else panic("counting nothing is a cover")
  expect all.all(cover => cover.0 != own or cover.1.sum() <= others.sum())

  var expected = List<Draw>()
  for at, delivery in planned {
    liters = delivery.liters - own[at] - others[at]
    if liters > 0 { expected.push(Draw { ..copy delivery, liters }) }
  }

  expect deliveries(planned, received) == expected
}
