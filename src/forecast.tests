import ./parcels { Liters }
import ./sections { Pipe }

const start = Moment.epoch()

// 70 liters of jet fuel, 10 mixed, and 220 of diesel, from the source outward.
fn opened() -> Linefill {
  pipes: List<Pipe> = [
    Pipe { terminal: 1, liters: 100, meters: 1, mix_liters: 10 },
    Pipe { terminal: 2, liters: 200, meters: 1, mix_liters: 20 },
  ]
  Linefill.opening(pipes, [
    Injection { batch: 1, product: "diesel", liters: 220 },
    Injection { batch: 2, product: "jet", liters: 80 },
  ])
}

fn tank_at(terminal: Int, id: Int, product: Text?, capacity: Int = 1000) -> Tank {
  mixtures: List<List<Text>> = if product is none { [["diesel", "jet", "regular"]] } else { [] }
  Tank { id, terminal, product, mixtures, capacity, level: 0 }
}

// A liter a minute, so that times can be read as volumes.
fn run_of(batch: Int, product: Text, liters: Liters) -> Run {
  Run { batch, product, liters, liters_per_hour: 60, not_before: none }
}

fn Outlook.switch_minutes(self) -> List<(Int, Route)> {
  @switches().map(passage => ((passage.from - start).seconds() / 60, passage.route))
}

test "valves switch as each batch arrives, later for what's drawn upstream" {
  all = [tank_at(1, 1, "jet"), tank_at(2, 2, "diesel"), tank_at(2, 3, "jet"), tank_at(2, 4, none)]
  orders = [Draw { tank: all[0], batch: 2, is_mixed: false, liters: 25 }]
  outlooks = project(opened(), all, Remaining { start, runs: [run_of(2, "jet", 300)], orders })
  expect outlooks[0].switch_minutes() == [(0, :onward), (30, :tank(1)), (55, :onward)]
  expect outlooks[1].switch_minutes() == [(0, :tank(2)), (245, :tank(4)), (265, :tank(3))]
  expect outlooks.all(outlook => outlook.warnings.is_empty())
}

test "a terminal is warned of a full tank, a missing tank and a delivery that won't come" {
  all = [tank_at(2, 2, "diesel", capacity: 200), tank_at(2, 3, "jet", capacity: 10)]
  orders = [Draw { tank: all[1], batch: 2, is_mixed: false, liters: 25 }]
  outlooks = project(opened(), all, Remaining { start, runs: [run_of(2, "jet", 250)], orders })
  expect outlooks[1].warnings == [
    :tank_full(TankFull { tank: 2, at: start + 200m, excess_liters: 20 }),
    :no_tank(NoTank { batch: 2, products: ["jet", "diesel"], at: start + 220m, liters: 20 }),
    :unmet_delivery(UnmetDelivery { tank: 3, batch: 2, mixed: false, short_liters: 15 }),
  ]
}

test "with nothing to pump, only a tank that's overfull already is warned of" {
  all = [Tank { ..tank_at(1, 1, "jet"), level: 1001 }, Tank { ..tank_at(1, 2, "jet"), level: 1000 }]
  outlooks = project(opened(), all, Remaining { start, runs: [], orders: [] })
  expect outlooks.all(outlook => outlook.passages.is_empty())
  expect outlooks[0].warnings == [:tank_full(TankFull { tank: 1, at: start, excess_liters: 1 })]
}

// ## Following a forecast

type Fuel = diesel | jet | regular
type Few = Int where 1 <= it <= 9
type Stop = Int where 0 <= it <= 2
data Wish { stop: Stop, is_mixed: Bool, liters: Few }
data Lot { fuel: Fuel, liters: Few, is_fast: Bool, waits: Bool, wishes: [Wish?; 2] }

fn tank_for(stop: Int, fuel: Fuel?) -> Tank {
  tank_at(
    stop,
    10 * stop + (fuel.map(each => Int(each)) else 3),
    fuel.map(each => Text(each.name)),
    capacity: 20,
  )
}

// Pumps a liter at a time, and sets the valves as the forecast says for that moment. The readings
// that result have to be accepted, and give each tank just what was projected.
test "a line can be run by its forecast" (lots: List<Lot>) {
  pipes = [3, 4, 5].map(liters => Pipe { terminal: liters - 3, liters, meters: 1, mix_liters: 2 })
  var fill = Linefill.opening(pipes, [Injection { batch: 0, product: "diesel", liters: 12 }])
  fuels: List<Fuel?> = [:diesel, :jet, :regular, none]
  all = pipes.flat_map(pipe => fuels.map(fuel => tank_for(pipe.terminal, fuel)))

  var plan = Remaining { start, runs: [], orders: [] }
  for at, lot in lots {
    plan.runs.push(Run {
      ..run_of(at + 1, lot.fuel.name, lot.liters),
      liters_per_hour: if lot.is_fast { 120 } else { 60 },
      not_before: if lot.waits { start + 7m * at } else { none },
    })

    for wish in lot.wishes.filter_map(each => each) {
      tank = tank_for(wish.stop, if wish.is_mixed { none } else { lot.fuel })
      plan.orders.push(Draw { tank, batch: at + 1, is_mixed: wish.is_mixed, liters: wish.liters })
    }
  }

  outlooks = project(fill, all, plan)
  var now = start, levels = Map<Int, Int>()
  for run in plan.runs {
    if run.not_before is some(earliest) and now < earliest { now = earliest }
    for _ in 0..run.liters {
      passage = outlooks
        .flat_map(outlook => outlook.passages.filter(each => each.from <= now < each.until))
        .filter(each => each.route is not :onward)[0]
      :tank(id) = passage.route else panic("the last terminal has a tank for everything")
      tank = all.filter(each => each.id == id)[0]
      draw = Draw {
        tank,
        batch: passage.parcel.batch.id,
        is_mixed: passage.parcel.is_mixed(),
        liters: 1,
      }

      (next, receipts) =
        fill.after(Injection { batch: run.batch, product: run.product, liters: 1 }, [draw])
      expect receipts[0].parcel.is_like(passage.parcel)
      fill = next
      levels.increment(id)
      now += 1h / run.liters_per_hour
    }
  }

  passages = outlooks.flat_map(outlook => copy outlook.passages)
  warnings = outlooks.flat_map(outlook => copy outlook.warnings)
  for tank in all {
    level = levels.get(tank.id) else 0
    expect level
      == passages.filter(each => each.route == :tank(tank.id)).sum(each => Int(each.parcel.liters))
    expect (level > 20) == warnings.any(
      warning => warning is :tank_full(full)
        and full.tank == tank.id
        and full.excess_liters == level - 20
    )
  }
}
