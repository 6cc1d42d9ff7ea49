import ./model { Liter, Tube, liters_in }
import ./parcels { Liters, Portion }
import ./remaining { Received }
import ./samples { opened, tank_at }
import ./sections { Pipe }
import ./tanks { Receipt }

const start = Moment.epoch()

// The plans here start an hour after the last reading.
const as_of = start - 1h

const no_margins = List.filled(2, Margin { before_liters: 0, after_liters: 0 })

// A liter a minute, so that times can be read as volumes.
fn run_of(batch: Int, product: Text, liters: Liters) -> Run {
  Run { batch, product, liters, liters_per_hour: 60, not_before: none }
}

fn Outlook.switch_minutes(self) -> List<(Int, Route)> {
  @switches().map(passage => ((passage.from - start).seconds() / 60, passage.route))
}

test "valves switch as each batch arrives, later for what's drawn upstream" {
  all = [tank_at(1, 1, "jet"), tank_at(2, 2, "diesel"), tank_at(2, 3, "jet"), tank_at(2, 4, none)]
  deliveries = [Draw { tank: all[0], batch: 2, portion: :clean, liters: 25 }]
  outlooks = project(opened(), all, no_margins, Remaining {
    as_of,
    start,
    runs: [run_of(2, "jet", 300)],
    deliveries,
  })

  expect outlooks[0].switch_minutes() == [(0, :onward), (30, :tank(1)), (55, :onward)]
  expect outlooks[1].switch_minutes() == [(0, :tank(2)), (245, :tank(4)), (265, :tank(3))]
  expect outlooks.all(outlook => outlook.warnings.is_empty())
}

test "a terminal is warned of a full tank, a missing tank and a delivery that won't come" {
  all = [tank_at(2, 2, "diesel", capacity: 200), tank_at(2, 3, "jet", capacity: 10)]
  deliveries = [Draw { tank: all[1], batch: 2, portion: :clean, liters: 25 }]
  outlooks = project(opened(), all, no_margins, Remaining {
    as_of,
    start,
    runs: [run_of(2, "jet", 250)],
    deliveries,
  })

  expect outlooks[1].warnings == [
    :tank_full(TankFull { tank: 2, at: start + 200m, excess_liters: 20 }),
    :no_tank(NoTank { batch: 2, products: ["jet", "diesel"], at: start + 220m, liters: 20 }),
    :unmet_delivery(UnmetDelivery {
      tank: 3,
      batch: 2,
      mixed: false,
      margin: false,
      short_liters: 15,
    }),
  ]
}

test "with nothing to pump, only a tank that's overfull already is warned of" {
  all = [Tank { ..tank_at(1, 1, "jet"), level: 1001 }, Tank { ..tank_at(1, 2, "jet"), level: 1000 }]
  outlooks =
    project(opened(), all, no_margins, Remaining { as_of, start, runs: [], deliveries: [] })
  expect outlooks.all(outlook => outlook.passages.is_empty())
  expect outlooks[0].warnings == [:tank_full(TankFull { tank: 1, at: as_of, excess_liters: 1 })]
}

// ## Following a forecast

type Fuel = diesel | jet | regular
type Few = Int where 1 <= it <= 9
type Stop = Int where 0 <= it <= 2
data Wish { stop: Stop, portion: Portion, liters: Few }
data Lot { fuel: Fuel, liters: Few, is_fast: Bool, waits: Bool, wishes: [Wish?; 2] }

// A margin's widths before and after, in fifths of its section.
type Fifths = Int where 0 <= it <= 5
type Setting = (Fifths, Fifths)

fn margins_of(pipes: [Pipe], settings: [Setting?]) -> List<Margin> {
  List.filled_by(pipes.size, at => {
    (before, after) = settings[at] else (0, 0)
    liters = pipes[at].liters
    Margin { before_liters: liters * before / 5, after_liters: liters * after / 5 }
  })
}

// Each of the small line's terminals has a tank for each fuel, and one for mixtures.
fn small_tank(stop: Int, fuel: Fuel?) -> Tank {
  tank_at(
    stop,
    10 * stop + (fuel.map(each => Int(each)) else 3),
    fuel.map(each => Text(each.name)),
    capacity: 20,
  )
}

const small_pipes: List<Pipe> =
  [3, 4, 5].map(liters => Pipe { terminal: liters - 3, liters, meters: 1, mix_liters: 2 })

fn small_line() -> Linefill {
  Linefill.opening(small_pipes, [Injection { batch: 0, product: "diesel", liters: 12 }])
}

fn plan_of(lots: [Lot], choose_tank: fn(Lot, Wish) -> Tank) -> Remaining {
  var plan = Remaining { as_of, start, runs: [], deliveries: [] }
  for at, lot in lots {
    plan.runs.push(Run {
      ..run_of(at + 1, lot.fuel.name, lot.liters),
      liters_per_hour: if lot.is_fast { 120 } else { 60 },
      not_before: if lot.waits { start + 7m * at } else { none },
    })

    for wish in lot.wishes.filter_map(each => each) {
      tank = choose_tank(lot, wish)
      plan.deliveries.push(Draw { tank, batch: at + 1, portion: wish.portion, liters: wish.liters })
    }
  }

  plan
}

// Pumps a liter at a time, and sets the valves as the forecast says for that moment. The readings
// that result have to be accepted, and give each tank just what was projected.
test "a line can be run by its forecast" (lots: List<Lot>, settings: [Setting?; 3]) {
  var fill = small_line()
  fuels: List<Fuel?> = [:diesel, :jet, :regular, none]
  all = small_pipes.flat_map(pipe => fuels.map(fuel => small_tank(pipe.terminal, fuel)))

  plan = plan_of(
    lots,
    (lot, wish) => small_tank(wish.stop, if wish.portion is :clean { lot.fuel } else { none }),
  )
  outlooks = project(fill, all, margins_of(small_pipes, settings), plan)
  var now = start, levels = Map<Int, Int>()
  for run in plan.runs {
    if run.not_before is some(earliest) and now < earliest { now = earliest }
    for _ in 0..run.liters {
      passage = outlooks
        .flat_map(outlook => outlook.passages.filter(each => each.from <= now < each.until))
        .filter(each => each.route is not :onward)[0]
      :tank(id) = passage.route else panic("the last terminal has a tank for everything")
      tank = all.filter(each => each.id == id)[0]
      draw = Draw {
        tank,
        batch: passage.parcel.batch.id,
        portion: passage.parcel.portion(),
        liters: 1,
      }

      (next, receipts) =
        fill.after(Injection { batch: run.batch, product: run.product, liters: 1 }, [draw])
      expect receipts[0].parcel.is_like(Parcel { ..copy passage.parcel, guards: none })
      fill = next
      levels.increment(id)
      now += 1h / run.liters_per_hour
    }
  }

  passages = outlooks.flat_map(outlook => copy outlook.passages)
  warnings = outlooks.flat_map(outlook => copy outlook.warnings)
  for tank in all {
    level = levels.get(tank.id) else 0
    expect level
      == passages.filter(each => each.route == :tank(tank.id)).sum(each => Int(each.parcel.liters))
    expect (level > 20) == warnings.any(
      warning => warning is :tank_full(full)
        and full.tank == tank.id
        and full.excess_liters == level - 20
    )
  }
}

// ## Recording part of a forecast

// Zones are longest in the first section, so a later one adds products to just their heads.
const tapering_pipes: List<Pipe> =
  [0, 1, 2].map(stop => Pipe { terminal: stop, liters: 4, meters: 1, mix_liters: 4 - stop })

// Each terminal has a tank for each set of fuels. One that's for several takes only their zones.
fn tank_of_fuels(stop: Int, fuels: [Fuel]) -> Tank {
  own = Fuel.all.filter(fuel => fuels.has(fuel))
  names = own.map(fuel => Text(fuel.name))
  Tank {
    id: 10 * stop + own.sum(fuel => 1 << Int(fuel)),
    terminal: stop,
    product: if names.size == 1 { names[0] } else { none },
    mixtures: Frozen.of(if names.size == 1 { [] } else { [copy names] }),
    capacity: 5,
    level: 0,
  }
}

fn Outlook.routed_liters(self) -> List<(Liter, Route)> {
  @passages.flat_map(passage => liters_in(passage.parcel).map(liter => (copy liter, passage.route)))
}

fn Outlook.shortfalls(self) -> List<Warning> {
  @warnings.filter(warning => warning is :unmet_delivery(_))
}

// A zone is planned for a tank that takes its own fuel and that terminal's `partners`. Margin is
// planned for one that takes everything, since a reading doesn't say what its margin guarded.
test "each liter that's recorded as forecast leaves the rest of the forecast as it was" (
  lots: [Lot; 5],
  partners: [Fuel; 3],
  settings: [Setting?; 3],
) {
  var all = Map<Int, Tank>()
  for stop in 0..3 {
    for bits in reverse 1..8 {
      tank = tank_of_fuels(stop, Fuel.all.filter(fuel => (bits >> Int(fuel)) % 2 == 1))
      all[tank.id] = tank
    }
  }

  plan = plan_of(lots, (lot, wish) => {
    if wish.portion is :clean { return tank_of_fuels(wish.stop, [lot.fuel]) }
    if wish.portion is :margin or partners[wish.stop] == lot.fuel {
      return tank_of_fuels(wish.stop, Fuel.all)
    }

    tank_of_fuels(wish.stop, [lot.fuel, partners[wish.stop]])
  })

  var fill =
    Linefill.opening(tapering_pipes, [Injection { batch: 0, product: "diesel", liters: 12 }])
  widths = margins_of(tapering_pipes, settings)
  first = project(fill, all.values(), widths, plan)
  var expected = first.map(outlook => outlook.routed_liters())
  var pumped = Map<Int, Int>(), recorded = List<Received>()
  for run in plan.runs {
    for _ in 0..run.liters {
      (liter, id) = next_drawn(edit expected)
      draw = Draw { tank: all[id], batch: liter.batch, portion: liter.portion(), liters: 1 }
      (next, receipts) =
        fill.after(Injection { batch: run.batch, product: run.product, liters: 1 }, [draw])
      fill = next
      all[id].level += 1
      pumped.increment(run.batch)
      record(edit recorded, receipts[0])

      outlooks = project(fill, all.values(), widths, Remaining {
        as_of,
        start,
        runs: remaining.runs(
          plan.runs,
          batch => pumped.get(batch) else 0,
          run.batch,
          is_pumping: true,
        ),
        deliveries: remaining.deliveries(plan.deliveries, recorded),
      })

      expect outlooks.map(outlook => outlook.routed_liters()) == expected
      expect outlooks.map(each => each.shortfalls()) == first.map(each => each.shortfalls())
    }
  }
}

// Takes a liter off each terminal's list, as far as the one that draws it. Returns it and its tank.
fn next_drawn(edit expected: List<List<(Liter, Route)>>) -> (Liter, Int) {
  for edit passing in expected {
    (liter, route) = passing.remove(0)
    if route is :tank(id) { return (liter, id) }
  }

  panic("the last terminal has a tank for everything")
}

// Keeps one total for each kind of delivery, as batches.received does.
fn record(edit totals: List<Received>, receipt: Receipt) {
  new = Received {
    terminal: receipt.tank.terminal,
    tank: receipt.tank.id,
    batch: receipt.parcel.batch.id,
    fuel: receipt.parcel.recorded_as(receipt.portion),
    liters: receipt.parcel.liters,
  }

  at = totals.find_where(each => Received { ..each, liters: new.liters } == new)
    else return totals.push(new)
  totals[at].liters += new.liters
}

// ## Against the model

// Each tank holds 8 liters, so some start overfull.
type Level = Int where 0 <= it <= 9
type Mixes = nothing | diesel_and_jet | anything
data TankSetup { stop: Stop, fuel: Fuel?, mixes: Mixes, level: Level }

fn TankSetup.tank(self, id: Int) -> Tank {
  mixtures: List<List<Text>> = match @mixes {
    :nothing => []
    :diesel_and_jet => [["diesel", "jet"]]
    :anything => [["diesel", "jet", "regular"]]
  }

  product = @fuel.map(fuel => Text(fuel.name))
  Tank { id, terminal: @stop, product, mixtures: Frozen.of(mixtures), capacity: 8, level: @level }
}

// One liter, as it passes a terminal.
data Sighting { liter: Liter, route: Route, from: Moment, until: Moment }

// Carries out a plan as README.md and NOTES.md say. A tank's id is its place in `tanks`. `wanted`
// has the liters that each delivery still needs, and `unmet` has those that it will never get.
data Trial {
  tanks: List<Tank>,
  widths: List<Margin>,
  deliveries: List<Draw>,
  wanted: List<Int>,
  unmet: List<Int>,
  seen: List<List<Sighting>> = [[], [], []],
  full_at: Map<Int, Moment> = Map(),
}

fn suits(tank: Tank, stop: Int, liter: Liter) -> Bool {
  if tank.terminal != stop { return false }
  match liter.portion() {
    :clean => tank.product == liter.product
    :mixed => tank.mixtures.any(mixture => Set.of(mixture).has_all(liter.contains))
    :margin => tank.mixtures.any(mixture => Set.of(mixture).has_all(liter.guards))
  }
}

fn Trial.choose_route(edit self, stop: Int, liter: Liter) -> Route {
  for at, delivery in @deliveries {
    is_named = delivery.batch == liter.batch and delivery.portion == liter.portion()
    if is_named and @wanted[at] > 0 and suits(delivery.tank, stop, liter) {
      @wanted[at] -= 1
      return :tank(delivery.tank.id)
    }
  }

  if stop < 2 { return :onward }
  suited = @tanks.filter(tank => suits(tank, stop, liter))
  chosen = suited.first_where(tank => tank.level + @kept_room(tank.id) < tank.capacity)
    else suited.first_where(tank => tank.level < tank.capacity)
    else suited.first()
  if chosen is some(tank) { :tank(tank.id) } else { :nowhere }
}

fn Trial.kept_room(self, tank: Int) -> Int {
  var kept = 0
  for at, delivery in @deliveries {
    if delivery.tank.id == tank { kept += @wanted[at] - @unmet[at] }
  }

  kept
}

// What's unmet doesn't depend on where unplanned fuel goes, so a rehearsal finds it.
fn Trial.of(all: [Tank], widths: [Margin], plan: Remaining) -> Trial {
  tubes = small_pipes.map(pipe => Tube(pipe.liters, pipe.mix_liters, Liter(0, "diesel")))
  wanted = plan.deliveries.map(delivery => Int(delivery.liters))
  var rehearsal = Trial { tanks: all, widths, deliveries: plan.deliveries, wanted, unmet: wanted }
  rehearsal.run(tubes, plan.runs)

  var trial = Trial {
    tanks: all,
    widths,
    deliveries: plan.deliveries,
    wanted,
    unmet: rehearsal.wanted,
  }

  trial.run(tubes, plan.runs)
  expect trial.wanted == trial.unmet
  trial
}

fn Trial.run(edit self, take tubes: List<Tube>, runs: [Run]) {
  @note_full_tanks(as_of)
  var now = start
  for run in runs {
    now = max(now, run.not_before else now)
    for _ in 0..run.liters {
      until = now + 1h / run.liters_per_hour
      var liter = Liter(run.batch, run.product)
      for stop in 0..3 {
        liter = tubes[stop].push(liter)
        Tube { passed, liters: coming, .. } = tubes[stop]
        seen = liter.between(passed[..passed.size - 1], coming, @widths[stop])
        route = @choose_route(stop, seen)
        @seen[stop].push(Sighting { liter: seen, route, from: now, until })
        if route is :tank(id) { @tanks[id].level += 1 }
        if route is not :onward { break }
      }

      @note_full_tanks(now)
      now = until
    }
  }
}

fn Trial.note_full_tanks(edit self, now: Moment) {
  for tank in @tanks {
    if tank.level > tank.capacity and not @full_at.has(tank.id) { @full_at[tank.id] = now }
  }
}

// This leaves out `no_tank`, whose warnings are counted by the passage and not by the liter.
fn Trial.warnings(self, stop: Int) -> List<Warning> {
  var found = List<Warning>()
  for tank in @tanks {
    if tank.terminal == stop and @full_at.get(tank.id) is some(at) {
      found.push(:tank_full(TankFull {
        tank: tank.id,
        at,
        excess_liters: tank.level - tank.capacity,
      }))
    }
  }

  for at, delivery in @deliveries {
    if delivery.tank.terminal == stop and @wanted[at] > 0 {
      found.push(:unmet_delivery(UnmetDelivery {
        tank: delivery.tank.id,
        batch: delivery.batch,
        mixed: delivery.portion is :mixed,
        margin: delivery.portion is :margin,
        short_liters: @wanted[at],
      }))
    }
  }

  found
}

test "a forecast's routes, times and warnings agree with the model" (
  lots: List<Lot>,
  setups: [TankSetup; 12],
  settings: [Setting?; 3],
) {
  all = List.filled_by(12, id => setups[id].tank(id))
  plan = plan_of(lots, (lot, wish) => {
    all.last_where(tank => tank.terminal == wish.stop and tank.product == lot.fuel.name) else all[0]
  })

  expect_as_modeled(all, settings, plan)
}

// Every tank and delivery is at the end, where there are three tanks for each fuel. A wish's `stop`
// chooses among them.
test "a forecast agrees with the model where planned and unplanned fuel compete for room" (
  lots: [Lot; 8],
  setups: [(Mixes, Level); 9],
  settings: [Setting?; 3],
) {
  all = List.filled_by(9, id => {
    (mixes, level) = setups[id]
    TankSetup { stop: 2, fuel: Fuel.all[id % 3], mixes, level }.tank(id)
  })

  expect_as_modeled(all, settings, plan_of(lots, (lot, wish) => all[3 * wish.stop + Int(lot.fuel)]))
}

fn expect_as_modeled(all: [Tank], settings: [Setting?], plan: Remaining) {
  widths = margins_of(small_pipes, settings)
  trial = Trial.of(all, widths, plan)
  outlooks = project(small_line(), all, widths, plan)
  expect outlooks.map(outlook => outlook.terminal) == [0, 1, 2]
  for stop, outlook in outlooks {
    var unmatched = trial.seen[stop][..], no_tanks = List<Warning>()
    for passage in outlook.passages {
      seen = unmatched.first_items(passage.parcel.liters)
      unmatched = unmatched[seen.size..]
      expect seen.map(each => copy each.liter) == liters_in(passage.parcel)
      expect seen.all(each => each.route == passage.route)
      expect passage.from == seen[0].from and passage.until == seen[seen.size - 1].until
      if passage.route is :nowhere { no_tanks.push(no_tank_for(seen)) }
    }

    // An operator who sets the valves by the switches sends each liter the right way.
    switches = outlook.switches()
    for seen in trial.seen[stop] {
      expect switches.last_where(each => each.from <= seen.from)?.route == seen.route
    }

    expect unmatched.is_empty()
    expect outlook.warnings.filter(warning => warning is :no_tank(_)) == no_tanks
    expect outlook.warnings.filter(warning => warning is not :no_tank(_)) == trial.warnings(stop)
  }
}

fn no_tank_for(seen: [Sighting]) -> Warning {
  Liter { batch, product, contains, guards } = seen[0].liter
  products = (if guards.size > 0 { guards } else { contains }).keys()
    .sorted_by(name => (name != product, name[..]))
  :no_tank(NoTank { batch, products, at: seen[0].from, liters: seen.size })
}
