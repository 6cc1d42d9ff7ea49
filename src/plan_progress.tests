// What the schedules have left of a plan, once readings have carried out part of it.
import keys { KeyChecks }
import server/scenarios
import ./api { Volume }
import ./coast {
  coast_at_seven, coast_line, jet_to_j1, plan_coast, plan_from, pump_jet_into, pump_until,
  pump_until_seven, run_of,
}
import ./deliveries { Delivery }
import ./scenes {
  Account, LineSetup, People, TankSettings, add_line, add_tank, adjust_tank, batch_of, clean,
  margin, mixed, plan_of, pump, save_plan, set_margin, small_line, test_keys, today, with_server,
}
import ./schedules { Schedule }
import ./views { all_schedules, flows, schedule_at, schedule_for, unmet, valves }

with scenarios, Keys, KeyChecks = test_keys()

test "a run that's cut short is dropped, and only its planned delivery is warned of" {
  with_server(() => {
    acme = coast_at_seven()
    _ = pump_until("07:06", scenes.add_batch(acme, "jet"), [clean(2, 1, 50_000)])
    both = all_schedules()
    expect both.all(each => each.switches.is_empty() and each.arrivals.is_empty())
    expect both[0].warnings == [unmet(jet_to_j1)] and both[1].warnings.is_empty()
    expect acme.client.get("/batches/2").json_at("warnings")
      == `[{"kind":"unmet_delivery","terminal":1,"terminal_name":"Midway","tank":1,"batch":2,`
        + `"mixed":false,"margin":false,"short_liters":500000}]`

    save_plan(plan_from("06:00", [run_of(2, 4_000_000)]))
    for batch in 1..=3 {
      expect acme.client.get("/batches/{batch}").json_at("warnings") == "[]"
    }
  })
}

test "a delivery that's planned partway through a batch counts what the terminal has had" {
  with_server(() => {
    _ = coast_at_seven()
    add_tank(2, coast.j4)
    _ = pump_jet_into(3)

    plan_coast([clean(5, 2, 200_000)])
    expect valves(schedule_at(2)) == ["13:30:00 tank 3"] and schedule_at(2).warnings.is_empty()

    plan_coast([clean(5, 2, 300_000)])
    harbor = schedule_at(2)
    expect valves(harbor) == ["13:30:00 tank 5", "13:38:24 tank 3"] and harbor.warnings.is_empty()
    expect flows(harbor) == ["70000 clean of 2 to 5", "180000 clean of 2 to 3"]
  })
}

test "a zone's planned delivery isn't cut by a mixture that its tank may not take" {
  with_server(() => {
    scenes.add_products(["diesel", "jet", "regular"])
    ann = scenes.add_account("ann", "shipper")
    controller = scenes.admin()
    line = small_line(
      [batch_of(ann, "diesel", 250), batch_of(ann, "regular", 40), batch_of(ann, "jet", 10)],
      mix_liters: (30, 10),
    )
    add_line(LineSetup { ..line, at: today("01:00") })
    add_tank(1, TankSettings { product: "regular", mixtures: [["diesel", "regular"]] })
    add_tank(2, TankSettings { product: "diesel" })
    add_tank(2, TankSettings { product: "jet" })
    add_tank(2, TankSettings { mixtures: [["diesel", "jet", "regular"]] })
    add_tank(2, TankSettings { mixtures: [["jet", "regular"]] })

    // Midway draws all the regular, so the first 10 liters of the jet fuel's zone gain diesel. Tank
    // 5 may take only the other 20.
    at_midway: List<Delivery> = [mixed(1, 2, 30), clean(1, 2, 10)]
    save_plan(plan_of("01:00", [(3, 500)], at_midway + [mixed(5, 3, 20)]))
    expect valves(schedule_for(controller, 2))
      == ["01:00:00 tank 2", "05:50:00 tank 4", "06:00:00 tank 5", "06:20:00 tank 3"]

    drawn = at_midway + [clean(2, 1, 250), mixed(4, 3, 10)]
    expect pump(controller, "06:00", 3, 300, drawn).status() == 201
    expect valves(schedule_for(controller, 2)) == ["06:00:00 tank 5", "06:20:00 tank 3"]
  })
}

// ## A zone of two mixtures that goes into one tank

// The line is full of `gas`, and Midway's G (1) is to take all the diesel, batch 2. Harbor has a
// tank for that gas (2) and one for jet (3), and then Wide (4), Narrow (5) and Third (6).
fn open_full_of(gas: Str) -> Account {
  scenes.add_products([gas, "diesel", "jet"])
  acme = scenes.add_account("acme", "shipper")
  add_line(coast_line([batch_of(acme, gas, 3_000_000)], mix_liters: (20_000, 10_000)))
  for (terminal, tank) in [
    (1, TankSettings { name: "G", product: "diesel", mixtures: [["diesel", gas]] }),
    (2, TankSettings { name: "Gas", product: gas }),
    (2, TankSettings { name: "Jet", product: "jet" }),
    (2, TankSettings { name: "Wide", mixtures: [["diesel", "jet", gas]] }),
    (2, TankSettings { name: "Narrow", mixtures: [["diesel", "jet"]] }),
    (2, TankSettings { name: "Third", mixtures: [["diesel", "jet", gas]] }),
  ] {
    add_tank(terminal, TankSettings { ..tank, capacity: 5_000_000 })
  }

  for product in ["diesel", "jet"] { _ = scenes.add_batch(acme, product) }
  acme
}

fn plan_wide_and_narrow(to_narrow: Volume, is_narrow_first: Bool) {
  to_g: List<Delivery> = [mixed(1, 2, 20_000), clean(1, 2, 480_000)]
  var zone: List<Delivery> = [mixed(4, 3, 10_000), mixed(5, 3, to_narrow)]
  if is_narrow_first { zone.reverse() }
  save_plan(plan_from("06:00", [run_of(2, 500_000), run_of(3, 4_000_000)], to_g + zone))
}

test "a zone that was wholly delivered covers its plan, whatever its products are called" {
  (gas, is_narrow_first, zone_tank) = (each("gas", "avgas"), each(false, true), each(4, 6))
  with_server(() => {
    acme = open_full_of(gas)
    plan_wide_and_narrow(10_000, is_narrow_first)
    pump_until_seven(2)
    drawn = [
      mixed(1, 2, 20_000),
      clean(1, 2, 480_000),
      clean(2, 1, 2_500_000),
      mixed(zone_tank, 3, 20_000),
    ]
    _ = pump_until("13:03", 3, drawn)
    expect schedule_at(2).warnings.is_empty()
    expect acme.client.get("/batches/3").json_at("warnings") == "[]"

    plan_wide_and_narrow(15_000, is_narrow_first)
    expect schedule_at(2).warnings == [unmet(mixed(5, 3, 5000))]
    shipment = acme.client.get("/batches/3")
    expect shipment.int_at("warnings.size") == 1
    expect shipment.int_at("warnings.0.short_liters") == 5000
  })
}

// ## Readings that follow the forecast

type Fuel = diesel | jet
type Amount = Int where 1 <= it <= 120

// A batch that's pumped over two readings, and what's planned of it for Midway and for Harbor.
data Lot {
  fuel: Fuel,
  readings: [Amount; 2],
  midway: Amount?,
  harbor: Amount?,
  zone: Amount?,
  margin: Amount?,
}

fn Lot.deliveries(self, batch: Int) -> List<Delivery> {
  var planned = List<Delivery>()
  if @fuel is :jet and @midway is some(liters) { planned.push(clean(1, batch, liters)) }
  if @harbor is some(liters) {
    planned.push(clean(if @fuel is :jet { 3 } else { 2 }, batch, liters))
  }

  if @zone is some(liters) { planned.push(mixed(4, batch, liters)) }
  if @margin is some(liters) { planned.push(margin(4, batch, liters)) }
  planned
}

// Takes the next liter off the schedule. Returns its delivery, or none if it goes onward.
fn Schedule.pass_liter(edit self) -> Delivery? {
  next = @arrivals[0]
  @arrivals[0].liters -= 1
  @arrivals.retain(each => each.liters > 0)
  Delivery {
    tank: try next.tank,
    batch: next.batch,
    mixed: not next.mixed_with.is_empty(),
    margin: next.margin,
    liters: 1,
  }
}

// What had begun by `now` is listed from then, or at Harbor, from when Midway next lets fuel by.
fn bring_up_to(edit both: List<Schedule>, now: Moment) {
  if edit both[0].arrivals.first() is some(first) { first.from = now }
  if both[0].arrivals.first_where(each => each.to is :onward)?.from is some(from) {
    both[1].arrivals[0].from = from
  }

  for edit each in both {
    for edit warning in each.warnings {
      if edit warning is :tank_full(full) { full.at = max(full.at, now) }
    }
  }
}

type Width = Int where 0 <= it <= 100

test "readings that keep to the forecast leave the rest of it as it was" (
  lots: [Lot; 4],
  widths: [(Width, Width)?; 2],
) {
  set_time_limit(5m)
  with_server(() => {
    People { controller, ann, .. } = scenes.open_line_with_tanks()
    scenarios.move_clock(24h)
    adjust_tank(1, 1, 450)
    adjust_tank(2, 2, 450)
    for stop, setting in widths {
      if setting is some((before, after)) { set_margin(stop + 1, before, after) }
    }

    var runs = List<(Int, Int)>(), planned = List<Delivery>()
    for lot in lots {
      batch = scenes.add_batch(ann, lot.fuel.name)
      runs.push((batch, lot.readings[0] + lot.readings[1]))
      planned.append(lot.deliveries(batch))
    }

    save_plan(plan_of("08:00", runs, planned))
    var expected = all_schedules(), now = expected[0].as_of
    for at, lot in lots {
      for liters in lot.readings {
        var drawn = List<Delivery>()
        for _ in 0..liters {
          drawn.push(
            expected[0].pass_liter()
              else expected[1].pass_liter()
              else panic("Harbor has a tank for everything")
          )
        }

        now += 1m * liters
        expect scenes.pump_at(controller, now, runs[at].0, liters, drawn).status() == 201
        bring_up_to(edit expected, now)
        for stop, actual in all_schedules() {
          expect actual.arrivals == expected[stop].arrivals
          expect actual.warnings == expected[stop].warnings
        }
      }
    }

    expect expected.all(each => each.arrivals.is_empty())
  })
}
