import keys { KeyChecks }
import server/scenarios
import ./api { Volume }
import ./coast {
  coast_at_seven, coast_line, jet_to_j1, moment, plan_coast, plan_from, pump_until,
  pump_until_seven, run_of,
}
import ./deliveries { Delivery }
import ./plans { Plan }
import ./scenes {
  Account, BatchSetup, LineSetup, People, TankSettings, add_line, add_tank, adjust_tank, batch_of,
  change_tank, clean, margin, mixed, plan_of, pump, save_plan, set_margin, small_line, spur,
  stand_still, test_keys, today, void_reading, with_server,
}
import ./views {
  all_schedules, flows, no_tank, portion_name, schedule_at, schedule_for, tank_full, unmet, valves,
}

with scenarios, Keys, KeyChecks = test_keys()

test "operators get their own valve times, which follow the readings" {
  with_server(() => {
    People { controller, bo, .. } = scenes.open_line_with_tanks()
    (midway, harbor) = (scenes.add_operator("mo", 1), scenes.add_operator("hal", 2))
    expect valves(schedule_for(midway, 1)).is_empty()

    save_plan(plan_of("08:00", [(2, 380)], [clean(1, 2, 25)]))
    expect valves(schedule_for(midway, 1))
      == ["08:00:00 onward", "08:30:00 tank 1", "08:55:00 onward"]
    expect valves(schedule_for(harbor, 2))
      == ["08:00:00 tank 2", "12:05:00 tank 4", "12:25:00 tank 3"]

    // The line is ten minutes behind the plan, and Midway has drawn 10 of its 25 liters.
    expect pump(controller, "08:50", 2, 40, [clean(1, 2, 10), clean(2, 1, 30)]).status() == 201
    expect valves(schedule_for(midway, 1)) == ["08:50:00 tank 1", "09:05:00 onward"]
    expect valves(schedule_for(harbor, 2))
      == ["09:05:00 tank 2", "12:15:00 tank 4", "12:35:00 tank 3"]
    expect harbor.get("/terminals/2/schedule").text_at("arrivals.2.until")
      == "2027-03-01T13:10:00.000Z"

    expect controller.delete("/lines/1/readings/1").status() == 204
    expect valves(schedule_for(midway, 1))
      == ["08:00:00 onward", "08:30:00 tank 1", "08:55:00 onward"]

    expect controller.get("/lines/1/schedules").json_at("1")
      == harbor.get("/terminals/2/schedule").body
    for stranger in [midway, bo.client] {
      expect stranger.get("/terminals/2/schedule").status() == 403
      expect stranger.get("/lines/1/schedules").status() == 403
    }
  })
}

test "a warning about tank space ends when trucks make room" {
  with_server(() => {
    controller = scenes.open_line_with_tanks().controller
    adjust_tank(2, 2, 400)
    save_plan(plan_of("08:00", [(2, 300)]))
    expect controller.get("/terminals/2/schedule").json_at("warnings")
      == `[{"kind":"tank_full","tank":2,"at":"2027-03-01T09:40:00.000Z","excess_liters":120}]`

    adjust_tank(2, 2, -120)
    expect controller.get("/terminals/2/schedule").int_at("warnings.size") == 0
  })
}

test "a reading that overfills a tank is kept, with a warning" {
  with_server(() => {
    controller = scenes.open_line_with_tanks().controller
    adjust_tank(2, 2, 500)
    expect pump(controller, "08:10", 2, 7, [clean(2, 1, 7)]).status() == 201
    expect controller.get("/terminals/2/schedule").int_at("warnings.0.excess_liters") == 7
  })
}

test "a planned tank isn't sent a mixture once it may no longer take it" {
  with_server(() => {
    controller = scenes.open_line_with_tanks().controller
    save_plan(plan_of("08:00", [(2, 380)], [mixed(4, 2, 20)]))
    change_tank(2, 4, TankSettings { mixtures: [["jet", "regular"]] })
    expect valves(schedule_for(controller, 2))
      == ["08:00:00 tank 2", "11:40:00 nowhere", "12:00:00 tank 3"]

    reply = controller.get("/terminals/2/schedule")
    expect reply.text_at("warnings.0.kind") == "no_tank"
    expect reply.text_at("warnings.1.kind") == "unmet_delivery"
  })
}

// ## Following a plan part of the way

test "a zone's planned delivery isn't cut by a mixture that its tank may not take" {
  with_server(() => {
    scenes.add_products(["diesel", "jet", "regular"])
    ann = scenes.add_account("ann", "shipper")
    controller = scenes.admin()
    line = small_line(
      [batch_of(ann, "diesel", 250), batch_of(ann, "regular", 40), batch_of(ann, "jet", 10)],
      mix_liters: (30, 10),
    )
    add_line(LineSetup { ..line, at: today("01:00") })
    add_tank(1, TankSettings { product: "regular", mixtures: [["diesel", "regular"]] })
    add_tank(2, TankSettings { product: "diesel" })
    add_tank(2, TankSettings { product: "jet" })
    add_tank(2, TankSettings { mixtures: [["diesel", "jet", "regular"]] })
    add_tank(2, TankSettings { mixtures: [["jet", "regular"]] })

    // Midway draws all the regular, so the first 10 liters of the jet fuel's zone gain diesel. Tank
    // 5 may take only the other 20.
    at_midway: List<Delivery> = [mixed(1, 2, 30), clean(1, 2, 10)]
    save_plan(plan_of("01:00", [(3, 500)], at_midway + [mixed(5, 3, 20)]))
    expect valves(schedule_for(controller, 2))
      == ["01:00:00 tank 2", "05:50:00 tank 4", "06:00:00 tank 5", "06:20:00 tank 3"]

    drawn = at_midway + [clean(2, 1, 250), mixed(4, 3, 10)]
    expect pump(controller, "06:00", 3, 300, drawn).status() == 201
    expect valves(schedule_for(controller, 2)) == ["06:00:00 tank 5", "06:20:00 tank 3"]
  })
}

type Fuel = diesel | jet
type Amount = Int where 1 <= it <= 120

// A batch that's pumped over two readings, and what's planned of it for Midway and for Harbor.
data Lot {
  fuel: Fuel,
  readings: [Amount; 2],
  midway: Amount?,
  harbor: Amount?,
  zone: Amount?,
  margin: Amount?,
}

fn Lot.deliveries(self, batch: Int) -> List<Delivery> {
  var planned = List<Delivery>()
  if @fuel is :jet and @midway is some(liters) { planned.push(clean(1, batch, liters)) }
  if @harbor is some(liters) {
    planned.push(clean(if @fuel is :jet { 3 } else { 2 }, batch, liters))
  }

  if @zone is some(liters) { planned.push(mixed(4, batch, liters)) }
  if @margin is some(liters) { planned.push(margin(4, batch, liters)) }
  planned
}

// Takes the next liter off the schedule. Returns its delivery, or none if it goes onward.
fn Schedule.pass_liter(edit self) -> Delivery? {
  next = @arrivals[0]
  @arrivals[0].liters -= 1
  @arrivals.retain(each => each.liters > 0)
  Delivery {
    tank: try next.tank,
    batch: next.batch,
    mixed: not next.mixed_with.is_empty(),
    margin: next.margin,
    liters: 1,
  }
}

// What had begun by `now` is listed from then, or at Harbor, from when Midway next lets fuel by.
fn bring_up_to(edit both: List<Schedule>, now: Moment) {
  if edit both[0].arrivals.first() is some(first) { first.from = now }
  if both[0].arrivals.first_where(each => each.to is :onward)?.from is some(from) {
    both[1].arrivals[0].from = from
  }

  for edit each in both {
    for edit warning in each.warnings {
      if edit warning is :tank_full(full) { full.at = max(full.at, now) }
    }
  }
}

type Width = Int where 0 <= it <= 100

test "readings that keep to the forecast leave the rest of it as it was" (
  lots: [Lot; 4],
  widths: [(Width, Width)?; 2],
) {
  set_time_limit(5m)
  with_server(() => {
    People { controller, ann, .. } = scenes.open_line_with_tanks()
    scenarios.move_clock(24h)
    adjust_tank(1, 1, 450)
    adjust_tank(2, 2, 450)
    for stop, setting in widths {
      if setting is some((before, after)) { set_margin(stop + 1, before, after) }
    }

    var runs = List<(Int, Int)>(), planned = List<Delivery>()
    for lot in lots {
      batch = scenes.add_batch(ann, lot.fuel.name)
      runs.push((batch, lot.readings[0] + lot.readings[1]))
      planned.append(lot.deliveries(batch))
    }

    save_plan(plan_of("08:00", runs, planned))
    var expected = all_schedules(), now = expected[0].as_of
    for at, lot in lots {
      for liters in lot.readings {
        var drawn = List<Delivery>()
        for _ in 0..liters {
          drawn.push(
            expected[0].pass_liter()
              else expected[1].pass_liter()
              else panic("Harbor has a tank for everything")
          )
        }

        now += 1m * liters
        expect scenes.pump_at(controller, now, runs[at].0, liters, drawn).status() == 201
        bring_up_to(edit expected, now)
        for stop, actual in all_schedules() {
          expect actual.arrivals == expected[stop].arrivals
          expect actual.warnings == expected[stop].warnings
        }
      }
    }

    expect expected.all(each => each.arrivals.is_empty())
  })
}

// ## Margins

data Shown is Json { terminal: Int, mixed: Bool, margin: Bool, liters: Int }

// What a shipper sees of batch 2 at the terminal, in `arrivals` or `delivered`.
fn shown_to(shipper: Account, field: Str, terminal: Int) -> List<Text> {
  json.decode<List<Shown>>(shipper.client.get("/batches/2").json_at(field))
    .filter(each => each.terminal == terminal)
    .map(each => "{each.liters} {portion_name(each.mixed, each.margin)}")
}

const wide_cut: List<Text> = ["07:00:00 tank 2", "12:59:24 tank 4", "13:03:36 tank 3"]

const wide_arrivals: List<Text> = [
  "2495000 clean of 1 to 2",
  "5000 margin of 1 to 4",
  "20000 mixed of 2 to 4",
  "10000 margin of 2 to 4",
  "470000 clean of 2 to 3",
]

test "a terminal with a margin switches early, and switches back late" {
  with_server(() => {
    _ = coast_at_seven()
    set_margin(2, 5000, 10_000)
    wide = all_schedules()
    expect valves(wide[1]) == wide_cut and wide[1].warnings.is_empty()
    expect flows(wide[1]) == wide_arrivals
    expect wide[1].switches.map(each => portion_name(each.mixed, each.margin))
      == ["clean", "margin", "clean"]

    set_margin(2, 0, 0)
    expect schedule_at(1) == wide[0]
    expect valves(schedule_at(2)) == ["07:00:00 tank 2", "13:00:00 tank 4", "13:02:24 tank 3"]
  })
}

test "unplanned margin at a terminal on the way goes onward, as ordinary clean fuel" {
  with_server(() => {
    _ = coast_at_seven()
    set_margin(2, 5000, 10_000)
    set_margin(1, 5000, 10_000)
    both = all_schedules()
    expect valves(both[0]) == ["07:00:00 onward", "08:02:24 tank 1", "09:02:24 onward"]
    expect flows(both[0])[1] == "5000 margin of 1 onward"
    expect both[0].warnings == [tank_full(1, moment("08:50") + 24s, excess_liters: 100_000)]
    expect valves(both[1]) == wide_cut and flows(both[1]) == wide_arrivals

    set_margin(2, 0, 0)
    expect flows(schedule_at(2))
      == ["2500000 clean of 1 to 2", "20000 mixed of 2 to 4", "480000 clean of 2 to 3"]
  })
}

test "planned margin takes only its batch's margin" {
  with_server(() => {
    _ = coast_at_seven()
    set_margin(2, 5000, 10_000)
    set_margin(1, 5000, 10_000)
    add_tank(1, TankSettings { name: "S1", mixtures: [["diesel", "jet"]], capacity: 20_000 })
    plan_coast([margin(5, 1, 5000), mixed(5, 2, 10_000), margin(5, 2, 12_000)])
    expect valves(schedule_at(1))
      == ["07:00:00 onward", "07:59:24 tank 5", "08:02:24 tank 1", "09:02:24 onward"]
    expect schedule_at(1).warnings == [
      tank_full(1, moment("08:50") + 24s, excess_liters: 100_000),
      tank_full(5, moment("08:01") + 48s, excess_liters: 5000),
      unmet(margin(5, 2, 2000)),
    ]
  })
}

test "a planned delivery of clean fuel takes no margin" {
  with_server(() => {
    _ = coast_at_seven()
    set_margin(2, 5000, 10_000)
    plan_coast([clean(3, 2, 480_000)])
    harbor = schedule_at(2)
    expect valves(harbor) == wide_cut
    expect harbor.warnings == [unmet(clean(3, 2, 10_000))]
  })
}

test "margin goes on after a zone that a reading took past, whenever it was set" {
  is_set_afterward = each(false, true)
  with_server(() => {
    acme = coast_at_seven()
    if not is_set_afterward { set_margin(2, 5000, 10_000) }
    drawn = [
      clean(1, 2, 500_000),
      clean(2, 1, 2_495_000),
      margin(4, 1, 5000),
      mixed(4, 2, 20_000),
      margin(4, 2, 5000),
    ]
    reading = pump_until("13:03", 2, drawn)
    if is_set_afterward { set_margin(2, 5000, 10_000) }
    expect scenes.levels()[3] == 30_000
    expect shown_to(acme, "delivered", 2) == ["20000 mixed", "5000 margin"]
    expect valves(schedule_at(2)) == ["13:03:00 tank 4", "13:03:36 tank 3"]

    scenarios.kill()
    scenarios.start([])
    expect valves(schedule_at(2)) == ["13:03:00 tank 4", "13:03:36 tank 3"]

    void_reading(reading)
    expect scenes.levels()[3] == 0 and valves(schedule_at(2)) == wide_cut
  })
}

fn pump_until_noon(last: Delivery) -> scenarios.Reply {
  scenes.pump_at(scenes.admin(), moment("12:00"), 2, 2_500_000, [clean(2, 1, 2_492_000), last])
}

test "a reading's margin may be wider than the setting" {
  with_server(() => {
    _ = coast_at_seven()
    set_margin(2, 5000, 10_000)
    expect pump_until_noon(clean(4, 1, 8000)).text_at("code") == "not_allowed"
    expect pump_until_noon(margin(2, 1, 8000)).text_at("code") == "not_allowed"
    expect pump_until_noon(margin(4, 2, 8000)).text_at("code") == "not_passing"

    both = `
      {"at": "2027-01-04T12:00:00Z", "pumped": {"batch": 2, "liters": 2500000},
       "deliveries": [{"tank": 2, "batch": 1, "liters": 2492000},
                      {"tank": 4, "batch": 1, "mixed": true, "margin": true, "liters": 8000}]}
      `
    expect scenes.admin().post("/lines/1/readings", both).status() == 400
    expect pump_until_noon(margin(4, 1, 8000)).status() == 201
  })
}

test "a zone that the plan stops short of has margin, which only a tank for its mixture takes" {
  with_server(() => {
    _ = coast_at_seven()
    set_margin(2, 5000, 10_000)
    plan_coast([], 3_498_000)
    expect valves(schedule_at(2)) == wide_cut[..2]
    expect flows(schedule_at(2)) == ["2495000 clean of 1 to 2", "3000 margin of 1 to 4"]

    scenes.add_products(["regular"])
    change_tank(2, 4, TankSettings { ..coast.slop, mixtures: [["diesel", "regular"]] })
    harbor = schedule_at(2)
    expect flows(harbor) == ["2495000 clean of 1 to 2", "3000 margin of 1 nowhere"]
    expect harbor.warnings == [no_tank(1, ["diesel", "jet"], moment("12:59") + 24s, 3000)]
  })
}

test "a short batch is all margin, which guards two mixtures but is one arrival for its shipper" {
  with_server(() => {
    scenes.add_products(["diesel", "jet", "regular"])
    acme = scenes.add_account("acme", "shipper")
    opening: List<BatchSetup> = [
      batch_of(acme, "diesel", 500_000),
      batch_of(acme, "jet", 25_000),
      batch_of(acme, "regular", 475_000),
    ]
    add_line(spur(moment("06:00"), opening, mix_liters: 10_000))
    for tank in [
      TankSettings { product: "diesel" },
      TankSettings { product: "jet" },
      TankSettings { product: "regular" },
      TankSettings { mixtures: [["jet", "regular"]] },
      TankSettings { mixtures: [["diesel", "jet"]] },
    ] {
      add_tank(1, TankSettings { ..tank, capacity: 1_000_000 })
    }

    set_margin(1, 10_000, 10_000)
    save_plan(plan_from("06:00", [run_of(3, 1_475_000)]))
    depot = schedule_at(1)
    expect valves(depot)
      == ["06:00:00 tank 1", "06:58:48 tank 5", "07:02:24 tank 4", "07:05:24 tank 3"]
    expect flows(depot).filter(each => each.contains("of 2"))
      == ["10000 mixed of 2 to 5", "10000 margin of 2 to 5", "5000 margin of 2 to 4"]
    expect shown_to(acme, "arrivals", 1) == ["10000 mixed", "15000 margin"]
  })
}

// ## A zone behind its own product

// The line is to carry diesel, jet and diesel, and Midway's J (1) takes all the jet. Harbor's tanks
// are D1 (2) and Slop (3).
fn plan_to_draw_all_jet(more: List<Delivery>) {
  _ = scenes.add_batch(coast.open_bare_coast(), "diesel")
  add_tank(1, TankSettings {
    name: "J",
    product: "jet",
    mixtures: [["diesel", "jet"]],
    capacity: 1_000_000,
  })

  add_tank(2, TankSettings { name: "D1", product: "diesel", capacity: 5_000_000 })
  add_tank(2, TankSettings { name: "Slop", mixtures: [["diesel", "jet"]], capacity: 15_000 })
  all_jet: List<Delivery> = [mixed(1, 2, 10_000), clean(1, 2, 490_000)]
  save_plan(plan_from("06:00", [run_of(2, 500_000), run_of(3, 4_000_000)], all_jet + more))
}

test "a zone grows behind clean fuel of its own product, in a forecast and in readings" {
  with_server(() => {
    plan_to_draw_all_jet([])
    planned = schedule_at(2)
    expect valves(planned) == ["06:00:00 tank 2", "13:00:00 tank 3", "13:02:24 tank 2"]
    expect flows(planned)[1] == "15000 mixed of 3 to 3"
    expect flows(planned)[2] == "5000 mixed of 3 to 3"
    expect planned.arrivals.filter(each => each.tank == 3).all(each => each.mixed_with == ["jet"])
    expect planned.warnings == [tank_full(3, moment("13:01") + 48s, excess_liters: 5000)]

    pump_until_seven(2)
    drawn = [mixed(1, 2, 10_000), clean(1, 2, 490_000), clean(2, 1, 1_000_000)]
    _ = pump_until("10:00", 3, drawn)
    expect scenes.sketch() == "1480000 diesel, 20000 diesel*, 1500000 diesel"
    zone = scenes.admin().get("/lines/1/fill")
    expect zone.int_at("spans.1.batch") == 3 and zone.json_at("spans.1.mixed_with") == `["jet"]`

    recorded = schedule_at(2)
    expect valves(recorded)[1..] == valves(planned)[1..] and recorded.warnings == planned.warnings
  })
}

test "what's left of a zone grows to full size, and one that's wholly drawn is gone" {
  with_server(() => {
    liters: Volume = each(5000, 10_000)
    plan_to_draw_all_jet([mixed(1, 3, liters)])
    harbor = schedule_at(2)
    if liters == 5000 {
      expect valves(harbor) == ["06:00:00 tank 2", "13:00:36 tank 3", "13:03:00 tank 2"]
      expect harbor.warnings == [tank_full(3, moment("13:02") + 24s, excess_liters: 5000)]
    } else {
      expect valves(harbor) == ["06:00:00 tank 2"] and harbor.warnings.is_empty()
    }
  })
}

// ## Saving a plan once a tank has changed product

// Returns the reply's code, if the plan is refused.
fn plan_for_j1_and_j3(to_j1: Volume) -> Text? {
  planned = [clean(1, 2, to_j1), clean(5, 2, 200_000)]
  reply = scenes.put_plan(scenes.admin(), plan_from("06:00", [run_of(2, 4_000_000)], planned))
  if reply.status() == 204 { return none }
  expect reply.status() == 409
  reply.text_at("code")
}

test "a plan may keep a finished delivery to a tank that has changed product" {
  with_server(() => {
    _ = coast_at_seven()
    add_tank(1, TankSettings { name: "J3", product: "jet", capacity: 400_000 })
    expect plan_for_j1_and_j3(300_000) is none
    drawn = [clean(2, 1, 510_000), clean(1, 2, 300_000), clean(5, 2, 40_000)]
    _ = pump_until("08:42", 2, drawn)
    adjust_tank(1, 1, -300_000)
    change_tank(1, 1, TankSettings { ..coast.j1, product: "diesel" })

    expect plan_for_j1_and_j3(300_000) is none
    expect plan_for_j1_and_j3(301_000) == "not_allowed"
    expect valves(schedule_at(1)) == ["08:42:00 tank 5", "09:01:12 onward"]
    expect schedule_at(1).warnings.is_empty()

    // J3 gets 1,000 liters more than planned, which count against J1's delivery.
    rest = [clean(5, 2, 161_000), clean(2, 1, 5000)]
    _ = pump_until("09:02", 2, rest)
    expect plan_for_j1_and_j3(301_000) is none
    expect schedule_at(1).warnings.is_empty()
    expect plan_for_j1_and_j3(302_000) == "not_allowed"
  })
}

// ## A tank that's overfull already

test "a tank that's overfull already is full as of the last reading, whenever the plan starts" {
  with_server(() => {
    _ = coast_at_seven()
    change_tank(2, 2, TankSettings { ..coast.d1, capacity: 400_000 })

    starts_at = moment("06:00") + 24h * 16
    save_plan(Plan { starts_at, runs: [] })
    expect schedule_at(2).warnings == [tank_full(2, moment("07:00"), excess_liters: 100_000)]

    _ = stand_still(moment("07:10"))
    save_plan(Plan { starts_at, runs: [run_of(2, 4_000_000)], deliveries: [jet_to_j1] })
    both = all_schedules()
    expect both[1].warnings == [tank_full(2, moment("07:10"), excess_liters: 2_600_000)]
    expect both[0].warnings == [tank_full(1, starts_at + 1h + 49m + 12s, excess_liters: 100_000)]
  })
}

// ## A zone of two mixtures that goes into one tank

// The line is full of `gas`, and Midway's G (1) is to take all the diesel, batch 2. Harbor has a
// tank for that gas (2) and one for jet (3), and then Wide (4), Narrow (5) and Third (6).
fn open_full_of(gas: Str) -> Account {
  scenes.add_products([gas, "diesel", "jet"])
  acme = scenes.add_account("acme", "shipper")
  add_line(coast_line([batch_of(acme, gas, 3_000_000)], mix_liters: (20_000, 10_000)))
  for (terminal, tank) in [
    (1, TankSettings { name: "G", product: "diesel", mixtures: [["diesel", gas]] }),
    (2, TankSettings { name: "Gas", product: gas }),
    (2, TankSettings { name: "Jet", product: "jet" }),
    (2, TankSettings { name: "Wide", mixtures: [["diesel", "jet", gas]] }),
    (2, TankSettings { name: "Narrow", mixtures: [["diesel", "jet"]] }),
    (2, TankSettings { name: "Third", mixtures: [["diesel", "jet", gas]] }),
  ] {
    add_tank(terminal, TankSettings { ..tank, capacity: 5_000_000 })
  }

  for product in ["diesel", "jet"] { _ = scenes.add_batch(acme, product) }
  acme
}

fn plan_wide_and_narrow(to_narrow: Volume, is_narrow_first: Bool) {
  to_g: List<Delivery> = [mixed(1, 2, 20_000), clean(1, 2, 480_000)]
  var zone: List<Delivery> = [mixed(4, 3, 10_000), mixed(5, 3, to_narrow)]
  if is_narrow_first { zone.reverse() }
  save_plan(plan_from("06:00", [run_of(2, 500_000), run_of(3, 4_000_000)], to_g + zone))
}

test "a zone that was wholly delivered covers its plan, whatever its products are called" {
  (gas, is_narrow_first, zone_tank) = (each("gas", "avgas"), each(false, true), each(4, 6))
  with_server(() => {
    acme = open_full_of(gas)
    plan_wide_and_narrow(10_000, is_narrow_first)
    pump_until_seven(2)
    drawn = [
      mixed(1, 2, 20_000),
      clean(1, 2, 480_000),
      clean(2, 1, 2_500_000),
      mixed(zone_tank, 3, 20_000),
    ]
    _ = pump_until("13:03", 3, drawn)
    expect schedule_at(2).warnings.is_empty()
    expect acme.client.get("/batches/3").json_at("warnings") == "[]"

    plan_wide_and_narrow(15_000, is_narrow_first)
    expect schedule_at(2).warnings == [unmet(mixed(5, 3, 5000))]
    shipment = acme.client.get("/batches/3")
    expect shipment.int_at("warnings.size") == 1
    expect shipment.int_at("warnings.0.short_liters") == 5000
  })
}
