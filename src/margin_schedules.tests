// How a terminal's margin changes its schedule. margins.tests checks which liters are margin.
import json { Json }
import keys { KeyChecks }
import server/scenarios
import ./coast { coast_at_seven, moment, plan_coast, plan_from, pump_until, run_of }
import ./scenes {
  Account, BatchSetup, TankSettings, add_line, add_tank, batch_of, change_tank, clean, margin,
  mixed, save_plan, set_margin, spur, test_keys, void_reading, with_server,
}
import ./views {
  all_schedules, flows, no_tank, portion_name, schedule_at, tank_full, unmet, valves,
}

with scenarios, Keys, KeyChecks = test_keys()

data Shown is Json { terminal: Int, mixed: Bool, margin: Bool, liters: Int }

// What a shipper sees of batch 2 at the terminal, in `arrivals` or `delivered`.
fn shown_to(shipper: Account, field: Str, terminal: Int) -> List<Text> {
  json.decode<List<Shown>>(shipper.client.get("/batches/2").json_at(field))
    .filter(each => each.terminal == terminal)
    .map(each => "{each.liters} {portion_name(each.mixed, each.margin)}")
}

const wide_cut: List<Text> = ["07:00:00 tank 2", "12:59:24 tank 4", "13:03:36 tank 3"]

const wide_arrivals: List<Text> = [
  "2495000 clean of 1 to 2",
  "5000 margin of 1 to 4",
  "20000 mixed of 2 to 4",
  "10000 margin of 2 to 4",
  "470000 clean of 2 to 3",
]

test "a terminal with a margin switches early, and switches back late" {
  with_server(() => {
    _ = coast_at_seven()
    set_margin(2, 5000, 10_000)
    wide = all_schedules()
    expect valves(wide[1]) == wide_cut and wide[1].warnings.is_empty()
    expect flows(wide[1]) == wide_arrivals
    expect wide[1].switches.map(each => portion_name(each.mixed, each.margin))
      == ["clean", "margin", "clean"]

    set_margin(2, 0, 0)
    expect schedule_at(1) == wide[0]
    expect valves(schedule_at(2)) == ["07:00:00 tank 2", "13:00:00 tank 4", "13:02:24 tank 3"]
  })
}

test "unplanned margin at a terminal on the way goes onward, as ordinary clean fuel" {
  with_server(() => {
    _ = coast_at_seven()
    set_margin(2, 5000, 10_000)
    set_margin(1, 5000, 10_000)
    both = all_schedules()
    expect valves(both[0]) == ["07:00:00 onward", "08:02:24 tank 1", "09:02:24 onward"]
    expect flows(both[0])[1] == "5000 margin of 1 onward"
    expect both[0].warnings == [tank_full(1, moment("08:50") + 24s, excess_liters: 100_000)]
    expect valves(both[1]) == wide_cut and flows(both[1]) == wide_arrivals

    set_margin(2, 0, 0)
    expect flows(schedule_at(2))
      == ["2500000 clean of 1 to 2", "20000 mixed of 2 to 4", "480000 clean of 2 to 3"]
  })
}

test "planned margin takes only its batch's margin" {
  with_server(() => {
    _ = coast_at_seven()
    set_margin(2, 5000, 10_000)
    set_margin(1, 5000, 10_000)
    add_tank(1, TankSettings { name: "S1", mixtures: [["diesel", "jet"]], capacity: 20_000 })
    plan_coast([margin(5, 1, 5000), mixed(5, 2, 10_000), margin(5, 2, 12_000)])
    expect valves(schedule_at(1))
      == ["07:00:00 onward", "07:59:24 tank 5", "08:02:24 tank 1", "09:02:24 onward"]
    expect schedule_at(1).warnings == [
      tank_full(1, moment("08:50") + 24s, excess_liters: 100_000),
      tank_full(5, moment("08:01") + 48s, excess_liters: 5000),
      unmet(margin(5, 2, 2000)),
    ]
  })
}

test "a planned delivery of clean fuel takes no margin" {
  with_server(() => {
    _ = coast_at_seven()
    set_margin(2, 5000, 10_000)
    plan_coast([clean(3, 2, 480_000)])
    harbor = schedule_at(2)
    expect valves(harbor) == wide_cut
    expect harbor.warnings == [unmet(clean(3, 2, 10_000))]
  })
}

test "margin goes on after a zone that a reading took past, whenever it was set" {
  is_set_afterward = each(false, true)
  with_server(() => {
    acme = coast_at_seven()
    if not is_set_afterward { set_margin(2, 5000, 10_000) }
    drawn = [
      clean(1, 2, 500_000),
      clean(2, 1, 2_495_000),
      margin(4, 1, 5000),
      mixed(4, 2, 20_000),
      margin(4, 2, 5000),
    ]
    reading = pump_until("13:03", 2, drawn)
    if is_set_afterward { set_margin(2, 5000, 10_000) }
    expect scenes.levels()[3] == 30_000
    expect shown_to(acme, "delivered", 2) == ["20000 mixed", "5000 margin"]
    expect valves(schedule_at(2)) == ["13:03:00 tank 4", "13:03:36 tank 3"]

    scenarios.kill()
    scenarios.start([])
    expect valves(schedule_at(2)) == ["13:03:00 tank 4", "13:03:36 tank 3"]

    void_reading(reading)
    expect scenes.levels()[3] == 0 and valves(schedule_at(2)) == wide_cut
  })
}

test "a zone that the plan stops short of has margin, which only a tank for its mixture takes" {
  with_server(() => {
    _ = coast_at_seven()
    set_margin(2, 5000, 10_000)
    plan_coast([], 3_498_000)
    expect valves(schedule_at(2)) == wide_cut[..2]
    expect flows(schedule_at(2)) == ["2495000 clean of 1 to 2", "3000 margin of 1 to 4"]

    scenes.add_products(["regular"])
    change_tank(2, 4, TankSettings { ..coast.slop, mixtures: [["diesel", "regular"]] })
    harbor = schedule_at(2)
    expect flows(harbor) == ["2495000 clean of 1 to 2", "3000 margin of 1 nowhere"]
    expect harbor.warnings == [no_tank(1, ["diesel", "jet"], moment("12:59") + 24s, 3000)]
  })
}

test "a short batch is all margin, which guards two mixtures but is one arrival for its shipper" {
  with_server(() => {
    scenes.add_products(["diesel", "jet", "regular"])
    acme = scenes.add_account("acme", "shipper")
    opening: List<BatchSetup> = [
      batch_of(acme, "diesel", 500_000),
      batch_of(acme, "jet", 25_000),
      batch_of(acme, "regular", 475_000),
    ]
    add_line(spur(moment("06:00"), opening, mix_liters: 10_000))
    for tank in [
      TankSettings { product: "diesel" },
      TankSettings { product: "jet" },
      TankSettings { product: "regular" },
      TankSettings { mixtures: [["jet", "regular"]] },
      TankSettings { mixtures: [["diesel", "jet"]] },
    ] {
      add_tank(1, TankSettings { ..tank, capacity: 1_000_000 })
    }

    set_margin(1, 10_000, 10_000)
    save_plan(plan_from("06:00", [run_of(3, 1_475_000)]))
    depot = schedule_at(1)
    expect valves(depot)
      == ["06:00:00 tank 1", "06:58:48 tank 5", "07:02:24 tank 4", "07:05:24 tank 3"]
    expect flows(depot).filter(each => each.contains("of 2"))
      == ["10000 mixed of 2 to 5", "10000 margin of 2 to 5", "5000 margin of 2 to 4"]
    expect shown_to(acme, "arrivals", 1) == ["10000 mixed", "15000 margin"]
  })
}
