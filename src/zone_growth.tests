// A zone that follows clean fuel of its own product, as the server shows it. sections.tests has the
// other rules about a zone's size.
import keys { KeyChecks }
import server/scenarios
import ./api { Volume }
import ./coast { moment, plan_from, pump_until, pump_until_seven, run_of }
import ./deliveries { Delivery }
import ./scenes { TankSettings, add_tank, clean, mixed, save_plan, test_keys, with_server }
import ./views { flows, schedule_at, tank_full, valves }

with scenarios, Keys, KeyChecks = test_keys()

// The line is to carry diesel, jet and diesel, and Midway's J (1) takes all the jet. Harbor's tanks
// are D1 (2) and Slop (3).
fn plan_to_draw_all_jet(more: List<Delivery>) {
  _ = scenes.add_batch(coast.open_bare_coast(), "diesel")
  add_tank(1, TankSettings {
    name: "J",
    product: "jet",
    mixtures: [["diesel", "jet"]],
    capacity: 1_000_000,
  })

  add_tank(2, TankSettings { name: "D1", product: "diesel", capacity: 5_000_000 })
  add_tank(2, TankSettings { name: "Slop", mixtures: [["diesel", "jet"]], capacity: 15_000 })
  all_jet: List<Delivery> = [mixed(1, 2, 10_000), clean(1, 2, 490_000)]
  save_plan(plan_from("06:00", [run_of(2, 500_000), run_of(3, 4_000_000)], all_jet + more))
}

test "a zone grows behind clean fuel of its own product, in a forecast and in readings" {
  with_server(() => {
    plan_to_draw_all_jet([])
    planned = schedule_at(2)
    expect valves(planned) == ["06:00:00 tank 2", "13:00:00 tank 3", "13:02:24 tank 2"]
    expect flows(planned)[1] == "15000 mixed of 3 to 3"
    expect flows(planned)[2] == "5000 mixed of 3 to 3"
    expect planned.arrivals.filter(each => each.tank == 3).all(each => each.mixed_with == ["jet"])
    expect planned.warnings == [tank_full(3, moment("13:01") + 48s, excess_liters: 5000)]

    pump_until_seven(2)
    drawn = [mixed(1, 2, 10_000), clean(1, 2, 490_000), clean(2, 1, 1_000_000)]
    _ = pump_until("10:00", 3, drawn)
    expect scenes.sketch() == "1480000 diesel, 20000 diesel*, 1500000 diesel"
    zone = scenes.admin().get("/lines/1/fill")
    expect zone.int_at("spans.1.batch") == 3 and zone.json_at("spans.1.mixed_with") == `["jet"]`

    recorded = schedule_at(2)
    expect valves(recorded)[1..] == valves(planned)[1..] and recorded.warnings == planned.warnings
  })
}

test "what's left of a zone grows to full size, and one that's wholly drawn is gone" {
  with_server(() => {
    liters: Volume = each(5000, 10_000)
    plan_to_draw_all_jet([mixed(1, 3, liters)])
    harbor = schedule_at(2)
    if liters == 5000 {
      expect valves(harbor) == ["06:00:00 tank 2", "13:00:36 tank 3", "13:03:00 tank 2"]
      expect harbor.warnings == [tank_full(3, moment("13:02") + 24s, excess_liters: 5000)]
    } else {
      expect valves(harbor) == ["06:00:00 tank 2"] and harbor.warnings.is_empty()
    }
  })
}
