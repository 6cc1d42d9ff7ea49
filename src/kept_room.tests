// At the end of the line, a tank keeps room for the deliveries that are planned for it.
import keys { KeyChecks }
import server/scenarios
import ./api { Volume }
import ./coast { moment, plan_from, pump_until, run_of }
import ./scenes {
  TankSettings, add_line, add_tank, batch_of, clean, save_plan, spur, test_keys, with_server,
}
import ./views { flows, schedule_at, tank_full, unmet, valves }

with scenarios, Keys, KeyChecks = test_keys()

// The line holds 1,000,000 liters of batch 1, ahead of as much of batch 2, and both are diesel.
// Tank 1 holds 1,000,000, and is to get that much of batch 2.
fn plan_for_two_tanks(second_capacity: Int, run_liters: Volume) {
  scenes.add_products(["diesel"])
  diesel = batch_of(scenes.add_account("acme", "shipper"), "diesel", 1_000_000)
  add_line(spur(moment("06:00"), [diesel, diesel], mix_liters: 20_000))
  for capacity in [1_000_000, second_capacity] {
    add_tank(1, TankSettings { product: "diesel", capacity })
  }

  save_plan(plan_from("06:00", [run_of(2, run_liters)], [clean(1, 2, 1_000_000)]))
}

test "unplanned fuel leaves a tank the room for its planned delivery" {
  with_server(() => {
    plan_for_two_tanks(second_capacity: 1_000_000, run_liters: 3_000_000)
    expect valves(schedule_at(1)) == ["06:00:00 tank 2", "08:00:00 tank 1"]
    expect schedule_at(1).warnings.is_empty()
  })
}

test "unplanned fuel takes kept room once no tank has any to spare" {
  with_server(() => {
    plan_for_two_tanks(second_capacity: 600_000, run_liters: 3_000_000)
    expect valves(schedule_at(1)) == ["06:00:00 tank 2", "07:12:00 tank 1"]
    expect flows(schedule_at(1))
      == ["600000 clean of 1 to 2", "400000 clean of 1 to 1", "1000000 clean of 2 to 1"]
    expect schedule_at(1).warnings == [tank_full(1, moment("09:12"), excess_liters: 400_000)]
  })
}

test "a tank keeps no room for liters that won't arrive" {
  with_server(() => {
    plan_for_two_tanks(second_capacity: 1_000_000, run_liters: 2_300_000)
    expect valves(schedule_at(1)) == ["06:00:00 tank 1", "07:24:00 tank 2", "08:00:00 tank 1"]
    expect flows(schedule_at(1))
      == ["700000 clean of 1 to 1", "300000 clean of 1 to 2", "300000 clean of 2 to 1"]
    expect schedule_at(1).warnings == [unmet(clean(1, 2, 700_000))]
  })
}

test "a tank keeps no room for liters that are already recorded" {
  with_server(() => {
    plan_for_two_tanks(second_capacity: 1_000_000, run_liters: 3_000_000)
    save_plan(plan_from("06:00", [run_of(2, 3_000_000)], [clean(1, 1, 600_000)]))
    _ = pump_until("07:00", 2, [clean(1, 1, 500_000)])
    expect flows(schedule_at(1))
      == ["100000 clean of 1 to 1", "400000 clean of 1 to 1", "1000000 clean of 2 to 2"]
    expect schedule_at(1).warnings.is_empty()
  })
}
