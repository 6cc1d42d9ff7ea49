// A schedule's warnings about a tank that's full, or may no longer take its fuel.
import keys { KeyChecks }
import server/scenarios
import ./coast { coast_at_seven, jet_to_j1, moment, plan_from, run_of }
import ./plans { Plan }
import ./scenes {
  TankSettings, adjust_tank, admin, change_tank, clean, mixed, plan_of, post_adjustment, pump,
  save_plan, stand_still, test_keys, with_server,
}
import ./views { all_schedules, schedule_at, schedule_for, tank_full, valves }

with scenarios, Keys, KeyChecks = test_keys()

test "a warning about tank space ends when trucks make room" {
  with_server(() => {
    controller = scenes.open_line_with_tanks().controller
    adjust_tank(2, 2, 400)
    save_plan(plan_of("08:00", [(2, 300)]))
    expect controller.get("/terminals/2/schedule").json_at("warnings")
      == `[{"kind":"tank_full","tank":2,"at":"2027-03-01T09:40:00.000Z","excess_liters":120}]`

    adjust_tank(2, 2, -120)
    expect controller.get("/terminals/2/schedule").int_at("warnings.size") == 0
  })
}

test "a reading that overfills a tank is kept, with a warning" {
  with_server(() => {
    controller = scenes.open_line_with_tanks().controller
    adjust_tank(2, 2, 500)
    expect pump(controller, "08:10", 2, 7, [clean(2, 1, 7)]).status() == 201
    expect controller.get("/terminals/2/schedule").int_at("warnings.0.excess_liters") == 7
  })
}

test "a tank that's overfull already is full as of the last reading, whenever the plan starts" {
  with_server(() => {
    _ = coast_at_seven()
    change_tank(2, 2, TankSettings { ..coast.d1, capacity: 400_000 })

    starts_at = moment("06:00") + 24h * 16
    save_plan(Plan { starts_at, runs: [] })
    expect schedule_at(2).warnings == [tank_full(2, moment("07:00"), excess_liters: 100_000)]

    _ = stand_still(moment("07:10"))
    save_plan(Plan { starts_at, runs: [run_of(2, 4_000_000)], deliveries: [jet_to_j1] })
    both = all_schedules()
    expect both[1].warnings == [tank_full(2, moment("07:10"), excess_liters: 2_600_000)]
    expect both[0].warnings == [tank_full(1, starts_at + 1h + 49m + 12s, excess_liters: 100_000)]
  })
}

test "a tank whose capacity is cut below its level is warned of until trucks take the excess" {
  with_server(() => {
    _ = coast_at_seven()
    save_plan(plan_from("06:00", []))
    change_tank(2, 2, TankSettings { ..coast.d1, capacity: 400_000 })
    adjust_tank(2, 2, -40_000)
    expect schedule_at(2).warnings == [tank_full(2, moment("07:00"), excess_liters: 60_000)]

    reply = post_adjustment(admin(), 2, 2, 1)
    expect reply.status() == 409 and reply.text_at("code") == "no_room"
    expect post_adjustment(admin(), 2, 2, 0).status() == 400

    adjust_tank(2, 2, -60_000)
    expect schedule_at(2).warnings.is_empty()
  })
}

test "a planned tank isn't sent a mixture once it may no longer take it" {
  with_server(() => {
    controller = scenes.open_line_with_tanks().controller
    save_plan(plan_of("08:00", [(2, 380)], [mixed(4, 2, 20)]))
    change_tank(2, 4, TankSettings { mixtures: [["jet", "regular"]] })
    expect valves(schedule_for(controller, 2))
      == ["08:00:00 tank 2", "11:40:00 nowhere", "12:00:00 tank 3"]

    reply = controller.get("/terminals/2/schedule")
    expect reply.text_at("warnings.0.kind") == "no_tank"
    expect reply.text_at("warnings.1.kind") == "unmet_delivery"
  })
}
