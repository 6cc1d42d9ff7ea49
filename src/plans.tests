import keys { KeyChecks }
import time
import server/scenarios
import ./coast { coast_at_seven, plan_from, pump_until, run_of }
import ./deliveries { Delivery }
import ./parcels { Portion }
import ./scenes {
  People, TankSettings, add_tank, adjust_tank, change_tank, clean, empty_tank, margin, mixed,
  plan_of, put_plan, test_keys, with_server,
}
import ./views { schedule_at, schedule_for, valves }

with scenarios, Keys, KeyChecks = test_keys()

test "a controller replaces the plan, and reads it back" {
  with_server(() => {
    People { controller, bo, .. } = scenes.open_line_with_tanks()
    expect controller.get("/lines/1/plan").status() == 404
    expect put_plan(controller, plan_of("09:00", [(2, 100)])).status() == 204

    plan = plan_of("09:00", [(2, 400)], [clean(1, 2, 25), mixed(4, 2, 20)])
    expect put_plan(bo.client, plan).status() == 403
    expect controller.put("/lines/2/plan", json.encode(plan)).status() == 404
    expect put_plan(controller, plan).status() == 204

    saved = controller.get("/lines/1/plan")
    expect saved.int_at("runs.0.liters") == 400 and saved.int_at("deliveries.size") == 2
    expect controller.put("/lines/1/plan", saved.body).status() == 204
  })
}

test "a plan that can't be followed is refused" {
  with_server(() => {
    controller = scenes.open_line_with_tanks().controller
    far_ahead = time.parse("9999-03-01T09:00:00Z") else panic("that is a time")
    for (plan, code) in [
      (plan_of("09:00", [(9, 100)]), "unknown_batch"),
      (plan_of("09:00", [(2, 100), (2, 50)]), "repeated_batch"),
      (plan_of("09:00", [(2, 10_000_000_000)]), "too_slow"),
      (Plan { starts_at: far_ahead, runs: [] }, "too_far_ahead"),
      (plan_of("09:00", [], [clean(2, 9, 5)]), "unknown_batch"),
      (plan_of("09:00", [], [clean(9, 1, 5)]), "unknown_tank"),
      (plan_of("09:00", [], [clean(3, 1, 5)]), "not_allowed"),
      (plan_of("09:00", [], [mixed(3, 2, 5)]), "not_allowed"),
      (plan_of("09:00", [], [margin(3, 2, 5)]), "not_allowed"),
    ] {
      expect put_plan(controller, plan).text_at("code") == code
    }

    expect controller.get("/lines/1/plan").status() == 404
  })
}

fn refusal_of(runs: List<PlannedRun>, planned: List<Delivery>) -> (Int, Text) {
  reply = put_plan(scenes.admin(), plan_from("06:00", runs, planned))
  (reply.status(), reply.text_at("code"))
}

test "a plan is refused for its runs, then for an unknown tank, and last for what a tank may take" {
  with_server(() => {
    _ = coast_at_seven()
    (to_d1, to_unknown) = (clean(2, 2, 1000), clean(9, 2, 1000))
    late = PlannedRun { ..run_of(2, 4_000_000), not_before: time.parse("2099-01-04T06:00:00Z") }
    expect refusal_of([], [to_d1]) == (409, "not_allowed")
    expect refusal_of([], [to_d1, to_unknown]) == (400, "unknown_tank")
    expect refusal_of([late], [to_d1, to_unknown]) == (400, "too_far_ahead")
    expect valves(schedule_at(1)) == ["07:00:00 onward", "08:01:12 tank 1", "09:01:12 onward"]
  })
}

test "a planned delivery may be margin, unless it's mixed" {
  with_server(() => {
    controller = scenes.open_line_with_tanks().controller
    both = `
      {"starts_at": "2027-03-01T09:00:00Z", "runs": [],
       "deliveries": [{"tank": 4, "batch": 2, "mixed": true, "margin": true, "liters": 5}]}
      `
    expect controller.put("/lines/1/plan", both).status() == 400

    plan = plan_of("09:00", [], [margin(4, 2, 5), clean(3, 2, 5)])
    expect put_plan(controller, plan).status() == 204
    saved = controller.get("/lines/1/plan")
    expect saved.json_at("deliveries.0.margin") == "true"
    expect saved.json_at("deliveries.1.margin") == "false"
  })
}

// ## Tanks that change partway through a plan

// Returns the reply's code, if the plan is refused.
fn plan_for_j1_and_j3(to_j1: Volume) -> Text? {
  planned = [clean(1, 2, to_j1), clean(5, 2, 200_000)]
  reply = scenes.put_plan(scenes.admin(), plan_from("06:00", [run_of(2, 4_000_000)], planned))
  if reply.status() == 204 { return none }
  expect reply.status() == 409
  reply.text_at("code")
}

test "a plan may keep a finished delivery to a tank that has changed product" {
  with_server(() => {
    _ = coast_at_seven()
    add_tank(1, TankSettings { name: "J3", product: "jet", capacity: 400_000 })
    expect plan_for_j1_and_j3(300_000) is none
    drawn = [clean(2, 1, 510_000), clean(1, 2, 300_000), clean(5, 2, 40_000)]
    _ = pump_until("08:42", 2, drawn)
    adjust_tank(1, 1, -300_000)
    change_tank(1, 1, TankSettings { ..coast.j1, product: "diesel" })

    expect plan_for_j1_and_j3(300_000) is none
    expect plan_for_j1_and_j3(301_000) == "not_allowed"
    expect valves(schedule_at(1)) == ["08:42:00 tank 5", "09:01:12 onward"]
    expect schedule_at(1).warnings.is_empty()

    // J3 gets 1,000 liters more than planned, which count against J1's delivery.
    rest = [clean(5, 2, 161_000), clean(2, 1, 5000)]
    _ = pump_until("09:02", 2, rest)
    expect plan_for_j1_and_j3(301_000) is none
    expect schedule_at(1).warnings.is_empty()
    expect plan_for_j1_and_j3(302_000) == "not_allowed"
  })
}

type TankId = Int where 1 <= it <= 3
type Few = Int where 1 <= it <= 2

// Some of batch 2, for one of Midway's tanks.
data Lot { tank: TankId, portion: Portion, liters: Few }

fn Lot.delivery(self) -> Delivery {
  (mixed, margin) = (@portion is :mixed, @portion is :margin)
  Delivery { tank: @tank, batch: 2, liters: @liters, mixed, margin }
}

// What a tank may still take of the batch.
data Use { takes_clean: Bool, takes_mixtures: Bool }

fn Use.settings(self) -> TankSettings {
  TankSettings {
    product: if @takes_clean { "jet" } else { "diesel" },
    mixtures: [["diesel", if @takes_mixtures { "jet" } else { "regular" }]],
  }
}

// The plan has no runs, so the schedule warns of just the liters that the forecast has left.
test "a plan is refused just if a tank may not take a delivery that has liters left" (
  planned: [Lot?; 3],
  recorded: [Lot; 5],
  uses: [Use; 3],
) {
  set_time_limit(5m)
  with_server(() => {
    controller = scenes.open_line().controller
    for _ in uses {
      add_tank(1, TankSettings { product: "jet", mixtures: [["diesel", "jet"]] })
    }

    add_tank(2, TankSettings { product: "diesel" })
    plan = plan_of("08:00", [], planned.filter_map(lot => lot.map(each => each.delivery())))
    expect put_plan(controller, plan).status() == 204

    onward = clean(4, 1, 60 - recorded.sum(lot => Int(lot.liters)))
    drawn = recorded.map(lot => lot.delivery()) + [onward]
    expect scenes.pump(controller, "08:10", 2, 60, drawn).status() == 201
    for at, use in uses {
      empty_tank(1, at + 1)
      change_tank(1, at + 1, use.settings())
    }

    left = schedule_for(controller, 1).warnings
    is_barred = left.any(warning => {
      :unmet_delivery(short) = warning else panic("nothing is pumped, and no tank is full")
      use = uses[short.tank - 1]
      not if short.mixed or short.margin { use.takes_mixtures } else { use.takes_clean }
    })

    // What was saved before makes no difference.
    expect put_plan(controller, plan_of("08:00", [])).status() == 204
    reply = put_plan(controller, plan)
    expect reply.status() == if is_barred { 409 } else { 204 }
    if is_barred { expect reply.text_at("code") == "not_allowed" }
  })
}
