// When a forecast waits for a plan's `starts_at` or a run's `not_before`, and when it doesn't.
import json
import keys { KeyChecks }
import time
import server/scenarios
import ./coast { jet_to_j1, moment, open_coast, plan_from, pump_until_seven, run_of }
import ./plans { Plan, PlannedRun }
import ./scenes {
  People, clean, plan_of, save_plan, stand_still, test_keys, void_reading, with_server,
}
import ./views { schedule_at, schedule_for, tank_full, valves }

with scenarios, Keys, KeyChecks = test_keys()

test "a plan that starts later leaves the line standing until then" {
  with_server(() => {
    controller = scenes.open_line_with_tanks().controller
    save_plan(plan_of("10:00", [(2, 380)], [clean(1, 2, 25)]))
    expect valves(schedule_for(controller, 1))
      == ["10:00:00 onward", "10:30:00 tank 1", "10:55:00 onward"]
  })
}

fn j1_opens() -> Text {
  valves(schedule_at(1)).filter(each => each.ends_with(" tank 1"))[0][..8]
}

test "a run that's being pumped waits for neither its own time nor the plan's" {
  with_server(() => {
    acme = open_coast()
    save_plan(plan_from("06:00", [run_of(2, 4_000_000, "09:00")], [jet_to_j1]))
    pump_until_seven(2)
    if each(false, true) {
      save_plan(plan_from("09:00", [run_of(2, 4_000_000, "09:00")], [jet_to_j1]))
    }

    expect valves(schedule_at(1)) == ["07:00:00 onward", "08:01:12 tank 1", "09:01:12 onward"]
    expect schedule_at(1).warnings == [tank_full(1, moment("08:49") + 12s, excess_liters: 100_000)]

    shipment = acme.client.get("/batches/2")
    expect shipment.int_at("arrivals.0.terminal") == 1
    expect shipment.json_at("arrivals.0.mixed") == "true"
    expect shipment.text_at("arrivals.0.from") == "2027-01-04T08:00:00.000Z"

    saved = json.decode<Plan>(scenes.admin().get("/lines/1/plan").body)
    expect saved.runs == [run_of(2, 4_000_000, "09:00")]
  })
}

test "a run waits again if the line stands still, and a voided reading decides nothing" {
  with_server(() => {
    _ = open_coast()
    save_plan(plan_from(each("06:00", "09:00"), [run_of(2, 4_000_000, "09:00")], [jet_to_j1]))
    pump_until_seven(2)
    still = stand_still(moment("07:10"))
    expect j1_opens() == "10:01:12"
    void_reading(still)
    expect j1_opens() == "08:01:12"
    void_reading(1)
    expect j1_opens() == "11:01:12"
  })
}

test "once a reading has finished a run, the next waits only for its own time" {
  with_server(() => {
    _ = scenes.add_batch(open_coast(), "jet")
    delivery = clean(1, 3, 400_000)
    save_plan(plan_from("12:00", [run_of(2, 500_000), run_of(3, 3_500_000)], [delivery]))
    pump_until_seven(2)
    expect j1_opens() == "09:00:00"

    save_plan(plan_from("12:00", [run_of(2, 500_000), run_of(3, 3_500_000, "10:00")], [delivery]))
    expect j1_opens() == "12:00:00"
  })
}

test "pumping a batch that has no run doesn't start the plan" {
  with_server(() => {
    _ = open_coast()
    save_plan(plan_from("09:00", [run_of(2, 4_000_000)], [jet_to_j1]))
    pump_until_seven(1)
    expect j1_opens() == "11:01:12"
  })
}

// ## Against a model

type Tens = Int where 1 <= it <= 2
type Hours = Int where 0 <= it <= 3
data DraftRun { tens: Tens, not_before: Hours? }

// The runs are of batches 2, 3 and 4. Its times are counted from when the line opened.
data Draft { starts_at: Hours, runs: [DraftRun?; 3], is_reversed: Bool }

type Step = save(Draft) | pump_same(Tens) | pump_next(Tens) | stand_still | void

const opened_at = Moment.from_seconds(1_803_888_000)  // 08:00 on the day of the scenes

fn opening_liters(batch: Int) -> Int {
  if batch == 2 { 80 } else { 0 }
}

fn Draft.plan(self) -> Plan {
  var runs = List<PlannedRun>()
  for at, drafted in @runs {
    run = drafted else continue
    runs.push(PlannedRun {
      batch: at + 2,
      liters: opening_liters(at + 2) + 10 * run.tens,
      liters_per_hour: 60,
      not_before: run.not_before.map(hours => opened_at + 1h * hours),
    })
  }

  if @is_reversed { runs.reverse() }
  Plan { starts_at: opened_at + 1h * @starts_at, runs }
}

// A reading that isn't voided. It has no batch if the line stood still.
data Reading { id: Int, at: Moment, batch: Int?, liters: Int }

fn last_to_enter(standing: [Reading]) -> Int {
  standing.filter_map(reading => reading.batch).last() else 2
}

// When each liter that's left of the plan will start to enter the line, as README.md says.
fn pumping_times(plan: Plan, standing: [Reading]) -> List<Moment> {
  var now = standing.last()?.at else opened_at, times = List<Moment>()
  just_pumped = standing.last()?.batch
  if plan.runs.all(run => run.batch != just_pumped) { now = max(now, plan.starts_at) }

  at_source = last_to_enter(standing)
  for run in plan.runs.sorted_by(each => each.batch != at_source) {
    done = opening_liters(run.batch)
      + standing.filter(reading => reading.batch == run.batch).sum(reading => reading.liters)
    if done > 0 and run.batch != at_source { continue }
    for _ in done..run.liters {
      if run.batch != just_pumped { now = max(now, run.not_before else now) }
      times.push(now)
      now += 1m
    }
  }

  times
}

// The line is full, so a liter passes Midway just as one enters.
test "schedules and shippers' arrivals wait as the latest reading says, whenever the plan was saved" (
  first: Draft,
  steps: [Step; 8],
) {
  set_time_limit(5m)
  with_server(() => {
    People { controller, bo, .. } = scenes.open_line_with_tanks()
    for _ in steps { _ = scenes.add_batch(bo, "jet") }
    var plan = first.plan(), standing = List<Reading>(), now = opened_at
    save_plan(plan)
    for step in steps {
      now += 7m
      match step {
        :save(draft) => {
          plan = draft.plan()
          save_plan(plan)
        }
        :pump_same(tens) | :pump_next(tens) => {
          batch = last_to_enter(standing) + (if step is :pump_next(_) { 1 } else { 0 })
          liters = 10 * tens
          id = scenes.pump_at(controller, now, batch, liters, [clean(2, 1, liters)]).int_at("id")
          standing.push(Reading { id, at: now, batch, liters })
        }
        :stand_still =>
          standing.push(Reading { id: stand_still(now), at: now, batch: none, liters: 0 })
        :void => if standing.pop() is some(latest) { void_reading(latest.id) }
      }

      times = pumping_times(plan, standing)
      arrivals = schedule_at(1).arrivals
      var passed = 0
      for each in arrivals {
        expect each.from == times[passed]
        passed += each.liters
        expect each.until == times[passed - 1] + 1m
      }

      expect passed == times.size

      shipment = bo.client.get("/batches/2")
      for at, each in arrivals.filter(other => other.batch == 2) {
        expect time.parse(shipment.text_at("arrivals.{at}.from")) == each.from
        expect time.parse(shipment.text_at("arrivals.{at}.until")) == each.until
      }

      expect controller.get("/lines/1/plan").body == json.encode(plan)
    }
  })
}
