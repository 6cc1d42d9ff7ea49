// Each line has one pumping plan. Its volumes are totals for each batch, and what readings have
// recorded is taken off them, so the plan needn't be edited as it's carried out.
import error
import json { AsText, Json }
import server/db { Tx }
import server/http
import server/verbs { Verbs }
import ./access { Controller }
import ./api { Volume }
import ./batches { Progress }
import ./deliveries { Deliveries, Delivery }
import ./forecast { Remaining }
import ./history { Snapshot }
import ./readings
import ./remaining
import ./tanks { BadDraw, Draw, Tank }
import ./terminals
import ./timetable { Run }

const max_runs = 250

// These two catch a slip of units or of the year, and keep every projected time in range.
const longest_run = 24h * 366
const furthest_start = 24h * 366 * 10

pub fn add_routes(edit router: http.Router<Text>) {
  router.change("PUT /lines/:line/plan", replace_plan)
  router.query("GET /lines/:line/plan", show_plan)
}

pub data PlannedRun {
  batch: Int,
  liters: Volume,
  liters_per_hour: Volume,
  not_before: Moment? = none,
}

type PlannedRuns = List<PlannedRun> where it.size <= max_runs

pub data Plan { starts_at: Moment, runs: PlannedRuns, deliveries: Deliveries = [] }
pub Plan is Json { is_saved = true }

fn find(edit tx: Tx, line: Int) -> Plan? {
  (try tx.one<AsText<Plan>>("select body from plan where line_id = {line}")).value
}

fn show_plan(_: Controller, edit tx: Tx, line: Int) -> Plan { error.found(find(edit tx, line)) }

fn replace_plan(_: Controller, edit tx: Tx, line: Int, plan: Plan) {
  api.check_line_exists(edit tx, line)
  known = batches.progress(
    edit tx,
    line,
    plan.runs.map(run => run.batch) + plan.deliveries.map(each => each.batch),
  )

  check_start(plan.starts_at)
  check_runs(plan.runs, known)
  planned = to_draws(plan.deliveries, known, terminals.tanks_on(edit tx, line))
  check_allowed(edit tx, planned, known)

  tx.execute("""
    insert into plan (line_id, body) values ({line}, {AsText(plan)})
    on conflict (line_id) do update set body = excluded.body
    """)
}

fn check_start(at: Moment) {
  if at > Clock.now() + furthest_start {
    fail error.bad_request("A plan can't look more than ten years ahead.", code: "too_far_ahead")
  }
}

fn check_runs(runs: [PlannedRun], known: Map<Int, Progress>) {
  var seen = Set<Int>()
  for run in runs {
    if not known.has(run.batch) { fail batches.unknown(run.batch) }
    if seen.has(run.batch) {
      fail error.bad_request("Batch {run.batch} has more than one run.", code: "repeated_batch")
    }

    seen.add(run.batch)

    if run.not_before is some(at) { check_start(at) }
    if timetable.time_to_pump(run.liters, run.liters_per_hour) > longest_run {
      fail error.bad_request("Batch {run.batch} would take over a year to pump.", code: "too_slow")
    }
  }
}

// Fails with 400 at the first delivery whose batch or tank isn't the line's.
fn to_draws(
  listed: [Delivery],
  known: Map<Int, Progress>,
  line_tanks: Map<Int, Tank>,
) -> List<Draw> {
  listed.map(each => {
    if not known.has(each.batch) { fail batches.unknown(each.batch) }
    each.to_draw(line_tanks)
  })
}

// A tank may be put to another use once its deliveries have no liters left.
fn check_allowed(edit tx: Tx, planned: [Draw], known: Map<Int, Progress>) {
  // Finding what's left adds up the batches' whole history, which most plans can do without.
  if first_disallowed(planned, known) is none { return }
  if first_disallowed(deliveries_left(edit tx, planned), known) is some(bad) {
    fail deliveries.refusal(bad)
  }
}

fn first_disallowed(planned: [Draw], known: Map<Int, Progress>) -> BadDraw? {
  found = try planned.first_where(
    each => not each.tank.may_take_in_plan(known[each.batch].product, each.portion)
  )
  :not_allowed(found.tank.id, found.batch)
}

fn deliveries_left(edit tx: Tx, planned: [Draw]) -> List<Draw> {
  remaining.deliveries(planned, batches.received(edit tx, planned.map(each => each.batch)))
}

// Pumping goes on from the last reading. It waits for the plan's start, unless that reading pumped
// one of its runs. With no plan, the line stands still.
pub fn left_after(
  edit tx: Tx,
  line: Int,
  snapshot: Snapshot,
  line_tanks: Map<Int, Tank>,
) -> Remaining {
  plan = find(edit tx, line)
    else return Remaining { as_of: snapshot.at, start: snapshot.at, runs: [], deliveries: [] }
  known = batches.progress(edit tx, line, plan.runs.map(run => run.batch))
  runs = plan.runs.map(run => Run {
    batch: run.batch,
    product: known[run.batch].product,
    liters: run.liters,
    liters_per_hour: run.liters_per_hour,
    not_before: run.not_before,
  })

  planned = plan.deliveries.map(each => each.to_draw(line_tanks))

  at_source = snapshot.fill.at_source().id
  is_pumping = readings.is_pumping(edit tx, line)
  is_under_way = is_pumping and runs.any(run => run.batch == at_source)
  Remaining {
    as_of: snapshot.at,
    start: if is_under_way { snapshot.at } else { max(snapshot.at, plan.starts_at) },
    runs: remaining.runs(runs, batch => known[batch].pumped, at_source, is_pumping),
    deliveries: deliveries_left(edit tx, planned),
  }
}
