// The forecast, as terminal operators and controllers see it. It's worked out on each request, so
// it always follows the latest reading, plan, margins and tank levels.
import cores
import error
import json { Json }
import server/db { Tx }
import server/http
import server/slots
import server/verbs { Verbs }
import ./access { AtTerminal, Controller }
import ./forecast { Outlook, Passage, Remaining, Warning }
import ./history { Snapshot }
import ./margins { Margin }
import ./plans
import ./routing { Route }
import ./tanks { Tank }
import ./terminals

const forecasts_at_once = 2

// This leaves a forecast 10 s of its request's 30.
const longest_wait = 20s

pub fn add_routes(edit router: http.Router<Text>) {
  router.read("GET /terminals/:terminal/schedule", show_schedule)
  router.read("GET /lines/:line/schedules", list_schedules)
}

// Each account's forecasts take turns, so that it can't use every core or every connection to the
// database.
pub fn in_turn<R>(account: Int, answer: fn() -> R fails error.Error) -> R {
  slots.run_when_free("forecasts for {account}", () => forecasts_at_once, longest_wait, answer)
    else fail error.new(429, "Too many of your forecasts are waiting.", code: "busy")
}

// All that a forecast is made from.
pub data Basis { snapshot: Snapshot, tanks: List<Tank>, margins: List<Margin>, plan: Remaining }

pub fn Basis.load(edit tx: Tx, line: Int) -> Basis {
  snapshot = history.latest(edit tx, line)
  line_tanks = terminals.tanks_on(edit tx, line)
  plan = plans.left_after(edit tx, line, snapshot, line_tanks)
  Basis { snapshot, tanks: line_tanks.values(), margins: terminals.margins_on(edit tx, line), plan }
}

// This may wait for a thread, so call it after the transaction, which can't be idle for long.
pub fn Basis.outlooks(self) -> List<Outlook> {
  cores.compute(() => forecast.project(@snapshot.fill, @tanks, @margins, @plan))
    else fail error.unavailable(code: "busy")
}

pub type Destination = onward | tank | nowhere

pub data Switch { at: Moment, to: Destination, tank: Int?, batch: Int, mixed: Bool, margin: Bool }

pub data Arrival {
  batch: Int,
  product: Text,
  mixed_with: List<Text>,
  margin: Bool,
  liters: Int,
  from: Moment,
  until: Moment,
  to: Destination,
  tank: Int?,
}

pub data Schedule is Json {
  terminal: Int,
  as_of: Moment,
  switches: List<Switch>,
  arrivals: List<Arrival>,
  warnings: List<Warning>,
}

fn show_schedule(caller: AtTerminal) -> Schedule {
  in_turn(caller.account, () => {
    basis = db.snapshot(tx => Basis.load(edit tx, caller.line))
    all = basis.outlooks()
    outlook = all.first_where(each => each.terminal == caller.terminal)
      else panic("each of a line's terminals has a section")
    schedule(outlook, basis.snapshot.at)
  })
}

fn list_schedules(controller: Controller, line: Int) -> List<Schedule> {
  in_turn(access.account_id(controller.id), () => {
    basis = db.snapshot(tx => Basis.load(edit tx, line))
    basis.outlooks().map(outlook => schedule(outlook, basis.snapshot.at))
  })
}

fn schedule(outlook: Outlook, as_of: Moment) -> Schedule {
  Schedule {
    terminal: outlook.terminal,
    as_of,
    switches: outlook.switches().map(switch),
    arrivals: outlook.passages.map(arrival),
    warnings: outlook.warnings,
  }
}

fn switch(passage: Passage) -> Switch {
  (to, tank) = destination(passage.route)
  Switch {
    at: passage.from,
    to,
    tank,
    batch: passage.parcel.batch.id,
    mixed: passage.parcel.is_mixed(),
    margin: passage.parcel.portion() is :margin,
  }
}

fn arrival(passage: Passage) -> Arrival {
  (to, tank) = destination(passage.route)
  Arrival {
    batch: passage.parcel.batch.id,
    product: passage.parcel.batch.product,
    mixed_with: passage.parcel.mixed_with,
    margin: passage.parcel.portion() is :margin,
    liters: passage.parcel.liters,
    from: passage.from,
    until: passage.until,
    to,
    tank,
  }
}

fn destination(route: Route) -> (Destination, Int?) {
  match route {
    :onward => (:onward, none)
    :tank(id) => (:tank, id)
    :nowhere => (:nowhere, none)
  }
}
