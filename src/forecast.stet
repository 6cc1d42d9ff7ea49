// Projects what will pass each terminal, when, and where it will go, if the plan is followed.
import json { Json }
import ./linefill { Injection, Linefill }
import ./parcels { Parcel, all_lead, in_order }
import ./routing { Cut, Route }
import ./tanks { Draw, Tank }
import ./timetable { Pause, Run, Timetable }

// The flow may stop for a while between `from` and `until`.
pub data Passage { parcel: Parcel, route: Route, from: Moment, until: Moment }

// `at` is when the tank runs out of room, and `excess_liters` is how far over it will end up.
pub data TankFull { tank: Int, at: Moment, excess_liters: Int }
pub data NoTank { batch: Int, products: List<Text>, at: Moment, liters: Int }
pub data UnmetDelivery { tank: Int, batch: Int, mixed: Bool, short_liters: Int }

pub type Warning = tank_full(TankFull) | no_tank(NoTank) | unmet_delivery(UnmetDelivery)
pub Warning is Json { tag = :member("kind") }

pub data Outlook { terminal: Int, passages: List<Passage>, warnings: List<Warning> }

// What's left of the plan. Pumping goes on from `start`.
pub data Remaining { start: Moment, runs: List<Run>, orders: List<Draw> }

// Returns an outlook for each terminal, from the source outward. What one terminal lets by is all
// that the next section gets, so they can be worked out in turn.
pub fn project(fill: Linefill, all_tanks: [Tank], plan: Remaining) -> List<Outlook> {
  claim every outlook in result { is_safe(outlook, all_tanks, plan.orders) }

  var stream = fill.queue(plan.runs.map(run => Injection {
    batch: run.batch,
    product: run.product,
    liters: run.liters,
  }))

  var times = Timetable(plan.start, plan.runs), outlooks = List<Outlook>()
  for at, before in fill.sections {
    invariant in_order(stream)
      and every far in at..fill.sections.size { all_lead(fill.sections[far].parcels, stream) }

    invariant every outlook in outlooks { is_safe(outlook, all_tanks, plan.orders) }

    terminal = before.pipe.terminal
    own_tanks = all_tanks.filter(tank => tank.terminal == terminal)
    orders = plan.orders.filter(order => order.tank.terminal == terminal)
    is_last = at == fill.sections.size - 1

    var section = copy before
    routed = routing.route(section.push(stream), orders, if is_last { own_tanks[..] } else { none })
    passages = timed(routed.cuts, times)
    warnings = own_tanks.filter_map(tank => overflow(tank, routed.cuts, times, plan.start))
      + passages.filter_map(stranded)
      + routed.unmet.map(unmet)
    outlooks.push(Outlook { terminal, passages, warnings })

    stream = routed.cuts.filter(cut => cut.route is :onward).map(cut => copy cut.parcel)
    times.go_downstream(pauses(routed.cuts))
  }

  outlooks
}

// Each tank that's sent anything is at that terminal, and may take it.
pub spec fn is_safe(outlook: Outlook, all_tanks: [Tank], orders: [Draw]) -> Bool {
  every passage in outlook.passages {
    if passage.route is :tank(id) {
      (any tank in all_tanks { is_fit(tank, id, outlook.terminal, passage.parcel) })
        or any order in orders { is_fit(order.tank, id, outlook.terminal, passage.parcel) }
    }
  }
}

pub spec fn is_fit(tank: Tank, id: Int, terminal: Int, parcel: Parcel) -> Bool {
  tank.id == id and tank.terminal == terminal and tank.accepts(parcel)
}

// The passages that begin with a change of the valves. The first gives their setting to start with.
pub fn Outlook.switches(self) -> List<Passage> {
  var found = List<Passage>()
  for at, passage in @passages {
    if at == 0 or passage.route != @passages[at - 1].route { found.push(passage) }
  }

  found
}

fn timed(cuts: [Cut], times: Timetable) -> List<Passage> {
  claim result.size == cuts.size
  claim every at in 0..cuts.size {
    result[at].parcel == cuts[at].parcel and result[at].route == cuts[at].route
  }

  var passages = List<Passage>(), passed = 0
  for cut in cuts {
    from = times.start_of(passed)
    passed += cut.parcel.liters
    passages.push(Passage {
      parcel: cut.parcel,
      route: cut.route,
      from,
      until: times.end_of(passed - 1),
    })
  }

  passages
}

fn pauses(cuts: [Cut]) -> List<Pause> {
  var found = List<Pause>(), passed = 0, drawn = 0
  for cut in cuts {
    if cut.route is :onward {
      passed += cut.parcel.liters
    } else {
      drawn += cut.parcel.liters
      found.push(Pause { passed, drawn })
    }
  }

  found
}

// This assumes that nothing is loaded out of the tank meanwhile.
fn overflow(tank: Tank, cuts: [Cut], times: Timetable, start: Moment) -> Warning? {
  var room = tank.capacity - tank.level, passed = 0
  var full_at: Moment? = if room < 0 { start } else { none }
  for cut in cuts {
    if cut.route == :tank(tank.id) {
      if full_at is none and cut.parcel.liters > room { full_at = times.start_of(passed + room) }
      room -= cut.parcel.liters
    }

    passed += cut.parcel.liters
  }

  :tank_full(TankFull { tank: tank.id, at: try full_at, excess_liters: -room })
}

fn stranded(passage: Passage) -> Warning? {
  if passage.route is not :nowhere { return none }
  parcel = passage.parcel
  :no_tank(NoTank {
    batch: parcel.batch.id,
    products: parcel.products(),
    at: passage.from,
    liters: parcel.liters,
  })
}

fn unmet(order: Draw) -> Warning {
  :unmet_delivery(UnmetDelivery {
    tank: order.tank.id,
    batch: order.batch,
    mixed: order.is_mixed,
    short_liters: order.liters,
  })
}
