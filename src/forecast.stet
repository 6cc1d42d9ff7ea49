// Projects what will pass each terminal, when, and where it will go, if the plan is followed.
import json { Json }
import ./linefill { Injection, Linefill }
import ./margins { Margin }
import ./parcels { Parcel, all_lead, in_order, total }
import ./routing { Cut, Route, Routing, sent_through }
import ./tanks { Draw, Meter, Tank, metered }
import ./timetable { Pause, Run, Timetable }

// The flow may stop for a while between `from` and `until`.
pub data Passage { parcel: Parcel, route: Route, from: Moment, until: Moment }

// `at` is when the tank runs out of room, or the last reading's time if it's over already.
// `excess_liters` is how far over it will end up.
pub data TankFull { tank: Int, at: Moment, excess_liters: Int }
pub data NoTank { batch: Int, products: List<Text>, at: Moment, liters: Int }
pub data UnmetDelivery { tank: Int, batch: Int, mixed: Bool, margin: Bool, short_liters: Int }

pub type Warning = tank_full(TankFull) | no_tank(NoTank) | unmet_delivery(UnmetDelivery)
pub Warning is Json { tag = :member("kind") }

pub fn Warning.batch(self) -> Int? {
  match self {
    :tank_full(_) => none
    :no_tank(lost) => lost.batch
    :unmet_delivery(short) => short.batch
  }
}

pub data Outlook { terminal: Int, passages: List<Passage>, warnings: List<Warning> }

// What's left of the plan `as_of` the last reading. Pumping goes on from `start`.
pub data Remaining { as_of: Moment, start: Moment, runs: List<Run>, deliveries: List<Draw> }

// Returns an outlook for each terminal, from the source outward. What one terminal lets by is all
// that the next section gets, so they can be worked out in turn. `widths` has their margins, in
// that order.
pub fn project(
  fill: Linefill,
  all_tanks: [Tank],
  widths: [Margin],
  plan: Remaining,
) -> List<Outlook> {
  require widths.size == fill.sections.size

  claim every outlook in result { is_safe(outlook, all_tanks, plan.deliveries) }
  claim every outlook in result { is_warned(outlook, all_tanks, plan.deliveries) }
  claim every outlook in result { warns_now_if_overfull(outlook, all_tanks, plan.as_of) }
  claim every outlook in result {
    every batch: Int { outlook.counts_stranded(batch) }
  }

  // All that's pumped passes the first terminal, and all that one lets by passes the next.
  claim result.size == fill.sections.size
  claim every at, outlook in result {
    outlook.terminal == fill.sections[at].pipe.terminal
      and outlook.liters() == inflow(result, at, plan.runs)
      and ends_properly(outlook, at == result.size - 1, all_tanks)
  }

  var stream = fill.queue(plan.runs.map(run => Injection {
    batch: run.batch,
    product: run.product,
    liters: run.liters,
  }))

  var times = Timetable(plan.start, plan.runs), outlooks = List<Outlook>()
  for at, before in fill.sections {
    invariant in_order(stream)
      and every far in at..fill.sections.size { all_lead(fill.sections[far].parcels, stream) }

    invariant outlooks.size == at and total(stream) == inflow(outlooks, at, plan.runs)
    invariant every stop, outlook in outlooks {
      outlook.terminal == fill.sections[stop].pipe.terminal
        and outlook.liters() == inflow(outlooks, stop, plan.runs)
        and ends_properly(outlook, stop == fill.sections.size - 1, all_tanks)
    }

    terminal = before.pipe.terminal
    own_tanks = all_tanks.filter(tank => tank.terminal == terminal)
    deliveries = plan.deliveries.filter(delivery => delivery.tank.terminal == terminal)
    is_last = at == fill.sections.size - 1

    var section = copy before
    outflow = section.push(stream)

    // What the plan leaves in the section will pass next, and no margin is wider than that.
    passing = widths[at].mark(before.last_zone, outflow, margins.next_zone(section.parcels, none))
    routed = routing.route(passing, deliveries, if is_last { own_tanks[..] } else { none })
    outlook = Outlook(terminal, routed, own_tanks, times, plan.as_of)
    prove is_safe(outlook, all_tanks, plan.deliveries)
    prove is_warned(outlook, all_tanks, plan.deliveries)
    prove warns_now_if_overfull(outlook, all_tanks, plan.as_of)
    prove outlook.liters() == total(stream)
    outlooks.push(outlook)

    // Margin that goes onward is ordinary clean fuel again.
    stream = routed.cuts
      .filter(cut => cut.route is :onward)
      .map(cut => Parcel { ..copy cut.parcel, guards: none })
    prove total(stream) == outlooks[at].liters_to(:onward)
    times.go_downstream(pauses(routed.cuts))
  }

  outlooks
}

fn Outlook.new(
  terminal: Int,
  routed: Routing,
  own_tanks: [Tank],
  times: Timetable,
  as_of: Moment,
) -> Outlook {
  claim result.terminal == terminal and are_timed(routed.cuts, result.passages)
  claim every tank in own_tanks { result.warns_if_full(tank) }
  claim warns_now_if_overfull(result, own_tanks, as_of)
  claim every passage in result.passages { result.warns_if_stranded(passage) }
  claim every batch: Int { result.counts_stranded(batch) }
  claim every meter: Meter {
    metered(routed.unmet, meter) <= short_by(result.warnings, meter)
  }

  passages = timed(routed.cuts, times)
  warnings = own_tanks.filter_map(tank => overflow(tank, routed.cuts, times, as_of))
    + passages.filter_map(no_tank_warning)
  shortfalls = routed.unmet.map(unmet_warning)
  prove every meter: Meter {
    metered(routed.unmet, meter) <= short_by(warnings + shortfalls, meter)
  } by {
    none_short(warnings, meter)
  }

  prove every batch: Int {
    lost_liters(warnings + shortfalls, batch) == stranded_liters(passages, batch)
  } by {
    none_lost(own_tanks.filter_map(tank => overflow(tank, routed.cuts, times, as_of)), batch)
    none_lost(shortfalls, batch)
    all_lost(passages, batch)
  }

  Outlook { terminal, passages, warnings: warnings + shortfalls }
}

// The passages that begin with a change of the valves. The first gives their setting to start with.
pub fn Outlook.switches(self) -> List<Passage> {
  var found = List<Passage>()
  for at, passage in @passages {
    if at == 0 or passage.route != @passages[at - 1].route { found.push(passage) }
  }

  found
}

fn timed(cuts: [Cut], times: Timetable) -> List<Passage> {
  claim are_timed(cuts, result)

  var passages = List<Passage>(), passed = 0
  for cut in cuts {
    from = times.start_of(passed)
    passed += cut.parcel.liters
    passages.push(Passage {
      parcel: cut.parcel,
      route: cut.route,
      from,
      until: times.end_of(passed - 1),
    })
  }

  passages
}

fn pauses(cuts: [Cut]) -> List<Pause> {
  var found = List<Pause>(), passed = 0, drawn = 0
  for cut in cuts {
    if cut.route is :onward {
      passed += cut.parcel.liters
    } else {
      drawn += cut.parcel.liters
      found.push(Pause { passed, drawn })
    }
  }

  found
}

// This assumes that nothing is loaded out of the tank meanwhile.
fn overflow(tank: Tank, cuts: [Cut], times: Timetable, as_of: Moment) -> Warning? {
  spec excess = tank.level + routed_to(cuts, :tank(tank.id)) - tank.capacity
  claim (result is none) == (excess <= 0)
  claim if result is some(warning) {
    warning is :tank_full(full) and full.tank == tank.id and full.excess_liters == excess
  }

  claim if tank.level > tank.capacity { result is some(:tank_full(full)) and full.at == as_of }

  var room = tank.capacity - tank.level, passed = 0
  var full_at: Moment? = if room < 0 { as_of } else { none }
  for at, cut in cuts {
    // The room goes below zero by just the excess so far.
    invariant room == tank.capacity - tank.level - routed_to(cuts[..at], :tank(tank.id))

    // The time is noted as soon as the room has run out.
    invariant (full_at is none) == (room >= 0)

    if cut.route == :tank(tank.id) {
      if full_at is none and cut.parcel.liters > room { full_at = times.start_of(passed + room) }
      room -= cut.parcel.liters
    }

    passed += cut.parcel.liters
  }

  :tank_full(TankFull { tank: tank.id, at: try full_at, excess_liters: -room })
}

fn no_tank_warning(passage: Passage) -> Warning? {
  if passage.route is not :nowhere { return none }
  parcel = passage.parcel
  :no_tank(NoTank {
    batch: parcel.batch.id,
    products: products_to_take(parcel),
    at: passage.from,
    liters: parcel.liters,
  })
}

// What a tank would have to take, with the batch's own product first.
fn products_to_take(parcel: Parcel) -> List<Text> {
  guarded = parcel.guards else return parcel.products()
  guarded.sorted_by(product => (product != parcel.batch.product, product[..]))
}

fn unmet_warning(delivery: Draw) -> Warning {
  :unmet_delivery(UnmetDelivery {
    tank: delivery.tank.id,
    batch: delivery.batch,
    mixed: delivery.portion is :mixed,
    margin: delivery.portion is :margin,
    short_liters: delivery.liters,
  })
}

// ## Terms for claims

// Each tank that's sent anything is at that terminal, and may take it.
pub spec fn is_safe(outlook: Outlook, all_tanks: [Tank], deliveries: [Draw]) -> Bool {
  every passage in outlook.passages {
    if passage.route is :tank(id) {
      (any tank in all_tanks { is_fit(tank, id, outlook.terminal, passage.parcel) })
        or any delivery in deliveries {
          is_fit(delivery.tank, id, outlook.terminal, passage.parcel)
        }
    }
  }
}

pub spec fn is_fit(tank: Tank, id: Int, terminal: Int, parcel: Parcel) -> Bool {
  tank.id == id and tank.terminal == terminal and tank.may_take_in_forecast(parcel)
}

// Fuel goes onward only before the end of the line, and nowhere only at the end, if no tank there
// may take it.
pub spec fn ends_properly(outlook: Outlook, is_last: Bool, all_tanks: [Tank]) -> Bool {
  every passage in outlook.passages {
    match passage.route {
      :onward => not is_last
      :tank(_) => true
      :nowhere => is_last and every tank in all_tanks {
        tank.terminal != outlook.terminal or not tank.may_take_in_forecast(passage.parcel)
      }
    }
  }
}

// No warning is missing.
pub spec fn is_warned(outlook: Outlook, all_tanks: [Tank], deliveries: [Draw]) -> Bool {
  (every tank in all_tanks {
    if tank.terminal == outlook.terminal { outlook.warns_if_full(tank) }
  })
    and (every passage in outlook.passages { outlook.warns_if_stranded(passage) })
    and every meter: Meter {
      if meter.tank.terminal == outlook.terminal {
        metered(deliveries, meter)
          <= outlook.liters_through(meter) + short_by(outlook.warnings, meter)
      }
    }
}

// No plan can put off the warning for a tank that's overfull already.
pub spec fn warns_now_if_overfull(outlook: Outlook, all_tanks: [Tank], as_of: Moment) -> Bool {
  every tank in all_tanks {
    if tank.terminal == outlook.terminal and tank.level > tank.capacity {
      any warning in outlook.warnings {
        warning is :tank_full(full) and full.tank == tank.id and full.at == as_of
      }
    }
  }
}

spec fn Outlook.warns_if_full(self, tank: Tank) -> Bool {
  excess = tank.level + @liters_to(:tank(tank.id)) - tank.capacity
  excess <= 0 or any warning in @warnings {
    warning is :tank_full(full) and full.tank == tank.id and full.excess_liters == excess
  }
}

spec fn Outlook.warns_if_stranded(self, passage: Passage) -> Bool {
  passage.route is not :nowhere or any warning in @warnings {
    warning is :no_tank(lost)
      and lost.batch == passage.parcel.batch.id
      and lost.at == passage.from
      and lost.liters == passage.parcel.liters
  }
}

// The batch's `no_tank` warnings add up to just its liters that go nowhere.
pub spec fn Outlook.counts_stranded(self, batch: Int) -> Bool {
  lost_liters(@warnings, batch) == stranded_liters(@passages, batch)
}

pub spec fn lost_liters(warnings: [Warning], batch: Int) -> Int {
  warnings.sum(warning => if warning is :no_tank(lost) and lost.batch == batch {
    lost.liters
  } else {
    0
  })
}

pub spec fn stranded_liters(passages: [Passage], batch: Int) -> Int {
  passages.sum(passage => passage.stranded_of(batch))
}

pub spec fn Passage.stranded_of(self, batch: Int) -> Int {
  if @route is :nowhere and @parcel.batch.id == batch { @parcel.liters } else { 0 }
}

spec fn short_by(warnings: [Warning], meter: Meter) -> Int {
  warnings.sum(warning => warning.short_by(meter))
}

spec fn Warning.short_by(self, meter: Meter) -> Int {
  :unmet_delivery(short) = self else return 0
  is_named = short.tank == meter.tank.id
    and short.batch == meter.batch
    and short.mixed == (meter.portion is :mixed)
    and short.margin == (meter.portion is :margin)
  if is_named { short.short_liters } else { 0 }
}

pub spec fn inflow(outlooks: [Outlook], at: Int, runs: [Run]) -> Int {
  if outlooks.get(at - 1) is some(upstream) {
    upstream.liters_to(:onward)
  } else {
    runs.sum(run => run.liters)
  }
}

pub spec fn Outlook.liters(self) -> Int { @passages.sum(passage => passage.parcel.liters) }

spec fn Outlook.liters_to(self, route: Route) -> Int {
  @passages.sum(passage => if passage.route == route { passage.parcel.liters } else { 0 })
}

spec fn Outlook.liters_through(self, meter: Meter) -> Int {
  @passages.sum(passage => sent_through(meter, passage.parcel, passage.route))
}

spec fn routed_to(cuts: [Cut], route: Route) -> Int {
  cuts.sum(cut => if cut.route == route { cut.parcel.liters } else { 0 })
}

spec fn are_timed(cuts: [Cut], passages: [Passage]) -> Bool {
  passages.size == cuts.size and every at, cut in cuts {
    passages[at].parcel == cut.parcel and passages[at].route == cut.route
  }
}

proof fn none_short(warnings: [Warning], meter: Meter) {
  require every warning in warnings { warning is not :unmet_delivery(_) }

  claim short_by(warnings, meter) == 0
}

proof fn none_lost(warnings: [Warning], batch: Int) {
  require every warning in warnings { warning is not :no_tank(_) }

  claim lost_liters(warnings, batch) == 0
}

proof fn all_lost(passages: [Passage], batch: Int) {
  require every passage in passages { no_tank_warning(passage) returns _ }

  claim lost_liters(passages.filter_map(no_tank_warning), batch) == stranded_liters(passages, batch)
}
