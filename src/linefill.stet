// A linefill is what a whole pipeline holds at one moment, and how metered volumes move it.
import json { Json }
import ./parcels {
  Batch, Ingredient, Liters, Parcel, all_lead, comes_from, in_order, liters_of, liters_with,
  may_lead, total,
}
import ./sections { Pipe, Section }
import ./tanks {
  Draw, Meter, Receipt, delivered, drawn_at, has_enough, metered, received, received_with,
}

// The sections run from the source to the last terminal, where the line ends.
pub type Linefill { pub readonly sections: List<Section> }
  claim @sections.size > 0
  // allow(slow-guard): a line has a few dozen terminals at most.
  claim every far in 0..@sections.size {
    every near in 0..far {
      @sections[near].pipe.terminal != @sections[far].pipe.terminal
    }
  }
  // Each section keeps its own batches in order, and this keeps them in order between sections.
  // allow(slow-guard): a line holds a few hundred parcels at most, and only the server saves one.
  claim every far in 0..@sections.size {
    every near in 0..far {
      every a in @sections[far].parcels {
        every b in @sections[near].parcels { may_lead(a.batch, b.batch) }
      }
    }
  }

pub Linefill is Json { is_saved = true }

// A volume of one batch that enters at the source.
pub data Injection { batch: Int, product: Text, liters: Liters }

pub type BadBalance = unbalanced(entered: Int, left: Int) | off_the_line

// Returns a line that holds these batches, the furthest along first.
pub fn Linefill.opening(pipes: [Pipe], batches: [Injection]) -> Linefill {
  require pipes.size > 0 and batches.size > 0
  require batches.sum(batch => batch.liters) == pipes.sum(pipe => pipe.liters)
  require every far in 0..pipes.size {
    every near in 0..far { pipes[near].terminal != pipes[far].terminal }
  }

  // Pumping the others in behind the first forms their mixed zones, and pushes its surplus out.
  first = Batch { id: batches[0].batch, turn: 1, product: batches[0].product }
  var fill = Linefill { sections: pipes.map(pipe => Section.full_of(pipe, first)) }
  for injection in batches[1..] {
    fill = fill.flow(injection, []).fill catch _ { panic("only a draw can be refused") }
  }

  // A zone that's already past a terminal when the line opens needs no margin there.
  for edit section in fill.sections { section.last_zone = none }
  fill
}

// The batch that entered last.
pub fn Linefill.at_source(self) -> Batch {
  nearest = @sections[0].parcels
  nearest[nearest.size - 1].batch
}

pub fn Linefill.batch_ids(self) -> Set<Int> {
  Set.of(@sections.flat_map(section => section.parcels.map(parcel => parcel.batch.id)))
}

// More of the last batch keeps its turn, and any other batch takes the next.
fn batch_behind(last: Batch, injection: Injection) -> Batch {
  if last.id == injection.batch { return last }
  Batch { id: injection.batch, turn: last.turn + 1, product: injection.product }
}

fn Linefill.batch_of(self, injection: Injection) -> Batch {
  claim result.id == injection.batch
  claim result == @at_source() or result.product == injection.product
  claim every section in @sections {
    every parcel in section.parcels { may_lead(parcel.batch, result) }
  }

  batch_behind(@at_source(), injection)
}

// Returns the fuel that's waiting to enter, if these are pumped in turn.
pub fn Linefill.queue(self, injections: [Injection]) -> List<Parcel> {
  claim in_order(result) and every section in @sections { all_lead(section.parcels, result) }
  claim total(result) == injections.sum(injection => injection.liters)

  var waiting = List<Parcel>(), last = @at_source()
  for injection in injections {
    invariant may_lead(@at_source(), last)

    last = batch_behind(last, injection)
    waiting.push(Parcel { batch: last, liters: injection.liters })
  }

  waiting
}

// Returns the line after a reading, and what each tank received.
pub fn Linefill.after(self, injection: Injection, draws: [Draw]) -> (Linefill, List<Receipt>) {
  // The pipes are the same, so the batches still add up to the same volume.
  claim if succeeds { same_pipes(result.0.sections, @sections) }

  // No liter of any batch is lost or made up.
  claim if succeeds {
    every batch: Batch {
      held(result.0.sections, batch) + received(result.1, batch)
        == held(@sections, batch) + if batch == @batch_of(injection) { injection.liters } else { 0 }
    }
  }

  claim if succeeds {
    every receipt in result.1 {
      any at in 0..@sections.size {
        was_passing(receipt, at, @sections, result.0.sections, @batch_of(injection))
      }
    }
  }

  // Mixed fuel never loses a product, in the line or on its way to a tank.
  claim if succeeds { keeps_mixtures(@sections, result.0.sections, result.1, []) }

  // Each tank gets just the liters that the reading names for it, and no other tank gets any.
  claim if succeeds {
    every meter: Meter { delivered(result.1, meter) == metered(draws, meter) }
  }

  // A reading is refused only if it doesn't balance, names a tank that's off the line, or draws
  // more than passes.
  claim if fails {
    draws.sum(draw => draw.liters) != injection.liters
      or (any draw in draws { not stops_at(@sections, draw.tank.terminal) })
      or fell_short(@sections, injection.liters, draws)
  }

  drawn = draws.sum(draw => Int(draw.liters))
  if drawn != injection.liters { fail BadBalance.unbalanced(injection.liters, drawn) }

  Flow { fill, receipts, overrun } = @flow(injection, draws)
  proof all_drawn_on(@sections, draws)
  if not overrun.is_empty() { fail BadBalance.off_the_line }
  (fill, receipts)
}

// `overrun` is what reached the end of the line and wasn't drawn.
type Flow { fill: Linefill, receipts: List<Receipt>, overrun: List<Parcel> }

fn Linefill.flow(self, injection: Injection, draws: [Draw]) -> Flow {
  claim if succeeds { same_pipes(result.fill.sections, @sections) }
  claim if succeeds {
    every batch: Batch {
      held(result.fill.sections, batch)
          + received(result.receipts, batch)
          + liters_of(result.overrun, batch)
        == held(@sections, batch) + if batch == @batch_of(injection) { injection.liters } else { 0 }
    }
  }

  claim if succeeds {
    every receipt in result.receipts {
      any at in 0..@sections.size {
        was_passing(receipt, at, @sections, result.fill.sections, @batch_of(injection))
      }
    }
  }

  claim if succeeds {
    keeps_mixtures(@sections, result.fill.sections, result.receipts, result.overrun)
  }

  claim if succeeds { is_as_metered(result.receipts, draws, @sections) }
  claim if succeeds {
    total(result.overrun) == injection.liters - drawn_on(@sections, draws)
  }

  claim if fails { fell_short(@sections, injection.liters, draws) }

  spec pumped = @batch_of(injection)
  var stream: List<Parcel> = [Parcel { batch: @batch_of(injection), liters: injection.liters }]
  var moved = List<Section>(), receipts = List<Receipt>()
  for at, before in @sections {
    invariant every batch: Batch {
      held(moved, batch) + received(receipts, batch) + liters_of(stream, batch)
        == held(@sections[..at], batch) + if batch == pumped { injection.liters } else { 0 }
    }

    invariant keeps_mixtures(@sections[..at], moved, receipts, stream)

    invariant is_as_metered(receipts, draws, @sections[..at])
    invariant total(stream) == injection.liters - drawn_on(@sections[..at], draws)

    // The stream lies between the sections that have moved and those that are about to.
    invariant in_order(stream) and every near in 0..at { all_lead(stream, moved[near].parcels) }
    invariant every far in at..@sections.size {
      all_lead(@sections[far].parcels, stream)
        and every near in 0..at { all_lead(@sections[far].parcels, moved[near].parcels) }
    }

    invariant every parcel in stream {
      parcel.batch == pumped or is_within(parcel.batch, @sections, at)
    }

    invariant every receipt in receipts {
      any stop in 0..at { was_passing(receipt, stop, @sections, moved, pumped) }
    }

    prove not stops_at(@sections[..at], before.pipe.terminal)
    prove every terminal: Int {
      stops_at(@sections[..=at], terminal)
        == (stops_at(@sections[..at], terminal) or terminal == before.pipe.terminal)
    }

    prove drawn_on(@sections[..=at], draws)
      == drawn_on(@sections[..at], draws) + drawn_at(draws, before.pipe.terminal)

    var section = copy before
    passing = section.push(stream)
    (rest, taken) = tanks.draw_all(passing, section.pipe.terminal, draws)
    stream = rest
    receipts.append(taken)
    moved.push(section)
  }

  Flow { fill: Linefill { sections: moved }, receipts, overrun: stream }
}

// ## Terms for claims

spec fn held(line: [Section], batch: Batch) -> Int {
  line.sum(section => liters_of(section.parcels, batch))
}

// At least as many of each batch's liters have each product in them as did before.
spec fn keeps_mixtures(
  before: [Section],
  after: [Section],
  receipts: [Receipt],
  onward: [Parcel],
) -> Bool {
  every part: Ingredient {
    held_with(after, part) + received_with(receipts, part) + liters_with(onward, part)
      >= held_with(before, part)
  }
}

spec fn held_with(line: [Section], part: Ingredient) -> Int {
  line.sum(section => liters_with(section.parcels, part))
}

spec fn stops_at(line: [Section], terminal: Int) -> Bool {
  any section in line { section.pipe.terminal == terminal }
}

// The liters that are drawn at the ends of these sections.
spec fn drawn_on(line: [Section], draws: [Draw]) -> Int {
  draws.sum(draw => if stops_at(line, draw.tank.terminal) { draw.liters } else { 0 })
}

// A section pushed out all the liters that weren't drawn upstream, and those weren't enough for the
// draws at its end.
spec fn fell_short(line: [Section], pumped: Int, draws: [Draw]) -> Bool {
  any Section.push(section, _) returned passing {
    not has_enough(passing, section.pipe.terminal, draws) and any at in 0..line.size {
      section.pipe == line[at].pipe and total(passing) == pumped - drawn_on(line[..at], draws)
    }
  }
}

spec fn is_as_metered(receipts: [Receipt], draws: [Draw], line: [Section]) -> Bool {
  every meter: Meter {
    delivered(receipts, meter)
      == if stops_at(line, meter.tank.terminal) { metered(draws, meter) } else { 0 }
  }
}

spec fn same_pipes(a: [Section], b: [Section]) -> Bool {
  a.size == b.size and every at in 0..a.size { a[at].pipe == b[at].pipe }
}

// Whether some of the batch is in the first `count` sections.
spec fn is_within(batch: Batch, line: [Section], count: Int) -> Bool {
  any at in 0..min(count, line.size) {
    any parcel in line[at].parcels { parcel.batch == batch }
  }
}

// The tank is at the end of section `at`. The batch hadn't wholly passed it before the reading, and
// had reached it by the end, since nothing that's ahead of the batch is still upstream.
spec fn was_passing(
  receipt: Receipt,
  at: Int,
  before: [Section],
  after: [Section],
  pumped: Batch,
) -> Bool {
  batch = receipt.parcel.batch
  0 <= at < before.size
    and at < after.size
    and receipt.tank.terminal == before[at].pipe.terminal
    and (batch == pumped or is_within(batch, before, at + 1))
    and every parcel in after[at].parcels { may_lead(batch, parcel.batch) }
}

proof fn all_drawn_on(line: [Section], draws: [Draw]) {
  claim drawn_on(line, draws) <= draws.sum(draw => draw.liters)
  claim (drawn_on(line, draws) == draws.sum(draw => draw.liters))
    == every draw in draws { stops_at(line, draw.tank.terminal) }
}
