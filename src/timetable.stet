// When each liter will flow past a point. Liters are numbered from 0 in the order that they pass
// it.
import ./parcels { Liters }

// The liters that are still to be pumped of one batch.
pub data Run {
  batch: Int,
  product: Text,
  liters: Liters,
  liters_per_hour: Liters,
  not_before: Moment?,
}

type TimedRun { first_liter: Int, start: Moment, liters_per_hour: Liters }

// A terminal takes the whole stream while it draws, so the line beyond it stands still. By the time
// `passed` liters have gone on, the terminal has drawn `drawn` in all.
pub data Pause { passed: Int, drawn: Int }

// `upstream` has the pauses at each terminal before this point, from the source outward.
pub type Timetable { runs: List<TimedRun>, upstream: List<List<Pause>> = [] }

// This is for the source and the first terminal, since the line is full and they move together.
pub fn Timetable.new(start: Moment, runs: [Run]) -> Timetable {
  var timed = List<TimedRun>(), first_liter = 0, free_from = start
  for run in runs {
    run_start = max(free_from, run.not_before else free_from)
    timed.push(TimedRun { first_liter, start: run_start, liters_per_hour: run.liters_per_hour })
    first_liter += run.liters
    free_from = run_start + time_to_pump(run.liters, run.liters_per_hour)
  }

  Timetable { runs: timed }
}

// It's rounded down to a millisecond.
pub fn time_to_pump(liters: Int, liters_per_hour: Liters) -> Duration {
  Duration.from_ms(liters * 1h.ms() / liters_per_hour)
}

// Moves the point on to the next terminal, given the pauses that this one makes, in order.
pub fn Timetable.go_downstream(edit self, take pauses: List<Pause>) { @upstream.push(pauses) }

pub fn Timetable.start_of(self, liter: Int) -> Moment { @time_of(liter, 0) }

pub fn Timetable.end_of(self, liter: Int) -> Moment { @time_of(liter, 1) }

fn Timetable.time_of(self, liter: Int, part_passed: Int) -> Moment {
  var at_source = liter
  for pauses in reverse @upstream {
    earlier = pauses.partition_point(pause => pause.passed <= at_source)
    if earlier > 0 { at_source += pauses[earlier - 1].drawn }
  }

  run = @runs[@runs.partition_point(each => each.first_liter <= at_source) - 1]
  run.start + time_to_pump(at_source - run.first_liter + part_passed, run.liters_per_hour)
}
