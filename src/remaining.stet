// What's left of a plan, once the readings so far are taken off it.
import sql { Row }
import ./parcels { Portion, RecordedFuel }
import ./tanks { Draw }
import ./timetable { Run }

// The batch at the source is finished first, wherever the plan has it, since it can't be resumed
// once another has entered. For the same reason, the rest of any earlier batch is dropped.
// `is_pumping` says that the latest reading pumped the batch at the source.
pub fn runs(planned: [Run], pumped: fn(Int) -> Int, at_source: Int, is_pumping: Bool) -> List<Run> {
  // A run that's being pumped is held up neither by a time nor by another batch.
  claim every at, run in result {
    if is_pumping and run.batch == at_source {
      every ahead in 0..=at {
        result[ahead].batch == at_source and result[ahead].not_before is none
      }
    }
  }

  // No other run loses its wait.
  claim every run in result {
    (is_pumping and run.batch == at_source)
      or any own in planned { own.batch == run.batch and own.not_before == run.not_before }
  }

  var left = List<Run>()
  for run in planned {
    done = pumped(run.batch)
    if run.batch == at_source and done < run.liters {
      not_before = if is_pumping { none } else { run.not_before }
      left.insert(0, Run { ..copy run, liters: run.liters - done, not_before })
    } else if done == 0 {
      left.push(run)
    }
  }

  left
}

// How much of a batch's clean product, its margin or one mixture in its zone, a tank has received.
pub data Received is Row { terminal: Int, tank: Int, batch: Int, fuel: RecordedFuel, liters: Int }

// What a tank has received counts against its own deliveries first. Any more counts against the
// deliveries of the terminal's other tanks, so fuel that went to another tank than planned isn't
// drawn twice. But a mixture that a tank may not take was never planned for it.
pub fn deliveries(planned: [Draw], received: [Received]) -> List<Draw> {
  // Each mixture in a batch's zone has all the products of the next, so a tank that may take one
  // may take any that has fewer. Spending the widest first leaves what the most deliveries can use.
  var credits = received
    .sorted_by(each => -each.fuel.mixed_with.size)
    .group_by(each => (each.terminal, each.batch, each.fuel.portion()))
  wanted = planned.map(delivery => {
    offset(delivery, delivery.liters, edit credits, credit => credit.tank == delivery.tank.id)
  })

  var left = List<Draw>()
  for at, delivery in planned {
    liters = offset(delivery, wanted[at], edit credits, credit => {
      credit.fuel.portion() is not :mixed or delivery.tank.may_take_in_reading(credit.fuel)
    })

    if liters > 0 { left.push(Draw { ..copy delivery, liters }) }
  }

  left
}

// What has been received and not yet counted, by its terminal, its batch and its portion.
type Credits = Map<(Int, Int, Portion), List<Received>>

// Spends as much as it can on `wanted`, from the credits for the delivery's fuel that `counts`
// allows. Returns what's still wanted.
fn offset(delivery: Draw, wanted: Int, edit credits: Credits, counts: fn(Received) -> Bool) -> Int {
  edit same_fuel =
    credits.get((delivery.tank.terminal, delivery.batch, delivery.portion)) else return wanted
  var left = wanted
  for edit credit in same_fuel {
    spent = min(left, credit.liters)
    if spent > 0 and counts(credit) {
      credit.liters -= spent
      left -= spent
    }
  }

  left
}
