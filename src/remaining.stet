// What's left of a plan, once the readings so far are taken off it.
import sql { Row }
import ./tanks { Draw }
import ./timetable { Run }

// The batch at the source is finished first, wherever the plan has it, since it can't be resumed
// once another has entered. For the same reason, the rest of any earlier batch is dropped.
pub fn runs(planned: [Run], pumped: fn(Int) -> Int, at_source: Int) -> List<Run> {
  var left = List<Run>()
  for run in planned {
    done = pumped(run.batch)
    if run.batch == at_source and done < run.liters {
      left.insert(0, Run { ..copy run, liters: run.liters - done })
    } else if done == 0 {
      left.push(run)
    }
  }

  left
}

// How much of a batch's clean product, or of its mixed zone, a tank has received.
pub data Received is Row { terminal: Int, tank: Int, batch: Int, is_mixed: Bool, liters: Int }

// What a tank has received counts against its own orders first. Any more counts against the orders
// of the terminal's other tanks, so fuel that went to another tank than planned isn't drawn twice.
pub fn orders(planned: [Draw], received: [Received]) -> List<Draw> {
  var by_tank = Map.of(received, each => ((each.tank, each.batch, each.is_mixed), each.liters))
  wanted = planned.map(order => {
    offset(
      order.liters,
      edit by_tank.get_or_insert((order.tank.id, order.batch, order.is_mixed), 0),
    )
  })

  var by_terminal = Map<(Int, Int, Bool), Int>()
  for each in received {
    by_terminal.get_or_insert((each.terminal, each.batch, each.is_mixed), 0) += by_tank[(
      each.tank,
      each.batch,
      each.is_mixed,
    )]
  }

  var left = List<Draw>()
  for at, order in planned {
    liters = offset(
      wanted[at],
      edit by_terminal.get_or_insert((order.tank.terminal, order.batch, order.is_mixed), 0),
    )
    if liters > 0 { left.push(Draw { ..copy order, liters }) }
  }

  left
}

// Spends as much credit as it can on `wanted`, and returns what's still wanted.
fn offset(wanted: Int, edit credit: Int) -> Int {
  spent = min(wanted, credit)
  credit -= spent
  wanted - spent
}
