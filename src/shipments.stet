// Where one batch is, as its shipper sees it. Nothing here names another batch, its product or a
// tank.
import error
import json { Json }
import sql { Row }
import server/db { Tx }
import server/http { SignedIn }
import server/verbs { Verbs }
import ./access
import ./batches { Summary }
import ./history
import ./positions { Point }
import ./schedules

pub fn add_routes(edit router: http.Router<Text>) {
  router.query("GET /batches/:id", show_shipment)
}

data Stretch { mixed: Bool, liters: Int, tail: Point, head: Point }
data Handover { terminal: Int, terminal_name: Text, mixed: Bool, liters: Int }

// If `drawn` is false, the fuel isn't due to go into a tank there.
data Arrival {
  terminal: Int,
  terminal_name: Text,
  mixed: Bool,
  liters: Int,
  from: Moment,
  until: Moment,
  drawn: Bool,
}

data Shipment is Json {
  id: Int,
  line: Int,
  product: Text,
  as_of: Moment,
  pumped_liters: Int,
  in_line: List<Stretch>,
  delivered: List<Handover>,
  arrivals: List<Arrival>,
}

data TerminalName is Row { id: Int, name: Text }

// Someone else's batch gets 404, as if it didn't exist.
fn show_shipment(caller: SignedIn<Text>, edit tx: Tx, id: Int) -> Shipment {
  Summary { line, product, .. } = error.found(tx.find<Summary>(access.visible_batches(caller), id))
  snapshot = history.latest(edit tx, line)
  rows = tx.all<TerminalName>("select id, name from terminal where line_id = {line}")
  names = Map.of(rows, terminal => (terminal.id, copy terminal.name))

  in_line = positions.spans(snapshot.fill).filter(span => span.batch == id).map(span => Stretch {
    mixed: not span.mixed_with.is_empty(),
    liters: span.liters,
    tail: span.tail,
    head: span.head,
  })

  arrivals = schedules.outlooks(edit tx, line, snapshot).flat_map(outlook => {
    outlook.passages.filter(passage => passage.parcel.batch.id == id).map(passage => Arrival {
      terminal: outlook.terminal,
      terminal_name: names[outlook.terminal],
      mixed: passage.parcel.is_mixed(),
      liters: passage.parcel.liters,
      from: passage.from,
      until: passage.until,
      drawn: passage.route is :tank(_),
    })
  })

  Shipment {
    id,
    line,
    product,
    as_of: snapshot.at,
    pumped_liters: batches.progress(edit tx, line, [id])[id].pumped,
    in_line,
    delivered: handovers(edit tx, id, names),
    arrivals,
  }
}

// Adds up each terminal's tanks.
fn handovers(edit tx: Tx, batch: Int, names: Map<Int, Text>) -> List<Handover> {
  var totals = Map<(Int, Bool), Int>()
  for each in batches.received(edit tx, [batch]) {
    totals.get_or_insert((each.terminal, each.is_mixed), 0) += each.liters
  }

  totals.map(((terminal, mixed), liters) => Handover {
    terminal,
    terminal_name: names[terminal],
    mixed,
    liters,
  })
}
