// Where one batch is, and what will go wrong with it. Nothing that its shipper is shown names
// another batch or its product, or is split or ordered by them. Only a warning names a tank.
import error
import format
import json { Json }
import sql { Row }
import server/db { Tx }
import server/http { SignedIn }
import server/verbs { Verbs }
import ./access
import ./batches { Summary }
import ./forecast { NoTank, Outlook, Passage, Warning, lost_liters, stranded_liters }
import ./parcels { Portion }
import ./positions { Point, Span }
import ./remaining { Received }
import ./schedules { Basis }

pub fn add_routes(edit router: http.Router<Text>) { router.read("GET /batches/:id", show_shipment) }

data Stretch { mixed: Bool, liters: Int, tail: Point, head: Point }
data Handover { terminal: Int, terminal_name: Text, mixed: Bool, margin: Bool, liters: Int }

// If `drawn` is false, the fuel isn't due to go into a tank there.
data Arrival {
  terminal: Int,
  terminal_name: Text,
  mixed: Bool,
  margin: Bool,
  liters: Int,
  from: Moment,
  until: Moment,
  drawn: Bool,
}

data Notice { terminal: Int, terminal_name: Text, warning: format.Flat<Warning> }

data Shipment is Json {
  id: Int,
  line: Int,
  product: Text,
  as_of: Moment,
  pumped_liters: Int,
  in_line: List<Stretch>,
  delivered: List<Handover>,
  arrivals: List<Arrival>,
  warnings: List<Notice>,
}

data TerminalName is Row { id: Int, name: Text }

fn show_shipment(caller: SignedIn<Text>, id: Int) -> Shipment {
  schedules.in_turn(access.account_id(caller.id), () => {
    records = db.snapshot(tx => Records.load(edit tx, caller, id))
    records.to_shipment(shows_mixtures: access.may_see_mixtures(caller))
  })
}

// What's saved about a batch and its line. `names` are the terminals'.
type Records {
  batch: Summary,
  pumped: Int,
  received: List<Received>,
  names: Map<Int, Text>,
  basis: Basis,
}

// Someone else's batch gets 404, as if it didn't exist.
fn Records.load(edit tx: Tx, caller: SignedIn<Text>, id: Int) -> Records {
  batch = error.found(tx.find<Summary>(access.visible_batches(caller), id))
  rows = tx.all<TerminalName>("select id, name from terminal where line_id = {batch.line}")
  Records {
    batch,
    pumped: batches.progress(edit tx, batch.line, [id])[id].pumped,
    received: batches.received(edit tx, [id]),
    names: Map.of(rows, terminal => (terminal.id, copy terminal.name)),
    basis: Basis.load(edit tx, batch.line),
  }
}

fn Records.to_shipment(self, shows_mixtures: Bool) -> Shipment {
  Summary { id, line, product, .. } = @batch
  outlooks = @basis.outlooks()
  Shipment {
    id,
    line,
    product,
    as_of: @basis.snapshot.at,
    pumped_liters: @pumped,
    in_line: stretches(positions.spans(@basis.snapshot.fill), id),
    delivered: handovers(@received, @names),
    arrivals: outlooks.flat_map(outlook => arrivals(outlook, @names[outlook.terminal], id)),
    warnings: outlooks.flat_map(
      outlook => warnings(outlook, id, shows_mixtures).map(warning => Notice {
        terminal: outlook.terminal,
        terminal_name: @names[outlook.terminal],
        warning: format.Flat(warning),
      })
    ),
  }
}

// A zone is one stretch, since a break in it would tell where its mixture changes.
fn stretches(spans: [Span], batch: Int) -> List<Stretch> {
  own = spans.filter(span => span.batch == batch)
  own.chunks_by(span => span.mixed_with.is_empty()).map(alike => Stretch {
    mixed: not alike[0].mixed_with.is_empty(),
    liters: alike.sum(span => span.liters),
    tail: alike[0].tail,
    head: alike[alike.size - 1].head,
  })
}

// Likewise, an arrival isn't split where the mixture, the guarded zone or the tank changes.
fn arrivals(outlook: Outlook, terminal_name: Str, batch: Int) -> List<Arrival> {
  own = outlook.passages.filter(passage => passage.parcel.batch.id == batch)
  own
    .chunks_by(passage => (passage.parcel.portion(), passage.route is :tank(_)))
    .map(alike => Arrival {
      terminal: outlook.terminal,
      terminal_name,
      mixed: alike[0].parcel.is_mixed(),
      margin: alike[0].parcel.portion() is :margin,
      liters: alike.sum(passage => Int(passage.parcel.liters)),
      from: alike[0].from,
      until: alike[alike.size - 1].until,
      drawn: alike[0].route is :tank(_),
    })
}

// The schedule's `no_tank` names a mixture, and is split where that changes. So for a shipper it's
// made again, from the same passages.
fn warnings(outlook: Outlook, batch: Int, shows_mixtures: Bool) -> List<Warning> {
  claim every warning in result {
    (warning is :no_tank(lost) and lost.batch == batch)
      or (warning is :unmet_delivery(short) and short.batch == batch)
  }

  // Each unmet delivery of the batch is listed, in order, and so is each liter that goes nowhere.
  claim result.filter(warning => warning is :unmet_delivery(_)) == outlook.warnings.filter(
    warning => warning is :unmet_delivery(short) and short.batch == batch
  )
  claim if outlook.counts_stranded(batch) {
    lost_liters(result, batch) == lost_liters(outlook.warnings, batch)
  }

  // A shipper is told of no product but the batch's own.
  claim every warning in result {
    if not shows_mixtures and warning is :no_tank(lost) {
      any passage in outlook.passages {
        passage.parcel.batch.id == batch and lost.products == [passage.parcel.batch.product]
      }
    }
  }

  own = outlook.warnings.filter(warning => warning.batch() == batch)
  if shows_mixtures { return own }
  no_tanks_for_shipper(outlook.passages, batch)
    + own.filter(warning => warning is :unmet_delivery(_))
}

// There's one for each arrival that goes nowhere, and it names only the batch's own product.
fn no_tanks_for_shipper(passages: [Passage], batch: Int) -> List<Warning> {
  claim lost_liters(result, batch) == stranded_liters(passages, batch)
  claim every warning in result {
    warning is :no_tank(lost) and lost.batch == batch and any passage in passages {
      passage.parcel.batch.id == batch and lost.products == [passage.parcel.batch.product]
    }
  }

  own = passages.filter(passage => passage.parcel.batch.id == batch)
  groups = own.chunks_by(passage => (passage.parcel.portion(), passage.route is :nowhere))

  // The groups add up to the batch's fuel, and each goes nowhere either wholly or not at all.
  proof sum_by_pieces(own, groups, passage => passage.stranded_of(batch))
  prove groups.sum(alike => stranded_liters(alike, batch)) == stranded_liters(own, batch)
  prove stranded_liters(own, batch) == stranded_liters(passages, batch)
  prove every alike in groups {
    every passage in alike {
      passage.parcel.batch.id == batch
        and (passage.route is :nowhere) == (alike[0].route is :nowhere)
    }
  }

  prove every alike in groups {
    stranded_liters(alike, batch)
      == if alike[0].route is :nowhere {
        alike.sum(passage => Int(passage.parcel.liters))
      } else {
        0
      }
  }

  groups.filter(alike => alike[0].route is :nowhere).map(alike => Warning.no_tank(NoTank {
    batch,
    products: [copy alike[0].parcel.batch.product],
    at: alike[0].from,
    liters: alike.sum(passage => Int(passage.parcel.liters)),
  }))
}

// Adds up each terminal's tanks. The zone comes first and then the margin, whichever tanks they
// went to.
fn handovers(received: [Received], names: Map<Int, Text>) -> List<Handover> {
  var totals = Map<(Int, Portion), Int>()
  for each in received {
    totals.get_or_insert((each.terminal, each.fuel.portion()), 0) += each.liters
  }

  found = totals.map(((terminal, portion), liters) => Handover {
    terminal,
    terminal_name: names[terminal],
    mixed: portion is :mixed,
    margin: portion is :margin,
    liters,
  })

  found.sorted_by(handover => (handover.terminal, not handover.mixed, not handover.margin))
}
