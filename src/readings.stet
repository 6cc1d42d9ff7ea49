// Controllers record what the meters counted since the last reading, which moves the line.
import error
import json { Json }
import sql { Row }
import server/db { Tx }
import server/http { Created }
import server/row
import server/verbs { Verbs }
import ./access { Controller }
import ./api { Added, Volume }
import ./batches
import ./deliveries { Deliveries }
import ./history
import ./linefill { BadBalance, Injection, Linefill }
import ./tanks { BadDraw, Receipt }
import ./terminals

pub fn add_routes(edit router: http.Router<Text>) {
  router.change("POST /lines/:line/readings", record)
}

data Pumped is Json { batch: Int, liters: Volume }

// One with nothing pumped says that the line stood still until then.
data NewReading is Json { at: Moment, pumped: Pumped? = none, deliveries: Deliveries = [] }

fn record(controller: Controller, edit tx: Tx, line: Int, new: NewReading) -> Created<Added> {
  last = history.latest(edit tx, line)
  api.check_has_happened(new.at)

  // This also stops a reading from being counted twice.
  if new.at <= last.at {
    fail error.conflict("The line has been read up to {last.at} already.", code: "out_of_order")
  }

  (fill, receipts) = apply(edit tx, line, last.fill, new)
  account = access.account_id(controller.id)
  id = row.required(tx.execute_one<Int>("""
    insert into reading (line_id, at, batch_id, liters, recorded_by)
    values ({line}, {new.at}, {new.pumped?.batch}, {new.pumped?.liters else 0}, {account})
    returning id
    """))
  save_receipts(edit tx, id, receipts)
  history.save(edit tx, line, new.at, fill)
  Created(Added { id })
}

// Returns the line after the reading, and what its tanks received.
fn apply(edit tx: Tx, line: Int, before: Linefill, new: NewReading) -> (Linefill, List<Receipt>) {
  pumped = new.pumped else {
    if new.deliveries.is_empty() { return (before, []) }
    fail unbalanced(0, new.deliveries.sum(each => Int(each.liters)))
  }

  batch = batches.progress(edit tx, line, [pumped.batch]).get(pumped.batch)
    else fail batches.unknown(pumped.batch)
  if batch.pumped > 0 and batch.id != before.at_source().id {
    fail error.conflict("Another batch has entered behind batch {batch.id}.", code: "batch_closed")
  }

  line_tanks = terminals.tanks_on(edit tx, line)
  draws = new.deliveries.map(each => each.to_draw(line_tanks))
  injection = Injection { batch: batch.id, product: batch.product, liters: pumped.liters }
  (after, receipts) = before.after(injection, draws) catch e {
    fail match e {
      BadBalance(:unbalanced(entered, left)) => unbalanced(entered, left)
      BadBalance(:off_the_line) => panic("each tank was found among the line's own")
      BadDraw(bad) => deliveries.refusal(bad)
    }
  }

  if after.batch_ids().size > batches.max_in_line {
    fail error.conflict(
      "A line can hold at most {batches.max_in_line} batches.",
      code: "over_quota",
    )
  }

  (after, receipts)
}

fn unbalanced(entered: Int, left: Int) -> error.Error {
  error.bad_request("{entered} liters entered the line, but {left} left it.", code: "unbalanced")
}

// A delivery from a zone has a row for each mixture. `tank_product` is what the tank was for at the
// time, or "" if it had no product. The first builds didn't save it.
pub data DeliveryRow is Row {
  reading_id: Int,
  tank_id: Int,
  tank_product: Text?,
  batch_id: Int,
  mixed_with: List<Text>,
  is_margin: Bool,
  liters: Int,
}

// This is the only way from the line into a tank, and a Receipt's tank may always take its parcel.
// A tank may end up over its capacity, since the fuel has already moved.
fn save_receipts(edit tx: Tx, reading: Int, receipts: [Receipt]) {
  _ = tx.insert_all_into("delivery", receipts.map(receipt => DeliveryRow {
    reading_id: reading,
    tank_id: receipt.tank.id,
    tank_product: receipt.tank.product else "",
    batch_id: receipt.parcel.batch.id,
    mixed_with: receipt.parcel.mixed_with,
    is_margin: receipt.portion is :margin,
    liters: receipt.parcel.liters,
  }))

  tx.execute("""
    update tank set level = level + received.liters
    from ({received_by_tank(reading)}) received where tank.id = received.tank_id
    """)
}

pub fn received_by_tank(reading: Int) -> sql.Fragment<DeliveryRow> {
  """
    select tank_id, tank_product, sum(liters) as liters from delivery
    where reading_id = {reading} group by tank_id, tank_product
    """
}

// Whether the latest reading that isn't voided pumped anything. If so, its batch is at the source.
pub fn is_pumping(edit tx: Tx, line: Int) -> Bool {
  latest = tx.one<Int>("""
    select liters from reading where line_id = {line} and voided_by is null
    order by id desc limit 1
    """)
  latest is some(liters) and liters > 0
}
