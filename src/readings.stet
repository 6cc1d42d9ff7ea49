// Controllers record what the meters counted since the last reading, which moves the line.
import error
import json { Json }
import sql { Row }
import server/db { Page, PageRequest, Tx }
import server/http { Created }
import server/row
import server/verbs { Verbs }
import ./access { Controller }
import ./api { Added, Paging, Volume }
import ./batches
import ./deliveries { Deliveries }
import ./history
import ./linefill { BadBalance, Injection, Linefill }
import ./tanks { BadDraw, Receipt }
import ./terminals

// A full page of the largest readings wouldn't fit in a request's memory.
const deliveries_per_page = 10_000

pub fn add_routes(edit router: http.Router<Text>) {
  router.change("POST /lines/:line/readings", record)
  router.change("DELETE /lines/:line/readings/:id", void)
  router.query("GET /lines/:line/readings", list_readings)
}

data Pumped is Json { batch: Int, liters: Volume }

// One with nothing pumped says that the line stood still until then.
data NewReading is Json { at: Moment, pumped: Pumped? = none, deliveries: Deliveries = [] }

fn record(controller: Controller, edit tx: Tx, line: Int, new: NewReading) -> Created<Added> {
  last = history.latest(edit tx, line)
  api.check_has_happened(new.at)

  // This also stops a reading from being counted twice.
  if new.at <= last.at {
    fail error.conflict("The line has been read up to {last.at} already.", code: "out_of_order")
  }

  (fill, receipts) = apply(edit tx, line, last.fill, new)
  account = access.account_id(controller.id)
  id = row.required(tx.execute_one<Int>("""
    insert into reading (line_id, at, batch_id, liters, recorded_by)
    values ({line}, {new.at}, {new.pumped?.batch}, {new.pumped?.liters else 0}, {account})
    returning id
    """))
  save_receipts(edit tx, id, receipts)
  history.save(edit tx, line, new.at, fill)
  Created(Added { id })
}

// Returns the line after the reading, and what its tanks received.
fn apply(edit tx: Tx, line: Int, before: Linefill, new: NewReading) -> (Linefill, List<Receipt>) {
  pumped = new.pumped else {
    if new.deliveries.is_empty() { return (before, []) }
    fail unbalanced(0, new.deliveries.sum(each => Int(each.liters)))
  }

  batch = batches.progress(edit tx, line, [pumped.batch]).get(pumped.batch)
    else fail batches.unknown(pumped.batch)
  if batch.pumped > 0 and batch.id != before.at_source().id {
    fail error.conflict("Another batch has entered behind batch {batch.id}.", code: "batch_closed")
  }

  line_tanks = terminals.tanks_on(edit tx, line)
  draws = new.deliveries.map(each => {
    each.to_draw(line_tanks.get(each.tank) else fail terminals.unknown_tank(each.tank))
  })

  injection = Injection { batch: batch.id, product: batch.product, liters: pumped.liters }
  (after, receipts) = before.after(injection, draws) catch e {
    fail match e {
      BadBalance(:unbalanced(entered, left)) => unbalanced(entered, left)
      BadBalance(:off_the_line) => panic("each tank was found among the line's own")
      BadDraw(bad) => deliveries.refusal(bad)
    }
  }

  if after.batch_ids().size > batches.max_in_line {
    fail error.conflict(
      "A line can hold at most {batches.max_in_line} batches.",
      code: "over_quota",
    )
  }

  (after, receipts)
}

fn unbalanced(entered: Int, left: Int) -> error.Error {
  error.bad_request("{entered} liters entered the line, but {left} left it.", code: "unbalanced")
}

data DeliveryRow is Row {
  reading_id: Int,
  tank_id: Int,
  tank_product: Text?,
  batch_id: Int,
  mixed_with: List<Text>,
  is_margin: Bool,
  liters: Int,
}

// This is the only way from the line into a tank, and a Receipt's tank may always take its parcel.
// A tank may end up over its capacity, since the fuel has already moved.
fn save_receipts(edit tx: Tx, reading: Int, receipts: [Receipt]) {
  _ = tx.insert_all_into("delivery", receipts.map(receipt => DeliveryRow {
    reading_id: reading,
    tank_id: receipt.tank.id,
    tank_product: receipt.tank.product else "",
    batch_id: receipt.parcel.batch.id,
    mixed_with: receipt.parcel.mixed_with,
    is_margin: receipt.portion is :margin,
    liters: receipt.parcel.liters,
  }))

  tx.execute("""
    update tank set level = level + received.liters
    from ({received_by_tank(reading)}) received where tank.id = received.tank_id
    """)
}

fn received_by_tank(reading: Int) -> sql.Fragment<DeliveryRow> {
  """
    select tank_id, tank_product, sum(liters) as liters from delivery
    where reading_id = {reading} group by tank_id, tank_product
    """
}

// Takes back a reading that was entered wrongly, but keeps it on record. Each reading builds on the
// one before, so only the latest can be voided.
fn void(controller: Controller, edit tx: Tx, line: Int, id: Int) {
  at = error.found(
    tx.one<Moment>(
      "select at from reading where line_id = {line} and id = {id} and voided_by is null"
    )
  )
  if at != history.latest(edit tx, line).at {
    fail error.conflict("Void the readings after this one first.", code: "not_latest")
  }

  // A tank that has changed product was emptied first, so its level is of some other fuel.
  short = tx.one<Int>("""
    select id from tank join ({received_by_tank(id)}) received on tank_id = tank.id
    where level < received.liters or received.tank_product <> coalesce(product, '')
    order by id limit 1
    """)
    else repurposed_tank(edit tx, line, id)
  if short is some(tank) {
    fail error.conflict("Tank {tank} no longer holds what it received.", code: "not_enough")
  }

  tx.execute("""
    update tank set level = level - received.liters
    from ({received_by_tank(id)}) received where tank.id = received.tank_id
    """)
  tx.must_change(
    "update reading set voided_by = {access.account_id(controller.id)} where id = {id}"
  )
  tx.execute("update delivery set is_voided = true where reading_id = {id}")
  history.remove(edit tx, line, at)
}

// Returns a tank that may no longer take something that the reading put into it.
fn repurposed_tank(edit tx: Tx, line: Int, reading: Int) -> Int? {
  saved = tx.all<DeliveryRow>("select * from delivery where reading_id = {reading} order by id")
  known = batches.progress(edit tx, line, saved.map(each => each.batch_id))
  line_tanks = terminals.tanks_on(edit tx, line)
  saved.first_where(each => {
    product = known[each.batch_id].product
    not line_tanks[each.tank_id].may_receive(product, each.mixed_with, each.is_margin)
  })?.tank_id
}

// Whether the latest reading that isn't voided pumped anything. If so, its batch is at the source.
pub fn is_pumping(edit tx: Tx, line: Int) -> Bool {
  latest = tx.one<Int>("""
    select liters from reading where line_id = {line} and voided_by is null
    order by id desc limit 1
    """)
  latest is some(liters) and liters > 0
}

data ReadingRow is Row {
  id: Int,
  at: Moment,
  batch_id: Int?,
  liters: Int,
  recorded_by: Int,
  voided_by: Int?,
}

data DeliveryView is Json {
  tank: Int,
  batch: Int,
  mixed_with: List<Text>,
  margin: Bool,
  liters: Int,
}

data ReadingView is Json {
  id: Int,
  at: Moment,
  batch: Int?,
  liters: Int,
  deliveries: List<DeliveryView>,
  recorded_by: Int,
  voided_by: Int?,
}

// The newest come first. A page ends early once it has enough deliveries.
fn page_of(edit tx: Tx, line: Int, wanted: PageRequest) -> Page<ReadingRow> {
  rows: sql.Rows<ReadingRow> = "select * from reading where line_id = {line}"
  full = tx.page<ReadingRow>(rows, "id desc", wanted)
  ids = full.items.map(reading => reading.id)
  oldest = tx.one<Int>("""
    select reading_id from delivery where reading_id = any({ids})
    order by reading_id desc offset {deliveries_per_page - 1} limit 1
    """)
    else return full

  limit = ids.count(id => id >= oldest)
  tx.page<ReadingRow>(rows, "id desc", PageRequest { after: wanted.after, limit })
}

fn list_readings(_: Controller, edit tx: Tx, line: Int, paging: Paging) -> Page<ReadingView> {
  api.check_line_exists(edit tx, line)
  page = page_of(edit tx, line, paging.page())
  ids = page.items.map(reading => reading.id)
  saved = tx.all<DeliveryRow>("select * from delivery where reading_id = any({ids}) order by id")
  items = page.items.map(reading => ReadingView {
    id: reading.id,
    at: reading.at,
    batch: reading.batch_id,
    liters: reading.liters,
    deliveries: saved.filter(each => each.reading_id == reading.id).map(each => DeliveryView {
      tank: each.tank_id,
      batch: each.batch_id,
      mixed_with: each.mixed_with,
      margin: each.is_margin,
      liters: each.liters,
    }),
    recorded_by: reading.recorded_by,
    voided_by: reading.voided_by,
  })

  Page { items, next: page.next }
}
