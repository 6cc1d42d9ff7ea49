// A batch is one shipper's lot of one product, which goes down one line.
import error
import json { Json }
import sql { Row }
import server/db { Page, Tx }
import server/http { Created, SignedIn }
import server/row
import server/verbs { Verbs }
import ./access { Controller }
import ./api { Added, Paging }
import ./products { Product }
import ./remaining { Received }

// The most that a line may hold at once. Real lines hold a few dozen.
pub const max_in_line = 250

pub fn add_routes(edit router: http.Router<Text>) {
  router.change("POST /lines/:line/batches", add_batch)
  router.read("GET /batches", list_batches)
}

data NewBatch is Json { shipper: Int, product: Product }

// It gets its place in the line once a reading says that some of it was pumped.
fn add_batch(_: Controller, edit tx: Tx, line: Int, new: NewBatch) -> Created<Added> {
  api.check_line_exists(edit tx, line)
  Created(Added { id: add(edit tx, line, new.shipper, new.product) })
}

// `opening_liters` is how much of it the line held when it opened.
pub fn add(edit tx: Tx, line: Int, shipper: Int, product: Text, opening_liters: Int = 0) -> Int {
  products.check_known(edit tx, [product])
  if not access.is_shipper(edit tx, shipper) {
    fail error.bad_request("Account {shipper} isn't a shipper.", code: "unknown_shipper")
  }

  row.required(tx.execute_one<Int>("""
    insert into {access.all_batches()} (line_id, shipper_id, product, opening_liters)
    values ({line}, {shipper}, {product}, {opening_liters}) returning id
    """))
}

// `pumped` is how much of the batch has entered the line.
pub data Progress is Row { id: Int, product: Text, pumped: Int }

// Leaves out any of `ids` that isn't a batch of this line.
pub fn progress(edit tx: Tx, line: Int, ids: [Int]) -> Map<Int, Progress> {
  found = tx.all<Progress>("""
    select id, product, opening_liters + (
      select coalesce(sum(liters), 0)::bigint from reading
      where batch_id = batch.id and voided_by is null
    ) as pumped
    from {access.all_batches()} where line_id = {line} and id = any({ids})
    """)
  Map.of(found, batch => (batch.id, copy batch))
}

// Adds up what each tank has received of these batches, over the readings that stand.
pub fn received(edit tx: Tx, ids: [Int]) -> List<Received> {
  tx.all<Received>("""
    select tank.terminal_id as terminal, tank.id as tank, batch.id as batch, batch.product,
      mixed_with, is_margin, sum(delivery.liters)::bigint as liters
    from delivery join reading on reading.id = reading_id join tank on tank.id = tank_id
      join {access.all_batches()} on batch.id = delivery.batch_id
    where delivery.batch_id = any({ids}) and voided_by is null
    group by 1, 2, 3, 4, 5, 6 order by 1, 2, 3, 4, 5, 6
    """)
}

// Lists what tanks received in one reading, in the order that it was saved.
pub fn received_in(edit tx: Tx, reading: Int) -> List<Received> {
  tx.all<Received>("""
    select tank.terminal_id as terminal, tank.id as tank, batch.id as batch, batch.product,
      mixed_with, is_margin, delivery.liters
    from delivery join tank on tank.id = tank_id
      join {access.all_batches()} on batch.id = delivery.batch_id
    where reading_id = {reading} order by delivery.id
    """)
}

pub fn unknown(batch: Int) -> error.Error {
  error.bad_request("This line has no batch {batch}.", code: "unknown_batch")
}

pub data Summary is Json { id: Int, line: Int, shipper: Int, product: Text }

pub Summary is Row {
  line as "line_id"
  shipper as "shipper_id"
}

data Filter is http.Query { line: Int? = none }

fn list_batches(caller: SignedIn<Text>, filter: Filter, paging: Paging) -> Page<Summary> {
  var rows = access.visible_batches(caller)
  if filter.line is some(line) { rows = rows.where("line_id = {line}") }
  db.page<Summary>(rows, "id", paging.page())
}
