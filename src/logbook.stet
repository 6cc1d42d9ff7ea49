// Controllers page through a line's readings, including those that were voided.
import json { Json }
import sql { Row }
import server/db { Page, PageRequest, Tx }
import server/http
import server/verbs { Verbs }
import ./access { Controller }
import ./api { Paging }
import ./readings { DeliveryRow }

// A full page of the largest readings wouldn't fit in a request's memory.
const deliveries_per_page = 10_000

pub fn add_routes(edit router: http.Router<Text>) {
  router.query("GET /lines/:line/readings", list_readings)
}

data ReadingRow is Row {
  id: Int,
  at: Moment,
  batch_id: Int?,
  liters: Int,
  recorded_by: Int,
  voided_by: Int?,
}

data DeliveryView is Json {
  tank: Int,
  batch: Int,
  mixed_with: List<Text>,
  margin: Bool,
  liters: Int,
}

data ReadingView is Json {
  id: Int,
  at: Moment,
  batch: Int?,
  liters: Int,
  deliveries: List<DeliveryView>,
  recorded_by: Int,
  voided_by: Int?,
}

// The newest come first. A page ends early once it has enough deliveries.
fn page_of(edit tx: Tx, line: Int, wanted: PageRequest) -> Page<ReadingRow> {
  rows: sql.Rows<ReadingRow> = "select * from reading where line_id = {line}"
  full = tx.page<ReadingRow>(rows, "id desc", wanted)
  ids = full.items.map(reading => reading.id)
  oldest = tx.one<Int>("""
    select reading_id from delivery where reading_id = any({ids})
    order by reading_id desc offset {deliveries_per_page - 1} limit 1
    """)
    else return full

  limit = ids.count(id => id >= oldest)
  tx.page<ReadingRow>(rows, "id desc", PageRequest { after: wanted.after, limit })
}

fn list_readings(_: Controller, edit tx: Tx, line: Int, paging: Paging) -> Page<ReadingView> {
  api.check_line_exists(edit tx, line)
  page = page_of(edit tx, line, paging.page())
  ids = page.items.map(reading => reading.id)
  saved = tx.all<DeliveryRow>("select * from delivery where reading_id = any({ids}) order by id")
  items = page.items.map(reading => ReadingView {
    id: reading.id,
    at: reading.at,
    batch: reading.batch_id,
    liters: reading.liters,
    deliveries: saved.filter(each => each.reading_id == reading.id).map(each => DeliveryView {
      tank: each.tank_id,
      batch: each.batch_id,
      mixed_with: each.mixed_with,
      margin: each.is_margin,
      liters: each.liters,
    }),
    recorded_by: reading.recorded_by,
    voided_by: reading.voided_by,
  })

  Page { items, next: page.next }
}
