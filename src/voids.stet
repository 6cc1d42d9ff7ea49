// Controllers take back a reading that was entered wrongly. It stays on record, as voided.
import error
import server/db { Tx }
import server/http
import server/verbs { Verbs }
import ./access { Controller }
import ./batches
import ./history
import ./readings { received_by_tank }
import ./terminals

pub fn add_routes(edit router: http.Router<Text>) {
  router.change("DELETE /lines/:line/readings/:id", void)
}

// Each reading builds on the one before, so only the latest can be voided.
fn void(controller: Controller, edit tx: Tx, line: Int, id: Int) {
  at = error.found(
    tx.one<Moment>(
      "select at from reading where line_id = {line} and id = {id} and voided_by is null"
    )
  )
  if at != history.latest(edit tx, line).at {
    fail error.conflict("Void the readings after this one first.", code: "not_latest")
  }

  // A tank that has changed product was emptied first, so its level is of some other fuel.
  short = tx.one<Int>("""
    select id from tank join ({received_by_tank(id)}) received on tank_id = tank.id
    where level < received.liters or received.tank_product <> coalesce(product, '')
    order by id limit 1
    """)
    else repurposed_tank(edit tx, line, id)
  if short is some(tank) {
    fail error.conflict("Tank {tank} no longer holds what it received.", code: "not_enough")
  }

  tx.execute("""
    update tank set level = level - received.liters
    from ({received_by_tank(id)}) received where tank.id = received.tank_id
    """)
  tx.must_change(
    "update reading set voided_by = {access.account_id(controller.id)} where id = {id}"
  )
  tx.execute("update delivery set is_voided = true where reading_id = {id}")
  history.remove(edit tx, line, at)
}

// Returns a tank that may no longer take something that the reading put into it.
fn repurposed_tank(edit tx: Tx, line: Int, reading: Int) -> Int? {
  line_tanks = terminals.tanks_on(edit tx, line)
  received = batches.received_in(edit tx, reading)
  received.first_where(each => not line_tanks[each.tank].may_take_in_reading(each.fuel))?.tank
}
