// Controllers take back a reading that was entered wrongly. It stays on record, as voided.
import error
import sql { Row }
import server/db { Tx }
import server/http
import server/verbs { Verbs }
import ./access { Controller }
import ./batches
import ./history
import ./readings { received_by_tank }
import ./terminals

pub fn add_routes(edit router: http.Router<Text>) {
  router.change("DELETE /lines/:line/readings/:id", void)
}

// Each reading builds on the one before, so only the latest can be voided.
fn void(controller: Controller, edit tx: Tx, line: Int, id: Int) {
  at = error.found(
    tx.one<Moment>(
      "select at from reading where line_id = {line} and id = {id} and voided_by is null"
    )
  )
  if at != history.latest(edit tx, line).at {
    fail error.conflict("Void the readings after this one first.", code: "not_latest")
  }

  if tank_without_its_fuel(edit tx, line, id) is some(tank) {
    fail error.conflict("Tank {tank} no longer holds what it received.", code: "not_enough")
  }

  tx.execute("""
    update tank set level = level - received.liters
    from ({received_by_tank(id)}) received where tank.id = received.tank_id
    """)
  tx.must_change(
    "update reading set voided_by = {access.account_id(controller.id)} where id = {id}"
  )
  tx.execute("update delivery set is_voided = true where reading_id = {id}")
  history.remove(edit tx, line, at)
}

// Returns a tank that no longer holds what the reading put into it. One that has been drained is
// named before one that may no longer take the fuel, which needs every tank's mixtures loaded.
fn tank_without_its_fuel(edit tx: Tx, line: Int, reading: Int) -> Int? {
  if fillings(edit tx, reading).first_where(each => each.is_drained()) is some(drained) {
    return drained.tank
  }

  line_tanks = terminals.tanks_on(edit tx, line)
  received = batches.received_in(edit tx, reading)
  received.first_where(each => not line_tanks[each.tank].may_take_in_reading(each.fuel))?.tank
}

// The `liters` that a reading put into a tank, beside the tank's `level` and `product` now.
// `product_then` is a DeliveryRow's `tank_product`.
data Filling is Row { tank: Int, liters: Int, product_then: Text?, level: Int, product: Text? }

fn fillings(edit tx: Tx, reading: Int) -> List<Filling> {
  tx.all<Filling>("""
    select id as tank, received.liters::bigint, tank_product as product_then, level, product
    from tank join ({received_by_tank(reading)}) received on tank_id = tank.id order by id
    """)
}

// A tank that has changed product was emptied first, so its level is of some other fuel.
fn Filling.is_drained(self) -> Bool {
  @level < @liters or (@product_then is some(earlier) and earlier != (@product else ""))
}
