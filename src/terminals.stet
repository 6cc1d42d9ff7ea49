// A terminal's tanks and margin, which its operators keep up to date.
import error
import json { AsText, Json }
import sql { Row }
import server/db { Tx }
import server/http { Created }
import server/row
import server/verbs { Verbs }
import ./access { AtTerminal }
import ./api { Added, Name, Volume, max_liters }
import ./margins { Margin }
import ./products { Product, max_products }
import ./tanks { Tank }

const max_tanks = 50
const max_mixtures = 20

pub fn add_routes(edit router: http.Router<Text>) {
  router.change("POST /terminals/:terminal/tanks", add_tank)
  router.query("GET /terminals/:terminal/tanks", list_tanks)
  router.change("PUT /terminals/:terminal/tanks/:id", change_tank)
  router.change("POST /terminals/:terminal/tanks/:id/adjustments", adjust)
  router.change("PUT /terminals/:terminal/margin", set_margin)
  router.query("GET /terminals/:terminal/margin", show_margin)
}

type Mixture = List<Product> where 2 <= it.size <= max_products
type Mixtures = List<Mixture> where it.size <= max_mixtures

data Settings is Json {
  name: Name,
  product: Product? = none,
  mixtures: Mixtures = [],
  capacity: Volume,
}

fn Settings.check(self, edit tx: Tx) {
  named = @mixtures.flat_map(mixture => mixture.map(product => Text(product)))
  products.check_known(
    edit tx,
    named + if @product is some(product) { [Text(product)] } else { [] },
  )
}

data TankRow is Row {
  id: Int,
  terminal_id: Int,
  name: Text,
  product: Text?,
  mixtures: AsText<List<List<Text>>>,
  capacity: Int,
  level: Int,
}

fn tank_rows(edit tx: Tx, terminal: Int) -> List<TankRow> {
  tx.all<TankRow>("select * from tank where terminal_id = {terminal} order by id")
}

// Returns the line's tanks by their ids, in the order that they were added.
pub fn tanks_on(edit tx: Tx, line: Int) -> Map<Int, Tank> {
  rows = tx.all<TankRow>("""
    select * from tank where terminal_id in (select id from terminal where line_id = {line})
    order by id
    """)
  Map.of(
    rows,
    tank => (
      tank.id,
      Tank {
        id: tank.id,
        terminal: tank.terminal_id,
        product: tank.product,
        mixtures: Frozen.of(tank.mixtures.value),
        capacity: tank.capacity,
        level: tank.level,
      },
    ),
  )
}

// Returns the margins of the line's terminals, from the source outward.
pub fn margins_on(edit tx: Tx, line: Int) -> List<Margin> {
  tx.all<Margin>("select * from terminal where line_id = {line} order by id")
}

fn find_tank(edit tx: Tx, caller: AtTerminal, id: Int) -> TankRow {
  error.found(
    tx.one<TankRow>("select * from tank where terminal_id = {caller.terminal} and id = {id}")
  )
}

// A new tank is empty.
fn add_tank(caller: AtTerminal, edit tx: Tx, new: Settings) -> Created<Added> {
  new.check(edit tx)
  count =
    row.required(tx.one<Int>("select count(*) from tank where terminal_id = {caller.terminal}"))
  if count >= max_tanks {
    fail error.conflict("A terminal can have at most {max_tanks} tanks.", code: "over_quota")
  }

  Created(row.required(tx.execute_one<Added>("""
    insert into tank (terminal_id, name, product, mixtures, capacity)
    values ({caller.terminal}, {new.name}, {new.product}, {AsText(new.mixtures)}, {new.capacity})
    returning id
    """)))
}

fn change_tank(caller: AtTerminal, edit tx: Tx, id: Int, new: Settings) {
  tank = find_tank(edit tx, caller, id)
  new.check(edit tx)
  if tank.level > 0 and tank.product != new.product {
    fail error.conflict("A tank has to be empty to change its product.", code: "not_empty")
  }

  tx.must_change("""
    update tank
    set name = {new.name}, product = {new.product}, mixtures = {AsText(new.mixtures)}, capacity = {new.capacity}
    where id = {id}
    """)
}

data TankView is Json {
  id: Int,
  name: Text,
  product: Text?,
  mixtures: List<List<Text>>,
  capacity: Int,
  level: Int,
}

fn list_tanks(caller: AtTerminal, edit tx: Tx) -> List<TankView> {
  tank_rows(edit tx, caller.terminal).map(tank => TankView {
    id: tank.id,
    name: tank.name,
    product: tank.product,
    mixtures: tank.mixtures.value,
    capacity: tank.capacity,
    level: tank.level,
  })
}

// Fuel that comes or goes other than by the pipeline, such as a truck's load, which is negative.
// It's a change and not a new level, so it can't wipe out a reading that's recorded meanwhile.
type Change = Int where -max_liters <= it <= max_liters and it != 0
data Adjustment is Json { liters: Change }
data Level is Json { level: Int }

fn adjust(caller: AtTerminal, edit tx: Tx, id: Int, adjustment: Adjustment) -> Created<Level> {
  tank = find_tank(edit tx, caller, id)
  level = tank.level + adjustment.liters
  if level < 0 {
    fail error.conflict("The tank holds only {tank.level} liters.", code: "not_enough")
  }

  if adjustment.liters > 0 and level > tank.capacity {
    fail error.conflict("The tank can hold only {tank.capacity} liters.", code: "no_room")
  }

  tx.execute(
    "insert into adjustment (tank_id, liters, made_by) values ({id}, {adjustment.liters}, {caller.account})"
  )
  tx.must_change("update tank set level = {level} where id = {id}")
  Created(Level { level })
}

// A forecast looks no further than the terminal's own section for a zone that's still to come.
fn set_margin(caller: AtTerminal, edit tx: Tx, margin: Margin) {
  section = row.required(tx.one<Int>("select liters from terminal where id = {caller.terminal}"))
  if max(margin.before_liters, margin.after_liters) > section {
    fail error.bad_request(
      "A margin can't be wider than the {section} liters of the terminal's section.",
      code: "too_wide",
    )
  }

  tx.must_change("""
    update terminal set before_liters = {margin.before_liters}, after_liters = {margin.after_liters}
    where id = {caller.terminal}
    """)
}

fn show_margin(caller: AtTerminal, edit tx: Tx) -> Margin {
  row.required(tx.one<Margin>("select * from terminal where id = {caller.terminal}"))
}
