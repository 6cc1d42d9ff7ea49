// Helpers for the tests that run the real server beside an empty database, on a simulated network
// and clock. The clock starts on 2027-03-01, just after 09:00 UTC.
//
// A helper that returns a Reply leaves it for the test to check. The others act as the admin, and
// fail the test if they're refused. All of them work on line 1.
import json { Json }
import keys { FakeKeys }
import time
import server/db { Schema }
import server/scenarios { Reply, TestClient, as_user }
import server/test_db
import ./api { Volume }
import ./database
import ./deliveries { Delivery }
import ./main
import ./plans { Plan, PlannedRun }

const admin_token: Str = "the admin's token for tests"

// The test database accepts any client, so its password is empty.
pub fn test_keys() -> FakeKeys {
  FakeKeys.with_keys([("DATABASE_URL", "".bytes), ("ADMIN_TOKEN", admin_token.bytes)])
}

pub fn with_server(scene: fn()) { test_db.run(main.main, database.Migrations.steps, scene) }

// A time of day, such as "08:30", on the day that the clock starts.
pub fn today(at: Str) -> Moment {
  time.parse("2027-03-01T{at}:00Z") else panic("that isn't a time of day")
}

// ## Accounts

fn with_token(name: Str, token: Str) -> TestClient {
  as_user(name).with_header("authorization", "Bearer {token}")
}

pub fn admin() -> TestClient { with_token("admin", admin_token) }

pub data Account { id: Int, client: TestClient }

pub fn add_account(name: Str, role: Str, terminal: Int? = none) -> Account {
  body = json.object().put("name", name).put("role", role).put("terminal", terminal).finish()
  id = admin().post("/accounts", body).int_at("id")
  token = admin().post("/accounts/{id}/token", "").text_at("token")
  Account { id, client: with_token(name, token) }
}

pub fn add_operator(name: Str, terminal: Int) -> TestClient {
  add_account(name, "operator", terminal).client
}

// ## Products, lines and batches

pub fn post_product(name: Str) -> Reply {
  admin().post("/products", json.object().put("name", name).finish())
}

pub fn add_products(names: [Str]) {
  for name in names { expect post_product(name).status() == 204 }
}

pub data TerminalSetup { name: Text, liters: Int, meters: Int, mix_liters: Int }
pub data BatchSetup { shipper: Int, product: Text, liters: Int }

pub data LineSetup is Json {
  name: Text,
  at: Moment,
  terminals: List<TerminalSetup>,
  batches: List<BatchSetup>,
}

pub fn batch_of(shipper: Account, product: Str, liters: Int) -> BatchSetup {
  BatchSetup { shipper: shipper.id, product, liters }
}

pub fn post_line(client: TestClient, line: LineSetup) -> Reply {
  client.post("/lines", json.encode(line))
}

pub fn add_line(line: LineSetup) { expect post_line(admin(), line).status() == 201 }

// A line with one terminal, which holds just these batches.
pub fn spur(at: Moment, batches: List<BatchSetup>, mix_liters: Int) -> LineSetup {
  liters = batches.sum(batch => batch.liters)
  depot = TerminalSetup { name: "Depot", liters, meters: 1000, mix_liters }
  LineSetup { name: "Spur", at, terminals: [depot], batches }
}

pub fn add_batch(shipper: Account, product: Str) -> Int {
  body = json.object().put("shipper", shipper.id).put("product", product).finish()
  admin().post("/lines/1/batches", body).int_at("id")
}

// ## Tanks and margins

pub data TankSettings is Json {
  name: Text = "tank",
  product: Text? = none,
  mixtures: List<List<Text>> = [],
  capacity: Int = 500,
}

pub fn post_tank(client: TestClient, terminal: Int, settings: TankSettings) -> Reply {
  client.post("/terminals/{terminal}/tanks", json.encode(settings))
}

pub fn add_tank(terminal: Int, settings: TankSettings) {
  expect post_tank(admin(), terminal, settings).status() == 201
}

pub fn put_tank(client: TestClient, terminal: Int, tank: Int, settings: TankSettings) -> Reply {
  client.put("/terminals/{terminal}/tanks/{tank}", json.encode(settings))
}

pub fn change_tank(terminal: Int, tank: Int, settings: TankSettings) {
  expect put_tank(admin(), terminal, tank, settings).status() == 204
}

pub fn post_adjustment(client: TestClient, terminal: Int, tank: Int, liters: Int) -> Reply {
  body = json.object().put("liters", liters).finish()
  client.post("/terminals/{terminal}/tanks/{tank}/adjustments", body)
}

pub fn adjust_tank(terminal: Int, tank: Int, liters: Int) {
  expect post_adjustment(admin(), terminal, tank, liters).status() == 201
}

data TankLevel is Json { id: Int, level: Int }

pub fn empty_tank(terminal: Int, tank: Int) {
  listed = json.decode<List<TankLevel>>(admin().get("/terminals/{terminal}/tanks").body)
  if listed.first_where(each => each.id == tank and each.level > 0) is some(found) {
    adjust_tank(terminal, tank, -found.level)
  }
}

pub fn put_margin(client: TestClient, terminal: Int, before: Int, after: Int) -> Reply {
  body = json.object().put("before_liters", before).put("after_liters", after).finish()
  client.put("/terminals/{terminal}/margin", body)
}

pub fn set_margin(terminal: Int, before: Int, after: Int) {
  expect put_margin(admin(), terminal, before, after).status() == 204
}

// ## Readings and plans

pub fn clean(tank: Int, batch: Int, liters: Volume) -> Delivery { Delivery { tank, batch, liters } }

pub fn mixed(tank: Int, batch: Int, liters: Volume) -> Delivery {
  Delivery { tank, batch, liters, mixed: true }
}

pub fn margin(tank: Int, batch: Int, liters: Volume) -> Delivery {
  Delivery { tank, batch, liters, margin: true }
}

// Sends a reading for that time of day.
pub fn pump(client: TestClient, at: Str, batch: Int, liters: Int, drawn: List<Delivery>) -> Reply {
  pump_at(client, today(at), batch, liters, drawn)
}

pub fn pump_at(
  client: TestClient,
  at: Moment,
  batch: Int,
  liters: Int,
  drawn: List<Delivery>,
) -> Reply {
  body = json.object()
    .put("at", at)
    .object("pumped", json.object().put("batch", batch).put("liters", liters))
    .put("deliveries", drawn)
  client.post("/lines/1/readings", body.finish())
}

// Returns the reading's id.
pub fn stand_still(until: Moment) -> Int {
  admin().post("/lines/1/readings", json.object().put("at", until).finish()).int_at("id")
}

pub fn void_reading(id: Int) {
  expect admin().delete("/lines/1/readings/{id}").status() == 204
}

// Writes the line's spans from the source outward, with a star on each that's mixed.
pub fn sketch(query: Str = "") -> Text {
  fill = admin().get("/lines/1/fill{query}")
  List
    .filled_by(fill.int_at("spans.size"), at => {
      star = if fill.int_at("spans.{at}.mixed_with.size") > 0 { "*" } else { "" }
      "{fill.int_at("spans.{at}.liters")} {fill.text_at("spans.{at}.product")}{star}"
    })
    .join(", ")
}

// Each run is a batch and its liters, and is pumped at a liter a minute.
pub fn plan_of(starts_at: Str, runs: [(Int, Int)], planned: List<Delivery> = []) -> Plan {
  Plan {
    starts_at: today(starts_at),
    runs: runs.map(((batch, liters)) => PlannedRun { batch, liters, liters_per_hour: 60 }),
    deliveries: planned,
  }
}

pub fn put_plan(client: TestClient, plan: Plan) -> Reply {
  client.put("/lines/1/plan", json.encode(plan))
}

pub fn save_plan(plan: Plan) { expect put_plan(admin(), plan).status() == 204 }

// ## The small line

// This line is 100 liters to Midway, and 200 more to Harbor.
pub fn small_line(batches: List<BatchSetup>, mix_liters: (Int, Int) = (10, 20)) -> LineSetup {
  LineSetup {
    name: "Coast",
    at: today("08:00"),
    terminals: [
      TerminalSetup { name: "Midway", liters: 100, meters: 1000, mix_liters: mix_liters.0 },
      TerminalSetup { name: "Harbor", liters: 200, meters: 4000, mix_liters: mix_liters.1 },
    ],
    batches,
  }
}

// The small line as most tests open it, with Bo's jet fuel behind Ann's diesel.
pub fn usual_line(name: Str, ann: Account, bo: Account) -> LineSetup {
  LineSetup { ..small_line([batch_of(ann, "diesel", 220), batch_of(bo, "jet", 80)]), name }
}

pub const opening_sketch: Str = "70 jet, 10 jet*, 220 diesel"

pub data People { controller: TestClient, ann: Account, bo: Account }

// Opens line 1, with terminals 1 and 2. Batch 1 is Ann's diesel, and batch 2 is Bo's jet fuel.
pub fn open_line() -> People {
  add_products(["diesel", "jet", "regular"])
  (ann, bo) = (add_account("ann", "shipper"), add_account("bo", "shipper"))
  add_line(usual_line("Coast", ann, bo))
  People { controller: add_account("cy", "controller").client, ann, bo }
}

// Tank 1 is for jet fuel at Midway. Harbor has tank 2 for diesel, 3 for jet fuel, and 4 for the two
// mixed.
pub fn open_line_with_tanks() -> People {
  people = open_line()
  add_tank(1, TankSettings { product: "jet" })
  add_tank(2, TankSettings { product: "diesel" })
  add_tank(2, TankSettings { product: "jet" })
  add_tank(2, TankSettings { mixtures: [["diesel", "jet"]] })
  people
}

// The levels of tanks 1 to 4.
pub fn levels() -> List<Int> {
  (midway, harbor) = (admin().get("/terminals/1/tanks"), admin().get("/terminals/2/tanks"))
  [
    midway.int_at("0.level"),
    harbor.int_at("0.level"),
    harbor.int_at("1.level"),
    harbor.int_at("2.level"),
  ]
}
