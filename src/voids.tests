import keys { KeyChecks }
import tasks
import server/scenarios
import server/test_db
import ./coast { coast_at_seven, pump_jet_into, pump_until }
import ./scenes {
  People, TankSettings, add_tank, adjust_tank, admin, change_tank, clean, empty_tank, levels,
  margin, mixed, opening_sketch, post_adjustment, pump, sketch, test_keys, void_reading,
  with_server,
}

with scenarios, Keys, KeyChecks = test_keys()

test "voiding readings, newest first, puts everything back" {
  with_server(() => {
    People { controller, ann, .. } = scenes.open_line_with_tanks()
    diesel = scenes.add_batch(ann, "diesel")
    expect pump(controller, "08:10", diesel, 30, [clean(2, 1, 30)]).int_at("id") == 1
    expect pump(controller, "08:20", diesel, 9, [clean(1, 2, 4), clean(2, 1, 5)]).int_at("id") == 2

    expect controller.delete("/lines/1/readings/1").text_at("code") == "not_latest"
    expect ann.client.delete("/lines/1/readings/2").status() == 403
    expect controller.delete("/lines/1/readings/2").status() == 204
    expect controller.delete("/lines/1/readings/2").status() == 404
    expect levels() == [0, 30, 0, 0]
    expect controller.delete("/lines/1/readings/1").status() == 204
    expect sketch() == opening_sketch and levels() == [0, 0, 0, 0]

    // The jet fuel is at the source again, and the diesel hasn't started.
    expect pump(controller, "08:10", 2, 5, [clean(2, 1, 5)]).status() == 201
    expect pump(controller, "08:20", diesel, 5, [clean(2, 1, 5)]).status() == 201

    listed = controller.get("/lines/1/readings")
    expect listed.int_at("items.size") == 4 and listed.int_at("items.2.voided_by") == 4
    expect listed.json_at("items.2.deliveries.0")
      == `{"tank":1,"batch":2,"mixed_with":[],"margin":false,"liters":4}`
  })
}

test "a reading can't be voided once its fuel has been loaded out" {
  with_server(() => {
    controller = scenes.open_line_with_tanks().controller
    _ = pump(controller, "08:10", 2, 30, [clean(2, 1, 30)])
    adjust_tank(2, 2, -1)
    expect controller.delete("/lines/1/readings/1").text_at("code") == "not_enough"
    expect levels() == [0, 29, 0, 0]
  })
}

test "a reading that an older build saved can still be voided" {
  with_server(() => {
    controller = scenes.open_line_with_tanks().controller
    _ = pump(controller, "08:10", 2, 30, [clean(2, 1, 30)])
    with db.Pool = db.new_pool(), db.Db = test_db.of_scene() {
      expect db.execute("update delivery set tank_product = null") == 1
    }

    expect controller.delete("/lines/1/readings/1").status() == 204
  })
}

test "a void that races the next reading leaves the line and the tanks in step" {
  with_server(() => {
    controller = scenes.open_line_with_tanks().controller
    _ = pump(controller, "08:10", 2, 30, [clean(2, 1, 30)])
    (voided, recorded) = tasks.all(
      () => controller.delete("/lines/1/readings/1").status(),
      () => pump(controller, "08:20", 2, 5, [clean(2, 1, 5)]).status(),
    )
    expect recorded == 201 and voided is 204 | 409
    expect (voided, sketch(), levels()[1]) is (204, "75 jet, 10 jet*, 215 diesel", 5)
      | (409, "100 jet, 15 jet*, 185 diesel", 35)
  })
}

test "of a void and a truck that want the same fuel, just one gets it" {
  with_server(() => {
    controller = scenes.open_line_with_tanks().controller
    _ = scenes.pump(controller, "08:10", 2, 30, [clean(2, 1, 30)])
    (voided, loaded) = simulate(
      only: [],
      () => tasks.all(
        () => controller.delete("/lines/1/readings/1").status(),
        () => post_adjustment(admin(), 2, 2, -10).status(),
      ),
    )
    expect (voided, loaded, scenes.levels()[1]) is (204, 409, 0) | (409, 201, 20)
  })
}

// ## Once a tank has changed

test "a reading can't be voided out of a tank that has changed product since" {
  (tank, liters) = each((2, 220), (4, 10))
  with_server(() => {
    controller = scenes.open_line_with_tanks().controller
    expect pump(controller, "08:10", 2, 230, [clean(2, 1, 220), mixed(4, 2, 10)]).status() == 201

    // The tank is emptied, and trucks then fill it with another product.
    adjust_tank(2, tank, -liters)
    change_tank(2, tank, TankSettings { product: "regular", mixtures: [["diesel", "jet"]] })
    adjust_tank(2, tank, 300)

    reply = controller.delete("/lines/1/readings/1")
    expect levels()[tank - 1] == 300
    expect reply.text_at("code") == "not_enough"
  })
}

fn expect_void_refused(reading: Int, tank: Int) {
  before = (levels(), sketch(), scenes.admin().get("/lines/1/readings").body)
  reply = scenes.admin().delete("/lines/1/readings/{reading}")
  expect reply.status() == 409 and reply.text_at("code") == "not_enough"
  expect reply.text_at("error") == "Tank {tank} no longer holds what it received."
  expect (levels(), sketch(), scenes.admin().get("/lines/1/readings").body) == before
}

test "a zone can be voided out of a tank only while the tank may take its mixture" {
  is_still_allowed = each(false, true)
  with_server(() => {
    _ = coast_at_seven()
    scenes.add_products(["gas", "premium"])
    drawn = [clean(1, 2, 500_000), clean(2, 1, 2_500_000), mixed(4, 2, 20_000)]
    reading = pump_until("13:03", 2, drawn)
    if is_still_allowed {
      change_tank(2, 4, TankSettings { ..coast.slop, mixtures: [["diesel", "jet", "gas"]] })
      void_reading(reading)
      expect levels()[3] == 0
    } else {
      adjust_tank(2, 4, -20_000)
      change_tank(2, 4, TankSettings { ..coast.slop, mixtures: [["gas", "premium"]] })
      adjust_tank(2, 4, 30_000)
      expect_void_refused(reading, tank: 4)
      expect levels()[3] == 30_000
    }
  })
}

test "margin can be voided out of a tank only while the tank has its product in a mixture" {
  with_server(() => {
    _ = coast_at_seven()
    scenes.add_products(["gas", "premium"])
    drawn = [clean(2, 1, 2_492_000), margin(4, 1, 8000)]
    reading = pump_until("12:00", 2, drawn)
    change_tank(2, 4, TankSettings { ..coast.slop, mixtures: [["gas", "premium"]] })
    expect_void_refused(reading, tank: 4)
    expect levels()[3] == 8000

    change_tank(2, 4, TankSettings { ..coast.slop, mixtures: [["diesel", "gas"]] })
    void_reading(reading)
    expect levels()[3] == 0
  })
}

test "a refused void names the lowest tank that's short, before one that may not take its fuel" {
  with_server(() => {
    _ = coast_at_seven()
    add_tank(2, coast.j4)
    reading = pump_jet_into(5)
    scenes.add_products(["gas", "premium"])
    change_tank(2, 4, TankSettings { ..coast.slop, mixtures: [["gas", "premium"]] })
    expect_void_refused(reading, tank: 4)

    adjust_tank(2, 5, -1)
    expect_void_refused(reading, tank: 5)

    // D1 is left with just what this reading gave it.
    adjust_tank(2, 2, -500_000)
    expect_void_refused(reading, tank: 5)
    adjust_tank(2, 2, -1)
    expect_void_refused(reading, tank: 2)
  })
}

type Fuel = diesel | jet | regular
type HarborTank = Int where 1 <= it <= 3

// What a tank is for after the reading. Each was for diesel, and for that mixed with jet.
data Use { product: Fuel?, mixtures: [[Fuel; 2]?; 2] }

fn Use.lists(self, fuels: [Fuel]) -> Bool {
  @mixtures.any(each => each is some(mixture) and fuels.all(fuel => mixture.has(fuel)))
}

fn Use.settings(self) -> TankSettings {
  TankSettings {
    product: @product.map(fuel => Text(fuel.name)),
    mixtures: @mixtures.filter_map(each => each).map(each => each.map(fuel => Text(fuel.name))),
  }
}

// The first builds didn't save what a tank was for when it received a delivery.
test "a void is accepted just if each tank may still take its fuel, and has the same product" (
  takers: [HarborTank; 3],
  changed: HarborTank,
  use: Use,
  is_from_first_builds: Bool,
) {
  set_time_limit(5m)
  with_server(() => {
    controller = scenes.open_line().controller
    for _ in 1..=3 {
      add_tank(2, TankSettings { product: "diesel", mixtures: [["diesel", "jet"]] })
    }

    drawn = [clean(takers[0], 1, 210), margin(takers[1], 1, 10), mixed(takers[2], 2, 10)]
    expect pump(controller, "08:10", 2, 230, drawn).status() == 201
    if is_from_first_builds {
      with db.Pool = db.new_pool(), db.Db = test_db.of_scene() {
        expect db.execute("update delivery set tank_product = null") == 3
      }
    }

    empty_tank(2, changed)
    change_tank(2, changed, use.settings())
    adjust_tank(2, changed, 300)
    is_refused = (takers[0] == changed and use.product != :diesel)
      or (takers[1] == changed and not use.lists([:diesel]))
      or (takers[2] == changed and not use.lists([:diesel, :jet]))
      or (takers.has(changed) and use.product != :diesel and not is_from_first_builds)

    reply = controller.delete("/lines/1/readings/1")
    expect reply.status() == if is_refused { 409 } else { 204 }
    if is_refused {
      expect reply.text_at("code") == "not_enough"
      expect controller.get("/terminals/2/tanks").int_at("{changed - 1}.level") == 300
    } else {
      // What was taken out is fuel that a new reading may put in.
      expect pump(controller, "08:10", 2, 230, drawn).status() == 201
    }
  })
}
