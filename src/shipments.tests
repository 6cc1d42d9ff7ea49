import keys { KeyChecks }
import server/access_test { Customer }
import server/scenarios
import ./scenes { People, admin, clean, margin, mixed, plan_body, pump, test_keys, with_server }

with scenarios, Keys, KeyChecks = test_keys()

test "a shipper sees where their batch is, what's been delivered, and when the rest arrives" {
  with_server(() => {
    People { controller, bo, .. } = scenes.open_line_with_tanks()
    _ = controller.put("/lines/1/plan", plan_body("08:00", [(2, 380)], [clean(1, 2, 25)]))
    _ = pump(controller, "08:40", 2, 40, [clean(1, 2, 10), clean(2, 1, 30)])

    reply = bo.client.get("/batches/2")
    expect reply.int_at("pumped_liters") == 120
    expect reply.int_at("in_line.0.liters") == 100 and reply.int_at("in_line.1.liters") == 10
    expect reply.json_at("in_line.1.head") == `{"liters":110,"meters":1200}`
    expect reply.json_at("delivered")
      == `[{"terminal":1,"terminal_name":"Midway","mixed":false,"margin":false,"liters":10}]`

    expect reply.int_at("arrivals.size") == 4
    expect reply.json_at("arrivals.0.drawn") == "true"
      and reply.json_at("arrivals.1.drawn") == "false"
    expect reply.text_at("arrivals.3.terminal_name") == "Harbor"
    expect reply.text_at("arrivals.3.from") == "2027-03-01T12:25:00.000Z"
    expect not reply.contains("diesel")
  })
}

test "what a terminal has received is listed as zone, margin and clean, and not by tank" {
  with_server(() => {
    People { controller, bo, .. } = scenes.open_line_with_tanks()
    scenes.add_tank(2, `"mixtures": [["jet", "regular"]]`)
    drawn = [clean(2, 1, 220), clean(3, 2, 3), margin(5, 2, 1), margin(4, 2, 6), mixed(4, 2, 20)]
    expect pump(controller, "08:10", 2, 250, drawn).status() == 201

    delivered = json.decode<Shipment>(bo.client.get("/batches/2").body).delivered
    expect delivered.map(each => (each.mixed, each.margin, each.liters))
      == [(true, false, 20), (false, true, 7), (false, false, 3)]
  })
}

test "fuel for two tanks is one arrival" {
  with_server(() => {
    People { controller, ann, .. } = scenes.open_line_with_tanks()
    scenes.add_tank(2, `"product": "diesel"`)
    _ = controller.post("/terminals/2/tanks/2/adjustments", `{"liters": 400}`)
    _ = controller.put("/lines/1/plan", plan_body("08:00", [(2, 380)]))

    reply = ann.client.get("/batches/1")
    expect reply.int_at("arrivals.size") == 2 and reply.int_at("arrivals.1.liters") == 220
    expect reply.text_at("arrivals.1.from") == "2027-03-01T08:00:00.000Z"
    expect reply.text_at("arrivals.1.until") == "2027-03-01T11:40:00.000Z"
  })
}

test "a zone of two mixtures is one stretch" {
  zone = [span_of([], 0, 5), span_of(["regular"], 5, 25), span_of(["diesel", "regular"], 25, 35)]
  expect stretches(zone, 3) == [
    Stretch { mixed: false, liters: 5, tail: zone[0].tail, head: zone[0].head },
    Stretch { mixed: true, liters: 30, tail: zone[1].tail, head: zone[2].head },
  ]
}

fn span_of(mixed_with: List<Text>, from: Int, to: Int) -> Span {
  (tail, head) = (Point { liters: from, meters: from }, Point { liters: to, meters: to })
  Span { batch: 3, product: "jet", mixed_with, liters: to - from, tail, head }
}

test "only its shipper and the controllers see a batch" {
  with_server(() => {
    People { controller, ann, bo } = scenes.open_line()
    expect controller.get("/batches/2").body == bo.client.get("/batches/2").body
    for stranger in [ann.client, scenes.add_operator("mo", 1)] {
      expect stranger.get("/batches/2").status() == 404
    }
  })
}

fn set_up_shipper(name: Str) -> Customer {
  shipper = scenes.add_account(name, "shipper")
  for _ in 0..2 { _ = scenes.add_batch(shipper, "jet") }
  first = shipper.client.get("/batches?limit=1")
  _ = shipper.client.get("/batches?after={first.text_at("next")}")
  _ = shipper.client.get("/batches/{first.int_at("items.0.id")}")
  Customer {
    people: [shipper.client],
    staff: [admin()],
    staff_only: ["/accounts/*", "POST /products", "/lines/*", "/terminals/*"],
  }
}

fn with_line(scene: fn()) {
  with_server(() => {
    _ = scenes.open_line_with_tanks()
    scene()
  })
}

// This finds each route by itself, including any that's added later.
test "each route keeps shippers apart" {
  set_time_limit(5m)
  access_test.run(with_line, set_up_shipper, [:shared("GET /products")])
}
