import keys { KeyChecks }
import server/access_test { Customer }
import server/scenarios { TestClient }
import ./coast { coast_at_seven, moment, plan_coast, pump_until }
import ./deliveries { Delivery }
import ./scenes {
  Account, People, TankSettings, add_tank, adjust_tank, admin, change_tank, clean, margin, mixed,
  plan_of, pump, save_plan, set_margin, test_keys, void_reading, with_server,
}
import ./views { all_schedules, no_tank, unmet }

with scenarios, Keys, KeyChecks = test_keys()

test "a shipper sees where their batch is, what's been delivered, and when the rest arrives" {
  with_server(() => {
    People { controller, bo, .. } = scenes.open_line_with_tanks()
    save_plan(plan_of("08:00", [(2, 380)], [clean(1, 2, 25)]))
    _ = pump(controller, "08:40", 2, 40, [clean(1, 2, 10), clean(2, 1, 30)])

    reply = bo.client.get("/batches/2")
    expect reply.int_at("pumped_liters") == 120
    expect reply.int_at("in_line.0.liters") == 100 and reply.int_at("in_line.1.liters") == 10
    expect reply.json_at("in_line.1.head") == `{"liters":110,"meters":1200}`
    expect reply.json_at("delivered")
      == `[{"terminal":1,"terminal_name":"Midway","mixed":false,"margin":false,"liters":10}]`

    expect reply.int_at("arrivals.size") == 4
    expect reply.json_at("arrivals.0.drawn") == "true"
      and reply.json_at("arrivals.1.drawn") == "false"
    expect reply.text_at("arrivals.3.terminal_name") == "Harbor"
    expect reply.text_at("arrivals.3.from") == "2027-03-01T12:25:00.000Z"
    expect not reply.contains("diesel")
  })
}

test "what a terminal has received is listed as zone, margin and clean, and not by tank" {
  with_server(() => {
    People { controller, bo, .. } = scenes.open_line_with_tanks()
    add_tank(2, TankSettings { mixtures: [["jet", "regular"]] })
    drawn = [clean(2, 1, 220), clean(3, 2, 3), margin(5, 2, 1), margin(4, 2, 6), mixed(4, 2, 20)]
    expect pump(controller, "08:10", 2, 250, drawn).status() == 201

    delivered = json.decode<Shipment>(bo.client.get("/batches/2").body).delivered
    expect delivered.map(each => (each.mixed, each.margin, each.liters))
      == [(true, false, 20), (false, true, 7), (false, false, 3)]
  })
}

test "fuel for two tanks is one arrival" {
  with_server(() => {
    People { controller, ann, .. } = scenes.open_line_with_tanks()
    add_tank(2, TankSettings { product: "diesel" })
    adjust_tank(2, 2, 400)
    save_plan(plan_of("08:00", [(2, 380)]))

    reply = ann.client.get("/batches/1")
    expect reply.int_at("arrivals.size") == 2 and reply.int_at("arrivals.1.liters") == 220
    expect reply.text_at("arrivals.1.from") == "2027-03-01T08:00:00.000Z"
    expect reply.text_at("arrivals.1.until") == "2027-03-01T11:40:00.000Z"
  })
}

test "a zone of two mixtures is one stretch" {
  zone = [span_of([], 0, 5), span_of(["regular"], 5, 25), span_of(["diesel", "regular"], 25, 35)]
  expect stretches(zone, 3) == [
    Stretch { mixed: false, liters: 5, tail: zone[0].tail, head: zone[0].head },
    Stretch { mixed: true, liters: 30, tail: zone[1].tail, head: zone[2].head },
  ]
}

fn span_of(mixed_with: List<Text>, from: Int, to: Int) -> Span {
  (tail, head) = (Point { liters: from, meters: from }, Point { liters: to, meters: to })
  Span { batch: 3, product: "jet", mixed_with, liters: to - from, tail, head }
}

test "only its shipper and the controllers see a batch" {
  with_server(() => {
    People { controller, ann, bo } = scenes.open_line()
    expect controller.get("/batches/2").body == bo.client.get("/batches/2").body
    for stranger in [ann.client, scenes.add_operator("mo", 1)] {
      expect stranger.get("/batches/2").status() == 404
    }
  })
}

fn set_up_shipper(name: Str) -> Customer {
  shipper = scenes.add_account(name, "shipper")
  for _ in 0..2 { _ = scenes.add_batch(shipper, "jet") }
  first = shipper.client.get("/batches?limit=1")
  _ = shipper.client.get("/batches?after={first.text_at("next")}")
  _ = shipper.client.get("/batches/{first.int_at("items.0.id")}")
  Customer {
    people: [shipper.client],
    staff: [admin()],
    staff_only: ["/accounts/*", "POST /products", "/lines/*", "/terminals/*"],
  }
}

fn with_line(scene: fn()) {
  with_server(() => {
    _ = scenes.open_line_with_tanks()
    scene()
  })
}

// This finds each route by itself, including any that's added later.
test "each route keeps shippers apart" {
  set_time_limit(5m)
  access_test.run(with_line, set_up_shipper, [:shared("GET /products")])
}

// ## Warnings

fn warnings_for(client: TestClient, batch: Int) -> List<Notice> {
  json.decode<Shipment>(client.get("/batches/{batch}").body).warnings
}

// The batch's warnings, where its shipper and a controller are to get the same.
fn warnings_of(shipper: Account, batch: Int) -> List<Notice> {
  found = warnings_for(shipper.client, batch)
  expect warnings_for(scenes.add_account("cy", "controller").client, batch) == found
  found
}

fn at_midway(warning: Warning) -> Notice {
  Notice { warning: format.Flat(warning), terminal: 1, terminal_name: "Midway" }
}

fn at_harbor(warning: Warning) -> Notice {
  Notice { warning: format.Flat(warning), terminal: 2, terminal_name: "Harbor" }
}

const jet_to_j2 = clean(3, 2, 500_000)

test "a full tank isn't a batch's warning" {
  with_server(() => {
    acme = coast_at_seven()
    expect admin().get("/terminals/1/schedule").text_at("warnings.0.kind") == "tank_full"
    expect warnings_of(acme, 1).is_empty() and warnings_of(acme, 2).is_empty()
    expect acme.client.get("/batches/2").json_at("warnings") == "[]"
  })
}

test "a delivery that will fall short is its batch's warning, until the plan pumps enough" {
  with_server(() => {
    acme = coast_at_seven()
    plan_coast([jet_to_j2])
    expect warnings_of(acme, 1).is_empty()
    expect warnings_of(acme, 2) == [at_harbor(unmet(clean(3, 2, 20_000)))]
    expect acme.client.get("/batches/2").json_at("warnings.0")
      == `{"kind":"unmet_delivery","terminal":2,"terminal_name":"Harbor","tank":3,"batch":2,`
        + `"mixed":false,"margin":false,"short_liters":20000}`

    plan_coast([jet_to_j2], 4_020_000)
    expect warnings_of(acme, 2).is_empty()
  })
}

test "warnings are listed from the source outward, and not by the plan or the tank" {
  with_server(() => {
    acme = coast_at_seven()
    add_tank(1, TankSettings { name: "D0", product: "diesel", capacity: 1_000_000 })
    plan_coast([clean(2, 1, 3_000_000), clean(5, 1, 600_000)])
    expect warnings_of(acme, 1)
      == [at_midway(unmet(clean(5, 1, 100_000))), at_harbor(unmet(clean(2, 1, 500_000)))]
    expect warnings_of(acme, 2).is_empty()
  })
}

test "a batch that won't be pumped still gets its warnings" {
  with_server(() => {
    acme = coast_at_seven()
    expect scenes.add_batch(acme, "jet") == 3
    plan_coast([clean(1, 3, 100_000)])
    expect acme.client.get("/batches/3").int_at("arrivals.size") == 0
    expect warnings_of(acme, 3) == [at_midway(unmet(clean(1, 3, 100_000)))]
    expect warnings_of(acme, 2).is_empty()
  })
}

// Pumps the last of batch 1 out of the line, with no draw at Midway. Returns the reading's id.
fn miss_midway() -> Int {
  drawn = [clean(2, 1, 2_500_000), mixed(4, 2, 20_000), clean(3, 2, 730_000)]
  pump_until("13:30", 2, drawn)
}

test "a missed draw is a warning, until its reading is voided" {
  with_server(() => {
    acme = coast_at_seven()
    reading = miss_midway()
    expect warnings_of(acme, 2) == [at_midway(unmet(clean(1, 2, 250_000)))]
    void_reading(reading)
    expect warnings_of(acme, 2).is_empty()
  })
}

test "a batch that has left the line still gets its warnings" {
  with_server(() => {
    acme = coast_at_seven()
    plan_coast([clean(2, 1, 3_000_001)])
    _ = miss_midway()
    expect acme.client.get("/batches/1").int_at("in_line.size") == 0
    expect warnings_of(acme, 1) == [at_harbor(unmet(clean(2, 1, 1)))]
  })
}

const for_diesel = TankSettings { product: "diesel", capacity: 5_000_000 }

fn no_tank_at_harbor(batch: Int, products: List<Text>, at: Moment, liters: Int) -> Notice {
  at_harbor(no_tank(batch, products, at, liters))
}

test "fuel that no tank may take is its batch's warning, ahead of the delivery that it leaves short" {
  with_server(() => {
    acme = coast_at_seven()
    change_tank(2, 3, for_diesel)
    expect warnings_of(acme, 1).is_empty()
    expect warnings_of(acme, 2) == [no_tank_at_harbor(2, ["jet"], moment("13:02") + 24s, 480_000)]
    expect acme.client.get("/batches/2").json_at("warnings.0")
      == `{"kind":"no_tank","terminal":2,"terminal_name":"Harbor","batch":2,"products":["jet"],`
        + `"at":"2027-01-04T13:02:24.000Z","liters":480000}`

    change_tank(2, 3, coast.j2)
    plan_coast([jet_to_j2])
    change_tank(2, 3, for_diesel)
    expect warnings_of(acme, 2) == [
      no_tank_at_harbor(2, ["jet"], moment("13:02") + 24s, 480_000),
      at_harbor(unmet(clean(3, 2, 500_000))),
    ]
  })
}

test "a zone or margin that goes nowhere has its mixture named only to a controller" {
  with_server(() => {
    acme = coast_at_seven()
    set_margin(2, 5000, 10_000)
    change_tank(2, 4, for_diesel)
    (ahead, zone, behind) = (moment("12:59") + 24s, moment("13:00"), moment("13:02") + 24s)

    expect warnings_for(acme.client, 1) == [no_tank_at_harbor(1, ["diesel"], ahead, 5000)]
    expect warnings_for(acme.client, 2) == [
      no_tank_at_harbor(2, ["jet"], zone, 20_000),
      no_tank_at_harbor(2, ["jet"], behind, 10_000),
    ]

    controller = scenes.add_account("cy", "controller").client
    expect warnings_for(controller, 1) == [no_tank_at_harbor(1, ["diesel", "jet"], ahead, 5000)]
    expect warnings_for(controller, 2) == [
      no_tank_at_harbor(2, ["jet", "diesel"], zone, 20_000),
      no_tank_at_harbor(2, ["jet", "diesel"], behind, 10_000),
    ]
  })
}

// ## Warnings, against the schedules

type Fuel = diesel | jet | regular
type Amount = Int where 1 <= it <= 60

// A batch's run, and what's planned of it for a tank at Midway or at Harbor.
data Lot { fuel: Fuel, liters: Amount, wishes: [Wish?; 3] }
data Wish { is_at_harbor: Bool, portion: Portion, liters: Amount }

// Plans the lots as batches 3 onward, and then enough diesel to push them out. Each terminal has a
// tank for each fuel, which takes any mixture. Harbor's are 4 to 6.
fn plan_lots(shipper: Account, lots: [Lot]) {
  for terminal in 1..=2 {
    for fuel in Fuel.all {
      add_tank(terminal, TankSettings {
        product: fuel.name,
        mixtures: [["diesel", "jet", "regular"]],
      })
    }
  }

  var runs = List<(Int, Int)>(), planned = List<Delivery>()
  for lot in lots {
    batch = scenes.add_batch(shipper, lot.fuel.name)
    runs.push((batch, lot.liters))
    for wish in lot.wishes.filter_map(each => each) {
      planned.push(Delivery {
        tank: Int(lot.fuel) + if wish.is_at_harbor { 4 } else { 1 },
        batch,
        liters: wish.liters,
        mixed: wish.portion is :mixed,
        margin: wish.portion is :margin,
      })
    }
  }

  runs.push((scenes.add_batch(shipper, "diesel"), 500))
  save_plan(plan_of("08:00", runs, planned))
}

// The schedules' warnings that have the batch's id in their JSON.
fn scheduled_for(batch: Int) -> List<Notice> {
  both = all_schedules()
  all = both[0].warnings.map(at_midway) + both[1].warnings.map(at_harbor)
  all.filter(notice => json.encode(notice.warning.value).contains(`"batch":` + "{batch},"))
}

fn no_tank_total(notices: [Notice]) -> Int {
  notices.sum(notice => if notice.warning.value is :no_tank(lost) { lost.liters } else { 0 })
}

test "a batch's warnings have the schedules' liters, and agree with its arrivals" (
  lots: [Lot; 5],
  harbor: [(Fuel, Fuel, Fuel); 3],
  widths: [(Amount, Amount)?; 2],
) {
  set_time_limit(5m)
  with_server(() => {
    People { controller, bo, .. } = scenes.open_line()
    plan_lots(bo, lots)
    for stop, setting in widths {
      if setting is some((before, after)) { set_margin(stop + 1, before, after) }
    }

    // Harbor's tanks no longer take everything.
    for at, (product, first, second) in harbor {
      mixtures: List<List<Text>> = if first == second { [] } else { [[first.name, second.name]] }
      change_tank(2, at + 4, TankSettings { product: product.name, mixtures, capacity: 5_000_000 })
    }

    for batch in 2..=lots.size + 3 {
      scheduled = scheduled_for(batch)
      expect warnings_for(controller, batch) == scheduled

      shipment = json.decode<Shipment>(bo.client.get("/batches/{batch}").body)
      undrawn = shipment.arrivals.filter(each => each.terminal == 2 and not each.drawn)
      (at_first, at_last) = (
        scheduled.filter(notice => notice.terminal == 1),
        scheduled.filter(notice => notice.terminal == 2),
      )
      expect shipment.warnings
        == at_first
          + undrawn.map(
            each => no_tank_at_harbor(batch, [copy shipment.product], each.from, each.liters)
          )
          + at_last.filter(notice => notice.warning.value is :unmet_delivery(_))
      expect no_tank_total(shipment.warnings) == no_tank_total(scheduled)

      // Nothing is kept from a shipper if only clean fuel goes nowhere.
      if undrawn.all(each => not each.mixed and not each.margin) {
        expect shipment.warnings == scheduled
      }
    }
  })
}
