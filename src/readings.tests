import keys { KeyChecks }
import tasks
import server/scenarios
import server/test_db
import ./coast { coast_at_seven, moment }
import ./deliveries { Delivery }
import ./scenes {
  People, TankSettings, clean, levels, margin, mixed, opening_sketch, post_tank, pump, set_margin,
  sketch, test_keys, with_server,
}

with scenarios, Keys, KeyChecks = test_keys()

test "readings move the batches and fill the tanks" {
  with_server(() => {
    People { controller, ann, .. } = scenes.open_line_with_tanks()
    expect pump(controller, "08:10", 2, 20, [clean(2, 1, 20)]).status() == 201
    expect sketch() == "90 jet, 10 jet*, 200 diesel"

    diesel = scenes.add_batch(ann, "diesel")
    drawn = [clean(1, 2, 30), clean(2, 1, 200), mixed(4, 2, 20), clean(3, 2, 10)]
    expect pump(controller, "08:20", diesel, 260, drawn).status() == 201
    expect sketch() == "240 diesel, 20 diesel*, 40 jet"
    expect levels() == [30, 220, 10, 20]

    expect controller.post("/lines/1/readings", `{"at": "2027-03-01T08:30:00Z"}`).status() == 201
    expect controller.get("/lines/1/fill").text_at("as_of") == "2027-03-01T08:30:00.000Z"
    expect sketch() == "240 diesel, 20 diesel*, 40 jet"
    expect sketch("?at=2027-03-01T08:19:00Z") == "90 jet, 10 jet*, 200 diesel"
  })
}

test "a reading that breaks a rule changes nothing" {
  with_server(() => {
    People { controller, bo, .. } = scenes.open_line_with_tanks()
    for (reply, code) in [
      (pump(controller, "08:10", 2, 20, [clean(2, 1, 19)]), "unbalanced"),
      (pump(controller, "08:10", 2, 20, [clean(2, 1, 21)]), "unbalanced"),
      (pump(controller, "08:10", 2, 20, [clean(1, 2, 20)]), "not_passing"),
      (pump(controller, "08:10", 2, 221, [clean(2, 1, 221)]), "not_passing"),
      (pump(controller, "08:10", 2, 20, [clean(3, 1, 20)]), "not_allowed"),
      (pump(controller, "08:10", 2, 221, [clean(2, 1, 220), mixed(3, 2, 1)]), "not_allowed"),
      (pump(controller, "08:10", 1, 20, [clean(2, 1, 20)]), "batch_closed"),
      (pump(controller, "08:10", 9, 20, [clean(2, 1, 20)]), "unknown_batch"),
      (pump(controller, "08:10", 2, 20, [clean(9, 1, 20)]), "unknown_tank"),
      (pump(controller, "08:00", 2, 20, [clean(2, 1, 20)]), "out_of_order"),
      (pump(controller, "10:00", 2, 20, [clean(2, 1, 20)]), "in_the_future"),
    ] {
      expect reply.text_at("code") == code
    }

    unpumped =
      `{"at": "2027-03-01T08:10:00Z", "deliveries": [{"tank": 2, "batch": 1, "liters": 5}]}`
    expect controller.post("/lines/1/readings", unpumped).text_at("code") == "unbalanced"
    for client in [bo.client, scenes.add_operator("hal", 2)] {
      expect pump(client, "08:10", 2, 20, [clean(2, 1, 20)]).status() == 403
    }

    expect sketch() == opening_sketch and levels() == [0, 0, 0, 0]
  })
}

test "margin shares a batch's clean liters, and needs a tank that has its product in a mixture" {
  with_server(() => {
    controller = scenes.open_line_with_tanks().controller
    width = each(0, 2, 200)
    expect scenes.put_margin(controller, 2, width, width).status() == 204

    // 220 liters of diesel pass Harbor, and then 10 of the zone.
    for (reply, code) in [
      (pump(controller, "08:10", 2, 230, [clean(2, 1, 220), margin(4, 1, 10)]), "not_passing"),
      (pump(controller, "08:10", 2, 230, [margin(4, 1, 10), clean(2, 1, 220)]), "not_passing"),
      (pump(controller, "08:10", 2, 230, [clean(2, 1, 220), margin(4, 2, 10)]), "not_passing"),
      (pump(controller, "08:10", 2, 230, [margin(2, 1, 220), mixed(4, 2, 10)]), "not_allowed"),
      (pump(controller, "08:10", 2, 230, [clean(4, 1, 220), mixed(4, 2, 10)]), "not_allowed"),
    ] {
      expect reply.text_at("code") == code
    }

    both = `
      {"at": "2027-03-01T08:10:00Z", "pumped": {"batch": 2, "liters": 5},
       "deliveries": [{"tank": 4, "batch": 1, "mixed": true, "margin": true, "liters": 5}]}
      `
    expect controller.post("/lines/1/readings", both).status() == 400

    drawn = [margin(4, 1, 8), clean(2, 1, 212), mixed(4, 2, 10)]
    expect pump(controller, "08:10", 2, 230, drawn).status() == 201
    expect levels() == [0, 212, 0, 18]
    expect controller.get("/lines/1/readings").json_at("items.0.deliveries.0")
      == `{"tank":4,"batch":1,"mixed_with":[],"margin":true,"liters":8}`

    expect controller.delete("/lines/1/readings/1").status() == 204
    expect sketch() == opening_sketch and levels() == [0, 0, 0, 0]
  })
}

fn pump_until_noon(last: Delivery) -> scenarios.Reply {
  scenes.pump_at(scenes.admin(), moment("12:00"), 2, 2_500_000, [clean(2, 1, 2_492_000), last])
}

test "a reading's margin may be wider than the setting" {
  with_server(() => {
    _ = coast_at_seven()
    set_margin(2, 5000, 10_000)
    expect pump_until_noon(clean(4, 1, 8000)).text_at("code") == "not_allowed"
    expect pump_until_noon(margin(2, 1, 8000)).text_at("code") == "not_allowed"
    expect pump_until_noon(margin(4, 2, 8000)).text_at("code") == "not_passing"

    both = `
      {"at": "2027-01-04T12:00:00Z", "pumped": {"batch": 2, "liters": 2500000},
       "deliveries": [{"tank": 2, "batch": 1, "liters": 2492000},
                      {"tank": 4, "batch": 1, "mixed": true, "margin": true, "liters": 8000}]}
      `
    expect scenes.admin().post("/lines/1/readings", both).status() == 400
    expect pump_until_noon(margin(4, 1, 8000)).status() == 201
  })
}

test "a batch can't enter again after it has left the line" {
  with_server(() => {
    People { controller, bo, .. } = scenes.open_line_with_tanks()
    (first, second) = (scenes.add_batch(bo, "jet"), scenes.add_batch(bo, "jet"))
    expect pump(controller, "08:10", first, 5, [clean(2, 1, 5)]).status() == 201
    drawn = [clean(1, first, 5), clean(2, 1, 195)]
    expect pump(controller, "08:20", second, 200, drawn).status() == 201
    expect pump(controller, "08:30", first, 1, [clean(2, 1, 1)]).text_at("code") == "batch_closed"
  })
}

test "another line's batches and tanks can't be named" {
  with_server(() => {
    People { controller, ann, bo } = scenes.open_line_with_tanks()
    inland = scenes.post_line(scenes.admin(), scenes.usual_line("Inland", ann, bo))
    tank = post_tank(controller, inland.int_at("terminals.1"), TankSettings { product: "diesel" })
      .int_at("id")
    expect pump(controller, "08:10", 2, 5, [clean(tank, 1, 5)]).text_at("code") == "unknown_tank"
    expect pump(controller, "08:10", inland.int_at("batches.1"), 5, [clean(2, 1, 5)])
        .text_at("code")
      == "unknown_batch"
  })
}

test "of readings that are sent together, each that's accepted counts once" {
  with_server(() => {
    controller = scenes.open_line_with_tanks().controller
    times = ["08:10", "08:10", "08:20", "08:30"]
    statuses =
      tasks.map_index(4, at => pump(controller, times[at], 2, 5, [clean(2, 1, 5)]).status())
    expect statuses.all(status => status is 201 | 409) and statuses[3] == 201
    expect statuses[..2].has(409)

    moved = 5 * statuses.count(status => status == 201)
    expect sketch() == "{70 + moved} jet, 10 jet*, {220 - moved} diesel"
    expect levels() == [0, moved, 0, 0]
  })
}

test "a retry counts once, whatever fails" {
  set_time_limit(5m)
  with_server(() => {
    controller = scenes.open_line_with_tanks().controller.with_header("idempotency-key", "k")
    _ = simulate(() => pump(controller, "08:10", 2, 5, [clean(2, 1, 5)]))
    expect pump(controller, "08:10", 2, 5, [clean(2, 1, 5)]).status() == 201
    expect sketch() == "75 jet, 10 jet*, 215 diesel" and levels() == [0, 5, 0, 0]
  })
}

test "the database refuses a reading that doesn't balance" {
  with_server(() => {
    _ = pump(scenes.open_line_with_tanks().controller, "08:10", 2, 30, [clean(2, 1, 30)])
    with db.Pool = db.new_pool(), db.Db = test_db.of_scene() {
      expect db.execute("update delivery set liters = 30") == 1
      expect db.execute("update delivery set liters = 29") fails error.Error { status: 500, .. }
    }
  })
}
