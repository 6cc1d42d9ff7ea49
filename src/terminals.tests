import keys { KeyChecks }
import tasks
import server/scenarios
import ./coast { coast_at_seven }
import ./scenes {
  TankSettings, adjust_tank, admin, post_adjustment, post_tank, put_margin, put_tank, test_keys,
  with_server,
}

with scenarios, Keys, KeyChecks = test_keys()

const jet_tank = TankSettings {
  name: "J1",
  product: "jet",
  mixtures: [["jet", "diesel"]],
  capacity: 100,
}

test "an operator reaches only their own terminal's tanks" {
  with_server(() => {
    people = scenes.open_line()
    (midway, harbor) = (scenes.add_operator("mo", 1), scenes.add_operator("hal", 2))
    expect post_tank(midway, 1, jet_tank).int_at("id") == 1
    expect midway.get("/terminals/1/tanks").json_at("0.mixtures") == `[["jet","diesel"]]`
    expect people.controller.get("/terminals/1/tanks").int_at("size") == 1
    expect people.controller.get("/terminals/3/tanks").status() == 404

    for stranger in [harbor, people.ann.client] {
      expect stranger.get("/terminals/1/tanks").status() == 403
      expect post_adjustment(stranger, 1, 1, 5).status() == 403
    }

    expect put_tank(harbor, 2, 1, jet_tank).status() == 404
    expect post_adjustment(harbor, 2, 1, 5).status() == 404
  })
}

test "an operator has a terminal, and nobody else does" {
  with_server(() => {
    _ = scenes.open_line()
    for rest in [
      `"role": "operator"}`,
      `"role": "operator", "terminal": 3}`,
      `"role": "shipper", "terminal": 1}`,
    ] {
      expect admin().post("/accounts", `{"name": "x", ` + rest).status() == 400
    }
  })
}

test "a level stays between empty and full, and only an empty tank changes product" {
  with_server(() => {
    controller = scenes.open_line().controller
    tar_tank = TankSettings { ..jet_tank, mixtures: [["jet", "tar"]] }
    expect post_tank(controller, 1, tar_tank).status() == 400
    scenes.add_tank(1, jet_tank)
    expect post_adjustment(controller, 1, 1, 100).int_at("level") == 100
    expect post_adjustment(controller, 1, 1, 1).text_at("code") == "no_room"
    expect post_adjustment(controller, 1, 1, -101).text_at("code") == "not_enough"

    diesel_tank = TankSettings { name: "D1", product: "diesel", capacity: 100 }
    expect put_tank(controller, 1, 1, TankSettings { ..jet_tank, capacity: 150 }).status() == 204
    expect put_tank(controller, 1, 1, diesel_tank).text_at("code") == "not_empty"
    expect post_adjustment(controller, 1, 1, -100).int_at("level") == 0
    expect put_tank(controller, 1, 1, diesel_tank).status() == 204
    expect controller.get("/terminals/1/tanks").text_at("0.product") == "diesel"
  })
}

test "a terminal may have 50 tanks, and a tank 20 mixtures" {
  with_server(() => {
    _ = coast_at_seven()
    for _ in 0..49 { scenes.add_tank(1, jet_tank) }
    reply = post_tank(admin(), 1, jet_tank)
    expect reply.status() == 409 and reply.text_at("code") == "over_quota"

    for (count, status) in [(20, 201), (21, 400)] {
      mixtures = List.filled(count, jet_tank.mixtures[0])
      expect post_tank(admin(), 2, TankSettings { mixtures }).status() == status
    }
  })
}

test "trucks that load at once can't take more than the tank holds" {
  with_server(() => {
    controller = scenes.open_line().controller
    scenes.add_tank(1, jet_tank)
    adjust_tank(1, 1, 100)
    expect tasks.map_index(3, _ => post_adjustment(controller, 1, 1, -40).status()).sorted()
      == [201, 201, 409]
    expect controller.get("/terminals/1/tanks").int_at("0.level") == 20
  })
}

const no_margin: Str = `{"before_liters":0,"after_liters":0}`

test "an operator sets and reads only their own terminal's margin" {
  with_server(() => {
    people = scenes.open_line()
    (midway, harbor) = (scenes.add_operator("mo", 1), scenes.add_operator("hal", 2))
    expect put_margin(harbor, 2, 5, 10).status() == 204
    for stranger in [midway, people.ann.client] {
      expect put_margin(stranger, 2, 1, 1).status() == 403
      expect stranger.get("/terminals/2/margin").status() == 403
    }

    for client in [harbor, people.controller] {
      expect client.get("/terminals/2/margin").body == `{"before_liters":5,"after_liters":10}`
    }

    expect midway.get("/terminals/1/margin").body == no_margin
    expect put_margin(people.controller, 3, 0, 0).status() == 404
  })
}

test "a margin needs both widths, each from 0 to the liters of the terminal's section" {
  with_server(() => {
    controller = scenes.open_line().controller
    for (before, after) in [(101, 0), (0, 101), (-1, 0), (0, -1), (Int.max_value(), 0)] {
      expect put_margin(controller, 1, before, after).status() == 400
    }

    for body in [`{"before_liters": 5}`, `{"after_liters": 5}`] {
      expect controller.put("/terminals/1/margin", body).status() == 400
    }

    expect controller.get("/terminals/1/margin").body == no_margin
    expect put_margin(controller, 1, 100, 100).status() == 204
    expect put_margin(controller, 2, 200, 200).status() == 204
  })
}

test "of margins that are set at once, one is kept whole" {
  with_server(() => {
    controller = scenes.open_line().controller
    expect tasks.map_index(3, at => put_margin(controller, 1, at + 1, at + 11).status())
      == [204, 204, 204]
    kept = controller.get("/terminals/1/margin")
    expect (kept.int_at("before_liters"), kept.int_at("after_liters")) is (1, 11)
      | (2, 12)
      | (3, 13)
  })
}
