import keys { KeyChecks }
import tasks
import server/scenarios { Reply, TestClient }
import ./scenes { admin, put_margin, test_keys, with_server }

with scenarios, Keys, KeyChecks = test_keys()

const jet_tank: Str =
  `{"name": "J1", "product": "jet", "mixtures": [["jet", "diesel"]], "capacity": 100}`

fn adjust_by(client: TestClient, liters: Int) -> Reply {
  client.post("/terminals/1/tanks/1/adjustments", json.object().put("liters", liters).finish())
}

test "an operator reaches only their own terminal's tanks" {
  with_server(() => {
    people = scenes.open_line()
    (midway, harbor) = (scenes.add_operator("mo", 1), scenes.add_operator("hal", 2))
    expect midway.post("/terminals/1/tanks", jet_tank).int_at("id") == 1
    expect midway.get("/terminals/1/tanks").json_at("0.mixtures") == `[["jet","diesel"]]`
    expect people.controller.get("/terminals/1/tanks").int_at("size") == 1
    expect people.controller.get("/terminals/3/tanks").status() == 404

    for stranger in [harbor, people.ann.client] {
      expect stranger.get("/terminals/1/tanks").status() == 403
      expect adjust_by(stranger, 5).status() == 403
    }

    expect harbor.put("/terminals/2/tanks/1", jet_tank).status() == 404
    expect harbor.post("/terminals/2/tanks/1/adjustments", `{"liters": 5}`).status() == 404
  })
}

test "an operator has a terminal, and nobody else does" {
  with_server(() => {
    _ = scenes.open_line()
    for rest in [
      `"role": "operator"}`,
      `"role": "operator", "terminal": 3}`,
      `"role": "shipper", "terminal": 1}`,
    ] {
      expect admin().post("/accounts", `{"name": "x", ` + rest).status() == 400
    }
  })
}

test "a level stays between empty and full, and only an empty tank changes product" {
  with_server(() => {
    controller = scenes.open_line().controller
    expect controller.post("/terminals/1/tanks", jet_tank.replace("diesel", "tar")).status() == 400
    _ = controller.post("/terminals/1/tanks", jet_tank)
    expect adjust_by(controller, 100).int_at("level") == 100
    expect adjust_by(controller, 1).text_at("code") == "no_room"
    expect adjust_by(controller, -101).text_at("code") == "not_enough"

    diesel_tank = `{"name": "D1", "product": "diesel", "capacity": 100}`
    expect controller.put("/terminals/1/tanks/1", jet_tank.replace("100", "150")).status() == 204
    expect controller.put("/terminals/1/tanks/1", diesel_tank).text_at("code") == "not_empty"
    expect adjust_by(controller, -100).int_at("level") == 0
    expect controller.put("/terminals/1/tanks/1", diesel_tank).status() == 204
    expect controller.get("/terminals/1/tanks").text_at("0.product") == "diesel"
  })
}

test "trucks that load at once can't take more than the tank holds" {
  with_server(() => {
    controller = scenes.open_line().controller
    _ = controller.post("/terminals/1/tanks", jet_tank)
    _ = adjust_by(controller, 100)
    expect tasks.map_index(3, _ => adjust_by(controller, -40).status()).sorted() == [201, 201, 409]
    expect controller.get("/terminals/1/tanks").int_at("0.level") == 20
  })
}

const no_margin: Str = `{"before_liters":0,"after_liters":0}`

test "an operator sets and reads only their own terminal's margin" {
  with_server(() => {
    people = scenes.open_line()
    (midway, harbor) = (scenes.add_operator("mo", 1), scenes.add_operator("hal", 2))
    expect put_margin(harbor, 2, 5, 10).status() == 204
    for stranger in [midway, people.ann.client] {
      expect put_margin(stranger, 2, 1, 1).status() == 403
      expect stranger.get("/terminals/2/margin").status() == 403
    }

    for client in [harbor, people.controller] {
      expect client.get("/terminals/2/margin").body == `{"before_liters":5,"after_liters":10}`
    }

    expect midway.get("/terminals/1/margin").body == no_margin
    expect put_margin(people.controller, 3, 0, 0).status() == 404
  })
}

test "a margin needs both widths, each from 0 to the liters of the terminal's section" {
  with_server(() => {
    controller = scenes.open_line().controller
    for (before, after) in [(101, 0), (0, 101), (-1, 0), (0, -1), (Int.max_value(), 0)] {
      expect put_margin(controller, 1, before, after).status() == 400
    }

    for body in [`{"before_liters": 5}`, `{"after_liters": 5}`] {
      expect controller.put("/terminals/1/margin", body).status() == 400
    }

    expect controller.get("/terminals/1/margin").body == no_margin
    expect put_margin(controller, 1, 100, 100).status() == 204
    expect put_margin(controller, 2, 200, 200).status() == 204
  })
}

test "of margins that are set at once, one is kept whole" {
  with_server(() => {
    controller = scenes.open_line().controller
    expect tasks.map_index(3, at => put_margin(controller, 1, at + 1, at + 11).status())
      == [204, 204, 204]
    kept = controller.get("/terminals/1/margin")
    expect (kept.int_at("before_liters"), kept.int_at("after_liters")) is (1, 11)
      | (2, 12)
      | (3, 13)
  })
}
