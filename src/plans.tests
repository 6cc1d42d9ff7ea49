import keys { KeyChecks }
import server/scenarios
import ./scenes { People, clean, margin, mixed, plan_body, test_keys, with_server }

with scenarios, Keys, KeyChecks = test_keys()

test "a controller replaces the plan, and reads it back" {
  with_server(() => {
    People { controller, bo, .. } = scenes.open_line_with_tanks()
    expect controller.get("/lines/1/plan").status() == 404
    expect controller.put("/lines/1/plan", plan_body("09:00", [(2, 100)])).status() == 204

    body = plan_body("09:00", [(2, 400)], [clean(1, 2, 25), mixed(4, 2, 20)])
    expect bo.client.put("/lines/1/plan", body).status() == 403
    expect controller.put("/lines/2/plan", body).status() == 404
    expect controller.put("/lines/1/plan", body).status() == 204

    saved = controller.get("/lines/1/plan")
    expect saved.int_at("runs.0.liters") == 400 and saved.int_at("deliveries.size") == 2
    expect controller.put("/lines/1/plan", saved.body).status() == 204
  })
}

test "a plan that can't be followed is refused" {
  with_server(() => {
    controller = scenes.open_line_with_tanks().controller
    for (body, code) in [
      (plan_body("09:00", [(9, 100)]), "unknown_batch"),
      (plan_body("09:00", [(2, 100), (2, 50)]), "repeated_batch"),
      (plan_body("09:00", [(2, 10_000_000_000)]), "too_slow"),
      (plan_body("09:00", []).replace("2027", "9999"), "too_far_ahead"),
      (plan_body("09:00", [], [clean(2, 9, 5)]), "unknown_batch"),
      (plan_body("09:00", [], [clean(9, 1, 5)]), "unknown_tank"),
      (plan_body("09:00", [], [clean(3, 1, 5)]), "not_allowed"),
      (plan_body("09:00", [], [mixed(3, 2, 5)]), "not_allowed"),
      (plan_body("09:00", [], [margin(3, 2, 5)]), "not_allowed"),
    ] {
      expect controller.put("/lines/1/plan", body).text_at("code") == code
    }

    expect controller.get("/lines/1/plan").status() == 404
  })
}

test "a planned delivery may be margin, unless it's mixed" {
  with_server(() => {
    controller = scenes.open_line_with_tanks().controller
    both = scenes.Delivery { ..margin(4, 2, 5), mixed: true }
    expect controller.put("/lines/1/plan", plan_body("09:00", [], [both])).status() == 400

    body = plan_body("09:00", [], [margin(4, 2, 5), clean(3, 2, 5)])
    expect controller.put("/lines/1/plan", body).status() == 204
    saved = controller.get("/lines/1/plan")
    expect saved.json_at("deliveries.0.margin") == "true"
    expect saved.json_at("deliveries.1.margin") == "false"
  })
}
