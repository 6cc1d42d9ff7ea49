import keys { KeyChecks }
import server/scenarios
import ./scenes { admin, test_keys, with_server }

with scenarios, Keys, KeyChecks = test_keys()

test "a new line shows where its batches are" {
  with_server(() => {
    controller = scenes.open_line().controller
    expect controller.get("/lines").text_at("items.0.name") == "Coast"
    expect controller.get("/lines/1/terminals").text_at("1.name") == "Harbor"
    expect scenes.sketch() == "70 jet, 10 jet*, 220 diesel"

    fill = controller.get("/lines/1/fill")
    expect fill.int_at("liters") == 300 and fill.text_at("as_of") == "2027-03-01T08:00:00.000Z"
    expect fill.json_at("spans.1.mixed_with") == `["diesel"]`
    expect fill.json_at("spans.1.head") == `{"liters":80,"meters":800}`

    for path in ["/lines/2/fill", "/lines/2/terminals", "/lines/1/fill?at=2027-03-01T07:59:59Z"] {
      expect controller.get(path).status() == 404
    }
  })
}

test "a line that can't be right isn't opened" {
  with_server(() => {
    people = scenes.open_line()
    body = scenes.line_body("Inland", people.ann.id, people.bo.id)
    for (from, to, code) in [
      ("220", "219", "not_full"),
      ("220", "221", "not_full"),
      ("jet", "kerosene", "unknown_product"),
      (`"shipper": 3`, `"shipper": 1`, "unknown_shipper"),
      ("T08", "T10", "in_the_future"),
      ("Inland", "Coast", "name_taken"),
    ] {
      expect admin().post("/lines", body.replace(from, to)).text_at("code") == code
    }

    expect admin().post("/lines", body.replace(`"mix_liters": 10`, `"mix_liters": 101`)).status()
      == 400
    expect people.controller.post("/lines", body).status() == 403
    expect admin().get("/lines").int_at("items.size") == 1
  })
}
