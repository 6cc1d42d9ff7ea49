import keys { KeyChecks }
import server/scenarios
import ./scenes {
  BatchSetup, LineSetup, People, admin, batch_of, post_line, test_keys, today, with_server,
}

with scenarios, Keys, KeyChecks = test_keys()

test "a new line shows where its batches are" {
  with_server(() => {
    controller = scenes.open_line().controller
    expect controller.get("/lines").text_at("items.0.name") == "Coast"
    expect controller.get("/lines/1/terminals").text_at("1.name") == "Harbor"
    expect scenes.sketch() == "70 jet, 10 jet*, 220 diesel"

    fill = controller.get("/lines/1/fill")
    expect fill.int_at("liters") == 300 and fill.text_at("as_of") == "2027-03-01T08:00:00.000Z"
    expect fill.json_at("spans.1.mixed_with") == `["diesel"]`
    expect fill.json_at("spans.1.head") == `{"liters":80,"meters":800}`

    for path in ["/lines/2/fill", "/lines/2/terminals", "/lines/1/fill?at=2027-03-01T07:59:59Z"] {
      expect controller.get(path).status() == 404
    }
  })
}

test "a line that can't be right isn't opened" {
  with_server(() => {
    People { controller, ann, bo } = scenes.open_line()
    line = scenes.usual_line("Inland", ann, bo)
    diesel = batch_of(ann, "diesel", 220)
    jet = batch_of(bo, "jet", 80)
    for (changed, code) in [
      (LineSetup { ..line, batches: [batch_of(ann, "diesel", 219), jet] }, "not_full"),
      (LineSetup { ..line, batches: [batch_of(ann, "diesel", 221), jet] }, "not_full"),
      (LineSetup { ..line, batches: [diesel, batch_of(bo, "kerosene", 80)] }, "unknown_product"),
      (
        LineSetup { ..line, batches: [diesel, BatchSetup { ..jet, shipper: 1 }] },
        "unknown_shipper",
      ),
      (LineSetup { ..line, at: today("10:00") }, "in_the_future"),
      (LineSetup { ..line, name: "Coast" }, "name_taken"),
    ] {
      expect post_line(admin(), changed).text_at("code") == code
    }

    var long_zone = copy line
    long_zone.terminals[0].mix_liters = 101
    expect post_line(admin(), long_zone).status() == 400
    expect post_line(controller, line).status() == 403
    expect admin().get("/lines").int_at("items.size") == 1
  })
}
