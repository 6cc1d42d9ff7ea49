import keys { KeyChecks }
import server/scenarios
import ./scenes { People, test_keys, with_server }

with scenarios, Keys, KeyChecks = test_keys()

test "a controller adds a batch, and of the shippers only its own sees it" {
  with_server(() => {
    People { controller, ann, bo } = scenes.open_line()
    body = json.object().put("shipper", ann.id).put("product", "regular").finish()
    expect ann.client.post("/lines/1/batches", body).status() == 403
    expect controller.post("/lines/2/batches", body).status() == 404
    expect controller.post("/lines/1/batches", body).int_at("id") == 3

    expect controller.get("/batches").int_at("items.size") == 3
    expect controller.get("/batches?line=2").int_at("items.size") == 0
    expect ann.client.get("/batches").int_at("items.size") == 2
    expect bo.client.get("/batches").json_at("items")
      == `[{"id":2,"line":1,"shipper":3,"product":"jet"}]`
    expect scenes.add_operator("mo", 1).get("/batches").int_at("items.size") == 0
  })
}
