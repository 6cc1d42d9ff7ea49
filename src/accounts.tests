import keys { KeyChecks }
import server/scenarios { anonymous }
import ./scenes { admin, test_keys, with_server }

with scenarios, Keys, KeyChecks = test_keys()

test "only an admin hands out tokens" {
  with_server(() => {
    expect anonymous().post("/accounts/1/token", "").status() == 401
    for role in ["shipper", "controller"] {
      account = scenes.add_account(role, role)
      expect account.client.post("/accounts/{account.id}/token", "").status() == 403
    }

    expect admin().post("/accounts/99/token", "").status() == 404
  })
}

test "a token stops working once it's replaced or revoked" {
  with_server(() => {
    (ann, bo) = (scenes.add_account("ann", "admin"), scenes.add_account("bo", "admin"))
    expect ann.client.delete("/accounts/{bo.id}/token").status() == 204
    expect bo.client.delete("/accounts/{ann.id}/token").status() == 401
    expect admin().post("/accounts/{ann.id}/token", "").status() == 201
    expect ann.client.delete("/accounts/{bo.id}/token").status() == 401
  })
}

// Each route that not everyone may call, with the lowest role that README.md allows.
const guarded_routes: List<(Role, Text, Text)> = [
  (:admin, "POST", "/accounts"),
  (:admin, "POST", "/accounts/99/token"),
  (:admin, "DELETE", "/accounts/99/token"),
  (:admin, "POST", "/products"),
  (:admin, "POST", "/lines"),
  (:controller, "GET", "/lines"),
  (:controller, "GET", "/lines/1/terminals"),
  (:controller, "POST", "/lines/1/batches"),
  (:controller, "POST", "/lines/1/readings"),
  (:controller, "GET", "/lines/1/readings"),
  (:controller, "DELETE", "/lines/1/readings/1"),
  (:controller, "GET", "/lines/1/fill"),
  (:controller, "PUT", "/lines/1/plan"),
  (:controller, "GET", "/lines/1/plan"),
  (:controller, "GET", "/lines/1/schedules"),
  (:operator, "GET", "/terminals/1/schedule"),
  (:operator, "POST", "/terminals/1/tanks"),
  (:operator, "GET", "/terminals/1/tanks"),
  (:operator, "PUT", "/terminals/1/tanks/1"),
  (:operator, "POST", "/terminals/1/tanks/1/adjustments"),
  (:operator, "PUT", "/terminals/1/margin"),
  (:operator, "GET", "/terminals/1/margin"),
]

test "each route refuses just the roles below its own, and another terminal's operator" {
  with_server(() => {
    people = scenes.open_line_with_tanks()
    callers = [
      (Role.shipper, people.ann.client),
      (Role.shipper, scenes.add_operator("hal", 2)),  // At Midway, he's no more than a shipper.
      (Role.operator, scenes.add_operator("mo", 1)),
      (Role.controller, people.controller),
      (Role.admin, scenes.add_account("al", "admin").client),
    ]
    for (rank, client) in callers {
      for (lowest, method, path) in guarded_routes {
        reply = match method[..] {
          "GET" => client.get(path)
          "POST" => client.post(path, `{}`)
          "PUT" => client.put(path, `{}`)
          else => client.delete(path)
        }

        expect (reply.status() == 403) == (Int(rank) < Int(lowest))
      }
    }
  })
}
