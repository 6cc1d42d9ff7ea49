import keys { KeyChecks }
import server/scenarios { anonymous }
import ./scenes { admin, test_keys, with_server }

with scenarios, Keys, KeyChecks = test_keys()

test "only an admin hands out tokens" {
  with_server(() => {
    expect anonymous().post("/accounts/1/token", "").status() == 401
    for role in ["shipper", "controller"] {
      account = scenes.add_account(role, role)
      expect account.client.post("/accounts/{account.id}/token", "").status() == 403
    }

    expect admin().post("/accounts/99/token", "").status() == 404
  })
}

test "a token stops working once it's replaced or revoked" {
  with_server(() => {
    (ann, bo) = (scenes.add_account("ann", "admin"), scenes.add_account("bo", "admin"))
    expect ann.client.delete("/accounts/{bo.id}/token").status() == 204
    expect bo.client.delete("/accounts/{ann.id}/token").status() == 401
    expect admin().post("/accounts/{ann.id}/token", "").status() == 201
    expect ann.client.delete("/accounts/{bo.id}/token").status() == 401
  })
}
