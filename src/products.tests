import keys { KeyChecks }
import server/scenarios
import ./scenes { admin, test_keys, with_server }

with scenarios, Keys, KeyChecks = test_keys()

test "a product is listed once, under a plain name" {
  with_server(() => {
    for name in ["jet", "diesel", "jet"] { expect scenes.post_product(name).status() == 204 }
    for name in ["", "Jet", "jet a"] { expect scenes.post_product(name).status() == 400 }
    expect admin().get("/products").body == `["diesel","jet"]`
  })
}

test "there's a limit to the products" {
  with_server(() => {
    for n in 0..32 { expect scenes.post_product("grade-{n}").status() == 204 }
    expect scenes.post_product("one-more").text_at("code") == "over_quota"
  })
}
