// The fuels that the lines carry. Batches and tanks may name only these, which catches a
// misspelling.
import error
import json { Json }
import server/db { Tx }
import server/http { SignedIn }
import server/verbs { Verbs }
import ./access { Admin }

pub const max_products = 32

const name_letters = ascii_set("abcdefghijklmnopqrstuvwxyz0123456789-")

pub type Product = Text
  where 1 <= it.size <= 40 and it.bytes.all(letter => name_letters.has(letter)),
    "must be 1 to 40 lower-case letters, digits or hyphens"

pub fn add_routes(edit router: http.Router<Text>) {
  router.change("POST /products", add_product)
  router.query("GET /products", list_products)
}

data NewProduct is Json { name: Product }

fn add_product(_: Admin, edit tx: Tx, new: NewProduct) {
  known = names(edit tx)
  if known.has(new.name) { return }
  if known.size >= max_products {
    fail error.conflict("There can be at most {max_products} products.", code: "over_quota")
  }

  tx.execute("insert into product (name) values ({new.name})")
}

fn list_products(_: SignedIn<Text>, edit tx: Tx) -> List<Text> { names(edit tx) }

fn names(edit tx: Tx) -> List<Text> { tx.all<Text>("select name from product order by name") }

pub fn check_known(edit tx: Tx, wanted: [Text]) {
  known = names(edit tx)
  if not wanted.all(name => known.has(name)) {
    fail error.bad_request(
      "A product isn't one of those that GET /products lists.",
      code: "unknown_product",
    )
  }
}
