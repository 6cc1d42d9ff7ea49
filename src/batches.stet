// A batch is one shipper's lot of one product, which goes down one line.
import error
import server/db { Tx }
import server/row
import ./access
import ./products

// The most that a line may hold at once. Real lines hold a few dozen.
pub const max_in_line = 250

// `opening_liters` is how much of it the line held when it opened.
pub fn add(edit tx: Tx, line: Int, shipper: Int, product: Text, opening_liters: Int = 0) -> Int {
  products.check_known(edit tx, [product])
  if not access.is_shipper(edit tx, shipper) {
    fail error.bad_request("Account {shipper} isn't a shipper.", code: "unknown_shipper")
  }

  row.required(tx.execute_one<Int>("""
    insert into {access.all_batches()} (line_id, shipper_id, product, opening_liters)
    values ({line}, {shipper}, {product}, {opening_liters}) returning id
    """))
}
