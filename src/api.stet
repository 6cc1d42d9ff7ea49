// What the routes of several modules have in common.
import error
import json { Json }
import sql { Row }
import server/db
import server/owned

pub type Name = Text where 1 <= it.char_count() <= 100

// The reply to a request that adds a row.
pub data Added is Json, Row { id: Int }

// Ten million cubic meters is several times what the largest pipelines hold.
pub const max_liters = 10_000_000_000

pub type Volume = Int where 1 <= it <= max_liters

// Reads a list's `after` and `limit` from the query string.
pub type Paging = owned.Wanted<100>

// A meter's clock may be a little ahead of the server's.
const clock_slack = 1m

// A time in the future would hold up every reading until then.
pub fn check_has_happened(at: Moment) {
  if at > Clock.now() + clock_slack {
    fail error.bad_request("That time is in the future.", code: "in_the_future")
  }
}

pub fn check_line_exists(edit tx: db.Tx, line: Int) {
  _ = error.found(tx.one<Int>("select id from line where id = {line}"))
}
