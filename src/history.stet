// The linefill is saved when a line opens and after each reading, so no request has to replay them.
import error
import json { AsText }
import sql { Row }
import server/db { Tx }
import ./linefill { Linefill }

pub data Snapshot { at: Moment, fill: Linefill }

data Saved is Row { at: Moment, fill: AsText<Linefill> }

// Returns the last one that's no later than `until`. Fails with 404 if there's no such line, or it
// hadn't opened by then.
pub fn latest(edit tx: Tx, line: Int, until: Moment? = none) -> Snapshot {
  Saved { at, fill } = error.found(tx.one<Saved>("""
    select at, fill from snapshot
    where line_id = {line} and at <= coalesce({until}::timestamptz, 'infinity')
    order by at desc limit 1
    """))
  Snapshot { at, fill: fill.value }
}

pub fn save(edit tx: Tx, line: Int, at: Moment, fill: Linefill) {
  tx.execute("insert into snapshot (line_id, at, fill) values ({line}, {at}, {AsText(fill)})")
}

pub fn remove(edit tx: Tx, line: Int, at: Moment) {
  tx.must_change("delete from snapshot where line_id = {line} and at = {at}")
}
