// What the routes of several modules have in common.
import json { Json }
import sql { Row }

pub type Name = Text where 1 <= it.char_count() <= 100

// The reply to a request that adds a row.
pub data Added is Json, Row { id: Int }
