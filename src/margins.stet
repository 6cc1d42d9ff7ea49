// A real zone never arrives to the liter, so a terminal cuts wide of it. The clean fuel that it
// cuts with a zone is its margin.
import json { Json }
import sql { Row }

// How many liters a terminal cuts on each side of a zone.
pub data Margin is Json, Row { before_liters: Size, after_liters: Size }
