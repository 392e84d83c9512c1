// The values that several routes read and send.
import error
import json { Json }
import sql { Row }
import server/owned

pub type Name = Text where 1 <= it.char_count() <= 100
pub type Count = Int where 0 <= it <= 1_000_000

// The reply to a request that adds a row.
pub data Added is Json, Row { id: Int }

// A list's `after` and `limit`, from the query string.
pub type Paging = owned.Wanted<100>

pub fn name_taken() -> error.Error { error.conflict("That name is taken.", code: "name_taken") }
