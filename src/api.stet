// The values that several routes read and send.
import error
import json { Json }
import sql { Row }
import server/owned

pub type Name = Text where 1 <= it.char_count() <= 100
pub type Count = Int where 0 <= it <= 1_000_000
pub type Quantity = Int where 1 <= it <= 1_000_000

// The contents of an order or a shipment.
pub data Line is Json { part_id: Int, quantity: Quantity }
pub type Lines = List<Line> where not it.is_empty(), "can't be empty"

// The reply to a request that adds a row.
pub data Added is Json, Row { id: Int }

// A list's `after` and `limit`, from the query string.
pub type Paging = owned.Wanted<100>

pub fn name_taken() -> error.Error { error.conflict("That name is taken.", code: "name_taken") }
