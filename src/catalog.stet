// The parts that the factory makes.
import json { Json }
import sql { Row }
import server/db { Page }
import server/http
import server/verbs { Verbs }
import ./access { User }
import ./api { Paging }

pub fn add_routes(edit router: http.Router<Text>) { router.read("GET /parts", list_parts) }

// `ordered` is how many the factory agreed to make.
data Part is Json, Row { id: Int, name: Text, ordered: Int }

fn list_parts(_: User, paging: Paging) -> Page<Part> {
  db.page<Part>(access.parts(), "id", paging.page())
}
