// The parts that the factory makes, and the regions that they're forwarded to.
import error
import json { Json }
import sql { Row }
import server/db { Page, Tx }
import server/http { Created }
import server/row
import server/verbs { Verbs }
import ./access { Organizer, User }
import ./api { Added, Count, Line, Name, Paging }
import ./turns

pub fn add_routes(edit router: access.Router) {
  router.read("GET /parts", list_parts)
  router.change("POST /parts", add_part)
  router.change("PUT /parts/:id", change_part)
  router.read("GET /regions", list_regions)
  router.change("POST /regions", add_region)
}

// Each allocation looks at every part.
const max_parts = 200

// `ordered` is how many the factory agreed to make. Nobody counts on the rest of a delayed part.
data Part is Json, Row { id: Int, name: Text, ordered: Int, is_delayed: Bool }

data NewPart { name: Name, ordered: Count, is_delayed: Bool? }
NewPart is Json { null_is_none = false }

fn list_parts(_: User, paging: Paging) -> Page<Part> {
  db.page<Part>(access.parts(), "id", paging.page())
}

fn add_part(organizer: Organizer, edit outer: Tx, new: NewPart) -> Created<Added> {
  turns.change(edit outer, http.caller_of_staff(organizer), (tx, turn) => {
    if row.required(tx.one<Int>("select count(*) from {access.parts()}")) >= max_parts {
      fail error.conflict("There are too many parts.", code: "too_many_parts")
    }

    added = tx.execute_one<Added>("""
      insert into {turn.parts()} (name, ordered, is_delayed)
      values ({new.name}, {new.ordered}, {new.is_delayed else false})
      on conflict (name) do nothing returning id
      """)

    Created(added else fail api.name_taken())
  })
}

fn change_part(organizer: Organizer, edit outer: Tx, id: Int, new: NewPart) {
  turns.change(edit outer, http.caller_of_staff(organizer), (tx, turn) => {
    namesake = tx.one<Int>("select id from {access.parts()} where name = {new.name} and id <> {id}")
    if namesake is not none { fail api.name_taken() }
    tx.must_change("""
      update {turn.parts()}
      set name = {new.name}, ordered = {new.ordered},
        is_delayed = coalesce({new.is_delayed}, is_delayed)
      where id = {id}
      """)
  })
}

data Region is Json, Row { id: Int, name: Text }
data NewRegion is Json { name: Name }

fn list_regions(_: User, paging: Paging) -> Page<Region> {
  db.page<Region>(access.regions(), "id", paging.page())
}

fn add_region(organizer: Organizer, edit outer: Tx, new: NewRegion) -> Created<Added> {
  turns.change(edit outer, http.caller_of_staff(organizer), (tx, turn) => {
    added = tx.execute_one<Added>("""
      insert into {turn.regions(organizer)} (name) values ({new.name})
      on conflict (name) do nothing returning id
      """)

    Created(added else fail api.name_taken())
  })
}

// Fails with 400 unless the request's `region_id` is a region's.
pub fn check_region(edit tx: Tx, id: Int) {
  _ = error.check_field("region_id", tx.find<Region>(access.regions(), id), "isn't a region")
}

// Fails with 400 unless each line has a different part of the catalog.
pub fn check_lines(edit tx: Tx, lines: [Line]) {
  ids = lines.map(line => line.part_id)
  known = row.required(tx.one<Int>("select count(*) from {access.parts()} where id = any({ids})"))
  if known != lines.size {
    fail error.with_field(error.bad_request("Each line needs a different, known part_id."), "lines")
  }
}
