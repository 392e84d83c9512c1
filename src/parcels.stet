// A parcel is the parts that one allocation gave to one order. A volunteer of the order's region
// forwards it.
import error
import format
import json { Json }
import sql { Row }
import server/db { Page, Tx }
import server/http
import server/verbs { Verbs }
import ./access { User }
import ./api { Name, Paging }
import ./orders
import ./turns
import ./unsent

pub fn add_routes(edit router: access.Router) {
  router.query("GET /parcels", list_parcels)
  router.query("GET /parcels/:id", show_parcel)
  router.change("POST /parcels/:id/forwarding", record_forwarding)
  router.change("PUT /parcels/:id/forwarding", fix_tracking)
  router.change("DELETE /parcels/:id/forwarding", undo_forwarding)
  router.change("POST /parcels/:id/arrival", record_arrival)
}

pub type Status = allocated | forwarded | arrived
pub Status is Row

pub data Parcel is Json, Row {
  id: Int,
  order_id: Int,
  is_replacement: Bool,
  status: Status,
  allocated_at: Moment,
  forwarded_at: Moment?,
  forwarded_by: Int?,
  tracking: Text?,
}

data Line is Row { parcel_id: Int, part_id: Int, good: Int, blemished: Int }
data LineView is Json { part_id: Int, good: Int, blemished: Int }
data ParcelView is Json { parcel: format.Flat<Parcel>, lines: List<LineView> }

fn views_of(edit tx: Tx, user: User, parcels: [Parcel]) -> List<ParcelView> {
  ids = parcels.map(parcel => parcel.id)
  lines = tx.all<Line>(
    "select * from {access.parcel_lines_seen_by(user)} where parcel_id = any({ids}) order by part_id"
  )

  parcels.map(parcel => {
    own = lines
      .filter(line => line.parcel_id == parcel.id)
      .map(line => LineView { part_id: line.part_id, good: line.good, blemished: line.blemished })
    ParcelView { parcel: format.Flat(parcel), lines: own }
  })
}

data Filter is http.Query { order_id: Int? = none, status: Status? = none }

fn list_parcels(user: User, edit tx: Tx, filter: Filter, paging: Paging) -> Page<ParcelView> {
  var rows = access.parcels_seen_by(user)
  if filter.order_id is some(order_id) { rows = rows.where("order_id = {order_id}") }
  if filter.status is some(status) { rows = rows.where("status = {status}") }

  page = tx.page<Parcel>(rows, "id", paging.page())
  Page { items: views_of(edit tx, user, page.items), next: page.next }
}

// Fails with 404 unless the user may see it.
pub fn find(edit tx: Tx, user: User, id: Int) -> Parcel {
  error.found(tx.find<Parcel>(access.parcels_seen_by(user), id))
}

fn show_parcel(user: User, edit tx: Tx, id: Int) -> ParcelView {
  views_of(edit tx, user, [find(edit tx, user, id)])[0]
}

data Forwarding is Json { tracking: Name }

fn record_forwarding(user: User, edit outer: Tx, id: Int, forwarding: Forwarding) {
  turns.change(edit outer, user, (tx, turn) => {
    parcel = find(edit tx, user, id)
    access.check_handles(edit tx, user, parcel.order_id)
    if parcel.status != :allocated {
      fail error.conflict("That parcel has gone.", code: "already_forwarded")
    }

    tx.must_change("""
      update {turn.parcels()}
      set status = 'forwarded', forwarded_at = now(), forwarded_by = {access.id_of(user)},
        tracking = {forwarding.tracking}
      where id = {id}
      """)
  })
}

fn fix_tracking(user: User, edit outer: Tx, id: Int, forwarding: Forwarding) {
  turns.change(edit outer, user, (tx, turn) => {
    parcel = find(edit tx, user, id)
    access.check_handles(edit tx, user, parcel.order_id)
    if parcel.status == :allocated { fail not_forwarded() }
    tx.must_change("update {turn.parcels()} set tracking = {forwarding.tracking} where id = {id}")
  })
}

fn undo_forwarding(user: User, edit outer: Tx, id: Int) {
  turns.change(edit outer, user, (tx, turn) => {
    parcel = find(edit tx, user, id)
    access.check_handles(edit tx, user, parcel.order_id)
    match parcel.status {
      :allocated => fail not_forwarded()
      :arrived => fail already_arrived()
      :forwarded => {}
    }

    if tx.one<Int>("select id from {turn.reports()} where parcel_id = {id} limit 1") is not none {
      fail error.conflict("That parcel has a damage report.", code: "has_report")
    }

    unsent.undo_forwarding(edit tx, turn, orders.find(edit tx, user, parcel.order_id), id)
  })
}

// Its parts then need no reserve. Anyone who sees the parcel may say so, since some members never
// will.
fn record_arrival(user: User, edit outer: Tx, id: Int) {
  turns.change(edit outer, user, (tx, turn) => {
    match find(edit tx, user, id).status {
      :allocated => fail not_forwarded()
      :forwarded => tx.must_change("update {turn.parcels()} set status = 'arrived' where id = {id}")
      :arrived => fail already_arrived()
    }
  })
}

pub fn not_forwarded() -> error.Error {
  error.conflict("That parcel hasn't been forwarded.", code: "not_forwarded")
}

fn already_arrived() -> error.Error {
  error.conflict("That parcel has arrived.", code: "already_arrived")
}
