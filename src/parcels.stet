// A parcel is the parts that one allocation gave to one order.
import error
import format
import json { Json }
import sql { Row }
import server/db { Page, Tx }
import server/http
import server/verbs { Verbs }
import ./access { User }
import ./api { Paging }

pub fn add_routes(edit router: http.Router<Text>) {
  router.query("GET /parcels", list_parcels)
  router.query("GET /parcels/:id", show_parcel)
}

data Parcel is Json, Row { id: Int, order_id: Int, allocated_at: Moment }
data Line is Row { parcel_id: Int, part_id: Int, good: Int, blemished: Int }
data LineView is Json { part_id: Int, good: Int, blemished: Int }
data ParcelView is Json { parcel: format.Flat<Parcel>, lines: List<LineView> }

fn views_of(edit tx: Tx, user: User, parcels: [Parcel]) -> List<ParcelView> {
  ids = parcels.map(parcel => parcel.id)
  lines = tx.all<Line>(
    "select * from {access.parcel_lines_seen_by(user)} where parcel_id = any({ids}) order by part_id"
  )

  parcels.map(parcel => {
    own = lines
      .filter(line => line.parcel_id == parcel.id)
      .map(line => LineView { part_id: line.part_id, good: line.good, blemished: line.blemished })
    ParcelView { parcel: format.Flat(parcel), lines: own }
  })
}

data Filter is http.Query { order_id: Int? = none }

fn list_parcels(user: User, edit tx: Tx, filter: Filter, paging: Paging) -> Page<ParcelView> {
  var rows = access.parcels_seen_by(user)
  if filter.order_id is some(order_id) { rows = rows.where("order_id = {order_id}") }

  page = tx.page<Parcel>(rows, "id", paging.page())
  Page { items: views_of(edit tx, user, page.items), next: page.next }
}

fn show_parcel(user: User, edit tx: Tx, id: Int) -> ParcelView {
  views_of(edit tx, user, [error.found(tx.find<Parcel>(access.parcels_seen_by(user), id))])[0]
}
