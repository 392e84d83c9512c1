// A member reports parts that were damaged or lost, and an inspector decides. An approved report is
// owed its replacements, and raises the reserve for everyone else.
import error
import json { Json }
import sql { Row }
import server/db { Page, Tx }
import server/http { Created }
import server/row
import server/verbs { Verbs }
import ./access { Inspector, User }
import ./api { Added, Paging, Quantity }
import ./orders
import ./parcels
import ./turns

pub fn add_routes(edit router: access.Router) {
  router.read("GET /damage-reports", list_reports)
  router.change("POST /parcels/:id/damage-reports", report_damage)
  router.change("POST /damage-reports/:id/decision", decide)
}

type Status = open | approved | rejected
Status is Row

data Report is Json, Row {
  id: Int,
  order_id: Int,
  parcel_id: Int,
  part_id: Int,
  quantity: Int,
  description: Text,
  status: Status,
  decided_by: Int?,
}

data Filter is http.Query { status: Status? = none }

fn list_reports(user: User, filter: Filter, paging: Paging) -> Page<Report> {
  var rows = access.reports_seen_by(user)
  if filter.status is some(status) { rows = rows.where("status = {status}") }
  db.page<Report>(rows, "id", paging.page())
}

type Description = Text where 1 <= it.char_count() <= 1000
data NewReport is Json { part_id: Int, quantity: Quantity, description: Description }

fn report_damage(user: User, edit outer: Tx, id: Int, new: NewReport) -> Created<Added> {
  turns.change(edit outer, user, (tx, turn) => {
    parcel = parcels.find(edit tx, user, id)
    access.check_is_member(user, orders.find(edit tx, user, parcel.order_id).member_id)
    if parcel.status == :allocated { fail parcels.not_forwarded() }

    sent = tx.one<Int>("""
      select good + blemished from {access.parcel_lines_seen_by(user)}
      where parcel_id = {id} and part_id = {new.part_id}
      """)

    reported = row.required(tx.one<Int>("""
      select coalesce(sum(quantity), 0)::bigint from {turn.reports()}
      where parcel_id = {id} and part_id = {new.part_id} and status <> 'rejected'
      """))

    if reported + new.quantity > error.check_field("part_id", sent, "isn't in that parcel") {
      fail error.conflict("That's more than the parcel held.", code: "more_than_sent")
    }

    Created(row.required(tx.execute_one<Added>("""
      insert into {turn.reports()} (order_id, parcel_id, part_id, quantity, description)
      values ({parcel.order_id}, {id}, {new.part_id}, {new.quantity}, {new.description})
      returning id
      """)))
  })
}

data Decision is Json { is_approved: Bool }

fn decide(inspector: Inspector, edit outer: Tx, id: Int, decision: Decision) {
  turns.change(edit outer, inspector.caller, (tx, turn) => {
    report = error.found(tx.find<Report>(turn.reports(), id))
    access.check_may_decide(edit tx, inspector, report.order_id)
    if report.status != :open {
      fail error.conflict("That report is decided.", code: "already_decided")
    }

    status: Status = if decision.is_approved { :approved } else { :rejected }
    tx.must_change("""
      update {turn.reports()} set status = {status}, decided_by = {access.id_of(inspector.caller)}
      where id = {id}
      """)
  })
}
