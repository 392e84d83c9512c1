// Members place orders, and the organizer records their payments.
import error
import format
import json { Json }
import sql { Row }
import server/db { Page, Tx }
import server/http { Created }
import server/row
import server/verbs { Verbs }
import ./access { Organizer, User }
import ./api { Added, Lines, Paging }
import ./catalog
import ./prospects { Prospect }
import ./stock { Need }
import ./turns

pub fn add_routes(edit router: access.Router) {
  router.query("GET /orders", list_orders)
  router.query("GET /orders/:id", show_order)
  router.change("POST /orders", place_order)
  router.change("POST /orders/:id/payment", record_payment)
}

const max_orders_each = 20

pub type Address = Text where 1 <= it.char_count() <= 500

// `paid_position` is the order's place in the payment sequence, from 1.
pub data Order is Json, Row {
  id: Int,
  member_id: Int,
  region_id: Int,
  address: Text,
  accepts_blemishes: Bool,
  accepts_splits: Bool,
  paid_position: Int?,
  canceled_at: Moment?,
}

// Fails with 404 unless the user may see it.
pub fn find(edit tx: Tx, user: User, id: Int) -> Order {
  error.found(tx.find<Order>(access.orders_seen_by(user), id))
}

pub fn Order.check_not_canceled(self) {
  if @canceled_at is not none {
    fail error.conflict("That order is canceled.", code: "canceled")
  }
}

data OrderLine is Row { order_id: Int, part_id: Int, quantity: Int }

// `waiting` is how many are paid for and not yet allocated. It includes `set_aside` and
// `uncovered`.
data LineView is Json {
  part_id: Int,
  quantity: Int,
  waiting: Int,
  set_aside: Int,
  uncovered: Int,
  replacements_waiting: Int,
}

type Status = unpaid | waiting | allocated | canceled

data OrderView is Json {
  order: format.Flat<Order>,
  status: Status,
  is_due: Bool?,
  lines: List<LineView>,
}

fn Order.status(self, is_waiting: Bool) -> Status {
  if @canceled_at is not none { return :canceled }
  if @paid_position is none { return :unpaid }
  if is_waiting { :waiting } else { :allocated }
}

fn total(needs: [Need], part_id: Int, is_replacement: Bool) -> Int {
  needs
    .filter(need => need.part_id == part_id and need.is_replacement == is_replacement)
    .sum(need => need.quantity)
}

fn Order.view(self, lines: [OrderLine], needs: [Need], prospect: read Prospect?) -> OrderView {
  OrderView {
    order: format.Flat(self),
    status: @status(is_waiting: not needs.is_empty()),
    is_due: prospect?.is_due,
    lines: lines.map(line => LineView {
      part_id: line.part_id,
      quantity: line.quantity,
      waiting: total(needs, line.part_id, is_replacement: false),
      set_aside: if prospect is some(known) { known.set_aside[line.part_id] } else { 0 },
      uncovered: if prospect is some(known) { known.uncovered[line.part_id] } else { 0 },
      replacements_waiting: total(needs, line.part_id, is_replacement: true),
    }),
  }
}

fn views_of(edit tx: Tx, user: User, orders: [Order]) -> List<OrderView> {
  ids = orders.map(order => order.id)
  needs = tx.all<Need>("select * from {stock.needs()} need where order_id = any({ids})")
  lines = tx.all<OrderLine>(
    "select * from {access.order_lines_seen_by(user)} where order_id = any({ids}) order by part_id"
  )

  waiting_ids = needs.filter(need => not need.is_replacement).map(need => need.order_id)
  by_order = prospects.of_orders(edit tx, Set.of(waiting_ids))

  orders.map(order => {
    order.view(
      lines.filter(line => line.order_id == order.id),
      needs.filter(need => need.order_id == order.id),
      by_order.get(order.id),
    )
  })
}

fn list_orders(user: User, edit tx: Tx, paging: Paging) -> Page<OrderView> {
  page = tx.page<Order>(access.orders_seen_by(user), "id", paging.page())
  Page { items: views_of(edit tx, user, page.items), next: page.next }
}

fn show_order(user: User, edit tx: Tx, id: Int) -> OrderView {
  views_of(edit tx, user, [find(edit tx, user, id)])[0]
}

data NewOrder is Json {
  region_id: Int,
  address: Address,
  accepts_blemishes: Bool,
  accepts_splits: Bool,
  lines: Lines,
}

fn place_order(user: User, edit outer: Tx, new: NewOrder) -> Created<Added> {
  turns.change(edit outer, user, (tx, turn) => {
    catalog.check_region(edit tx, new.region_id)
    catalog.check_lines(edit tx, new.lines)

    own = turn.own_orders(user)
    if row.required(tx.one<Int>("select count(*) from {own}")) >= max_orders_each {
      fail error.conflict("You have too many orders.", code: "too_many_orders")
    }

    added = row.required(tx.execute_one<Added>("""
      insert into {own} (member_id, region_id, address, accepts_blemishes, accepts_splits)
      values ({access.id_of(user)}, {new.region_id}, {new.address}, {new.accepts_blemishes}, {new.accepts_splits})
      returning id
      """))

    lines = new.lines.map(line => OrderLine {
      order_id: added.id,
      part_id: line.part_id,
      quantity: line.quantity,
    })

    _ = tx.insert_all(turn.order_lines(), lines)
    Created(added)
  })
}

// Puts the order at the back of the queue.
fn record_payment(organizer: Organizer, edit outer: Tx, id: Int) {
  turns.change(edit outer, http.caller_of_staff(organizer), (tx, turn) => {
    order = error.found(tx.find<Order>(turn.orders(), id))
    order.check_not_canceled()
    if order.paid_position is not none {
      fail error.conflict("That order is paid.", code: "already_paid")
    }

    last = row.required(tx.one<Int>("select coalesce(max(paid_position), 0) from {turn.orders()}"))
    tx.must_change("update {turn.orders()} set paid_position = {last + 1} where id = {id}")
  })
}
