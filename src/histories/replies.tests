// Checks that the server shows exactly what the books have.
import json { Json }
import server/scenarios { TestClient }
import ../harness { organizer }
import ./books { Books, Member, Order, Parcel, all_in, lines_for, parts }

data Listed is Json { items: List<Parcel> }

data ShownLine is Json {
  part_id: Int,
  waiting: Int,
  set_aside: Int,
  uncovered: Int,
  replacements_waiting: Int,
}

data ShownOrder is Json { id: Int, paid_position: Int?, is_due: Bool?, lines: List<ShownLine> }
data ShownOrders is Json { items: List<ShownOrder> }

// The server has to have packed exactly what the books did, and to have left every other parcel
// alone. The books then learn the new parcels' ids.
pub fn check_all(edit expected: Books) {
  listed = json.decode<Listed>(organizer().get("/parcels").body).items
  expect expected.parcels == listed.map(parcel => {
    if parcel.id > expected.last_parcel { Parcel { ..parcel, id: 0 } } else { parcel }
  })

  expected.last_parcel = max(expected.last_parcel, listed.last()?.id else 0)
  expected.parcels = listed

  expected.check_overview()
  expected.check_orders(organizer(), expected.orders)
}

// Checks what `GET /orders` and `GET /parcels` show a member, which is all of theirs and no more.
pub fn check_lists(expected: Books, member: Member, client: TestClient) {
  own = expected.orders.filter(order => order.wish.member == member)
  expect json.decode<Listed>(client.get("/parcels").body).items
    == expected.parcels.filter(parcel => own.any(order => order.id == parcel.order_id))

  expected.check_orders(client, own)
}

fn Books.check_overview(self) {
  overview = organizer().get("/overview")
  set_aside = lines_for(@set_aside(), @orders)
  for at, part in parts {
    expect overview.int_at("parts.{at}.set_aside") == all_in(set_aside, part)
    expect overview.int_at("parts.{at}.in_stock.good") == @good(part)
    expect overview.int_at("parts.{at}.in_stock.blemished") == @blemished(part)
    expect overview.int_at("parts.{at}.uninspected") == @uninspected(part)
    expect overview.int_at("parts.{at}.factory_owes") == @factory_owes(part)
    expect overview.int_at("parts.{at}.on_the_way") == @on_the_way(part)
    expect overview.int_at("parts.{at}.waiting") == @waiting(part)
    expect overview.int_at("parts.{at}.reserve") == @reserve(part)
    expect overview.int_at("parts.{at}.shortfall") == @shortfall(part)
    expect (
      overview.int_at("parts.{at}.extras.good"),
      overview.int_at("parts.{at}.extras.blemished"),
    ) == if @is_all_covered() { (@good(part) - @reserve(part), @blemished(part)) } else { (0, 0) }
  }
}

fn Books.check_orders(self, client: TestClient, orders: [Order]) {
  shown = json.decode<ShownOrders>(client.get("/orders").body).items
  expect shown.map(order => (order.id, order.paid_position))
    == orders.map(order => (order.id, order.paid_position))

  (forecast, due, set_aside) = (@forecast(), @due_orders(), @set_aside())
  for at, order in orders {
    is_waiting = forecast.has(order.id)
    expect shown[at].is_due == if is_waiting { some(due.has(order.id)) } else { none }
    held = lines_for(set_aside, [order])
    for line in shown[at].lines {
      expect line.set_aside == all_in(held, line.part_id)
      expect line.uncovered == if is_waiting { forecast[order.id][line.part_id] } else { 0 }
      expect line.waiting == @missing(order, line.part_id)
      expect line.replacements_waiting == @missing(order, line.part_id, is_replacement: true)
    }
  }
}
