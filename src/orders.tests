import keys
import tasks
import server/scenarios
import ./harness {
  add_member, add_volunteer, asia, cancel, case, conflict, order_body, organizer, pay, place, plate,
  with_run, with_server,
}

with scenarios
with Keys, keys.KeyChecks = harness.fake_keys()

test "an order is seen by its member, its region's volunteers and the organizer" {
  with_server(() => {
    ann = add_member("ann")
    id = place(ann, [(plate, 2), (case, 1)])
    expect ann.get("/orders/{id}").text_at("status") == "unpaid"
    expect ann.get("/orders/{id}").int_at("lines.1.quantity") == 2

    for reader in [ann, add_volunteer("vi"), organizer()] {
      expect reader.get("/orders").text_at("items.0.address") == "1 Key Street"
    }

    for stranger in [add_member("bo"), add_volunteer("wu", asia), add_member("ivy", "inspector")] {
      expect stranger.get("/orders/{id}").status() == 404
      expect stranger.get("/orders").int_at("items.size") == 0
    }
  })
}

test "an order has to make sense" {
  with_server(() => {
    ann = add_member("ann")
    good = order_body([(case, 1)])
    for body in [
      order_body([]),
      order_body([(case, 0)]),
      order_body([(9, 1)]),
      order_body([(case, 1), (case, 2)]),
      good.replace(`"region_id":1`, `"region_id":9`),
      good.replace(`"accepts_blemishes":false,`, ""),
    ] {
      expect ann.post("/orders", body).status() == 400
    }

    for _ in 0..max_orders_each { expect ann.post("/orders", good).status() == 201 }
    expect conflict(ann.post("/orders", good)) == "too_many_orders"
  })
}

test "a quantity is at most 1,000,000, and canceled orders count toward an account's 20" {
  with_run(10, 10, () => {
    ann = add_member("ann")
    expect ann.post("/orders", order_body([(case, 1_000_001)])).status() == 400
    for _ in 0..20 {
      expect cancel(ann, place(ann, [(case, 1_000_000)])).status() == 204
    }

    expect conflict(ann.post("/orders", order_body([(case, 1)]))) == "too_many_orders"
  })
}

test "the sequence is that of the payments, and an order is paid once" {
  with_server(() => {
    ann = add_member("ann")
    (first, second) = (place(ann, [(case, 1)]), place(ann, [(case, 1)]))
    expect ann.post("/orders/{first}/payment", "").status() == 403
    pay(second)
    pay(first)
    expect conflict(organizer().post("/orders/{second}/payment", "")) == "already_paid"
    expect ann.get("/orders/{second}").int_at("paid_position") == 1
    expect ann.get("/orders/{first}").int_at("paid_position") == 2
  })
}

test "payments at the same moment each get a place of their own" {
  with_server(() => {
    ann = add_member("ann")
    ids = List.filled_by(4, _ => place(ann, [(case, 1)]))
    _ = tasks.map_index(4, i => pay(ids[i]))
    expect ids.map(id => ann.get("/orders/{id}").int_at("paid_position")).sorted() == [1, 2, 3, 4]
  })
}
