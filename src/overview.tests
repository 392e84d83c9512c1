import keys
import tasks
import server/scenarios
import ./harness {
  add_member, buy, case, conflict, deliver, figure, given, organizer, parcel_of, pay, place, plate,
  receive, release, report, rule_on, send_home, with_server,
}

with scenarios
with Keys, keys.KeyChecks = harness.fake_keys()

test "the organizer sees what the factory owes, and how short the orders are" {
  with_server(() => {
    ivy = add_member("ivy", "inspector")
    _ = buy(ivy, [(case, 50)])
    _ = deliver(case, 30, blemished: 6, damaged: 4)
    _ = receive(ivy, "on the bench", [(case, 5)])

    fields = ["factory_owes", "uninspected", "graded.damaged", "waiting", "reserve", "shortfall"]
    expect fields.map(field => figure(case, field)) == [65, 5, 4, 50, 3, 25]
    expect organizer().get("/overview").text_at("extras_blocked_by") == "orders_waiting"
    expect ivy.get("/overview").status() == 403 and release(ivy, case, 1).status() == 403
  })
}

test "the shortfall covers the last order and its reserve, even if it accepts blemishes" {
  with_server(() => {
    harness.set_ordered(case, 2)
    order = buy(add_member("ann"), [(case, 2)], blemishes: true)
    _ = deliver(case, 0, blemished: 1, damaged: 1)
    expect figure(case, "shortfall") == 2

    _ = deliver(case, 2)
    expect figure(case, "waiting") == 0 and figure(case, "shortfall") == 0
    expect organizer().get("/overview").json_at("extras_blocked_by") == "null"
    expect given(order) == "case 1+1"
  })
}

test "extras wait for every paid order and for the reserve, rounded up" {
  with_server(() => {
    ann = add_member("ann")
    _ = (buy(ann, [(case, 1)]), buy(ann, [(plate, 1)]), place(ann, [(case, 50)]))
    _ = deliver(case, 9, blemished: 2, damaged: 1)
    expect conflict(release(organizer(), case, 0, 1)) == "orders_waiting"

    _ = deliver(plate, 1)
    _ = deliver(plate, 0, damaged: 1)
    expect conflict(release(organizer(), case, 1)) == "reserve_short"
      and figure(case, "extras.good") == 0

    _ = deliver(plate, 1)
    expect organizer().get("/overview").json_at("extras_blocked_by") == "null"
    expect figure(case, "extras.good") == 7
    expect conflict(release(organizer(), case, 8)) == "not_enough_extras"
    expect conflict(release(organizer(), case, 0, 3)) == "not_enough_extras"
    expect release(organizer(), case, 0).status() == 400
      and release(organizer(), 9, 1).status() == 400

    expect release(organizer(), case, 7, 2).status() == 201
    expect figure(case, "in_stock.good") == 1 and figure(case, "in_stock.blemished") == 0
    expect organizer().get("/extras").int_at("items.0.good") == 7
  })
}

test "an open report holds its replacement, and the last of the reserve is freed at the end" {
  with_server(() => {
    ann = add_member("ann")
    _ = deliver(case, 3)
    order = buy(ann, [(case, 1)])
    send_home(ann, parcel_of(order))
    id = report(ann, parcel_of(order), case, 1).int_at("id")
    expect figure(case, "extras.good") == 1

    _ = rule_on(organizer(), id, true)
    expect figure(case, "reserve") == 1 and figure(case, "extras.good") == 0
    send_home(ann, parcel_of(order))
    expect figure(case, "extras.good") == 1
  })
}

test "when a payment and two releases race for the last part, one gets it" {
  with_server(() => {
    order = place(add_member("ann"), [(case, 1)])
    _ = deliver(case, 1)
    _ = simulate(only: [], () => tasks.map_index(3, i => {
      if i == 0 { pay(order) } else { expect release(organizer(), case, 1).status() is 201 | 409 }
    }))

    expect organizer().get("/extras").int_at("items.size") == if given(order) == "" { 1 } else { 0 }
  })
}

test "a release that's sent again isn't made twice, even if a reply was lost" {
  with_server(() => {
    _ = deliver(case, 5)
    client = organizer().with_header("idempotency-key", "sale")
    _ = simulate(only: [:lost_reply], () => release(client, case, 2))
    expect release(client, case, 2).status() == 201 and figure(case, "in_stock.good") == 3
  })
}
