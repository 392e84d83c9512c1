import keys
import server/scenarios
import ./harness {
  add_member, add_volunteer, buy, cancel, case, confirm, conflict, deliver, figure, forward, given,
  organizer, parcel_of, plate, report, rule_on, send_home, with_server, write_off,
}

with scenarios
with Keys, keys.KeyChecks = harness.fake_keys()

test "a replacement comes from the reserve, which waiting orders can't touch" {
  with_server(() => {
    (ann, ivy) = (add_member("ann"), add_member("ivy", "inspector"))
    orders = List.filled_by(4, _ => buy(ann, [(case, 1)]))
    _ = deliver(case, 4, damaged: 1)
    parcel = parcel_of(orders[2])
    _ = forward(organizer(), parcel)

    id = report(ann, parcel, case, 1).int_at("id")
    expect ivy.get("/damage-reports?status=open").int_at("items.0.id") == id
    expect given(orders[2]) == "case 1+0"

    expect rule_on(ivy, id, true).status() == 204
    expect given(orders[2]) == "case 1+0 | case 1+0" and given(orders[3]) == ""
    expect ann.get("/parcels/{parcel_of(orders[2])}").json_at("is_replacement") == "true"
    expect conflict(rule_on(ivy, id, false)) == "already_decided"
  })
}

test "a replacement that has to wait goes first, and isn't blemished unless that was agreed" {
  with_server(() => {
    ann = add_member("ann")
    harness.set_delayed(plate, true)  // Or the first case would be set aside for the early order.
    (early, late) = (buy(ann, [(case, 1), (plate, 1)]), buy(ann, [(case, 1)]))
    _ = deliver(case, 1)
    _ = forward(organizer(), parcel_of(late))
    write_off(ann, parcel_of(late), case, 1)

    _ = deliver(plate, 1)
    _ = deliver(case, 0, blemished: 1)
    expect ann.get("/orders/{late}").int_at("lines.0.replacements_waiting") == 1
    _ = deliver(case, 1)
    expect given(late) == "case 1+0 | case 1+0" and given(early) == ""

    // It's still owed for a part that was sent, whatever becomes of the order.
    expect ann.patch("/orders/{late}", `{"accepts_splits":false}`).status() == 204
    expect cancel(organizer(), late).status() == 204
    expect given(late) == "case 1+0 | case 1+0"
  })
}

test "a parcel that was lost and replaced doesn't hold up the last order" {
  with_server(() => {
    harness.set_ordered(case, 3)
    ann = add_member("ann")
    order = buy(ann, [(case, 1)])
    _ = deliver(case, 3)
    lost = parcel_of(order)
    _ = forward(organizer(), lost)
    id = report(ann, lost, case, 1).int_at("id")
    expect figure(case, "on_the_way") == 1

    expect rule_on(organizer(), id, true).status() == 204 and figure(case, "on_the_way") == 1
    send_home(ann, parcel_of(order))
    expect figure(case, "on_the_way") == 0 and figure(case, "reserve") == 0
    expect ann.get("/parcels/{lost}").text_at("status") == "forwarded"

    expect given(buy(add_member("bob"), [(case, 1)])) == "case 1+0"
    expect confirm(ann, lost).status() == 204 and figure(case, "on_the_way") == 1
  })
}

test "the rest of a parcel is still on the way, and extras wait only for its reserve" {
  with_server(() => {
    ann = add_member("ann")
    order = buy(ann, [(case, 4), (plate, 1)])
    _ = (deliver(case, 6), deliver(plate, 1))
    parcel = parcel_of(order)
    _ = forward(organizer(), parcel)
    _ = rule_on(organizer(), report(ann, parcel, case, 1).int_at("id"), false)
    write_off(ann, parcel, case, 2)
    send_home(ann, parcel_of(order))
    expect figure(case, "on_the_way") == 2 and figure(plate, "on_the_way") == 1
    expect figure(case, "reserve") == 1 and figure(case, "shortfall") == 1

    _ = deliver(case, 2)
    expect figure(case, "extras.good") == 1
      and harness.release(organizer(), case, 1).status() == 201
  })
}

test "nobody decides a report on an order of their own" {
  role = each("inspector", "organizer", "first organizer")
  with_server(() => {
    ivy = if role == "first organizer" { organizer() } else { add_member("ivy", role) }
    _ = deliver(case, 10)
    order = buy(ivy, [(case, 1)])
    _ = forward(organizer(), parcel_of(order))
    id = report(ivy, parcel_of(order), case, 1).int_at("id")

    for is_approved in [true, false] { expect rule_on(ivy, id, is_approved).status() == 403 }
    expect ivy.get("/damage-reports?status=open").int_at("items.0.id") == id
    expect given(order) == "case 1+0"

    expect rule_on(add_member("ian", "inspector"), id, true).status() == 204
    expect given(order) == "case 1+0 | case 1+0"
    expect rule_on(ivy, id, false).status() == 403 and rule_on(ivy, id + 1, true).status() == 404
  })
}

test "a member reports only what they were sent, and each part once" {
  with_server(() => {
    ann = add_member("ann")
    _ = deliver(case, 9)
    order = buy(ann, [(case, 2)])
    parcel = parcel_of(order)
    expect conflict(report(ann, parcel, case, 1)) == "not_forwarded"

    _ = forward(organizer(), parcel)
    expect report(add_volunteer("vi"), parcel, case, 1).status() == 403
    expect report(ann, parcel, plate, 1).status() == 400
    id = report(ann, parcel, case, 2).int_at("id")
    expect conflict(report(ann, parcel, case, 1)) == "more_than_sent"
    expect add_member("bo").get("/damage-reports").int_at("items.size") == 0

    expect rule_on(ann, id, true).status() == 403
    expect rule_on(organizer(), id, false).status() == 204
    expect given(order) == "case 2+0" and report(ann, parcel, case, 1).status() == 201
  })
}
