import keys
import server/scenarios
import ./harness {
  add_member, buy, case, conflict, deliver, figure, forward, given, grade, organizer, outlook,
  parcel_of, plate, receive, with_run, with_server, write_off,
}

with scenarios
with Keys, keys.KeyChecks = harness.fake_keys()

// Receives and grades a shipment with this many good, blemished and damaged of each part.
fn deliver_both(reference: Str, cases: [Int; 3], plates: [Int; 3]) -> Int {
  id = receive(organizer(), reference, [(case, cases.sum()), (plate, plates.sum())]).int_at("id")
  expect grade(organizer(), id, case, cases[0], cases[1], cases[2]).status() == 204
  expect grade(organizer(), id, plate, plates[0], plates[1], plates[2]).status() == 204
  id
}

fn is_deleted(parcel: Int) -> Bool { organizer().get("/parcels/{parcel}").status() == 404 }

fn waiting(order: Int, line: Int = 0) -> Int {
  organizer().get("/orders/{order}").int_at("lines.{line}.waiting")
}

// For an order of cases and plates.
fn replacements_waiting(order: Int) -> List<Int> {
  shown = organizer().get("/orders/{order}")
  List.filled_by(2, line => shown.int_at("lines.{line}.replacements_waiting"))
}

test "a corrected grade takes parts back from the latest payers" {
  with_server(() => {
    ann = add_member("ann")
    orders = [false, false, false, true].map(blemishes => buy(ann, [(case, 1)], blemishes))
    id = deliver(case, 3)
    first = parcel_of(orders[0])

    expect grade(organizer(), id, case, 1, 2).status() == 204
    expect orders.map(order => given(order)) == ["case 1+0", "", "", "case 0+1"]
    expect parcel_of(orders[0]) == first

    // The last payer's case has only changed grade, so it stays theirs.
    expect grade(organizer(), id, case, 3).status() == 204
    expect orders.map(order => given(order)) == ["case 1+0", "case 1+0", "", "case 1+0"]
  })
}

test "a correction costs the later payer their part, whichever grade each of them held" {
  is_good_lost = each(true, false)
  with_server(() => {
    ann = add_member("ann")
    orders = [true, is_good_lost].map(blemishes => buy(ann, [(case, 1), (plate, 1)], blemishes))
    _ = deliver(plate, 2)
    id = deliver(case, 1, blemished: 1)
    (lost, left) = if is_good_lost { ("1+0", "0+1") } else { ("0+1", "1+0") }
    expect orders.map(order => given(order)) == ["case {lost}, plate 1+0", "case {left}, plate 1+0"]

    (good, blemished) = if is_good_lost { (0, 1) } else { (1, 0) }
    expect grade(organizer(), id, case, good, blemished, missing: 1).status() == 204
    expect orders.map(order => given(order)) == ["case {left}, plate 1+0", ""]
  })
}

test "a correction can't take back what has gone" {
  with_server(() => {
    ann = add_member("ann")
    orders = List.filled_by(2, _ => buy(ann, [(case, 1)]))
    id = deliver(case, 2)
    _ = forward(organizer(), parcel_of(orders[1]))
    expect conflict(grade(organizer(), id, case, 0, 2)) == "parts_gone"
    expect orders.map(order => given(order)) == ["case 1+0", "case 1+0"]
  })
}

test "a case that turns out to be good stays with its member, and so does her plate" {
  with_run(10, 10, () => {
    ann = buy(add_member("ann"), [(case, 1), (plate, 1)], blemishes: true)
    bob = buy(add_member("bob"), [(plate, 1)])
    shipment = deliver_both("first", [0, 1, 0], [2, 0, 0])
    _ = deliver(plate, 0, damaged: 1)
    (anns, bobs) = (parcel_of(ann), parcel_of(bob))

    expect grade(organizer(), shipment, case, 1).status() == 204
    expect given(ann) == "case 1+0, plate 1+0" and is_deleted(anns) and parcel_of(bob) == bobs
  })
}

test "a correction gives none of a member's other parts to an earlier payer" {
  with_run(10, 10, () => {
    harness.set_delayed(plate, true)
    ann = buy(add_member("ann"), [(plate, 2)])
    bob = buy(add_member("bob"), [(case, 1), (plate, 1)], blemishes: true)
    shipment = deliver_both("first", [0, 1, 0], [1, 0, 0])
    _ = deliver(plate, 1)
    bobs = parcel_of(bob)

    expect grade(organizer(), shipment, case, 1).status() == 204
    expect given(bob) == "case 1+0, plate 1+0" and is_deleted(bobs) and waiting(ann) == 2
  })
}

test "an earlier payer doesn't get the part that changed grade" {
  with_run(10, 10, () => {
    ann = buy(add_member("ann"), [(case, 1)])
    bob = buy(add_member("bob"), [(case, 1)], blemishes: true)
    shipment = deliver(case, 0, blemished: 1)
    expect grade(organizer(), shipment, case, 1).status() == 204
    expect given(bob) == "case 1+0" and waiting(ann) == 1
  })
}

test "a member who accepts splits loses only what's gone, and one who doesn't loses the parcel" {
  splits = each(true, false)
  with_run(10, 100, () => {
    ann = buy(add_member("ann"), [(case, 1), (plate, 100)], splits: splits)
    shipment = deliver_both("first", [1, 0, 0], [100, 0, 0])

    expect grade(organizer(), shipment, plate, 90, damaged: 10).status() == 204
    if splits {
      expect given(ann) == "case 1+0, plate 90+0" and waiting(ann, line: 1) == 10
      expect figure(plate, "in_stock.good") == 0 and figure(plate, "reserve") == 9
    } else {
      expect given(ann) == "" and outlook(ann) == "due, case aside 1, plate aside 81"
    }
  })
}

test "a parcel is made up from the stock before a later parcel is touched" {
  with_run(10, 10, () => {
    ann = buy(add_member("ann"), [(case, 1)], blemishes: true)
    bob = buy(add_member("bob"), [(case, 1), (plate, 1)])
    shipment = deliver_both("first", [1, 1, 0], [1, 0, 0])
    _ = deliver_both("second", [5, 0, 0], [0, 0, 1])
    (anns, bobs) = (parcel_of(ann), parcel_of(bob))

    expect grade(organizer(), shipment, case, 1, damaged: 1).status() == 204
    expect given(ann) == "case 1+0" and is_deleted(anns)
    expect given(bob) == "case 1+0, plate 1+0" and parcel_of(bob) == bobs
    expect figure(case, "in_stock.good") == 4
  })
}

test "a parcel isn't made up from what's set aside for an earlier payer" {
  with_run(10, 10, () => {
    ann = buy(add_member("ann"), [(case, 1), (plate, 1)])
    bob = buy(add_member("bob"), [(case, 1)], blemishes: true)
    shipment = deliver(case, 1, blemished: 1)
    expect grade(organizer(), shipment, case, 1, missing: 1).status() == 204
    expect outlook(ann) == "due, case aside 1" and given(bob) == ""
  })
}

test "what's set aside counts as it was just before the correction" {
  with_run(10, 10, () => {
    ann = buy(add_member("ann"), [(case, 1), (plate, 1)], blemishes: true)
    bob = buy(add_member("bob"), [(case, 1)], blemishes: true)
    shipment = deliver(case, 2, blemished: 1)
    expect grade(organizer(), shipment, case, 0, blemished: 1, missing: 2).status() == 204
    expect outlook(ann) == "due" and given(bob) == "case 0+1"
  })
}

test "a parcel isn't made up from the reserve" {
  with_run(10, 10, () => {
    bob = buy(add_member("bob"), [(case, 1)], blemishes: true)
    shipment = deliver(case, 1, blemished: 1, damaged: 1)
    expect grade(organizer(), shipment, case, 1, damaged: 2).status() == 204
    expect given(bob) == "" and figure(case, "in_stock.good") == 1 and figure(case, "reserve") == 1
  })
}

test "a replacement is made up from the reserve, and not from a later parcel" {
  with_run(10, 10, () => {
    member = add_member("ann")
    ann = buy(member, [(case, 1)], blemishes: true)
    bob = buy(add_member("bob"), [(case, 1)])
    _ = deliver(case, 3)
    shipment = deliver(case, 0, blemished: 1)
    _ = forward(organizer(), parcel_of(ann))
    write_off(member, parcel_of(ann), case, 1)
    expect given(ann) == "case 1+0 | case 0+1"
    expect figure(case, "in_stock.good") == 1 and figure(case, "reserve") == 1
    bobs = parcel_of(bob)

    expect grade(organizer(), shipment, case, 0, damaged: 1).status() == 204
    expect given(ann) == "case 1+0 | case 1+0" and given(bob) == "case 1+0"
    expect parcel_of(bob) == bobs
  })
}

test "nothing is taken from a later parcel for one that goes back in stock anyway" {
  with_run(10, 10, () => {
    ann = buy(add_member("ann"), [(case, 3)], blemishes: true)
    shipment = deliver(case, 3)
    bob = buy(add_member("bob"), [(case, 1)], blemishes: true)
    _ = deliver(case, 0, blemished: 1)
    bobs = parcel_of(bob)

    expect grade(organizer(), shipment, case, 1, missing: 2).status() == 204
    expect given(ann) == "" and outlook(ann) == "due, case aside 1"
    expect given(bob) == "case 0+1" and parcel_of(bob) == bobs
  })
}

test "a parcel that goes back in stock doesn't make up a later payer's" {
  with_run(10, 10, () => {
    (ann, bob) = (buy(add_member("ann"), [(case, 3)]), buy(add_member("bob"), [(case, 1)]))
    shipment = deliver(case, 4)
    expect grade(organizer(), shipment, case, 2, missing: 2).status() == 204
    expect outlook(ann) == "due, case aside 2" and given(bob) == ""
  })
}

test "a correction that frees the reserve serves the next order, and undoing it takes nothing back" {
  with_run(10, 10, () => {
    orders = ["ann", "bob", "cy"].map(name => buy(add_member(name), [(case, 1)]))
    shipment = deliver(case, 3, damaged: 1)
    expect orders.map(id => given(id)) == ["case 1+0", "case 1+0", ""]
    expect figure(case, "reserve") == 1 and figure(case, "factory_owes") == 7
    (anns, bobs) = (parcel_of(orders[0]), parcel_of(orders[1]))

    expect grade(organizer(), shipment, case, 3, missing: 1).status() == 204
    expect given(orders[2]) == "case 1+0"
    expect figure(case, "reserve") == 0 and figure(case, "factory_owes") == 7
    cys = parcel_of(orders[2])

    expect grade(organizer(), shipment, case, 3, damaged: 1).status() == 204
    expect ["reserve", "in_stock.good", "factory_owes"].map(field => figure(case, field))
      == [1, 0, 7]
    expect orders.map(id => parcel_of(id)) == [anns, bobs, cys]
  })
}

test "a replacement loses only what's gone, and is deleted once it's empty" {
  with_run(10, 10, () => {
    ann = add_member("ann")
    order = buy(ann, [(case, 1), (plate, 1)])
    _ = deliver_both("first", [1, 0, 0], [1, 0, 0])
    first = parcel_of(order)
    expect forward(organizer(), first).status() == 204
    for part in [case, plate] { write_off(ann, first, part, 1) }

    shipment = deliver_both("second", [1, 0, 0], [1, 0, 0])
    expect given(order) == "case 1+0, plate 1+0 | case 1+0, plate 1+0"
    replacement = parcel_of(order)

    expect grade(organizer(), shipment, case, 0, missing: 1).status() == 204
    expect is_deleted(replacement) and given(order) == "case 1+0, plate 1+0 | plate 1+0"
    expect ann.get("/parcels/{parcel_of(order)}").json_at("is_replacement") == "true"
    expect replacements_waiting(order) == [1, 0]

    expect grade(organizer(), shipment, plate, 0, missing: 1).status() == 204
    expect given(order) == "case 1+0, plate 1+0" and parcel_of(order) == first
    expect replacements_waiting(order) == [1, 1]
  })
}

test "a lot that's graded again before its shipment is in stock counts only as it was last graded" {
  with_run(10, 10, () => {
    ann = buy(add_member("ann"), [(case, 2)])
    shipment = receive(organizer(), "both", [(case, 2), (plate, 1)]).int_at("id")
    expect grade(organizer(), shipment, case, 0, damaged: 2).status() == 204
    expect grade(organizer(), shipment, case, 2).status() == 204
    expect given(ann) == "" and figure(case, "uninspected") == 2

    expect grade(organizer(), shipment, plate, 1).status() == 204
    expect given(ann) == "case 2+0"
    expect ["graded.good", "graded.damaged", "reserve"].map(field => figure(case, field))
      == [2, 0, 0]
  })
}
