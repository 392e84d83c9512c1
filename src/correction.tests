import keys
import server/scenarios
import ./harness {
  add_member, buy, case, deliver, forward, given, grade, organizer, outlook, parcel_of, plate,
  receive, report, rule_on,
}

with scenarios
with Keys, keys.KeyChecks = harness.fake_keys()

fn with_ten_of_each(scene: fn()) {
  harness.with_server(() => {
    for part in [case, plate] { harness.set_ordered(part, 10) }
    scene()
  })
}

// Receives and grades a shipment with this many good, blemished and damaged of each part.
fn deliver_both(reference: Str, cases: [Int; 3], plates: [Int; 3]) -> Int {
  id = receive(organizer(), reference, [(case, cases.sum()), (plate, plates.sum())]).int_at("id")
  expect grade(organizer(), id, case, cases[0], cases[1], cases[2]).status() == 204
  expect grade(organizer(), id, plate, plates[0], plates[1], plates[2]).status() == 204
  id
}

fn regrade_cases(shipment: Int, body: Str) {
  expect organizer().put("/shipments/{shipment}/grades/{case}", body).status() == 204
}

fn is_deleted(parcel: Int) -> Bool { organizer().get("/parcels/{parcel}").status() == 404 }

fn waiting(order: Int, line: Int = 0) -> Int {
  organizer().get("/orders/{order}").int_at("lines.{line}.waiting")
}

fn counted(path: Str) -> Int { organizer().get("/overview").int_at("parts.{path}") }

test "a case that turns out to be good stays with its member, and so does her plate" {
  with_ten_of_each(() => {
    ann = buy(add_member("ann"), [(case, 1), (plate, 1)], blemishes: true)
    bob = buy(add_member("bob"), [(plate, 1)])
    shipment = deliver_both("first", [0, 1, 0], [2, 0, 0])
    _ = deliver(plate, 0, damaged: 1)
    (anns, bobs) = (parcel_of(ann), parcel_of(bob))

    regrade_cases(shipment, `{"good":1}`)
    expect given(ann) == "case 1+0, plate 1+0" and is_deleted(anns) and parcel_of(bob) == bobs
  })
}

test "a correction gives none of a member's other parts to an earlier payer" {
  with_ten_of_each(() => {
    harness.set_delayed(plate, true)
    ann = buy(add_member("ann"), [(plate, 2)])
    bob = buy(add_member("bob"), [(case, 1), (plate, 1)], blemishes: true)
    shipment = deliver_both("first", [0, 1, 0], [1, 0, 0])
    _ = deliver(plate, 1)
    bobs = parcel_of(bob)

    regrade_cases(shipment, `{"good":1}`)
    expect given(bob) == "case 1+0, plate 1+0" and is_deleted(bobs) and waiting(ann) == 2
  })
}

test "nor does an earlier payer get the part that changed grade" {
  with_ten_of_each(() => {
    ann = buy(add_member("ann"), [(case, 1)])
    bob = buy(add_member("bob"), [(case, 1)], blemishes: true)
    regrade_cases(deliver(case, 0, blemished: 1), `{"good":1}`)
    expect given(bob) == "case 1+0" and waiting(ann) == 1
  })
}

test "a member who accepts splits loses only what's gone, and one who doesn't loses the parcel" {
  splits = each(true, false)
  with_ten_of_each(() => {
    harness.set_ordered(plate, 100)
    ann = buy(add_member("ann"), [(case, 1), (plate, 100)], splits: splits)
    shipment = deliver_both("first", [1, 0, 0], [100, 0, 0])

    expect grade(organizer(), shipment, plate, 90, damaged: 10).status() == 204
    if splits {
      expect given(ann) == "case 1+0, plate 90+0" and waiting(ann, line: 1) == 10
      expect counted("1.in_stock.good") == 0 and counted("1.reserve") == 9
    } else {
      expect given(ann) == "" and outlook(ann) == "due, case aside 1, plate aside 81"
    }
  })
}

test "a parcel is made up from the stock before a later parcel is touched" {
  with_ten_of_each(() => {
    ann = buy(add_member("ann"), [(case, 1)], blemishes: true)
    bob = buy(add_member("bob"), [(case, 1), (plate, 1)])
    shipment = deliver_both("first", [1, 1, 0], [1, 0, 0])
    _ = deliver_both("second", [5, 0, 0], [0, 0, 1])
    (anns, bobs) = (parcel_of(ann), parcel_of(bob))

    regrade_cases(shipment, `{"good":1,"damaged":1}`)
    expect given(ann) == "case 1+0" and is_deleted(anns)
    expect given(bob) == "case 1+0, plate 1+0" and parcel_of(bob) == bobs
    expect counted("0.in_stock.good") == 4
  })
}

test "a parcel isn't made up from what's set aside for an earlier payer" {
  with_ten_of_each(() => {
    ann = buy(add_member("ann"), [(case, 1), (plate, 1)])
    bob = buy(add_member("bob"), [(case, 1)], blemishes: true)
    regrade_cases(deliver(case, 1, blemished: 1), `{"good":1,"missing":1}`)
    expect outlook(ann) == "due, case aside 1" and given(bob) == ""
  })
}

test "what's set aside counts as it was just before the correction" {
  with_ten_of_each(() => {
    ann = buy(add_member("ann"), [(case, 1), (plate, 1)], blemishes: true)
    bob = buy(add_member("bob"), [(case, 1)], blemishes: true)
    regrade_cases(deliver(case, 2, blemished: 1), `{"good":0,"blemished":1,"missing":2}`)
    expect outlook(ann) == "due" and given(bob) == "case 0+1"
  })
}

test "a parcel isn't made up from the reserve" {
  with_ten_of_each(() => {
    bob = buy(add_member("bob"), [(case, 1)], blemishes: true)
    regrade_cases(deliver(case, 1, blemished: 1, damaged: 1), `{"good":1,"damaged":2}`)
    expect given(bob) == "" and counted("0.in_stock.good") == 1 and counted("0.reserve") == 1
  })
}

test "a replacement is made up from the reserve, and not from a later parcel" {
  with_ten_of_each(() => {
    member = add_member("ann")
    ann = buy(member, [(case, 1)], blemishes: true)
    bob = buy(add_member("bob"), [(case, 1)])
    _ = deliver(case, 3)
    shipment = deliver(case, 0, blemished: 1)
    _ = forward(organizer(), parcel_of(ann))
    _ = rule_on(organizer(), report(member, parcel_of(ann), case, 1).int_at("id"), true)
    expect given(ann) == "case 1+0 | case 0+1"
    expect counted("0.in_stock.good") == 1 and counted("0.reserve") == 1
    bobs = parcel_of(bob)

    regrade_cases(shipment, `{"good":0,"damaged":1}`)
    expect given(ann) == "case 1+0 | case 1+0" and given(bob) == "case 1+0"
    expect parcel_of(bob) == bobs
  })
}

test "nothing is taken from a later parcel for one that goes back in stock anyway" {
  with_ten_of_each(() => {
    ann = buy(add_member("ann"), [(case, 3)], blemishes: true)
    shipment = deliver(case, 3)
    bob = buy(add_member("bob"), [(case, 1)], blemishes: true)
    _ = deliver(case, 0, blemished: 1)
    bobs = parcel_of(bob)

    regrade_cases(shipment, `{"good":1,"missing":2}`)
    expect given(ann) == "" and outlook(ann) == "due, case aside 1"
    expect given(bob) == "case 0+1" and parcel_of(bob) == bobs
  })
}

test "a parcel that goes back in stock doesn't make up a later payer's" {
  with_ten_of_each(() => {
    (ann, bob) = (buy(add_member("ann"), [(case, 3)]), buy(add_member("bob"), [(case, 1)]))
    regrade_cases(deliver(case, 4), `{"good":2,"missing":2}`)
    expect outlook(ann) == "due, case aside 2" and given(bob) == ""
  })
}
