import keys
import server/scenarios
import ./harness {
  add_member, buy, cancel, case, deliver, forward, organizer, outlook, parcel_of, place, plate,
  receive, set_delayed, set_ordered, with_server, write_off,
}

with scenarios
with Keys, keys.KeyChecks = harness.fake_keys()

test "an order is due if those ahead of it leave enough of what's coming" {
  with_server(() => {
    ann = add_member("ann")
    set_ordered(case, 3)
    set_ordered(plate, 1)
    orders = [
      buy(ann, [(case, 1)]),
      buy(ann, [(case, 3), (plate, 1)]),                // This one takes nothing,
      buy(ann, [(case, 1), (plate, 2)], splits: true),  // and this one what there is.
      buy(ann, [(case, 1)]),
      buy(ann, [(case, 2), (plate, 1)]),
    ]

    expect orders.map(id => outlook(id))
      == ["due", "case short 1", "plate short 1", "due", "case short 2, plate short 1"]
  })
}

test "what awaits inspection is coming, even if the part is delayed" {
  with_server(() => {
    order = buy(add_member("ann"), [(case, 3)])
    set_delayed(case, true)
    expect outlook(order) == "case short 3"
    _ = receive(organizer(), "some", [(case, 2)])
    expect outlook(order) == "case short 1"
    set_delayed(case, false)
    expect outlook(order) == "due"
  })
}

test "the forecast has no reserve, and counts a blemished part only for those who accept it" {
  with_server(() => {
    ann = add_member("ann")
    set_delayed(case, true)
    _ = deliver(case, 2, blemished: 1, damaged: 9)
    orders = [buy(ann, [(case, 3)]), buy(ann, [(case, 3)], blemishes: true)]
    expect orders.map(id => outlook(id)) == ["case short 1", "due, case aside 1"]
  })
}

test "only an order that's paid and waiting for its own lines shows is_due" {
  with_server(() => {
    ann = add_member("ann")
    set_ordered(case, 2)
    (served, waiting, canceled) =
      (buy(ann, [(case, 1)]), buy(ann, [(case, 1)]), buy(ann, [(case, 9)]))
    unpaid = place(ann, [(case, 9)])
    _ = cancel(organizer(), canceled)
    _ = deliver(case, 1)
    expect outlook(waiting) == "due"

    // A replacement goes first in the forecast too.
    _ = forward(organizer(), parcel_of(served))
    write_off(ann, parcel_of(served), case, 1)
    expect outlook(waiting) == "case short 1"
    for id in [served, canceled, unpaid] {
      expect not ann.get("/orders/{id}").contains("is_due") and outlook(id) == ""
    }
  })
}
