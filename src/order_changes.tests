import json
import keys
import tasks
import server/scenarios { Reply, TestClient }
import ./harness {
  add_member, add_volunteer, buy, cancel, case, conflict, deliver, forward, given, organizer,
  parcel_of, place, plate, undo, with_run, with_server, write_off,
}

with scenarios
with Keys, keys.KeyChecks = harness.fake_keys()

fn set(member: TestClient, order: Int, field: Str, value: Bool) -> Reply {
  member.patch("/orders/{order}", "\{\"accepts_{field}\":{value}}")
}

fn move_to(member: TestClient, order: Int, address: Str) -> Reply {
  member.patch("/orders/{order}", json.object().put("address", address).finish())
}

test "only the member can agree to blemishes, and is served as soon as they do" {
  with_server(() => {
    ann = add_member("ann")
    id = buy(ann, [(case, 1)])
    _ = deliver(case, 0, blemished: 1)
    for other in [organizer(), add_volunteer("vi")] {
      expect set(other, id, "blemishes", true).status() == 403
    }

    expect set(add_member("bo"), id, "blemishes", true).status() == 404
    expect ann.patch("/orders/{id}", `{"address":"2 Cap Road"}`).status() == 204
    expect given(id) == "" and ann.get("/orders/{id}").text_at("address") == "2 Cap Road"

    expect set(ann, id, "blemishes", true).status() == 204
    expect given(id) == "case 0+1"
  })
}

test "a member who stops accepting blemishes gives them back, and keeps their place" {
  with_server(() => {
    ann = add_member("ann")
    orders = [true, false, true].map(blemishes => buy(ann, [(case, 1)], blemishes))
    _ = deliver(case, 0, blemished: 1)
    stale = parcel_of(orders[0])

    expect set(ann, orders[0], "blemishes", false).status() == 204
    expect forward(organizer(), stale).status() == 404
    _ = deliver(case, 1)
    expect orders.map(id => given(id)) == ["case 1+0", "", "case 0+1"]
  })
}

test "a blemished parcel is forwarded before its member refuses it, or not at all" {
  with_server(() => {
    ann = add_member("ann")
    _ = deliver(case, 0, blemished: 1)
    id = buy(ann, [(case, 1)], blemishes: true)
    parcel = parcel_of(id)
    statuses = simulate(only: [], () => tasks.map_index(2, i => {
      if i == 0 {
        forward(organizer(), parcel).status()
      } else {
        set(ann, id, "blemishes", false).status()
      }
    }))

    expect (statuses, given(id)) == ([204, 204], "case 0+1")
      or (statuses, given(id)) == ([404, 204], "")
  })
}

test "a member who stops accepting splits waits for the whole order, or gets it in one parcel" {
  with_server(() => {
    ann = add_member("ann")
    orders = List.filled_by(2, _ => buy(ann, [(case, 1), (plate, 1)], splits: true))
    _ = deliver(case, 2)
    _ = deliver(plate, 1)
    expect orders.map(id => given(id)) == ["case 1+0 | plate 1+0", "case 1+0"]

    for id in orders { expect set(ann, id, "splits", false).status() == 204 }
    expect orders.map(id => given(id)) == ["case 1+0, plate 1+0", ""]

    whole = parcel_of(orders[0])
    expect set(ann, orders[0], "splits", false).status() == 204 and parcel_of(orders[0]) == whole
  })
}

test "a new address repacks an unsent parcel, and gives an earlier payer none of it" {
  with_server(() => {
    (ann, bob) = (add_member("ann"), add_member("bob"))
    harness.set_delayed(case, true)  // Or the first case would be set aside for Ann.
    orders = [buy(ann, [(case, 2)]), buy(bob, [(case, 1)])]
    _ = (deliver(case, 1), deliver(case, 1))
    labeled = parcel_of(orders[1])

    expect move_to(bob, orders[1], "2 Cap Road").status() == 204
    expect forward(organizer(), labeled).status() == 404
    expect orders.map(id => given(id)) == ["", "case 1+0"]

    repacked = parcel_of(orders[1])
    expect move_to(bob, orders[1], "2 Cap Road").status() == 204
    expect parcel_of(orders[1]) == repacked and forward(organizer(), repacked).status() == 204
  })
}

test "a change that's empty or refused repacks nothing" {
  with_run(10, 10, () => {
    ann = add_member("ann")
    order = buy(ann, [(case, 1)])
    _ = deliver(case, 1)
    labeled = parcel_of(order)

    expect ann.patch("/orders/{order}", `{}`).status() == 204
    for body in [`{"address":null}`, `{"accepts_splits":null}`] {
      expect ann.patch("/orders/{order}", body).status() == 400
    }

    for address in ["", "é".repeat(501)] { expect move_to(ann, order, address).status() == 400 }
    expect parcel_of(order) == labeled

    expect move_to(ann, order, "é".repeat(500)).status() == 204
    expect parcel_of(order) != labeled and given(order) == "case 1+0"
  })
}

test "a parcel is forwarded before its member moves, or not at all" {
  with_server(() => {
    ann = add_member("ann")
    _ = deliver(case, 1)
    id = buy(ann, [(case, 1)])
    labeled = parcel_of(id)
    statuses = simulate(only: [], () => tasks.map_index(2, i => {
      if i == 0 {
        forward(organizer(), labeled).status()
      } else {
        move_to(ann, id, "2 Cap Road").status()
      }
    }))

    expect statuses == [if parcel_of(id) == labeled { 204 } else { 404 }, 204]
    expect given(id) == "case 1+0"
  })
}

test "a canceled order's parts go to the next in line, apart from those that have gone" {
  with_server(() => {
    ann = add_member("ann")
    (first, second) = (buy(ann, [(case, 3)], splits: true), buy(ann, [(case, 1)]))
    _ = deliver(case, 1)
    _ = forward(organizer(), parcel_of(first))
    _ = deliver(case, 1)

    expect cancel(ann, first).status() == 403
    expect cancel(organizer(), first).status() == 204
    expect [first, second].map(id => given(id)) == ["case 1+0", "case 1+0"]
    expect ann.get("/orders/{first}").text_at("status") == "canceled"
  })
}

test "a member may cancel until they've paid" {
  with_server(() => {
    ann = add_member("ann")
    id = place(ann, [(case, 1)])
    expect cancel(add_volunteer("vi"), id).status() == 403
    expect cancel(ann, id).status() == 204
    expect conflict(cancel(ann, id)) == "canceled"
    expect conflict(organizer().post("/orders/{id}/payment", "")) == "canceled"
  })
}

// ## Changes that are made while a parcel is forwarded

test "a parcel that was packed for an old address is repacked when its forwarding is undone" {
  moves_back = each(true, false)
  with_server(() => {
    (ann, bob) = (add_member("ann"), add_member("bob"))
    harness.set_delayed(case, true)  // Or the first case would be set aside for Ann.
    orders = [buy(ann, [(case, 2)]), buy(bob, [(case, 1), (plate, 1)], splits: true)]
    _ = (deliver(case, 1), deliver(case, 1))
    labeled = parcel_of(orders[1])
    _ = forward(organizer(), labeled)

    expect move_to(bob, orders[1], "2 Cap Road").status() == 204
    if moves_back {
      expect move_to(bob, orders[1], "1 Key Street").status() == 204
    }

    _ = deliver(plate, 1)
    later = parcel_of(orders[1])

    expect undo(organizer(), labeled).status() == 204
    expect forward(organizer(), labeled).status() == 404
    expect orders.map(id => given(id)) == ["", "plate 1+0 | case 1+0"]

    // These two were packed for the address that Bob has now, so they keep their ids.
    for id in [later, parcel_of(orders[1])] {
      expect forward(organizer(), id).status() == 204
      expect move_to(bob, orders[1], bob.get("/orders/{orders[1]}").text_at("address")).status()
        == 204
      expect undo(organizer(), id).status() == 204 and forward(organizer(), id).status() == 204
    }
  })
}

test "an undone parcel is taken back if its member now refuses its blemish" {
  with_server(() => {
    ann = add_member("ann")
    orders = List.filled_by(2, _ => buy(ann, [(case, 1)], blemishes: true))
    _ = deliver(case, 0, blemished: 1)
    parcel = parcel_of(orders[0])
    _ = forward(organizer(), parcel)
    expect set(ann, orders[0], "blemishes", false).status() == 204

    expect undo(organizer(), parcel).status() == 204
    expect forward(organizer(), parcel).status() == 404
    expect orders.map(id => given(id)) == ["", "case 0+1"]
    _ = deliver(case, 1)
    expect given(orders[0]) == "case 1+0"
  })
}

test "an undone parcel is taken back if it's a split that its member now refuses" {
  with_server(() => {
    ann = add_member("ann")
    id = buy(ann, [(case, 1), (plate, 1)], splits: true)
    _ = deliver(case, 1)
    parcel = parcel_of(id)
    _ = forward(organizer(), parcel)
    expect set(ann, id, "splits", false).status() == 204

    expect undo(organizer(), parcel).status() == 204
    expect given(id) == "" and harness.outlook(id) == "due, case aside 1"
  })
}

test "an undone parcel that completes the order is kept, or joined to the other unsent one" {
  with_server(() => {
    ann = add_member("ann")
    id = buy(ann, [(case, 1), (plate, 1)], splits: true)
    var parcels = List<Int>()
    for part in [case, plate] {
      _ = deliver(part, 1)
      parcels.push(parcel_of(id))
      _ = forward(organizer(), parcel_of(id))
    }

    expect set(ann, id, "splits", false).status() == 204
    expect undo(organizer(), parcels[0]).status() == 204
    expect ann.get("/parcels/{parcels[0]}").text_at("status") == "allocated"
    expect undo(organizer(), parcels[1]).status() == 204 and given(id) == "case 1+0, plate 1+0"
  })
}

test "a canceled order's undone parcel goes to the next in line, unless it's a replacement" {
  with_server(() => {
    ann = add_member("ann")
    first = buy(ann, [(case, 2)], splits: true)
    var parcels = List<Int>()
    for _ in 0..2 {
      _ = deliver(case, 1)
      parcels.push(parcel_of(first))
      _ = forward(organizer(), parcel_of(first))
    }

    write_off(ann, parcels[0], case, 1)
    _ = deliver(case, 3)
    replacement = parcel_of(first)
    _ = forward(organizer(), replacement)
    second = buy(ann, [(case, 2)])
    expect cancel(organizer(), first).status() == 204 and given(second) == ""

    expect undo(organizer(), parcels[1]).status() == 204
    expect forward(organizer(), parcels[1]).status() == 404 and given(second) == "case 2+0"
    expect undo(organizer(), replacement).status() == 204
    expect forward(organizer(), replacement).status() == 204
  })
}

test "whether a change comes just before an undo or just after, the old parcel can't be sent" {
  (change, left) = each(
    (`{"address":"2 Cap Road"}`, "case 0+1"),
    (`{"accepts_blemishes":false}`, ""),
    (`{"accepts_splits":false}`, ""),
  )

  with_server(() => {
    ann = add_member("ann")
    _ = deliver(case, 0, blemished: 1)
    id = buy(ann, [(case, 2)], blemishes: true, splits: true)
    parcel = parcel_of(id)
    _ = forward(organizer(), parcel)
    statuses = simulate(only: [], () => tasks.map_index(2, i => {
      if i == 0 {
        undo(organizer(), parcel).status()
      } else {
        ann.patch("/orders/{id}", change).status()
      }
    }))

    expect statuses == [204, 204] and forward(organizer(), parcel).status() == 404
    expect given(id) == left
  })
}
