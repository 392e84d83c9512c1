import keys
import tasks
import server/scenarios
import ./harness {
  add_member, add_volunteer, asia, buy, case, confirm, conflict, deliver, forward, given, organizer,
  parcel_of, with_server,
}

with scenarios
with Keys, keys.KeyChecks = harness.fake_keys()

test "the region's volunteer forwards a parcel, and then it arrives" {
  with_server(() => {
    (ann, vi) = (add_member("ann"), add_volunteer("vi"))
    _ = deliver(case, 1)
    id = parcel_of(buy(ann, [(case, 1)]))
    expect vi.get("/parcels?status=allocated").int_at("items.0.id") == id
    expect conflict(confirm(ann, id)) == "not_forwarded"

    expect forward(vi, id).status() == 204
    expect vi.get("/parcels?status=allocated").int_at("items.size") == 0
    shown = ann.get("/parcels/{id}")
    expect shown.text_at("status") == "forwarded" and shown.text_at("tracking") == "RR123"

    expect confirm(ann, id).status() == 204
    expect ann.get("/parcels/{id}").text_at("status") == "arrived"
    expect conflict(confirm(ann, id)) == "already_arrived"
    expect conflict(forward(vi, id)) == "already_forwarded"
  })
}

test "nobody else forwards it, not even its member" {
  with_server(() => {
    wu = add_volunteer("wu", asia)  // Their own order goes to Europe.
    _ = deliver(case, 1)
    id = parcel_of(buy(wu, [(case, 1)]))
    expect forward(wu, id).status() == 403

    for stranger in [add_member("bo"), add_volunteer("xi", asia), add_member("ivy", "inspector")] {
      expect stranger.get("/parcels/{id}").status() == 404
      expect forward(stranger, id).status() == 404 and confirm(stranger, id).status() == 404
    }
  })
}

test "when two volunteers forward a parcel at once, one is refused" {
  with_server(() => {
    volunteers = [add_volunteer("vi"), add_volunteer("wu")]
    _ = deliver(case, 1)
    id = parcel_of(buy(add_member("ann"), [(case, 1)]))
    statuses =
      simulate(only: [], () => tasks.map_index(2, i => forward(volunteers[i], id).status()))
    expect statuses.sorted() == [204, 409]
  })
}

test "as parcels arrive safely, the reserve goes to the orders that are left" {
  with_server(() => {
    ann = add_member("ann")
    expect organizer().put("/parts/{case}", harness.part("case", 4)).status() == 204
    orders = List.filled_by(4, _ => buy(ann, [(case, 1)]))
    _ = deliver(case, 4, damaged: 1)

    for order in orders[..3] {
      expect given(orders[3]) == ""
      expect forward(organizer(), parcel_of(order)).status() == 204
      expect confirm(ann, parcel_of(order)).status() == 204
    }

    expect given(orders[3]) == "case 1+0"
  })
}
