import json
import keys
import tasks
import server/scenarios { Reply, TestClient, anonymous, wait }
import ./harness {
  add_member, add_volunteer, asia, buy, case, confirm, conflict, deliver, figure, forward, given,
  grade, organizer, parcel_of, report, retrack, rule_on, send_home, undo, with_run, with_server,
  write_off,
}

with scenarios
with Keys, keys.KeyChecks = harness.fake_keys()

test "the region's volunteer forwards a parcel, and then it arrives" {
  with_server(() => {
    (ann, vi) = (add_member("ann"), add_volunteer("vi"))
    _ = deliver(case, 1)
    id = parcel_of(buy(ann, [(case, 1)]))
    expect vi.get("/parcels?status=allocated").int_at("items.0.id") == id
    expect conflict(confirm(ann, id)) == "not_forwarded"

    expect forward(vi, id).status() == 204
    expect vi.get("/parcels?status=allocated").int_at("items.size") == 0
    shown = ann.get("/parcels/{id}")
    expect shown.text_at("status") == "forwarded" and shown.text_at("tracking") == "RR123"

    expect confirm(ann, id).status() == 204
    expect ann.get("/parcels/{id}").text_at("status") == "arrived"
    expect conflict(confirm(ann, id)) == "already_arrived"
    expect conflict(forward(vi, id)) == "already_forwarded"
  })
}

test "nobody else forwards it, not even its member" {
  with_server(() => {
    wu = add_volunteer("wu", asia)  // Their own order goes to Europe.
    _ = deliver(case, 1)
    id = parcel_of(buy(wu, [(case, 1)]))
    expect forward(wu, id).status() == 403

    for stranger in [add_member("bo"), add_volunteer("xi", asia), add_member("ivy", "inspector")] {
      expect stranger.get("/parcels/{id}").status() == 404
      expect forward(stranger, id).status() == 404 and confirm(stranger, id).status() == 404
    }
  })
}

test "when two volunteers forward a parcel at once, one is refused" {
  with_server(() => {
    volunteers = [add_volunteer("vi"), add_volunteer("wu")]
    _ = deliver(case, 1)
    id = parcel_of(buy(add_member("ann"), [(case, 1)]))
    statuses =
      simulate(only: [], () => tasks.map_index(2, i => forward(volunteers[i], id).status()))
    expect statuses.sorted() == [204, 409]
  })
}

test "as parcels arrive safely, the reserve goes to the orders that are left" {
  with_server(() => {
    ann = add_member("ann")
    harness.set_ordered(case, 4)
    orders = List.filled_by(4, _ => buy(ann, [(case, 1)]))
    _ = deliver(case, 4, damaged: 1)

    for order in orders[..3] {
      expect given(orders[3]) == ""
      send_home(ann, parcel_of(order))
    }

    expect given(orders[3]) == "case 1+0"
  })
}

fn ids_in(page: Reply) -> List<Int> {
  List.filled_by(page.int_at("items.size"), at => page.int_at("items.{at}.id"))
}

test "a volunteer lists parcels by status, by order and a page at a time" {
  with_run(10, 10, () => {
    vera = add_volunteer("vera")
    orders = ["ann", "bob", "cy"].map(name => buy(add_member(name), [(case, 1)]))
    _ = deliver(case, 3)
    (anns, bobs, cys) = (parcel_of(orders[0]), parcel_of(orders[1]), parcel_of(orders[2]))
    send_home(vera, anns)
    expect forward(vera, bobs).status() == 204

    expect ids_in(vera.get("/parcels?status=arrived")) == [anns]
    expect ids_in(vera.get("/parcels?status=forwarded")) == [bobs]
    expect ids_in(vera.get("/parcels?status=arrived&order_id={orders[1]}")).is_empty()

    first = vera.get("/parcels?limit=2")
    last = vera.get("/parcels?limit=2&after={first.text_at("next")}")
    expect ids_in(first) == [anns, bobs] and ids_in(last) == [cys]
    expect json.parse(last.body).at("next").opt_text() is none

    for query in ["status=lost", "limit=0", "limit=101", "after=x"] {
      expect vera.get("/parcels?{query}").status() == 400
    }
  })
}

// ## Undoing a forwarding

data Sent { ann: TestClient, vera: TestClient, order: Int, shipment: Int, parcel: Int }

// Ann pays for a case, this many come, and Vera forwards Ann's.
fn send_a_case(come: Int = 1) -> Sent {
  harness.set_ordered(case, 10)
  (ann, vera) = (add_member("ann"), add_volunteer("vera"))
  order = buy(ann, [(case, 1)])
  shipment = deliver(case, come)
  parcel = parcel_of(order)
  expect forward(vera, parcel).status() == 204
  Sent { ann, vera, order, shipment, parcel }
}

fn shown(parcel: Int) -> Text { organizer().get("/parcels/{parcel}").body }

test "an undone parcel is as it was before, and can be forwarded again" {
  with_server(() => {
    harness.set_ordered(case, 10)
    (vera, vic) = (add_volunteer("vera"), add_volunteer("vic"))
    orders = ["ann", "bob"].map(name => buy(add_member(name), [(case, 1)]))
    _ = deliver(case, 2)
    (anns, bobs) = (parcel_of(orders[0]), parcel_of(orders[1]))
    before = shown(anns)
    others = (shown(bobs), organizer().get("/overview").body)
    expect figure(case, "on_the_way") == 2

    expect vera.post("/parcels/{anns}/forwarding", `{"tracking":"T1"}`).status() == 204
    expect (shown(bobs), organizer().get("/overview").body) == others
    wait(1h)
    expect undo(vera, anns).status() == 204 and shown(anns) == before
    expect vera.get("/parcels?status=allocated").int_at("items.0.id") == anns
    expect (shown(bobs), organizer().get("/overview").body) == others

    expect vic.post("/parcels/{anns}/forwarding", `{"tracking":"T2"}`).status() == 204
    again = vic.get("/parcels/{anns}")
    expect again.text_at("tracking") == "T2"
    expect organizer().get("/accounts").text_at("items.{again.int_at("forwarded_by") - 1}.name")
      == "vic"
    expect (shown(bobs), organizer().get("/overview").body) == others
  })
}

test "an undo that's sent again with its key doesn't undo a later forwarding" {
  with_server(() => {
    Sent { vera, parcel, .. } = send_a_case()
    retrying = vera.with_header("idempotency-key", "undo")
    expect undo(retrying, parcel).status() == 204
    expect vera.post("/parcels/{parcel}/forwarding", `{"tracking":"T2"}`).status() == 204

    expect undo(retrying, parcel).status() == 204
    after = vera.get("/parcels/{parcel}")
    expect after.text_at("status") == "forwarded" and after.text_at("tracking") == "T2"
  })
}

test "only the region's volunteers and the organizer undo a forwarding" {
  with_server(() => {
    Sent { ann, vera, parcel, .. } = send_a_case()
    before = shown(parcel)
    expect undo(ann, parcel).status() == 403 and undo(anonymous(), parcel).status() == 401
    for stranger in [add_member("bob"), add_member("ivy", "inspector"), add_volunteer("xi", asia)] {
      expect undo(stranger, parcel).status() == 404
    }

    expect shown(parcel) == before
    expect undo(add_volunteer("vic"), parcel).status() == 204
    expect undo(ann, parcel).status() == 403
    expect forward(vera, parcel).status() == 204 and undo(organizer(), parcel).status() == 204
  })
}

test "whoever has a role and an order undoes its forwarding only if they could record it" {
  (role, status) = each(("inspector", 403), ("asia", 403), ("europe", 204))
  with_server(() => {
    wu = match role {
      "asia" => add_volunteer("wu", asia)
      "europe" => add_volunteer("wu")
      else => add_member("wu", role)
    }

    _ = deliver(case, 1)
    id = parcel_of(buy(wu, [(case, 1)]))
    _ = forward(organizer(), id)
    expect undo(wu, id).status() == status and forward(wu, id).status() == status
  })
}

test "a parcel that's unsent or has arrived has no forwarding to undo" {
  with_server(() => {
    harness.set_ordered(case, 10)
    (ann, vera) = (add_member("ann"), add_volunteer("vera"))
    order = buy(ann, [(case, 1)])
    _ = deliver(case, 1)
    id = parcel_of(order)
    expect conflict(undo(vera, id)) == "not_forwarded"

    expect forward(vera, id).status() == 204 and undo(vera, id).status() == 204
    for reply in [undo(vera, id), confirm(ann, id), report(ann, id, case, 1)] {
      expect conflict(reply) == "not_forwarded"
    }

    expect forward(vera, id).status() == 204 and confirm(ann, id).status() == 204
    expect conflict(undo(vera, id)) == "already_arrived" and undo(vera, id + 1).status() == 404
  })
}

test "a parcel with a report stays forwarded, even if the report is rejected" {
  with_server(() => {
    Sent { ann, vera, parcel, .. } = send_a_case()
    before = shown(parcel)
    id = report(ann, parcel, case, 1).int_at("id")
    expect conflict(undo(vera, parcel)) == "has_report"

    expect rule_on(organizer(), id, false).status() == 204
    expect conflict(undo(vera, parcel)) == "has_report" and shown(parcel) == before

    expect confirm(ann, parcel).status() == 204
    expect conflict(undo(vera, parcel)) == "already_arrived"
  })
}

test "a replacement's forwarding can be undone" {
  with_server(() => {
    Sent { ann, vera, order, parcel, .. } = send_a_case(come: 3)
    write_off(ann, parcel, case, 1)
    replacement = parcel_of(order)
    expect forward(vera, replacement).status() == 204 and undo(vera, replacement).status() == 204

    undone = ann.get("/parcels/{replacement}")
    expect undone.text_at("status") == "allocated" and undone.json_at("is_replacement") == "true"
    expect ann.get("/parcels").int_at("items.size") == 2
    expect ann.get("/orders/{order}").int_at("lines.0.replacements_waiting") == 0
    expect figure(case, "in_stock.good") == 1
    expect conflict(undo(vera, parcel)) == "has_report"
  })
}

test "a corrected grade can take back a parcel whose forwarding was undone" {
  with_server(() => {
    Sent { ann, vera, order, shipment, parcel } = send_a_case()
    expect conflict(grade(organizer(), shipment, case, 0, damaged: 1)) == "parts_gone"
    expect undo(vera, parcel).status() == 204
    expect grade(organizer(), shipment, case, 0, damaged: 1).status() == 204
    expect ann.get("/parcels/{parcel}").status() == 404
    expect ann.get("/orders/{order}").int_at("lines.0.waiting") == 1
  })
}

test "a parcel arrives or is reported on before its forwarding is undone, or not at all" {
  is_report = each(true, false)
  with_server(() => {
    Sent { ann, vera, parcel, .. } = send_a_case()
    statuses = simulate(only: [], () => tasks.map_index(2, i => {
      if i == 0 { return undo(vera, parcel).status() }
      if is_report { report(ann, parcel, case, 1).status() } else { confirm(ann, parcel).status() }
    }))

    is_unsent = ann.get("/parcels/{parcel}").text_at("status") == "allocated"
    expect statuses
      == if is_unsent {
        [204, 409]
      } else {
        [409, if is_report { 201 } else { 204 }]
      }
  })
}

// ## Fixing the tracking

test "fixing the tracking changes nothing else, whatever has happened to the order" {
  with_server(() => {
    harness.set_ordered(case, 10)
    (ann, bob) = (add_member("ann"), add_member("bob"))
    (vera, vic) = (add_volunteer("vera"), add_volunteer("vic"))
    orders = [ann, bob].map(member => buy(member, [(case, 1)], blemishes: true))
    _ = deliver(case, 0, blemished: 1)
    id = parcel_of(orders[0])
    expect conflict(retrack(vera, id, "T1")) == "not_forwarded"

    expect vera.post("/parcels/{id}/forwarding", `{"tracking":"T1"}`).status() == 204
    changes = `{"accepts_blemishes":false,"address":"2 Cap Road"}`
    expect ann.patch("/orders/{orders[0]}", changes).status() == 204
    before = shown(id)
    wait(1h)
    expect retrack(vic, id, "T2").status() == 204
    expect shown(id) == before.replace(`"T1"`, `"T2"`) and given(orders[1]) == ""

    expect confirm(ann, id).status() == 204 and report(ann, id, case, 1).status() == 201
    arrived = shown(id)
    expect retrack(organizer(), id, "T3").status() == 204
    expect shown(id) == arrived.replace(`"T2"`, `"T3"`)
  })
}

test "tracking is fixed only by those who could record it, and is checked in the same way" {
  with_server(() => {
    Sent { ann, vera, parcel, .. } = send_a_case()
    before = shown(parcel)
    for tracking in ["", "x".repeat(101)] { expect retrack(vera, parcel, tracking).status() == 400 }
    expect retrack(ann, parcel, "T2").status() == 403
    expect retrack(anonymous(), parcel, "T2").status() == 401
    for stranger in [add_member("bob"), add_member("ivy", "inspector"), add_volunteer("xi", asia)] {
      expect retrack(stranger, parcel, "T2").status() == 404
    }

    expect shown(parcel) == before
  })
}

test "a fix that races an undo leaves the parcel unsent, with no tracking" {
  with_server(() => {
    Sent { vera, parcel, .. } = send_a_case()
    statuses = simulate(only: [], () => tasks.map_index(2, i => {
      if i == 0 { undo(vera, parcel).status() } else { retrack(organizer(), parcel, "T2").status() }
    }))

    expect statuses[0] == 204 and statuses[1] is 204 | 409
    expect shown(parcel).contains(`"allocated"`) and not shown(parcel).contains("tracking")
  })
}
