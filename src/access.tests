import json
import keys
import server/access_test { Customer }
import server/request_search
import server/scenarios { Reply, TestClient }
import server/two_worlds
import ./harness { add_member, add_volunteer, case, organizer, plate, with_server }

with scenarios
with Keys, keys.KeyChecks = harness.fake_keys()

// The member has an unpaid order, a canceled one, a parcel whose forwarding was undone, and a
// forwarded one with a report.
fn set_up_member(name: Str) -> Customer {
  member = add_member(name)
  body = harness.order_body([(case, 20)], blemishes: true).replace("Key Street", name)
  orders = List.filled_by(3, _ => member.post("/orders", body).int_at("id"))
  _ = harness.cancel(member, member.post("/orders", body).int_at("id"))
  _ = harness.deliver(case, 80)
  for order in orders[..2] { harness.pay(order) }

  undone = harness.parcel_of(orders[1])
  _ = (harness.forward(organizer(), undone), harness.undo(organizer(), undone))

  parcel = harness.parcel_of(orders[0])
  _ = (harness.forward(organizer(), parcel), harness.retrack(organizer(), parcel, "RR124"))
  _ = member.post(
    "/parcels/{parcel}/damage-reports",
    `{"part_id":1,"quantity":1,"description":"NAME"}`.replace("NAME", name),
  )
  _ = harness.release(organizer(), case, 1)
  _ = add_volunteer("a volunteer", harness.asia)
  _ = member.get("/orders?after={member.get("/orders?limit=1").text_at("next")}")
  _ = member.get("/parcels?after={member.get("/parcels?limit=1").text_at("next")}")
  Customer {
    people: [member],
    staff: [organizer()],
    staff_only: [
      "/accounts/*", "/shipments/*", "/overview", "/extras", "POST PUT /parts/*", "POST /regions",
      "/orders/:id/payment", "/parcels/:id/forwarding", "/damage-reports/:id/decision",
    ],
  }
}

// This finds each route by itself, including any that's added later.
test "each route keeps members apart" {
  set_time_limit(5m)
  access_test.run(with_server, set_up_member, [:shared("GET /parts"), :shared("GET /regions")])
}

// One of each role that mustn't see a European order. The member has an order there too.
fn strangers() -> List<TestClient> {
  bo = add_member("bo")
  _ = harness.place(bo, [(case, 1)])
  [bo, add_volunteer("wu", harness.asia), add_member("ivy", "inspector")]
}

test "a stranger can't tell what was ordered, or where it's going" {
  set_time_limit(5m)
  two_worlds.run(with_server, worlds => {
    ann = add_member("ann")
    other =
      harness.order_body([(case, 2), (plate, 3)], true, true).replace("Key Street", "Cap Road")
    _ = worlds.secretly_either(
      owner: ann,
      outsiders: strangers(),
      () => ann.post("/orders", harness.order_body([(case, 1)])),
      () => ann.post("/orders", other),
    )
  })
}

// An inspector sees the report, and still mustn't learn more from it.
test "a stranger can't tell the address or the tracking of a parcel that was reported damaged" {
  set_time_limit(5m)
  two_worlds.run(with_server, worlds => {
    ann = add_member("ann")
    _ = harness.deliver(case, 3)
    order = harness.buy(ann, [(case, 1)])
    _ = worlds.secretly_either(
      owner: ann,
      outsiders: strangers(),
      () => send_to(ann, order, "Cap Road"),
      () => send_to(ann, order, "Switch Lane"),
    )
    expect harness.report(ann, harness.parcel_of(order), case, 1).status() == 201
  })
}

fn send_to(member: TestClient, order: Int, address: Str) -> Reply {
  _ = member.patch("/orders/{order}", json.object().put("address", address).finish())
  tracking = json.object().put("tracking", "to {address}").finish()
  organizer().post("/parcels/{harness.parcel_of(order)}/forwarding", tracking)
}

fn set_up_everyone(name: Str) -> Customer {
  Customer {
    people: [organizer(), set_up_member(name).people[0], add_volunteer("{name}'s volunteer")],
  }
}

// A search takes many seconds, so the full range of seeds would take most of an hour.
type FewSeeds = u8 where it < 4

test "no request gets a 500" (seed: FewSeeds) {
  set_time_limit(5m)
  request_search.run(with_server, seed, set_up_everyone, requests: 250)
}
