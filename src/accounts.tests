import keys
import tasks
import server/scenarios { Reply, TestClient, anonymous, wait }
import ./harness { add_member, add_volunteer, organizer, with_server }

with scenarios
with Keys, keys.KeyChecks = harness.fake_keys()

test "only the organizer hands out tokens, and a new token ends the last one" {
  with_server(() => {
    ann = add_member("ann")
    expect ann.get("/parts").status() == 200 and anonymous().get("/parts").status() == 401
    expect ann.post("/accounts/2/token", "").status() == 403
    expect organizer().post("/accounts/2/token", "").status() == 201
    expect ann.get("/parts").status() == 401
  })
}

test "the token that's a setting can't be replaced by a request" {
  with_server(() => {
    expect harness.conflict(organizer().post("/accounts/1/token", "")) == "token_is_a_setting"
    expect organizer().get("/overview").status() == 200
  })
}

// Makes a call as account 2, and replaces that account's token while the body is on its way.
fn status_if_overtaken(client: TestClient, call: fn(TestClient) -> Reply) -> Int {
  statuses = tasks.map_index(2, i => {
    if i == 0 { return call(client.with_slow_body(400ms)).status() }
    wait(100ms)
    organizer().post("/accounts/2/token", "").status()
  })

  expect statuses[1] == 201
  statuses[0]
}

test "a request that's under way can't outlast its token" {
  with_server(() => {
    thief = add_member("oz", "organizer")
    _ = harness.deliver(harness.case, 5)
    expect status_if_overtaken(thief, client => harness.release(client, harness.case, 5)) == 401
    expect organizer().get("/extras").int_at("items.size") == 0
  })
}

// Each route that writes, with a body that it can read.
const writes: List<(Text, Text, Text)> = [
  ("POST", "/accounts", `{"name":"oz again","role":"organizer"}`),
  ("POST", "/accounts/2/token", "null"),
  ("POST", "/regions", `{"name":"Oceania"}`),
  ("POST", "/parts", harness.part("knob", 1)),
  ("PUT", "/parts/1", harness.part("case", 1)),
  ("POST", "/orders", harness.order_body([(1, 1)])),
  ("PATCH", "/orders/1", `{"address":"2 Cap Road"}`),
  ("POST", "/orders/1/payment", "null"),
  ("POST", "/orders/1/cancellation", "null"),
  ("POST", "/shipments", `{"reference":"more","lines":[{"part_id":1,"quantity":1}]}`),
  ("DELETE", "/shipments/1", "null"),
  ("PUT", "/shipments/1/grades/1", `{"good":1}`),
  ("POST", "/parcels/1/forwarding", `{"tracking":"RR123"}`),
  ("PUT", "/parcels/1/forwarding", `{"tracking":"RR123"}`),
  ("DELETE", "/parcels/1/forwarding", "null"),
  ("POST", "/parcels/1/arrival", "null"),
  ("POST", "/parcels/1/damage-reports", `{"part_id":1,"quantity":1,"description":"bent"}`),
  ("POST", "/damage-reports/1/decision", `{"is_approved":true}`),
  ("POST", "/extras", `{"part_id":1,"good":1}`),
]

test "every write refuses a token that was replaced meanwhile, before it looks at any row" {
  (method, path, body) = each(writes)
  with_server(() => {
    thief = add_member("oz", "organizer")
    expect status_if_overtaken(thief, client => client.call(method, path, body)) == 401
  })
}

test "a volunteer has a region, and nobody else does" {
  with_server(() => {
    for body in [
      `{"name":"vi","role":"volunteer"}`,
      `{"name":"vi","role":"volunteer","region_id":9}`,
      `{"name":"vi","role":"member","region_id":1}`,
    ] {
      expect organizer().post("/accounts", body).status() == 400
    }

    expect add_volunteer("vi").get("/accounts").status() == 403
    expect organizer().get("/accounts").int_at("items.1.region_id") == harness.europe
  })
}
