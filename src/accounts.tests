import keys
import tasks
import server/scenarios { anonymous, wait }
import ./harness { add_member, add_volunteer, organizer, with_server }

with scenarios
with Keys, keys.KeyChecks = harness.fake_keys()

test "only the organizer hands out tokens, and a new token ends the last one" {
  with_server(() => {
    ann = add_member("ann")
    expect ann.get("/parts").status() == 200 and anonymous().get("/parts").status() == 401
    expect ann.post("/accounts/2/token", "").status() == 403
    expect organizer().post("/accounts/2/token", "").status() == 201
    expect ann.get("/parts").status() == 401
  })
}

test "a request that's under way can't outlast its token" {
  with_server(() => {
    thief = add_member("oz", "organizer")
    _ = harness.deliver(harness.case, 5)
    statuses = tasks.map_index(2, i => {
      if i == 0 {
        return harness.release(thief.with_slow_body(400ms), harness.case, 5).status()
      }

      wait(100ms)
      organizer().post("/accounts/2/token", "").status()
    })

    expect statuses == [401, 201]
    expect organizer().get("/extras").int_at("items.size") == 0
  })
}

test "a volunteer has a region, and nobody else does" {
  with_server(() => {
    for body in [
      `{"name":"vi","role":"volunteer"}`,
      `{"name":"vi","role":"volunteer","region_id":9}`,
      `{"name":"vi","role":"member","region_id":1}`,
    ] {
      expect organizer().post("/accounts", body).status() == 400
    }

    expect add_volunteer("vi").get("/accounts").status() == 403
    expect organizer().get("/accounts").int_at("items.1.region_id") == harness.europe
  })
}
