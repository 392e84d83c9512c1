import keys
import server/scenarios
import ./harness { add_member, conflict, organizer, part, with_server }

with scenarios
with Keys, keys.KeyChecks = harness.fake_keys()

test "the organizer keeps the catalog, and everyone reads it" {
  with_server(() => {
    ivy = add_member("ivy", "inspector")
    expect ivy.post("/parts", part("knob", 5)).status() == 403
    expect ivy.put("/parts/1", part("case", 5)).status() == 403
    expect ivy.post("/regions", `{"name":"Mars"}`).status() == 403

    expect organizer().put("/parts/1", part("case", 120)).status() == 204
    expect organizer().put("/parts/9", part("knob", 1)).status() == 404
    expect organizer().post("/parts", part("knob", -1)).status() == 400
    expect ivy.get("/parts").int_at("items.0.ordered") == 120
    expect ivy.get("/regions").text_at("items.1.name") == "Asia"
  })
}

test "a name is used once" {
  with_server(() => {
    expect conflict(organizer().post("/parts", part("case", 5))) == "name_taken"
    expect conflict(organizer().put("/parts/2", part("case", 5))) == "name_taken"
    expect conflict(organizer().post("/regions", `{"name":"Asia"}`)) == "name_taken"
  })
}
