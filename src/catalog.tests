import keys
import server/scenarios
import ./harness { add_member, conflict, organizer, part, with_server }

with scenarios
with Keys, keys.KeyChecks = harness.fake_keys()

test "the organizer keeps the catalog, and everyone reads it" {
  with_server(() => {
    ivy = add_member("ivy", "inspector")
    expect ivy.post("/parts", part("knob", 5)).status() == 403
    expect ivy.put("/parts/1", part("case", 5)).status() == 403
    expect ivy.post("/regions", `{"name":"Mars"}`).status() == 403

    expect organizer().put("/parts/1", part("case", 120)).status() == 204
    expect organizer().put("/parts/9", part("knob", 1)).status() == 404
    expect organizer().post("/parts", part("knob", -1)).status() == 400
    expect ivy.get("/parts").int_at("items.0.ordered") == 120
    expect ivy.get("/regions").text_at("items.1.name") == "Asia"
  })
}

test "a name is used once" {
  with_server(() => {
    expect conflict(organizer().post("/parts", part("case", 5))) == "name_taken"
    expect conflict(organizer().put("/parts/2", part("case", 5))) == "name_taken"
    expect conflict(organizer().post("/regions", `{"name":"Asia"}`)) == "name_taken"
  })
}

fn delays() -> List<Text> {
  listed = organizer().get("/parts")
  List.filled_by(listed.int_at("items.size"), at => listed.json_at("items.{at}.is_delayed"))
}

test "a part is delayed only when the organizer says so, and until they say otherwise" {
  with_server(() => {
    knob = `{"name":"knob","ordered":5,"is_delayed":true}`
    expect organizer().post("/parts", knob).status() == 201
    expect delays() == ["false", "false", "true"]

    for wrong in [`"yes"`, "1", "null"] {
      expect organizer().put("/parts/3", knob.replace("true", wrong)).status() == 400
      expect organizer().post("/parts", knob.replace("true", wrong)).status() == 400
    }

    expect organizer().put("/parts/3", part("knob", 6)).status() == 204
    expect organizer().put("/parts/1", knob.replace("knob", "case")).status() == 204
    expect delays() == ["true", "false", "true"]

    expect organizer().put("/parts/3", knob.replace("true", "false")).status() == 204
    expect delays() == ["true", "false", "false"]
  })
}

test "a full catalog takes no more parts, but those in it can still be changed" {
  with_server(() => {
    for id in 3..=200 {
      expect organizer().post("/parts", part("part {id}", 1)).int_at("id") == id
    }

    expect conflict(organizer().post("/parts", part("one more", 1))) == "too_many_parts"
    expect organizer().put("/parts/200", part("renamed", 1)).status() == 204
  })
}
