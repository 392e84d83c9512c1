import keys
import tasks
import unicode
import server/scenarios { Reply }
import ./harness {
  add_member, add_volunteer, case, conflict, grade, organizer, plate, receive, with_server,
}

with scenarios
with Keys, keys.KeyChecks = harness.fake_keys()

test "a shipment is inspected once each of its lots is graded" {
  with_server(() => {
    ivy = add_member("ivy", "inspector")
    id = receive(ivy, "one", [(case, 10), (plate, 5)]).int_at("id")
    expect grade(ivy, id, case, 7, 2, 1).status() == 204
    expect ivy.get("/shipments/{id}").json_at("is_inspected") == "false"
    expect grade(ivy, id, plate, 4, missing: 1).status() == 204

    shown = ivy.get("/shipments")
    expect shown.json_at("items.0.is_inspected") == "true"
    expect shown.int_at("items.0.lines.0.blemished") == 2
      and shown.int_at("items.0.lines.0.inspector_id") == 2
    expect conflict(ivy.delete("/shipments/{id}")) == "inspected"
  })
}

test "grades account for the whole lot, and only inspectors give them" {
  with_server(() => {
    id = receive(organizer(), "one", [(case, 10)]).int_at("id")
    expect grade(organizer(), id, case, 9).status() == 400
    expect grade(organizer(), id, case, 10, 1).status() == 400
    expect grade(organizer(), id, case, 11, -1).status() == 400
    expect grade(organizer(), id, plate, 10).status() == 404

    for other in [add_member("ann"), add_volunteer("vi")] {
      expect grade(other, id, case, 10).status() == 403
      expect receive(other, "two", [(case, 1)]).status() == 403
      expect other.delete("/shipments/{id}").status() == 403
    }
  })
}

test "a grade that's left out is 0" {
  with_server(() => {
    id = receive(organizer(), "one", [(case, 10)]).int_at("id")
    expect organizer().put("/shipments/{id}/grades/{case}", `{"good":10}`).status() == 204
    shown = organizer().get("/shipments/{id}")
    expect ["good", "blemished", "damaged", "missing"].map(field => shown.int_at("lines.0.{field}"))
      == [10, 0, 0, 0]
  })
}

test "a shipment is recorded once, and a mistaken one can be removed" {
  with_server(() => {
    id = receive(organizer(), "one", [(case, 10)]).int_at("id")
    expect conflict(receive(organizer(), "one", [(case, 1)])) == "already_recorded"
    expect organizer().delete("/shipments/{id}").status() == 204
    expect receive(organizer(), "one", [(case, 1)]).status() == 201
  })
}

fn record(reference: Str) -> Reply { receive(organizer(), reference, [(case, 1)]) }

test "a reference is the same in any case, and with spaces at either end" {
  with_server(() => {
    id = record("First").int_at("id")
    for same in ["first ", " FIRST", "First"] {
      expect conflict(record(same)) == "already_recorded"
    }

    expect record("First 2").status() == 201

    expect organizer().delete("/shipments/{id}").status() == 204
    expect organizer().get("/shipments/{record("first ").int_at("id")}").text_at("reference")
      == "first "
  })
}

test "a pasted reference is the same with a line break, a tab or a wide space" {
  with_server(() => {
    expect record("Box 7").status() == 201
    for same in ["Box 7\n", "Box 7\r\n", "Box 7\u{a0}", "Box 7\u{3000}", "\tbox 7"] {
      expect conflict(record(same)) == "already_recorded"
    }

    expect organizer().get("/shipments/{record("Box 8\n").int_at("id")}").text_at("reference")
      == "Box 8\n"
    expect conflict(record("Box 8")) == "already_recorded" and record("Box7").status() == 201
  })
}

// Only the case of A to Z is ignored, and only white space at either end, so the rest of these all
// differ.
const spellings: List<Text> = ["az", "AZ", "aZ", "a z", "a  z", "é", "É", "k", "\u{212a}", "%", ""]
const paddings: List<Text> = ["", " ", "  ", "\t", "\u{a0}", "\r\n", "\u{200b}"]

fn box_of(reference: Str) -> Text { unicode.trim(reference).lower_ascii() }

test "a reference is refused exactly if it names a box that's recorded" (
  typed: [(u8, u8, u8); 24],
) {
  with_server(() => {
    var boxes = Set<Text>()
    for (before, word, after) in typed {
      (start, end) = (paddings[Int(before) % paddings.size], paddings[Int(after) % paddings.size])
      reference = start + spellings[Int(word) % spellings.size] + end
      reply = record(reference)
      if reference.is_empty() {
        expect reply.status() == 400
      } else if boxes.has(box_of(reference)) {
        expect conflict(reply) == "already_recorded"
      } else {
        boxes.add(box_of(reference))
        expect organizer().get("/shipments/{reply.int_at("id")}").text_at("reference") == reference
      }
    }
  })
}

test "every white space is ignored at either end, and its neighbors aren't" {
  with_server(() => {
    expect record("box").status() == 201
    for space in harness.white_space() {
      expect conflict(record("{space}box{space}")) == "already_recorded"
    }

    for other in harness.nearly_white_space() { expect record("{other}box{other}").status() == 201 }
  })
}

test "when two inspectors record one box at once, one is refused" {
  with_server(() => {
    inspectors = [add_member("ivy", "inspector"), add_member("ian", "inspector")]
    statuses = simulate(only: [], () => tasks.map_index(2, i => {
      receive(inspectors[i], if i == 0 { "First" } else { "first " }, [(case, 1)]).status()
    }))

    expect statuses.sorted() == [201, 409]
  })
}
