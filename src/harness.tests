// Runs the real server beside an empty database, on a simulated network and clock.
import json
import keys { FakeKeys }
import server/db { Schema }
import server/scenarios { Reply, TestClient, as_user }
import server/test_db
import ./database
import ./main

const organizer_token: Str = "the organizer's token for tests"

// The test database accepts any client, so its password is empty.
pub fn fake_keys() -> FakeKeys {
  FakeKeys.with_keys([("DATABASE_URL", "".bytes), ("ORGANIZER_TOKEN", organizer_token.bytes)])
}

// Each scene starts with these regions and parts, and 100 of each part are ordered.
pub const europe = 1
pub const asia = 2
pub const case = 1
pub const plate = 2

pub fn with_server(scene: fn()) {
  test_db.run(main.main, database.Migrations.steps, () => {
    for name in ["Europe", "Asia"] {
      expect organizer().post("/regions", json.object().put("name", name).finish()).status() == 201
    }

    for name in ["case", "plate"] {
      expect organizer().post("/parts", part(name, 100)).status() == 201
    }

    scene()
  })
}

// A scene in which this many of each part are ordered from the factory.
pub fn with_run(cases: Int, plates: Int, scene: fn()) {
  with_server(() => {
    set_ordered(case, cases)
    set_ordered(plate, plates)
    scene()
  })
}

pub fn part(name: Str, ordered: Int) -> Text {
  json.object().put("name", name).put("ordered", ordered).finish()
}

pub fn name_of(part_id: Int) -> Text {
  if part_id == case { "case" } else { "plate" }
}

// Changes how many of a part the factory agreed to make.
pub fn set_ordered(part_id: Int, ordered: Int) {
  expect organizer().put("/parts/{part_id}", part(name_of(part_id), ordered)).status() == 204
}

pub fn set_delayed(part_id: Int, is_delayed: Bool) {
  ordered = organizer().get("/parts").int_at("items.{part_id - 1}.ordered")
  body = json.object().put("name", name_of(part_id)).put("ordered", ordered)
  expect organizer().put("/parts/{part_id}", body.put("is_delayed", is_delayed).finish()).status()
    == 204
}

fn with_token(name: Str, token: Str) -> TestClient {
  as_user(name).with_header("authorization", "Bearer {token}")
}

pub fn organizer() -> TestClient { with_token("organizer", organizer_token) }

fn add_account(name: Str, body: Str) -> TestClient {
  id = organizer().post("/accounts", body).int_at("id")
  with_token(name, organizer().post("/accounts/{id}/token", "").text_at("token"))
}

pub fn add_member(name: Str, role: Str = "member") -> TestClient {
  add_account(name, json.object().put("name", name).put("role", role).finish())
}

pub fn add_volunteer(name: Str, region: Int = europe) -> TestClient {
  add_account(
    name,
    json.object().put("name", name).put("role", "volunteer").put("region_id", region).finish(),
  )
}

// The code of a 409.
pub fn conflict(reply: Reply) -> Text {
  expect reply.status() == 409
  reply.text_at("code")
}

// Each pair is a part and its quantity.
fn lines_of(pairs: [(Int, Int)]) -> List<Wanted> {
  pairs.map(((part_id, quantity)) => Wanted { part_id, quantity })
}

data Wanted is json.Json { part_id: Int, quantity: Int }

pub fn order_body(lines: [(Int, Int)], blemishes: Bool = false, splits: Bool = false) -> Text {
  json.object()
    .put("region_id", europe)
    .put("address", "1 Key Street")
    .put("accepts_blemishes", blemishes)
    .put("accepts_splits", splits)
    .put("lines", lines_of(lines))
    .finish()
}

pub fn place(
  member: TestClient,
  lines: [(Int, Int)],
  blemishes: Bool = false,
  splits: Bool = false,
) -> Int {
  member.post("/orders", order_body(lines, blemishes, splits)).int_at("id")
}

pub fn pay(order: Int) {
  expect organizer().post("/orders/{order}/payment", "").status() == 204
}

pub fn cancel(client: TestClient, order: Int) -> Reply {
  client.post("/orders/{order}/cancellation", "")
}

pub fn receive(inspector: TestClient, reference: Str, lines: [(Int, Int)]) -> Reply {
  inspector.post(
    "/shipments",
    json.object().put("reference", reference).put("lines", lines_of(lines)).finish(),
  )
}

pub fn grade(
  inspector: TestClient,
  shipment: Int,
  part_id: Int,
  good: Int,
  blemished: Int = 0,
  damaged: Int = 0,
  missing: Int = 0,
) -> Reply {
  body = json.object()
    .put("good", good)
    .put("blemished", blemished)
    .put("damaged", damaged)
    .put("missing", missing)
  inspector.put("/shipments/{shipment}/grades/{part_id}", body.finish())
}

// Places an order and pays for it.
pub fn buy(
  member: TestClient,
  lines: [(Int, Int)],
  blemishes: Bool = false,
  splits: Bool = false,
) -> Int {
  id = place(member, lines, blemishes, splits)
  pay(id)
  id
}

// Receives and grades a shipment of one part, and returns its id.
pub fn deliver(part_id: Int, good: Int, blemished: Int = 0, damaged: Int = 0) -> Int {
  reference = "shipment {organizer().get("/shipments").int_at("items.size")}"
  id = receive(organizer(), reference, [(part_id, good + blemished + damaged)]).int_at("id")
  expect grade(organizer(), id, part_id, good, blemished, damaged).status() == 204
  id
}

// An order's parcels, as in "case 1+0, plate 0+1 | plate 1+0". Each sum is good+blemished.
pub fn given(order: Int) -> Text {
  listed = json.parse(organizer().get("/parcels?order_id={order}").body)
  var parcels = List<Text>()
  for parcel in listed.at("items").items() {
    var lines = List<Text>()
    for line in parcel.at("lines").items() {
      name = name_of(line.at("part_id").int())
      lines.push("{name} {line.at("good").int()}+{line.at("blemished").int()}")
    }

    parcels.push(lines.join(", "))
  }

  parcels.join(" | ")
}

// Whether an order is due, and each count that's set aside or uncovered, as in "due, case aside 1"
// or "plate short 1".
pub fn outlook(order: Int) -> Text {
  shown = json.parse(organizer().get("/orders/{order}").body)
  var facts = List<Text>()
  if shown.at("is_due").opt_bool() == true { facts.push("due") }
  for line in shown.at("lines").items() {
    (name, uncovered) = (name_of(line.at("part_id").int()), line.at("uncovered").int())
    set_aside = line.at("set_aside").int()
    if set_aside != 0 { facts.push("{name} aside {set_aside}") }
    if uncovered != 0 { facts.push("{name} short {uncovered}") }
  }

  facts.join(", ")
}

// One of a part's figures in the overview, such as "reserve" or "in_stock.good".
pub fn figure(part_id: Int, field: Str) -> Int {
  organizer().get("/overview").int_at("parts.{part_id - 1}.{field}")
}

// The id of an order's latest parcel.
pub fn parcel_of(order: Int) -> Int {
  listed = organizer().get("/parcels?order_id={order}")
  listed.int_at("items.{listed.int_at("items.size") - 1}.id")
}

pub fn forward(volunteer: TestClient, parcel: Int) -> Reply {
  volunteer.post("/parcels/{parcel}/forwarding", `{"tracking":"RR123"}`)
}

pub fn retrack(volunteer: TestClient, parcel: Int, tracking: Str) -> Reply {
  volunteer.put("/parcels/{parcel}/forwarding", json.object().put("tracking", tracking).finish())
}

pub fn undo(volunteer: TestClient, parcel: Int) -> Reply {
  volunteer.delete("/parcels/{parcel}/forwarding")
}

pub fn confirm(member: TestClient, parcel: Int) -> Reply {
  member.post("/parcels/{parcel}/arrival", "")
}

// Forwards a parcel, and has this client record its arrival.
pub fn send_home(client: TestClient, parcel: Int) {
  expect forward(organizer(), parcel).status() == 204
  expect confirm(client, parcel).status() == 204
}

pub fn report(member: TestClient, parcel: Int, part_id: Int, quantity: Int) -> Reply {
  body =
    json.object().put("part_id", part_id).put("quantity", quantity).put("description", "cracked")
  member.post("/parcels/{parcel}/damage-reports", body.finish())
}

pub fn rule_on(inspector: TestClient, report_id: Int, is_approved: Bool) -> Reply {
  inspector.post(
    "/damage-reports/{report_id}/decision",
    json.object().put("is_approved", is_approved).finish(),
  )
}

// The member reports these parts, and the organizer approves that.
pub fn write_off(member: TestClient, parcel: Int, part_id: Int, quantity: Int) {
  id = report(member, parcel, part_id, quantity).int_at("id")
  expect rule_on(organizer(), id, true).status() == 204
}

pub fn release(client: TestClient, part_id: Int, good: Int, blemished: Int = 0) -> Reply {
  client.post(
    "/extras",
    json.object().put("part_id", part_id).put("good", good).put("blemished", blemished).finish(),
  )
}

// Every character that Unicode counts as white space.
pub fn white_space() -> List<Char> {
  var found = List<Char>()
  for code in 0..=0x10ffff {
    if Char.of(u32(code)) is some(char) and char.is_space() { found.push(char) }
  }

  found
}

// The characters next to those, and some that are invisible too.
pub fn nearly_white_space() -> Set<Char> {
  neighbors = white_space().flat_map(space => [Int(space) - 1, Int(space) + 1])
  codes = neighbors + [0x180e, 0x2060, 0xfeff]
  Set.of(codes.filter_map(code => Char.of(u32(code))).filter(char => not char.is_space()))
}
