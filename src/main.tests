// These tests run the real server beside an empty database, on a simulated network and clock.
import json
import keys { FakeKeys }
import server/db { Schema }
import server/scenarios { TestClient, anonymous, as_user }
import server/test_db

with scenarios

const organizer_token: Str = "the organizer's token for tests"

// The test database accepts any client, so its password is empty.
with Keys, KeyChecks =
  FakeKeys.with_keys([("DATABASE_URL", "".bytes), ("ORGANIZER_TOKEN", organizer_token.bytes)])

fn with_server(scene: fn()) { test_db.run(main, database.Migrations.steps, scene) }

fn with_token(name: Str, token: Str) -> TestClient {
  as_user(name).with_header("authorization", "Bearer {token}")
}

fn organizer() -> TestClient { with_token("organizer", organizer_token) }

fn add_member(name: Str) -> TestClient {
  body = json.object().put("name", name).put("role", "member").finish()
  id = organizer().post("/accounts", body).int_at("id")
  with_token(name, organizer().post("/accounts/{id}/token", "").text_at("token"))
}

test "only the organizer hands out tokens, and a new token ends the last one" {
  with_server(() => {
    ann = add_member("ann")
    expect ann.get("/parts").int_at("items.size") == 0 and anonymous().get("/parts").status() == 401
    expect ann.post("/accounts/2/token", "").status() == 403
    expect organizer().post("/accounts/2/token", "").status() == 201
    expect ann.get("/parts").status() == 401
  })
}
