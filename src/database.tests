import keys
import sql
import server/db { Db }
import server/scenarios
import server/test_db
import ./harness { add_member, buy, case, deliver, forward, organizer, parcel_of, with_server }

with scenarios
with Keys, keys.KeyChecks = harness.fake_keys()

fn refusal_of(statement: sql.Statement) -> Text {
  with db.Pool = db.new_pool(), Db = test_db.of_scene() {
    db.transaction(tx => tx.execute(statement)) catch e { return "{e}" }
  }

  "none"
}

test "the database itself refuses a write that breaks a rule" {
  with_server(() => {
    ann = add_member("ann")
    _ = deliver(case, 3, blemished: 1)
    _ = buy(ann, [(case, 1)])
    _ = forward(organizer(), parcel_of(buy(ann, [(case, 1)])))

    expect refusal_of("update parcel_line set good = 0, blemished = 1 where parcel_id = 1")
      .contains("blemishes_are_agreed")
    expect refusal_of("insert into extras_release (part_id, good, blemished) values (1, 2, 0)")
      .contains("parts_are_given_once")
    expect refusal_of("insert into extras_release (part_id, good, blemished) values (1, 0, 2)")
      .contains("parts_are_given_once")
    expect refusal_of("update parcel_line set good = 2 where parcel_id = 1")
      .contains("no_more_than_paid_for")
    expect refusal_of("update orders set paid_position = null where id = 1")
      .contains("no_more_than_paid_for")
    expect refusal_of("delete from parcel where id = 2").contains("forwarded_parcels_stay")
    expect refusal_of("delete from parcel where id = 1") == "none"
  })
}
