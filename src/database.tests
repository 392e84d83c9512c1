import keys
import sql
import server/db { Db }
import server/scenarios
import server/test_db
import ./harness {
  add_member, buy, case, deliver, forward, grade, organizer, parcel_of, plate, receive, with_server,
}

with scenarios
with Keys, keys.KeyChecks = harness.fake_keys()

fn refusal_of(statement: sql.Statement) -> Text {
  with db.Pool = db.new_pool(), Db = test_db.of_scene() {
    db.transaction(tx => tx.execute(statement)) catch e { return "{e}" }
  }

  "none"
}

// A statement that gives an order one more parcel, with one line.
fn new_parcel(order: Int, part: Int, good: Int, blemished: Int = 0) -> sql.Statement {
  """
    with added as (insert into parcel (order_id) values ({order}) returning id)
    insert into parcel_line select id, {order}, {part}, {good}, {blemished} from added
    """
}

test "the database itself refuses a write that breaks a rule" {
  with_server(() => {
    ann = add_member("ann")
    _ = deliver(case, 3, blemished: 1)
    _ = buy(ann, [(case, 1)])
    _ = forward(organizer(), parcel_of(buy(ann, [(case, 1)])))

    expect refusal_of("update parcel_line set good = 0, blemished = 1 where parcel_id = 1")
      .contains("no_unagreed_blemishes")
    expect refusal_of("insert into extras_release (part_id, good, blemished) values (1, 2, 0)")
      .contains("only_stock_is_given")
    expect refusal_of("insert into extras_release (part_id, good, blemished) values (1, 0, 2)")
      .contains("only_stock_is_given")
    expect refusal_of("update parcel_line set good = 2 where parcel_id = 1")
      .contains("no_more_than_paid_for")
    expect refusal_of("update orders set paid_position = null where id = 1")
      .contains("no_more_than_paid_for")
    expect refusal_of("delete from parcel where id = 2").contains("forwarded_parcels_stay")
    expect refusal_of("delete from parcel where id = 1") == "none"
  })
}

test "the database gives out nothing from a shipment that's partly graded" {
  with_server(() => {
    order = buy(add_member("ann"), [(case, 1)])
    shipment = receive(organizer(), "both", [(case, 1), (plate, 1)]).int_at("id")
    good = each(0, 1)
    expect grade(organizer(), shipment, case, good, blemished: 1 - good).status() == 204
    expect refusal_of("update orders set accepts_blemishes = true") == "none"

    expect refusal_of(new_parcel(order, case, good, 1 - good)).contains("only_stock_is_given")
    expect refusal_of("update shipment set is_inspected = true").contains("inspected_when_graded")
    expect refusal_of("update lot set inspector_id = 1, good = 1 where part_id = {plate}")
      .contains("inspected_when_graded")
  })
}

test "the database refuses a split that wasn't agreed" {
  with_server(() => {
    ann = add_member("ann")
    _ = deliver(case, 2)
    whole = buy(ann, [(case, 1), (plate, 1)])
    expect refusal_of(new_parcel(whole, case, 1)).contains("splits_are_agreed")
    _ = organizer().post("/orders/{whole}/cancellation", "")

    // The member agreed, and takes that back with part of the order packed, or with all of it.
    split = buy(ann, [(case, 1), (plate, 1)], splits: true)
    first = parcel_of(split)
    expect refusal_of("update orders set accepts_splits = false").contains("splits_are_agreed")
    _ = deliver(plate, 1)
    expect refusal_of("update orders set accepts_splits = false").contains("splits_are_agreed")

    _ = forward(organizer(), first)
    expect refusal_of("update orders set accepts_splits = false") == "none"
  })
}

test "the database lets no part slip into a parcel that has gone" {
  with_server(() => {
    _ = deliver(case, 1, blemished: 1)
    _ = deliver(plate, 0, blemished: 1)
    order = buy(add_member("ann"), [(case, 1), (plate, 1)], splits: true)
    _ = forward(organizer(), parcel_of(order))

    expect refusal_of("insert into parcel_line values ({parcel_of(order)}, {order}, {plate}, 0, 1)")
      .contains("sent_parcels_get_no_lines")
    expect refusal_of("update parcel_line set good = 0, blemished = 1")
      .contains("sent_lines_are_final")
  })
}
