import keys
import sql
import server/db { Db }
import server/scenarios
import server/test_db
import ./harness {
  add_member, buy, cancel, case, confirm, deliver, forward, grade, organizer, parcel_of, place,
  plate, receive, report, rule_on, send_home, with_server, write_off,
}

with scenarios
with Keys, keys.KeyChecks = harness.fake_keys()

fn refusal_of(statement: sql.Statement) -> Text {
  with db.Pool = db.new_pool(), Db = test_db.of_scene() {
    db.transaction(tx => tx.execute(statement)) catch e { return "{e}" }
  }

  "none"
}

// A statement that gives an order one more parcel, with one line.
fn new_parcel(order: Int, part: Int, good: Int, blemished: Int = 0) -> sql.Statement {
  """
    with added as (insert into parcel (order_id) values ({order}) returning id)
    insert into parcel_line select id, {order}, {part}, {good}, {blemished} from added
    """
}

fn new_release(part: Int, good: Int, blemished: Int = 0) -> sql.Statement {
  "insert into extras_release (part_id, good, blemished) values ({part}, {good}, {blemished})"
}

// The library keeps a rule by triggers, whose names are st_rule_, the rule's name and a number.
test "the rules that are listed as in force are exactly those that the database has" {
  with_server(() => {
    with db.Pool = db.new_pool(), Db = test_db.of_scene() {
      installed = db.transaction(tx => tx.all<Text>("""
        select distinct substring(tgname::text from '^st_rule_(.*)_[0-9]+$') from pg_trigger
        where starts_with(tgname::text, 'st_rule_')
        """))

      expect installed.sorted() == rules_in_force.sorted()
    }
  })
}

test "the database itself refuses a write that breaks a rule" {
  with_server(() => {
    ann = add_member("ann")
    _ = deliver(case, 3, blemished: 1)
    _ = buy(ann, [(case, 1)])
    _ = forward(organizer(), parcel_of(buy(ann, [(case, 1)])))

    expect refusal_of("update parcel_line set good = 0, blemished = 1 where parcel_id = 1")
      .contains("no_unagreed_blemishes")
    expect refusal_of("insert into extras_release (part_id, good, blemished) values (1, 2, 0)")
      .contains("only_stock_is_given")
    expect refusal_of("insert into extras_release (part_id, good, blemished) values (1, 0, 2)")
      .contains("only_stock_is_given")
    expect refusal_of("update parcel_line set good = 2 where parcel_id = 1")
      .contains("no_more_than_paid_for")
    expect refusal_of("update orders set paid_position = null where id = 1")
      .contains("no_more_than_paid_for")
    expect refusal_of("delete from parcel where id = 2").contains("forwarded_parcels_stay")
    expect refusal_of("delete from parcel where id = 1") == "none"
  })
}

test "the database gives out nothing from a shipment that's partly graded" {
  with_server(() => {
    order = buy(add_member("ann"), [(case, 1)])
    shipment = receive(organizer(), "both", [(case, 1), (plate, 1)]).int_at("id")
    good = each(0, 1)
    expect grade(organizer(), shipment, case, good, blemished: 1 - good).status() == 204
    expect refusal_of("update orders set accepts_blemishes = true") == "none"

    expect refusal_of(new_parcel(order, case, good, 1 - good)).contains("only_stock_is_given")
    expect refusal_of("update shipment set is_inspected = true").contains("inspected_when_graded")
    expect refusal_of("update lot set inspector_id = 1, good = 1 where part_id = {plate}")
      .contains("inspected_when_graded")
  })
}

test "the database refuses a split that wasn't agreed" {
  with_server(() => {
    ann = add_member("ann")
    _ = deliver(case, 2)
    whole = buy(ann, [(case, 1), (plate, 1)])
    expect refusal_of(new_parcel(whole, case, 1)).contains("splits_are_agreed")
    _ = cancel(organizer(), whole)

    // The member agreed, and takes that back with part of the order packed, or with all of it.
    split = buy(ann, [(case, 1), (plate, 1)], splits: true)
    first = parcel_of(split)
    expect refusal_of("update orders set accepts_splits = false").contains("splits_are_agreed")
    _ = deliver(plate, 1)
    expect refusal_of("update orders set accepts_splits = false").contains("splits_are_agreed")

    _ = forward(organizer(), first)
    expect refusal_of("update orders set accepts_splits = false") == "none"
  })
}

test "the database lets no part slip into a parcel that has gone" {
  with_server(() => {
    _ = deliver(case, 1, blemished: 1)
    _ = deliver(plate, 0, blemished: 1)
    order = buy(add_member("ann"), [(case, 1), (plate, 1)], splits: true)
    _ = forward(organizer(), parcel_of(order))

    expect refusal_of("insert into parcel_line values ({parcel_of(order)}, {order}, {plate}, 0, 1)")
      .contains("sent_parcels_get_no_lines")
    expect refusal_of("update parcel_line set good = 0, blemished = 1")
      .contains("sent_lines_are_final")
  })
}

test "the database refuses extras while any paid order or replacement is waiting" {
  with_server(() => {
    ann = add_member("ann")
    _ = deliver(case, 9)
    _ = place(ann, [(plate, 1)])
    _ = cancel(organizer(), buy(ann, [(plate, 1)]))
    expect refusal_of(new_release(case, 1)) == "none"

    order = buy(ann, [(plate, 2)], splits: true)
    _ = deliver(plate, 1)
    expect refusal_of(new_release(case, 1)).contains("extras_wait_for_orders")
    _ = deliver(plate, 1)
    expect refusal_of(new_release(case, 1)) == "none"

    _ = forward(organizer(), parcel_of(order))
    write_off(ann, parcel_of(order), plate, 1)
    expect refusal_of(new_release(case, 1)).contains("extras_wait_for_orders")

    expect refusal_of("update extras_release set good = 0").contains("releases_are_final")
    expect refusal_of("delete from extras_release").contains("releases_stay")
  })
}

test "the database refuses extras that would leave any part's reserve short" {
  with_server(() => {
    ann = add_member("ann")
    _ = deliver(plate, 1)
    _ = deliver(case, 8, blemished: 1, damaged: 1)
    _ = grade(
      organizer(),
      receive(organizer(), "bench", [(case, 5), (plate, 1)]).int_at("id"),
      case,
      5,
    )

    // Three cases are on the way, and a tenth of that rounds up to one.
    parcel = parcel_of(buy(ann, [(case, 3)]))
    _ = forward(organizer(), parcel)
    expect refusal_of(new_release(case, 5)).contains("extras_keep_the_reserve")
    expect refusal_of(new_release(case, 1, blemished: 1)) == "none"

    // An open report holds back all three, which leaves exactly enough.
    id = report(ann, parcel, case, 3).int_at("id")
    expect refusal_of(new_release(case, 1)).contains("extras_keep_the_reserve")

    // Once they're replaced, one case is left, and three on the way at four in ten need two.
    _ = rule_on(organizer(), id, true)
    expect refusal_of(new_release(plate, 1)).contains("extras_keep_the_reserve")
    _ = confirm(ann, parcel)
    expect refusal_of(new_release(plate, 1)).contains("extras_keep_the_reserve")
    send_home(ann, parcel + 1)
    expect refusal_of(new_release(case, 1)) == "none"
  })
}

test "the database keeps each order's place in the queue" {
  with_server(() => {
    ann = add_member("ann")
    _ = deliver(case, 1)
    _ = forward(organizer(), parcel_of(buy(ann, [(case, 1)])))
    waiting = buy(ann, [(case, 1)])

    for position in [some(0), some(9), none] {
      expect refusal_of("update orders set paid_position = {position} where id = {waiting}")
        .contains("paid_position_is_final")
    }
  })
}

fn unsend(parcel: Int) -> sql.Statement {
  """
    update parcel set status = 'allocated', forwarded_at = null, forwarded_by = null, tracking = null
    where id = {parcel}
    """
}

test "the database lets no parcel become unsent once it has arrived or has a report" {
  decision = each(none, some(true), some(false))
  with_server(() => {
    ann = add_member("ann")
    _ = deliver(case, 3)
    parcels = List.filled_by(3, _ => parcel_of(buy(ann, [(case, 1)])))
    for parcel in parcels { _ = forward(organizer(), parcel) }
    _ = confirm(ann, parcels[0])
    id = report(ann, parcels[1], case, 1).int_at("id")
    if decision is some(is_approved) { _ = rule_on(organizer(), id, is_approved) }

    for parcel in parcels[..2] {
      expect refusal_of(unsend(parcel)).contains("arrived_or_reported_stays_sent")
    }

    expect refusal_of("update parcel set status = 'forwarded' where id = {parcels[0]}")
      .contains("arrived_or_reported_stays_sent")
    expect refusal_of(unsend(parcels[2])) == "none"
  })
}

test "the database stores no second token for the first organizer" {
  with_server(() => {
    _ = add_member("ann")
    expect refusal_of("update account set token_hash = 'x' where id = 1") == "a value is invalid"
    expect refusal_of("update account set token_hash = 'x' where id = 2") == "none"
  })
}

test "the database refuses a decision by the report's own member, or by nobody" {
  with_server(() => {
    ann = add_member("ann")
    _ = deliver(case, 1)
    parcel = parcel_of(buy(ann, [(case, 1)]))
    _ = forward(organizer(), parcel)
    _ = report(ann, parcel, case, 1)

    status = each("approved", "rejected")
    for decider in [some(2), none] {
      expect refusal_of("update damage_report set status = {status}, decided_by = {decider}")
        .contains("someone_else_decides")
    }

    expect refusal_of("update damage_report set status = {status}, decided_by = 1") == "none"
  })
}

test "the database refuses a new address while a parcel with the old one could be sent" {
  with_server(() => {
    _ = deliver(case, 1)
    parcel = parcel_of(buy(add_member("ann"), [(case, 1)]))
    expect refusal_of("update orders set address = '2 Cap Road'").contains("a_new_address_repacks")
    expect refusal_of("update orders set address = '1 Key Street'") == "none"

    _ = forward(organizer(), parcel)
    expect refusal_of("update orders set address = '2 Cap Road'")
      .contains("a_new_address_marks_parcels")
    expect refusal_of("update parcel set has_old_address = true") == "none"
    expect refusal_of("update orders set address = '2 Cap Road'") == "none"
  })
}

test "the database lets no parcel with an old address be forwarded again" {
  with_server(() => {
    ann = add_member("ann")
    _ = deliver(case, 1)
    order = buy(ann, [(case, 1)])
    _ = forward(organizer(), parcel_of(order))
    expect ann.patch("/orders/{order}", `{"address":"2 Cap Road"}`).status() == 204

    expect refusal_of("update parcel set has_old_address = false")
      .contains("an_old_address_is_not_used")
    expect refusal_of(unsend(parcel_of(order))) == "none"
    expect refusal_of("""
      update parcel set status = 'forwarded', forwarded_at = now(), forwarded_by = 1, tracking = 'T'
      """)
      .contains("an_old_address_is_not_used")
  })
}

test "the database refuses a shipment whose reference is another's, typed differently" {
  with_server(() => {
    _ = receive(organizer(), "First", [(case, 1)])
    expect refusal_of("insert into shipment (reference, is_inspected) values (' fIRST ', true)")
      .contains("a_pasted_box_is_recorded_once")
    expect refusal_of("insert into shipment (reference, is_inspected) values ('First 2', true)")
      == "none"
  })
}

fn new_shipment(reference: Text) -> sql.Statement {
  "insert into shipment (reference, is_inspected) values ({reference}, true)"
}

test "the database refuses a twin with any white space around it, and with nothing else" {
  with_server(() => {
    _ = receive(organizer(), "box", [(case, 1)])
    for space in harness.white_space() {
      expect refusal_of(new_shipment("{space}box{space}")).contains("a_pasted_box_is_recorded_once")
    }

    for other in harness.nearly_white_space() {
      expect refusal_of(new_shipment("{other}box{other}")) == "none"
    }
  })
}
