// Starts the server on rows that an earlier build could have left.
import keys
import sql
import server/db { Schema }
import server/scenarios
import server/test_db
import ./database
import ./harness { case, conflict, figure, forward, given, organizer, receive, undo }
import ./main

with scenarios
with Keys, keys.KeyChecks = harness.fake_keys()

// The earlier builds, and how many of the migrations each had run.
table Build         | migrations: Size {
  before_repacking  | 32  // Up to first_token_is_a_setting.
  before_delays     | 35  // Up to a_box_is_recorded_once.
  before_undoing    | 36  // Up to add_delay.
  before_write_offs | 41  // Up to dropping sent_parcels_stay_sent.
}

// The database is as this build left it, with these rows. `main` runs the rest of the migrations.
fn with_old_rows(build: Build, rows: [Sql], scene: fn()) {
  test_db.run(main.main, database.Migrations.steps[..build.migrations], inserts: rows, scene)
}

fn forwarding_of(parcel_ids: List<Int>) -> Sql {
  """
    update parcel set status = 'forwarded', forwarded_at = now(), forwarded_by = 1, tracking = 'T'
    where id = any({parcel_ids})
    """
}

const stalled_orders: Sql = """
  insert into region (name) values ('Europe');
  insert into part (name, ordered) values ('case', 4);
  insert into orders
    (member_id, region_id, address, accepts_blemishes, accepts_splits, paid_position)
  values (1, 1, '1 Key Street', false, false, 1), (1, 1, '2 Cap Road', false, false, 2);
  insert into order_line values (1, 1, 2), (2, 1, 2);
  with added as (insert into shipment (reference, is_inspected) values ('all', true) returning id)
  insert into lot select id, 1, 12, 1, 4, 0, 8, 0 from added
  """

test "orders that an earlier build left stalled are served without waiting for a write" {
  with_old_rows(:before_repacking, [stalled_orders], () => {
    expect [1, 2].map(id => given(id)) == ["case 2+0", ""]
  })
}

test "an earlier build's parts aren't delayed" {
  with_old_rows(:before_repacking, [stalled_orders], () => {
    expect organizer().get("/parts").json_at("items.0.is_delayed") == "false"
  })
}

// Each order is for a case and a plate. The last two accept splits, and one of them has a case.
const passed_order: Sql = """
  insert into region (name) values ('Europe');
  insert into part (name, ordered) values ('case', 10), ('plate', 10);
  insert into orders
    (member_id, region_id, address, accepts_blemishes, accepts_splits, paid_position)
  select 1, 1, '1 Key Street', false, n > 2, n from generate_series(1, 4) n;
  insert into order_line select orders.id, part.id, 1 from orders, part;
  with added as (insert into shipment (reference, is_inspected) values ('two', true) returning id)
  insert into lot select id, 1, 2, 1, 2, 0, 0, 0 from added;
  with added as (insert into parcel (order_id) values (3) returning id)
  insert into parcel_line select id, 3, 1, 1, 0 from added
  """

test "the allocation at startup sets parts aside, and takes no parcel back for that" {
  with_old_rows(:before_repacking, [passed_order], () => {
    expect [1, 2, 3, 4].map(id => given(id)) == ["", "", "case 1+0", ""]
    expect [1, 2].map(id => harness.outlook(id)) == ["due, case aside 1", "due"]
    expect harness.parcel_of(3) == 2  // The upgrade repacks it, and nothing else does.
  })
}

// Each order has a parcel with a case.
const two_parcels: Sql = """
  insert into region (name) values ('Europe');
  insert into part (name, ordered) values ('case', 10);
  insert into orders
    (member_id, region_id, address, accepts_blemishes, accepts_splits, paid_position)
  select 1, 1, '1 Key Street', false, false, n from generate_series(1, 2) n;
  insert into order_line select id, 1, 1 from orders;
  with added as (insert into shipment (reference, is_inspected) values ('two', true) returning id)
  insert into lot select id, 1, 2, 1, 2, 0, 0, 0 from added;
  with added as (insert into parcel (order_id) values (1), (2) returning id, order_id)
  insert into parcel_line select id, order_id, 1, 1, 0 from added
  """

test "a parcel that an earlier build forwarded may have an old address, so an undo repacks it" {
  with_old_rows(:before_repacking, [two_parcels, forwarding_of([1])], () => {
    expect undo(organizer(), 1).status() == 204 and forward(organizer(), 1).status() == 404
    expect given(1) == "case 1+0"

    id = harness.parcel_of(2)
    expect forward(organizer(), id).status() == 204 and undo(organizer(), id).status() == 204
    expect harness.parcel_of(2) == id
  })
}

// Ann and Bob have unsent parcels, and Cy's was forwarded. One good case is left in stock.
const three_parcels: Sql = """
  insert into region (name) values ('Europe');
  insert into part (name, ordered) values ('case', 10), ('plate', 10);
  insert into orders
    (member_id, region_id, address, accepts_blemishes, accepts_splits, paid_position)
  select 1, 1, '1 Key Street', true, false, n from generate_series(1, 3) n;
  insert into order_line values (1, 1, 2), (1, 2, 1), (2, 1, 1), (3, 1, 1);
  with added as (insert into shipment (reference, is_inspected) values ('all', true) returning id)
  insert into lot select id, 1, 5, 1, 4, 1, 0, 0 from added
  union all select id, 2, 1, 1, 1, 0, 0, 0 from added;
  with added as (insert into parcel (order_id) values (1), (2), (3))
  insert into parcel_line values (1, 1, 1, 1, 1), (1, 1, 2, 1, 0), (2, 2, 1, 1, 0), (3, 3, 1, 1, 0)
  """

test "an earlier build's unsent parcels are repacked, once" {
  build = each(Build.before_repacking, Build.before_write_offs)
  with_old_rows(build, [three_parcels, forwarding_of([3])], () => {
    for id in [1, 2] {
      expect organizer().get("/parcels/{id}").status() == 404
      expect forward(organizer(), id).status() == 404
    }

    expect [1, 2, 3].map(id => given(id)) == ["case 1+1, plate 1+0", "case 1+0", "case 1+0"]
    expect harness.parcel_of(3) == 3
    expect ["in_stock.good", "in_stock.blemished", "on_the_way", "waiting"].map(
      field => figure(case, field)
    ) == [1, 0, 4, 0]

    listed = organizer().get("/parcels").body
    scenarios.kill()
    scenarios.start([])
    expect organizer().get("/parcels").body == listed
  })
}

// An order has a parcel for each mix of grades, as its own and as a replacement. They were packed
// long ago, and the parcel that the replacements are for has arrived.
const parcels_of_each_kind: Sql = """
  insert into region (name) values ('Europe');
  insert into part (name, ordered) values ('case', 100);
  insert into orders
    (member_id, region_id, address, accepts_blemishes, accepts_splits, paid_position)
  values (1, 1, '1 Key Street', true, true, 1);
  insert into order_line values (1, 1, 8);
  with added as (insert into shipment (reference, is_inspected) values ('all', true) returning id)
  insert into lot select id, 1, 12, 1, 8, 4, 0, 0 from added;
  insert into parcel (order_id, is_replacement, allocated_at)
  select 1, n > 4, '2020-01-01' from generate_series(1, 7) n;
  insert into parcel_line values (1, 1, 1, 4, 0);
  update parcel set status = 'arrived', forwarded_at = now(), forwarded_by = 1, tracking = 'T'
  where id = 1;
  insert into damage_report (order_id, parcel_id, part_id, quantity, description, status)
  values (1, 1, 1, 4, 'cracked', 'approved');
  insert into parcel_line
  select id, 1, 1, sign(id % 3), sign(2 - id % 3) from parcel where id > 1
  """

// The database may have been through any of these builds, and that build may have forwarded them.
test "no parcel that may have an old label is recorded as forwarded after an upgrade" {
  (build, is_forwarded) = (each(Build.all), each(false, true))
  var rows: List<Sql> = [parcels_of_each_kind]
  if is_forwarded { rows.push(forwarding_of([2, 3, 4, 5, 6, 7])) }
  with_old_rows(build, rows, () => {
    for id in 2..=7 {
      expect undo(organizer(), id).status() == if is_forwarded { 204 } else { 404 }
      expect forward(organizer(), id).status() == 404
    }

    mixes = "case 1+0 | case 0+1 | case 1+1"
    expect given(1) == "case 4+0 | {mixes} | {mixes}"
    listed = organizer().get("/parcels?status=allocated")
    for at in 0..6 {
      expect listed.json_at("items.{at}.is_replacement") == "{at >= 3}"
      expect forward(organizer(), listed.int_at("items.{at}.id")).status() == 204
    }
  })
}

const packed_since_repacking_began: Sql = """
  update parcel
  set allocated_at = (select ran from st_step where name = 'a_new_address_repacks') + interval '1 s'
  """

test "a forwarded parcel whose label can be trusted still keeps its id when it's undone" {
  rows: List<Sql> = [two_parcels, packed_since_repacking_began, forwarding_of([1])]
  with_old_rows(:before_write_offs, rows, () => {
    expect undo(organizer(), 1).status() == 204 and harness.parcel_of(1) == 1
  })
}

const doubled_shipment: Sql = """
  insert into part (name, ordered) values ('case', 4);
  with added as (insert into shipment (reference) values ('First'), ('first ') returning id)
  insert into lot select id, 1, 4, null, 0, 0, 0, 0 from added
  """

test "a shipment that an earlier build recorded twice is kept, and isn't recorded again" {
  with_old_rows(:before_repacking, [doubled_shipment], () => {
    listed = organizer().get("/shipments")
    expect [0, 1].map(at => listed.text_at("items.{at}.reference")) == ["First", "first "]
    expect conflict(receive(organizer(), "FIRST", [(case, 4)])) == "already_recorded"

    expect harness.grade(organizer(), 2, case, 4).status() == 204
    expect organizer().delete("/shipments/1").status() == 204
    expect conflict(receive(organizer(), "First", [(case, 4)])) == "already_recorded"
  })
}

const pasted_shipment: Sql = """
  insert into part (name, ordered) values ('case', 4);
  with added as (
    insert into shipment (reference) values ('Box 7'), ('Box 7' || chr(10)) returning id)
  insert into lot select id, 1, 4, null, 0, 0, 0, 0 from added
  """

test "a shipment that an earlier build recorded again with a line break is kept, and not repeated" {
  with_old_rows(:before_write_offs, [pasted_shipment], () => {
    listed = organizer().get("/shipments")
    expect [0, 1].map(at => listed.text_at("items.{at}.reference")) == ["Box 7", "Box 7\n"]
    expect harness.grade(organizer(), 2, case, 4).status() == 204
    expect organizer().delete("/shipments/1").status() == 204
    expect conflict(receive(organizer(), "Box 7", [(case, 4)])) == "already_recorded"
  })
}
