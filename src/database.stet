// The tables, and the rules that the database checks before each commit.
import server/db
import server/db_rules
import server/idempotency_sql

// The rules that are in force today, besides the tables' own constraints. Each is the step with
// that name below, and every other rule there has been dropped. A test keeps this list true.
const rules_in_force: List<Text> = [
  // No unsent parcel has a blemish that its member refuses.
  "no_unagreed_blemishes",

  // Unless its member accepts splits, an order has at most one unsent parcel besides replacements,
  // and that brings it up to as many parts as were ordered.
  "splits_are_agreed",

  // No more parts are given out or released than were graded in fully inspected shipments.
  "only_stock_is_given",
  "inspected_when_graded",

  // Nobody gets more than they paid for plus their approved replacements.
  "no_more_than_paid_for",

  // A payment's place in the sequence never changes.
  "paid_position_is_final",

  // No shipment is added with another's reference, whatever the case of A to Z or the white space
  // at either end.
  "a_pasted_box_is_recorded_once",

  // An address doesn't change while a parcel that was packed earlier is still unsent, and one that
  // was forwarded at the time is never recorded as forwarded again.
  "a_new_address_repacks",
  "a_new_address_marks_parcels",
  "an_old_address_is_not_used",

  // While a parcel is forwarded or has arrived, it isn't deleted, and its lines aren't added to or
  // changed.
  "forwarded_parcels_stay",
  "sent_parcels_get_no_lines",
  "sent_lines_are_final",

  // A parcel that has arrived, or has a damage report, never becomes unsent.
  "arrived_or_reported_stays_sent",

  // A report is never decided by the account that placed its order.
  "someone_else_decides",

  // When extras are released, no paid order or replacement is waiting, and every reserve is
  // covered.
  "extras_wait_for_orders",
  "extras_keep_the_reserve",

  // A release is never changed or deleted.
  "releases_are_final",
  "releases_stay",
]

pub type Migrations {}

// At startup the server runs any of these that it hasn't run before. To change a table, add a step
// at the end, and never edit one that has run.
pub Migrations is db.Schema {
  steps = [
    // Another app has another id, so neither starts on the other's database. Only change it if you
    // copy this project to begin a new app.
    db.app_id("667b6fcb3a611660"),
    idempotency_sql.create_table,
    db.step(
      "create_account",
      """
        create table account (
          id bigserial primary key,
          name text not null,
          role text not null,
          token_hash bytea unique);
        insert into account (name, role) values ('organizer', 'organizer')
        """,
    ),
    db.step(
      "create_part",
      """
        create table part (
          id bigserial primary key,
          name text not null unique,
          ordered bigint not null check (ordered >= 0))
        """,
    ),
    db.step(
      "create_group_order",
      """
        create table group_order (id bigint primary key check (id = 1));
        insert into group_order values (1)
        """,
    ),
    db.step(
      "create_region",
      """
        create table region (id bigserial primary key, name text not null unique);
        alter table account
          add region_id bigint references region,
          add constraint volunteer_has_region check ((role = 'volunteer') = (region_id is not null))
        """,
    ),
    db.step(
      "create_orders",
      """
        create table orders (
          id bigserial primary key,
          member_id bigint not null references account,
          region_id bigint not null references region,
          address text not null,
          accepts_blemishes boolean not null,
          accepts_splits boolean not null,
          paid_position bigint unique);
        create index on orders (member_id);
        create index on orders (region_id);
        create table order_line (
          order_id bigint not null references orders,
          part_id bigint not null references part,
          quantity bigint not null check (quantity > 0),
          primary key (order_id, part_id))
        """,
    ),
    db.step(
      "create_shipment",
      """
        create table shipment (
          id bigserial primary key,
          reference text not null unique,
          received_at timestamptz not null default now(),
          is_inspected boolean not null default false);
        create table lot (
          shipment_id bigint not null references shipment on delete cascade,
          part_id bigint not null references part,
          quantity bigint not null check (quantity > 0),
          inspector_id bigint references account,
          good bigint not null check (good >= 0),
          blemished bigint not null check (blemished >= 0),
          damaged bigint not null check (damaged >= 0),
          missing bigint not null check (missing >= 0),
          primary key (shipment_id, part_id),
          constraint grades_add_up check (
            good + blemished + damaged + missing
              = case when inspector_id is null then 0 else quantity end));
        create index on lot (part_id)
        """,
    ),
    db.step(
      "create_parcel",
      """
        create table parcel (
          id bigserial primary key,
          order_id bigint not null references orders,
          allocated_at timestamptz not null default now(),
          unique (order_id, id));
        create table parcel_line (
          parcel_id bigint not null,
          order_id bigint not null,
          part_id bigint not null,
          good bigint not null check (good >= 0),
          blemished bigint not null check (blemished >= 0),
          check (good + blemished > 0),
          primary key (parcel_id, part_id),
          foreign key (order_id, parcel_id) references parcel (order_id, id) on delete cascade,
          foreign key (order_id, part_id) references order_line);
        create index on parcel_line (order_id, part_id);
        create index on parcel_line (part_id)
        """,
    ),
    db.step(
      "add_forwarding",
      """
        alter table parcel
          add status text not null default 'allocated'
            check (status in ('allocated', 'forwarded', 'arrived')),
          add forwarded_at timestamptz,
          add forwarded_by bigint references account,
          add tracking text,
          add constraint forwarding_is_recorded check (
            num_nonnulls(forwarded_at, forwarded_by, tracking)
              = case when status = 'allocated' then 0 else 3 end)
        """,
    ),
    db.step("add_cancellation", "alter table orders add canceled_at timestamptz"),
    db.step(
      "create_damage_report",
      """
        alter table parcel add is_replacement boolean not null default false;
        create table damage_report (
          id bigserial primary key,
          order_id bigint not null,
          parcel_id bigint not null,
          part_id bigint not null,
          quantity bigint not null check (quantity > 0),
          description text not null,
          status text not null default 'open' check (status in ('open', 'approved', 'rejected')),
          decided_by bigint references account,
          foreign key (order_id, parcel_id) references parcel (order_id, id),
          foreign key (parcel_id, part_id) references parcel_line);
        create index on damage_report (order_id, part_id);
        create index on damage_report (parcel_id, part_id)
        """,
    ),
    db.step(
      "create_extras_release",
      """
        create table extras_release (
          id bigserial primary key,
          part_id bigint not null references part,
          good bigint not null check (good >= 0),
          blemished bigint not null check (blemished >= 0),
          released_at timestamptz not null default now());
        create index on extras_release (part_id)
        """,
    ),
    // No route should be able to break these. They're a second guard, for a slip in the statements
    // that feed allocation.stet or save its answer.
    db_rules.always(
      "blemishes_are_agreed",
      "orders",
      """
        accepts_blemishes or not exists (
          select 1 from parcel_line line join parcel on parcel.id = line.parcel_id
          where line.order_id = orders.id and line.blemished > 0 and parcel.status = 'allocated')
        """,
    ),
    db_rules.always(
      "parts_are_given_once",
      "part",
      """
        (select coalesce(sum(good), 0) from parcel_line where part_id = part.id)
          + (select coalesce(sum(good), 0) from extras_release where part_id = part.id)
          <= (select coalesce(sum(good), 0) from lot where part_id = part.id)
        and (select coalesce(sum(blemished), 0) from parcel_line where part_id = part.id)
          + (select coalesce(sum(blemished), 0) from extras_release where part_id = part.id)
          <= (select coalesce(sum(blemished), 0) from lot where part_id = part.id)
        """,
    ),
    db_rules.always(
      "no_more_than_paid_for",
      "order_line",
      """
        (select coalesce(sum(line.good + line.blemished), 0) from parcel_line line
          where line.order_id = order_line.order_id and line.part_id = order_line.part_id)
        <= (select count(*) from orders
            where orders.id = order_line.order_id and paid_position is not null) * quantity
          + (select coalesce(sum(report.quantity), 0) from damage_report report
            where report.order_id = order_line.order_id and report.part_id = order_line.part_id
              and report.status = 'approved')
        """,
    ),
    db_rules.on_delete("forwarded_parcels_stay", "parcel", "old.status = 'allocated'"),
    // This replaces parts_are_given_once, which also counted lots that weren't in stock yet.
    db_rules.always(
      "only_stock_is_given",
      "part",
      """
        (select coalesce(sum(good), 0) from parcel_line where part_id = part.id)
          + (select coalesce(sum(good), 0) from extras_release where part_id = part.id)
          <= (select coalesce(sum(lot.good), 0)
              from lot join shipment on shipment.id = lot.shipment_id
              where lot.part_id = part.id and shipment.is_inspected)
        and (select coalesce(sum(blemished), 0) from parcel_line where part_id = part.id)
          + (select coalesce(sum(blemished), 0) from extras_release where part_id = part.id)
          <= (select coalesce(sum(lot.blemished), 0)
              from lot join shipment on shipment.id = lot.shipment_id
              where lot.part_id = part.id and shipment.is_inspected)
        """,
    ),
    db_rules.drop("parts_are_given_once"),
    db_rules.always(
      "inspected_when_graded",
      "shipment",
      """
        is_inspected = not exists (
          select 1 from lot where lot.shipment_id = shipment.id and lot.inspector_id is null)
        """,
    ),
    // This is blemishes_are_agreed without its join. A rule's plan may be made while the parcel
    // tables are empty, and then the join read every parcel for each order. So look a parcel up.
    db_rules.always(
      "no_unagreed_blemishes",
      "orders",
      """
        accepts_blemishes or not exists (
          select 1 from parcel_line line
          where line.order_id = orders.id and line.blemished > 0 and (
            select status = 'allocated' from parcel
            where parcel.order_id = orders.id and parcel.id = line.parcel_id))
        """,
    ),
    db_rules.drop("blemishes_are_agreed"),
    // Unless splits are accepted, an unsent parcel is the order's only one, and completes it. Some
    // may have gone while the member did accept them.
    db_rules.always(
      "splits_are_agreed",
      "orders",
      """
        accepts_splits or case (
          select count(*) from parcel
          where parcel.order_id = orders.id and status = 'allocated' and not is_replacement)
        when 0 then true
        when 1 then (select sum(quantity) from order_line where order_line.order_id = orders.id) = (
          select sum(line.good + line.blemished) from parcel_line line
          where line.order_id = orders.id and not (
            select is_replacement from parcel
            where parcel.order_id = orders.id and parcel.id = line.parcel_id))
        else false end
        """,
    ),
    // The rules about consent only look at unsent parcels, so no part may go straight into another.
    db_rules.on_insert(
      "sent_parcels_get_no_lines",
      "parcel_line",
      "not exists (select 1 from parcel where id = new.parcel_id and status <> 'allocated')",
    ),
    db_rules.on_update(
      "sent_lines_are_final",
      "parcel_line",
      """
        not exists (
          select 1 from parcel where id in (old.parcel_id, new.parcel_id) and status <> 'allocated')
        """,
    ),
    // These two are about the moment of a release, since someone may pay afterward.
    db_rules.on_insert(
      "extras_wait_for_orders",
      "extras_release",
      """
        not exists (
          select 1 from (
            select order_id, part_id, false as is_replacement, quantity from order_line
            where (
              select paid_position is not null and canceled_at is null from orders
              where orders.id = order_line.order_id)
            union all
            select order_id, part_id, true, quantity from damage_report where status = 'approved'
            union all
            select order_id, part_id,
              (select is_replacement from parcel where parcel.id = parcel_line.parcel_id),
              -(good + blemished)
            from parcel_line
          ) owed
          group by owed.order_id, owed.part_id, owed.is_replacement having sum(owed.quantity) > 0)
        """,
    ),
    db_rules.on_insert(
      "extras_leave_the_reserve",
      "extras_release",
      """
        not exists (
          select 1 from (
            select part_id, good as spare, good + blemished + damaged as graded, damaged,
              0 as at_risk
            from lot where (select is_inspected from shipment where shipment.id = lot.shipment_id)
            union all
            select part_id, -good, 0, 0, (good + blemished) * (
              select count(*) from parcel
              where parcel.id = parcel_line.parcel_id and status <> 'arrived')
            from parcel_line
            union all
            select part_id, -good, 0, 0, 0 from extras_release
            union all
            select part_id, -quantity, 0, 0, 0 from damage_report where status = 'open'
            union all
            select part_id, 0, 0, quantity, 0 from damage_report where status = 'approved'
          ) entry
          group by entry.part_id
          having sum(entry.spare) * sum(entry.graded) < sum(entry.damaged) * sum(entry.at_risk))
        """,
    ),
    db_rules.on_update("releases_are_final", "extras_release", "false"),
    db_rules.on_delete("releases_stay", "extras_release", "false"),
    db_rules.on_update(
      "paid_position_is_final",
      "orders",
      "old.paid_position is null or new.paid_position = old.paid_position",
    ),
    db_rules.on_update(
      "sent_parcels_stay_sent",
      "parcel",
      "old.status = 'allocated' or new.status <> 'allocated'",
    ),
    // No account has two tokens, and the first organizer's is a setting.
    db.step(
      "first_token_is_a_setting",
      """
        update account set token_hash = null where id = 1;
        alter table account
          add constraint first_token_is_a_setting check (id <> 1 or token_hash is null)
        """,
    ),
    // This is about the moment of a decision, since older ones may break it.
    db_rules.on_update(
      "someone_else_decides",
      "damage_report",
      """
        new.status = old.status
          or new.decided_by <> (select member_id from orders where orders.id = new.order_id)
        """,
    ),
    // now() is when the transaction began, so only a parcel that it packed itself may be unsent.
    db_rules.on_update(
      "a_new_address_repacks",
      "orders",
      """
        new.address = old.address or not exists (
          select 1 from parcel
          where parcel.order_id = new.id and status = 'allocated' and allocated_at <> now())
        """,
    ),
    // This isn't a unique index, since older shipments may break it. In the collation "C", only A
    // to Z have a lower case.
    db_rules.on_insert(
      "a_box_is_recorded_once",
      "shipment",
      """
        not exists (
          select 1 from shipment other
          where other.id <> new.id
            and lower(btrim(other.reference) collate "C") = lower(btrim(new.reference) collate "C"))
        """,
    ),
    db.step("add_delay", "alter table part add is_delayed boolean not null default false"),
    // Earlier builds didn't record a change of address, so any parcel on its way may have had one.
    db.step(
      "add_old_address",
      """
        alter table parcel add has_old_address boolean not null default false;
        update parcel set has_old_address = true where status = 'forwarded'
        """,
    ),
    db_rules.on_update(
      "a_new_address_marks_parcels",
      "orders",
      """
        new.address = old.address or not exists (
          select 1 from parcel
          where parcel.order_id = new.id and status = 'forwarded' and not has_old_address)
        """,
    ),
    // The mark stays, and once such a parcel is unsent it can only be deleted.
    db_rules.on_update(
      "an_old_address_is_not_used",
      "parcel",
      "not old.has_old_address or (new.has_old_address and old.status <> 'allocated')",
    ),
    // This replaces sent_parcels_stay_sent, now that a forwarding can be undone.
    db_rules.on_update(
      "arrived_or_reported_stays_sent",
      "parcel",
      """
        (old.status <> 'arrived' or new.status = 'arrived') and (
          new.status <> 'allocated'
            or not exists (select 1 from damage_report where parcel_id = new.id))
        """,
    ),
    db_rules.drop("sent_parcels_stay_sent"),
    // This replaces extras_leave_the_reserve, which took parts in an approved report to be at risk.
    db_rules.on_insert(
      "extras_keep_the_reserve",
      "extras_release",
      """
        not exists (
          select 1 from (
            select part_id, good as spare, good + blemished + damaged as graded, damaged,
              0 as at_risk
            from lot where (select is_inspected from shipment where shipment.id = lot.shipment_id)
            union all
            select part_id, -good, 0, 0, (good + blemished) * (
              select count(*) from parcel
              where parcel.id = parcel_line.parcel_id and status <> 'arrived')
            from parcel_line
            union all
            select part_id, -good, 0, 0, 0 from extras_release
            union all
            select part_id, -quantity, 0, 0, 0 from damage_report where status = 'open'
            union all
            select part_id, 0, 0, quantity, -quantity * (
              select count(*) from parcel
              where parcel.id = damage_report.parcel_id and parcel.status <> 'arrived')
            from damage_report where status = 'approved'
          ) entry
          group by entry.part_id
          having sum(entry.spare) * sum(entry.graded) < sum(entry.damaged) * sum(entry.at_risk))
        """,
    ),
    db_rules.drop("extras_leave_the_reserve"),
    // This replaces a_box_is_recorded_once, and ignores all of Unicode's White_Space characters.
    db_rules.on_insert(
      "a_pasted_box_is_recorded_once",
      "shipment",
      """
        not exists (
          select 1 from shipment other, (
            select string_agg(chr(code), '') as white_space
            from unnest(array[
              9, 10, 11, 12, 13, 32, 133, 160, 5760, 8192, 8193, 8194, 8195, 8196, 8197, 8198, 8199,
              8200, 8201, 8202, 8232, 8233, 8239, 8287, 12288]) code
          ) ignored
          where other.id <> new.id
            and lower(btrim(other.reference, ignored.white_space) collate "C")
              = lower(btrim(new.reference, ignored.white_space) collate "C"))
        """,
    ),
    db_rules.drop("a_box_is_recorded_once"),
    // Builds from before a_new_address_repacks kept a parcel when its member moved, and no row says
    // who did. This takes a turn, in case an earlier build is still serving.
    db.step(
      "repack_unsent_parcels",
      """
        select id from group_order for update;
        with unsent as materialized (
          select id, nextval('parcel_id_seq') as new_id, order_id, is_replacement
          from (select * from parcel where status = 'allocated' order by id) in_sequence
        ), added as (
          insert into parcel (id, order_id, is_replacement)
          select new_id, order_id, is_replacement from unsent
        ), filled as (
          insert into parcel_line (parcel_id, order_id, part_id, good, blemished)
          select new_id, line.order_id, part_id, good, blemished
          from unsent join parcel_line line on line.parcel_id = unsent.id
        )
        delete from parcel where id in (select id from unsent)
        """,
    ),
    // Such a parcel may also have been forwarded since add_old_address, and could be undone.
    // st_step is the library's record of these steps.
    db.step(
      "mark_parcels_packed_before_repacking",
      """
        update parcel set has_old_address = true
        where status = 'forwarded'
          and allocated_at <= (select ran from st_step where name = 'a_new_address_repacks')
        """,
    ),
  ]
}
