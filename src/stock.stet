// Reads the stock and the queue from the database, and saves what plan.stet decides. No
// total is stored, so none can drift from the rows that it counts.
import error
import sql { Row }
import server/db { Tx }
import server/row
import ./access { Turn, User }
import ./allocation { Request, Share, Units }
import ./correction { Holding }
import ./plan { Plan }
import ./supply { Supply }

// The one way for a caller to save anything. Changes take turns, so what `make` reads is still true
// when it's saved. Whatever can then be allocated is, in the same transaction.
pub fn change<T: Owned>(
  edit tx: Tx,
  user: User,
  make: fn(edit Tx, Turn) -> T fails error.Error,
) -> T {
  turn = access.take_turn(edit tx, user)
  outcome = make(edit tx, turn)
  allocate(edit tx, turn)
  outcome
}

// Allocates what an earlier build held back, which would otherwise wait for the next change.
pub fn catch_up() {
  db.transaction(tx => {
    turn = access.take_own_turn(edit tx)
    allocate(edit tx, turn)
  })
}

// How many of one part a paid order is still waiting for, or is owed as replacements.
pub data Need is Row {
  order_id: Int,
  part_id: Int,
  is_replacement: Bool,
  quantity: Size,
  paid_position: Int,
  accepts_blemishes: Bool,
  accepts_splits: Bool,
}

pub fn needs() -> sql.Rows<Need> {
  """
    select order_id, part_id, is_replacement, quantity, paid_position, accepts_blemishes,
      accepts_splits
    from (
      select order_id, part_id, is_replacement, sum(quantity)::bigint as quantity
      from (
        select order_id, part_id, false as is_replacement, quantity from {access.every_order_line()}
        union all
        select order_id, part_id, true, quantity from {access.every_report()}
        where status = 'approved'
        union all
        select parcel_line.order_id, part_id, is_replacement, -(good + blemished)
        from {access.every_parcel_line()} join {access.every_parcel()} on parcel.id = parcel_id
      ) entry
      group by order_id, part_id, is_replacement
    ) balance
    join {access.every_order()} on orders.id = order_id
    where quantity > 0 and paid_position is not null and (canceled_at is null or is_replacement)
    """
}

// Every part's counts, in the order of their ids.
pub fn supplies(edit tx: Tx) -> List<Supply> {
  tx.all<Supply>("""
    with received as materialized (
      select part_id,
        sum(quantity) filter (where not is_inspected) as uninspected,
        sum(good) filter (where is_inspected) as good,
        sum(blemished) filter (where is_inspected) as blemished,
        sum(damaged) filter (where is_inspected) as damaged
      from {access.lots()} join {access.shipments()} on shipment.id = shipment_id
      group by part_id
    ), given as materialized (
      select part_id, sum(good) as good, sum(blemished) as blemished,
        sum(good + blemished) filter (where status <> 'arrived') as not_arrived
      from {access.every_parcel_line()} join {access.every_parcel()} on parcel.id = parcel_id
      group by part_id
    ), wanted as materialized (
      select part_id, sum(quantity) as quantity,
        sum(quantity) filter (where not accepts_blemishes) as good
      from {needs()} need
      group by part_id
    ), released as materialized (
      select part_id, sum(good) as good, sum(blemished) as blemished
      from {access.releases()}
      group by part_id
    ), reported as materialized (
      select part_id,
        sum(quantity) filter (where status = 'open') as open,
        sum(quantity) filter (where status = 'approved') as approved,
        sum(quantity) filter (where status = 'approved' and (
          select parcel.status <> 'arrived' from {access.every_parcel()}
          where parcel.id = damage_report.parcel_id)) as written_off
      from {access.every_report()}
      group by part_id
    )
    select part.id as part_id, part.name, part.ordered, part.is_delayed,
      coalesce(received.uninspected, 0)::bigint as uninspected,
      coalesce(received.good, 0)::bigint as graded_good,
      coalesce(received.blemished, 0)::bigint as graded_blemished,
      coalesce(received.damaged, 0)::bigint as graded_damaged,
      (coalesce(received.good, 0) - coalesce(given.good, 0)
        - coalesce(released.good, 0))::bigint as good,
      (coalesce(received.blemished, 0) - coalesce(given.blemished, 0)
        - coalesce(released.blemished, 0))::bigint as blemished,
      coalesce(wanted.quantity, 0)::bigint as waiting,
      coalesce(wanted.good, 0)::bigint as waiting_for_good,
      (coalesce(given.not_arrived, 0) - coalesce(reported.written_off, 0))::bigint as on_the_way,
      coalesce(reported.open, 0)::bigint as reports_open,
      coalesce(reported.approved, 0)::bigint as reports_approved
    from {access.parts()}
    left join received on received.part_id = part.id
    left join given on given.part_id = part.id
    left join wanted on wanted.part_id = part.id
    left join released on released.part_id = part.id
    left join reported on reported.part_id = part.id
    order by part.id
    """)
}

fn is_any_wanted(parts: [Supply]) -> Bool {
  parts.any(part => part.waiting > 0 and part.good + part.blemished > 0)
}

// This ends, since each round but the last completes an order.
fn allocate(edit tx: Tx, turn: Turn) {
  while allocate_once(edit tx, turn) {}
}

// Returns whether another round might pack more.
fn allocate_once(edit tx: Tx, turn: Turn) -> Bool {
  parts = supplies(edit tx)
  if not is_any_wanted(parts) { return false }

  (queue, planned) = plan_now(edit tx, parts)
  for at, share in planned.shares {
    if not planned.is_packed[at] { continue }
    contents = contents_of(share, parts)
    if not contents.is_empty() {
      add_parcel(edit tx, turn, queue[at].order_id, queue[at].is_replacement, contents)
    }
  }

  planned.outruns_forecast(queue)
}

// How an order's own lines stand. Each map has a count for each part's id.
pub data Prospect { is_due: Bool, set_aside: Map<Int, Int>, uncovered: Map<Int, Int> }

// What an allocation that started now would work out, for those of these orders that are waiting
// for any of their own lines.
pub fn prospects(edit tx: Tx, order_ids: Set<Int>) -> Map<Int, Prospect> {
  var found = Map<Int, Prospect>()
  if order_ids.is_empty() { return found }

  parts = supplies(edit tx)
  (queue, planned) = plan_now(edit tx, parts)
  for at, outlook in planned.outlooks {
    if order_ids.has(queue[at].order_id) and not queue[at].is_replacement {
      found[queue[at].order_id] = Prospect {
        is_due: outlook.is_due,
        set_aside: by_id(parts, part => planned.set_aside(at, part).total()),
        uncovered: by_id(parts, part => outlook.uncovered[part]),
      }
    }
  }

  found
}

// How many of each of these parts an allocation that started now would set aside.
pub fn set_aside(edit tx: Tx, parts: [Supply]) -> List<Int> {
  if not is_any_wanted(parts) { return List.filled(parts.size, 0) }

  (queue, planned) = plan_now(edit tx, parts)
  var totals = List<Int>.filled(parts.size, 0)
  for at in 0..queue.size {
    for part, edit total in totals { total += planned.set_aside(at, part).total() }
  }

  totals
}

fn by_id(parts: [Supply], count_at: fn(Size) -> Int) -> Map<Int, Int> {
  Map.of_pairs(List.filled_by(parts.size, at => (parts[at].part_id, count_at(at))))
}

// Returns the queue, and what an allocation that started now would do for each request in it.
// `parts` has to be what `supplies` returns.
fn plan_now(edit tx: Tx, parts: [Supply]) -> (List<Request>, Plan) {
  queue = read_queue(edit tx, parts)
  planned = plan.make(parts.map(part => part.pile()), queue)
  (queue, planned)
}

// Returns a request for each order, or each order's replacements.
fn read_queue(edit tx: Tx, parts: [Supply]) -> List<Request> {
  waiting = tx.all<Need>("select * from {needs()} need order by is_replacement desc, paid_position")
  var positions = Map<Int, Size>()
  for at, part in parts { positions[part.part_id] = at }

  var queue = List<Request>()
  for lines in waiting.chunks_by(need => (need.order_id, need.is_replacement)) {
    var wants = List<Size>.filled(parts.size, 0)
    for need in lines { wants[positions[need.part_id]] = need.quantity }

    // Replacements don't wait for each other, or later orders could take the parts meanwhile.
    Need { order_id, is_replacement, accepts_blemishes, accepts_splits, .. } = lines[0]
    queue.push(Request {
      order_id,
      wants,
      is_replacement,
      accepts_blemishes,
      accepts_splits: accepts_splits or is_replacement,
    })
  }

  queue
}

data Content is Row { part_id: Int, good: Int, blemished: Int }
data ParcelLine is Row { parcel_id: Int, order_id: Int, content: Content }

fn contents_of(share: Share, parts: [Supply]) -> List<Content> {
  var contents = List<Content>()
  for at, units in share {
    if units.total() > 0 {
      contents.push(Content {
        part_id: parts[at].part_id,
        good: units.good,
        blemished: units.blemished,
      })
    }
  }

  contents
}

fn add_parcel(edit tx: Tx, turn: Turn, order_id: Int, is_replacement: Bool, contents: [Content]) {
  parcel_id = row.required(
    tx.execute_one<Int>(
      "insert into {turn.parcels()} (order_id, is_replacement) values ({order_id}, {is_replacement}) returning id"
    )
  )
  _ = tx.insert_all(
    turn.parcel_lines(),
    contents.map(content => ParcelLine { parcel_id, order_id, content }),
  )
}

// ## Taking parcels back
// A parcel's contents never change. It's deleted instead, so that a volunteer who packed it from an
// old list can't record it as forwarded.

fn unsent(turn: Turn, order_id: Int) -> sql.Writable<access.Parcels, sql.Everyone> {
  turn.parcels().where("order_id = {order_id} and status = 'allocated'")
}

// Replacements stay, since they're owed for parts that have already gone.
pub fn take_back(edit tx: Tx, turn: Turn, order_id: Int) {
  tx.execute("delete from {unsent(turn, order_id)} where not is_replacement")
}

pub fn take_back_blemished(edit tx: Tx, turn: Turn, order_id: Int) {
  tx.execute("""
    delete from {unsent(turn, order_id)} where exists (
      select 1 from {access.every_parcel_line()}
      where parcel_line.parcel_id = parcel.id and parcel_line.blemished > 0)
    """)
}

// Leaves the order with one unsent parcel that completes it, or else with none.
pub fn keep_together(edit tx: Tx, turn: Turn, order_id: Int) {
  missing = tx.one<Int>(
    "select part_id from {needs()} need where order_id = {order_id} and not is_replacement limit 1"
  )
  if missing is not none { return take_back(edit tx, turn, order_id) }

  ids = tx.all<Int>("select id from {unsent(turn, order_id)} where not is_replacement")
  if ids.size <= 1 { return }

  contents = tx.all<Content>("""
    select part_id, sum(good)::bigint as good, sum(blemished)::bigint as blemished
    from {access.every_parcel_line()} where parcel_id = any({ids}) group by part_id
    """)

  take_back(edit tx, turn, order_id)
  add_parcel(edit tx, turn, order_id, is_replacement: false, contents: contents)
}

data Unsent is Row { id: Int, is_replacement: Bool }

// Gives each of the order's unsent parcels a new id.
pub fn repack_all(edit tx: Tx, turn: Turn, order_id: Int) {
  parcels = tx.all<Unsent>("select id, is_replacement from {unsent(turn, order_id)} order by id")
  for parcel in parcels {
    relabel(edit tx, turn, order_id, parcel.id, parcel.is_replacement)
  }
}

// Gives an unsent parcel a new id. Its parts never return to stock, where an earlier payer would
// get them.
pub fn relabel(edit tx: Tx, turn: Turn, order_id: Int, parcel_id: Int, is_replacement: Bool) {
  contents = tx.all<Content>(
    "select part_id, good, blemished from {access.every_parcel_line()} where parcel_id = {parcel_id}"
  )
  tx.must_change("delete from {turn.parcels()} where id = {parcel_id}")
  add_parcel(edit tx, turn, order_id, is_replacement, contents)
}

data Packed is Row {
  parcel_id: Int,
  order_id: Int,
  is_replacement: Bool,
  accepts_blemishes: Bool,
  accepts_splits: Bool,
  good: Size,
  blemished: Size,
}

fn Packed.units(self) -> Units { Units { good: @good, blemished: @blemished } }

// Call this just before a lot that's in stock has its grades changed from `before` to `after`. It
// takes the parts that are gone from the unsent parcels, and makes those up as far as it can. Fails
// with 409 if too many have been forwarded or released.
pub fn regrade(edit tx: Tx, turn: Turn, part_id: Int, before: Units, after: Units) {
  parts = supplies(edit tx)
  part = parts.find_where(each => each.part_id == part_id) else panic("a lot refers to a part")
  parcels = tx.all<Packed>("""
    select parcel_id, parcel.order_id, is_replacement, accepts_blemishes, accepts_splits, good,
      blemished
    from {access.every_parcel_line()}
    join {access.every_parcel()} on parcel.id = parcel_id
    join {access.every_order()} on orders.id = parcel.order_id
    where part_id = {part_id} and status = 'allocated'
    order by is_replacement desc, paid_position, parcel_id
    """)

  in_stock = Units { good: parts[part].good, blemished: parts[part].blemished }
  packed = Units {
    good: parcels.sum(parcel => parcel.good),
    blemished: parcels.sum(parcel => parcel.blemished),
  }

  pool = correction.pool_after(before, after, in_stock, packed)
    else fail error.conflict("Those parts have been forwarded or released.", code: "parts_gone")
  if pool.packed == packed { return }

  held_back = held_back_by_order(edit tx, parts, part)
  queue = parcels.map(parcel => Holding {
    units: parcel.units(),
    accepts_blemishes: parcel.accepts_blemishes,
    accepts_splits: parcel.accepts_splits or parcel.is_replacement,
    held_back: if parcel.is_replacement {
      Units { good: 0, blemished: 0 }
    } else {
      held_back[parcel.order_id]
    },
  })

  var taken = List<Int>()
  for at, kept in correction.divide(pool, queue) {
    parcel = parcels[at]
    if kept == parcel.units() { continue }
    taken.push(parcel.parcel_id)
    if kept.total() > 0 or queue[at].accepts_splits {
      repack(edit tx, turn, parcel, Content { part_id, good: kept.good, blemished: kept.blemished })
    }
  }

  tx.execute("delete from {turn.parcels()} where id = any({taken})")
}

// For each paid order, how much of the stock of the part at this position is the reserve, or is set
// aside for earlier payers.
fn held_back_by_order(edit tx: Tx, parts: [Supply], part: Size) -> Map<Int, Units> {
  (queue, planned) = plan_now(edit tx, parts)
  var set_aside_for = Map<Int, Units>()
  for at, request in queue {
    if not request.is_replacement {
      set_aside_for[request.order_id] = planned.set_aside(at, part)
    }
  }

  paid = tx.all<Int>(
    "select id from {access.every_order()} where paid_position is not null order by paid_position"
  )

  var held_back = Map<Int, Units>(), so_far = Units { good: parts[part].reserve(), blemished: 0 }
  for order_id in paid {
    held_back[order_id] = so_far
    if set_aside_for.get(order_id) is some(units) { so_far = so_far.plus(units) }
  }

  held_back
}

// Adds a copy of a parcel with other counts of one part, unless that would be empty.
fn repack(edit tx: Tx, turn: Turn, parcel: Packed, changed: Content) {
  var contents = tx.all<Content>("""
    select part_id, good, blemished from {access.every_parcel_line()}
    where parcel_id = {parcel.parcel_id} and part_id <> {changed.part_id}
    """)

  if changed.good + changed.blemished > 0 { contents.push(changed) }
  if not contents.is_empty() {
    add_parcel(edit tx, turn, parcel.order_id, parcel.is_replacement, contents)
  }
}
