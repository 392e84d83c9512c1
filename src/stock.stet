// Reads the stock and the queue from the database, and hands them to plan.stet. It saves nothing.
// No total is stored, so none can drift from the rows that it counts.
import sql { Row }
import server/db { Tx }
import ./access
import ./allocation { Request }
import ./plan { Plan }
import ./supply { Supply }

// How many of one part a paid order is still waiting for, or is owed as replacements.
pub data Need is Row {
  order_id: Int,
  part_id: Int,
  is_replacement: Bool,
  quantity: Size,
  paid_position: Int,
  accepts_blemishes: Bool,
  accepts_splits: Bool,
}

pub fn needs() -> sql.Rows<Need> {
  """
    select order_id, part_id, is_replacement, quantity, paid_position, accepts_blemishes,
      accepts_splits
    from (
      select order_id, part_id, is_replacement, sum(quantity)::bigint as quantity
      from (
        select order_id, part_id, false as is_replacement, quantity from {access.every_order_line()}
        union all
        select order_id, part_id, true, quantity from {access.every_report()}
        where status = 'approved'
        union all
        select parcel_line.order_id, part_id, is_replacement, -(good + blemished)
        from {access.every_parcel_line()} join {access.every_parcel()} on parcel.id = parcel_id
      ) entry
      group by order_id, part_id, is_replacement
    ) balance
    join {access.every_order()} on orders.id = order_id
    where quantity > 0 and paid_position is not null and (canceled_at is null or is_replacement)
    """
}

// Every part's counts, in the order of their ids.
pub fn supplies(edit tx: Tx) -> List<Supply> {
  tx.all<Supply>("""
    with received as materialized (
      select part_id,
        sum(quantity) filter (where not is_inspected) as uninspected,
        sum(good) filter (where is_inspected) as good,
        sum(blemished) filter (where is_inspected) as blemished,
        sum(damaged) filter (where is_inspected) as damaged
      from {access.lots()} join {access.shipments()} on shipment.id = shipment_id
      group by part_id
    ), given as materialized (
      select part_id, sum(good) as good, sum(blemished) as blemished,
        sum(good + blemished) filter (where status <> 'arrived') as not_arrived
      from {access.every_parcel_line()} join {access.every_parcel()} on parcel.id = parcel_id
      group by part_id
    ), wanted as materialized (
      select part_id, sum(quantity) as quantity,
        sum(quantity) filter (where not accepts_blemishes) as good
      from {needs()} need
      group by part_id
    ), released as materialized (
      select part_id, sum(good) as good, sum(blemished) as blemished
      from {access.releases()}
      group by part_id
    ), reported as materialized (
      select part_id,
        sum(quantity) filter (where status = 'open') as open,
        sum(quantity) filter (where status = 'approved') as approved,
        sum(quantity) filter (where status = 'approved' and (
          select parcel.status <> 'arrived' from {access.every_parcel()}
          where parcel.id = damage_report.parcel_id)) as written_off
      from {access.every_report()}
      group by part_id
    )
    select part.id as part_id, part.name, part.ordered, part.is_delayed,
      coalesce(received.uninspected, 0)::bigint as uninspected,
      coalesce(received.good, 0)::bigint as graded_good,
      coalesce(received.blemished, 0)::bigint as graded_blemished,
      coalesce(received.damaged, 0)::bigint as graded_damaged,
      (coalesce(received.good, 0) - coalesce(given.good, 0)
        - coalesce(released.good, 0))::bigint as good,
      (coalesce(received.blemished, 0) - coalesce(given.blemished, 0)
        - coalesce(released.blemished, 0))::bigint as blemished,
      coalesce(wanted.quantity, 0)::bigint as waiting,
      coalesce(wanted.good, 0)::bigint as waiting_for_good,
      (coalesce(given.not_arrived, 0) - coalesce(reported.written_off, 0))::bigint as on_the_way,
      coalesce(reported.open, 0)::bigint as reports_open,
      coalesce(reported.approved, 0)::bigint as reports_approved
    from {access.parts()}
    left join received on received.part_id = part.id
    left join given on given.part_id = part.id
    left join wanted on wanted.part_id = part.id
    left join released on released.part_id = part.id
    left join reported on reported.part_id = part.id
    order by part.id
    """)
}

// If not, an allocation would neither pack anything nor set anything aside.
pub fn is_any_wanted(parts: [Supply]) -> Bool {
  parts.any(part => part.waiting > 0 and part.good + part.blemished > 0)
}

// Returns the queue, and what an allocation that started now would do for each request in it.
// `parts` has to be what `supplies` returns.
pub fn plan_now(edit tx: Tx, parts: [Supply]) -> (List<Request>, Plan) {
  queue = read_queue(edit tx, parts)
  planned = plan.make(parts.map(part => part.pile()), queue)
  (queue, planned)
}

// Returns a request for each order, or each order's replacements.
fn read_queue(edit tx: Tx, parts: [Supply]) -> List<Request> {
  waiting = tx.all<Need>("select * from {needs()} need order by is_replacement desc, paid_position")
  var positions = Map<Int, Size>()
  for at, part in parts { positions[part.part_id] = at }

  var queue = List<Request>()
  for lines in waiting.chunks_by(need => (need.order_id, need.is_replacement)) {
    var wants = List<Size>.filled(parts.size, 0)
    for need in lines { wants[positions[need.part_id]] = need.quantity }

    // Replacements don't wait for each other, or later orders could take the parts meanwhile.
    Need { order_id, is_replacement, accepts_blemishes, accepts_splits, .. } = lines[0]
    queue.push(Request {
      order_id,
      wants,
      is_replacement,
      accepts_blemishes,
      may_be_split: accepts_splits or is_replacement,
    })
  }

  queue
}
