// Carries out a corrected grade on the unsent parcels, as correction.stet decides.
import error
import sql { Row }
import server/db { Tx }
import ./access { Turn }
import ./allocation { Units }
import ./correction { Holding }
import ./packing { Content, NewParcel }
import ./stock
import ./supply { Supply }

// What one unsent parcel has of the part that was graded again.
data Packed is Row {
  parcel_id: Int,
  order_id: Int,
  is_replacement: Bool,
  accepts_blemishes: Bool,
  accepts_splits: Bool,
  good: Size,
  blemished: Size,
}

fn Packed.units(self) -> Units { Units { good: @good, blemished: @blemished } }

// Call this just before a lot that's in stock has its grades changed from `before` to `after`. It
// takes the parts that are gone from the unsent parcels, and makes those up as far as it can. Fails
// with 409 if too many have been forwarded or released.
pub fn regrade(edit tx: Tx, turn: Turn, part_id: Int, before: Units, after: Units) {
  parts = stock.supplies(edit tx)
  part = parts.find_where(each => each.part_id == part_id) else panic("a lot refers to a part")
  parcels = tx.all<Packed>("""
    select parcel_id, parcel.order_id, is_replacement, accepts_blemishes, accepts_splits, good,
      blemished
    from {turn.parcel_lines()}
    join {turn.parcels()} on parcel.id = parcel_id
    join {turn.orders()} on orders.id = parcel.order_id
    where part_id = {part_id} and status = 'allocated'
    order by is_replacement desc, paid_position, parcel_id
    """)

  in_stock = Units { good: parts[part].good, blemished: parts[part].blemished }
  packed = Units {
    good: parcels.sum(parcel => parcel.good),
    blemished: parcels.sum(parcel => parcel.blemished),
  }

  pool = correction.pool_after(before, after, in_stock, packed)
    else fail error.conflict("Those parts have been forwarded or released.", code: "parts_gone")
  if pool.packed == packed { return }

  held_back = held_back_by_order(edit tx, turn, parts, part)
  queue = parcels.map(parcel => Holding {
    units: parcel.units(),
    accepts_blemishes: parcel.accepts_blemishes,
    may_be_split: parcel.accepts_splits or parcel.is_replacement,
    held_back: if parcel.is_replacement {
      Units { good: 0, blemished: 0 }
    } else {
      held_back[parcel.order_id]
    },
  })

  var old_ids = List<Int>(), new = List<NewParcel>()
  for at, kept in correction.divide(pool, queue) {
    parcel = parcels[at]
    if kept == parcel.units() { continue }
    old_ids.push(parcel.parcel_id)

    // Otherwise it's taken back whole, with its other parts.
    if kept.total() > 0 or queue[at].may_be_split {
      new.push(corrected(edit tx, turn, parcel, part_id, kept))
    }
  }

  packing.replace_parcels(edit tx, turn, old_ids, new)
}

// What a parcel would be with just `kept` of this part, and all its others.
fn corrected(edit tx: Tx, turn: Turn, parcel: Packed, part_id: Int, kept: Units) -> NewParcel {
  var contents = packing.contents_of(edit tx, turn, parcel.parcel_id)
  contents.retain(content => content.part_id != part_id)
  if kept.total() > 0 {
    contents.push(Content { part_id, good: kept.good, blemished: kept.blemished })
  }

  NewParcel { order_id: parcel.order_id, is_replacement: parcel.is_replacement, contents }
}

// For each paid order, how much of the stock of the part at this position is the reserve, or is set
// aside for earlier payers.
fn held_back_by_order(edit tx: Tx, turn: Turn, parts: [Supply], part: Size) -> Map<Int, Units> {
  (queue, planned) = stock.plan_now(edit tx, parts)
  var set_aside_for = Map<Int, Units>()
  for at, request in queue {
    if not request.is_replacement {
      set_aside_for[request.order_id] = planned.set_aside(at, part)
    }
  }

  paid = tx.all<Int>(
    "select id from {turn.orders()} where paid_position is not null order by paid_position"
  )

  var held_back = Map<Int, Units>(), so_far = Units { good: parts[part].reserve(), blemished: 0 }
  for order_id in paid {
    held_back[order_id] = so_far
    if set_aside_for.get(order_id) is some(units) { so_far = so_far.plus(units) }
  }

  held_back
}
