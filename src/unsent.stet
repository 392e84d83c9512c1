// How an order's choices, address and cancellation reach its unsent parcels.
//
// A change repacks after it follows the choices, and an undo before. That doesn't matter to who has
// which parts, since repacking moves none. It only decides which numbers the new ids get.
import sql { Row }
import server/db { Tx }
import server/row
import ./access { Turn }
import ./orders { Order }
import ./packing { Content, NewParcel }
import ./stock

data Unsent is Row { id: Int, is_replacement: Bool, has_old_address: Bool }

// Call this once a member's changes are saved, with the order as it now is.
pub fn follow_change(edit tx: Tx, turn: Turn, order: Order, has_moved: Bool) {
  follow_choices(edit tx, turn, order)
  if not has_moved { return }

  // A volunteer may have labeled its parcels already, and a forwarded one may come back.
  parcels = tx.all<Unsent>("select * from {parcels_of(turn, order.id)} order by id")
  for parcel in parcels { repack(edit tx, turn, order.id, parcel) }
  tx.execute("""
    update {turn.parcels()} set has_old_address = true
    where order_id = {order.id} and status = 'forwarded'
    """)
}

// Makes one of the order's forwarded parcels unsent again. While it was forwarded, it escaped any
// new address, cancellation or change of mind, so those apply now.
pub fn undo_forwarding(edit tx: Tx, turn: Turn, order: Order, parcel_id: Int) {
  parcel = row.required(tx.execute_one<Unsent>("""
    update {turn.parcels()}
    set status = 'allocated', forwarded_at = null, forwarded_by = null, tracking = null
    where id = {parcel_id} returning *
    """))

  if parcel.has_old_address { repack(edit tx, turn, order.id, parcel) }
  if order.canceled_at is not none { take_back(edit tx, turn, order.id) }
  follow_choices(edit tx, turn, order)
}

fn follow_choices(edit tx: Tx, turn: Turn, order: Order) {
  if not order.accepts_blemishes { take_back_blemished(edit tx, turn, order.id) }
  if not order.accepts_splits { merge_or_take_back(edit tx, turn, order.id) }
}

fn parcels_of(turn: Turn, order_id: Int) -> sql.Writable<access.Parcels, sql.Everyone> {
  turn.parcels().where("order_id = {order_id} and status = 'allocated'")
}

// Replacements stay, since they're owed for parts that have already gone.
pub fn take_back(edit tx: Tx, turn: Turn, order_id: Int) {
  tx.execute("delete from {parcels_of(turn, order_id)} where not is_replacement")
}

fn take_back_blemished(edit tx: Tx, turn: Turn, order_id: Int) {
  tx.execute("""
    delete from {parcels_of(turn, order_id)} where exists (
      select 1 from {turn.parcel_lines()}
      where parcel_line.parcel_id = parcel.id and parcel_line.blemished > 0)
    """)
}

// Apart from replacements, leaves the order with one unsent parcel that completes it, or with none.
fn merge_or_take_back(edit tx: Tx, turn: Turn, order_id: Int) {
  missing = tx.one<Int>("""
    select part_id from {stock.needs()} need
    where order_id = {order_id} and not is_replacement limit 1
    """)

  if missing is not none { return take_back(edit tx, turn, order_id) }

  ids = tx.all<Int>("select id from {parcels_of(turn, order_id)} where not is_replacement")
  if ids.size <= 1 { return }

  contents = tx.all<Content>("""
    select part_id, sum(good)::bigint as good, sum(blemished)::bigint as blemished
    from {turn.parcel_lines()} where parcel_id = any({ids}) group by part_id
    """)

  merged = NewParcel { order_id, is_replacement: false, contents }
  packing.replace_parcels(edit tx, turn, ids, [merged])
}

// Gives a parcel a new id, with the same parts and grades.
fn repack(edit tx: Tx, turn: Turn, order_id: Int, parcel: Unsent) {
  contents = packing.contents_of(edit tx, turn, parcel.id)
  same = NewParcel { order_id, is_replacement: parcel.is_replacement, contents }
  packing.replace_parcels(edit tx, turn, [parcel.id], [same])
}
