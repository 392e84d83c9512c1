// Saves new parcels, and takes back or replaces unsent ones.
import sql { Row }
import server/db { Tx }
import server/row
import ./access { Turn }
import ./stock

pub data Content is Row { part_id: Int, good: Int, blemished: Int }
data ParcelLine is Row { parcel_id: Int, order_id: Int, content: Content }

pub fn add_parcel(edit tx: Tx, turn: Turn, order_id: Int, is_replacement: Bool, contents: [Content]) {
  parcel_id = row.required(
    tx.execute_one<Int>(
      "insert into {turn.parcels()} (order_id, is_replacement) values ({order_id}, {is_replacement}) returning id"
    )
  )
  _ = tx.insert_all(
    turn.parcel_lines(),
    contents.map(content => ParcelLine { parcel_id, order_id, content }),
  )
}

// ## Taking parcels back
// A parcel's contents never change. It's deleted instead, so that a volunteer who packed it from an
// old list can't record it as forwarded.

fn unsent(turn: Turn, order_id: Int) -> sql.Writable<access.Parcels, sql.Everyone> {
  turn.parcels().where("order_id = {order_id} and status = 'allocated'")
}

// Replacements stay, since they're owed for parts that have already gone.
pub fn take_back(edit tx: Tx, turn: Turn, order_id: Int) {
  tx.execute("delete from {unsent(turn, order_id)} where not is_replacement")
}

pub fn take_back_blemished(edit tx: Tx, turn: Turn, order_id: Int) {
  tx.execute("""
    delete from {unsent(turn, order_id)} where exists (
      select 1 from {turn.parcel_lines()}
      where parcel_line.parcel_id = parcel.id and parcel_line.blemished > 0)
    """)
}

// Leaves the order with one unsent parcel that completes it, or else with none.
pub fn keep_together(edit tx: Tx, turn: Turn, order_id: Int) {
  missing = tx.one<Int>(
    "select part_id from {stock.needs()} need where order_id = {order_id} and not is_replacement limit 1"
  )
  if missing is not none { return take_back(edit tx, turn, order_id) }

  ids = tx.all<Int>("select id from {unsent(turn, order_id)} where not is_replacement")
  if ids.size <= 1 { return }

  contents = tx.all<Content>("""
    select part_id, sum(good)::bigint as good, sum(blemished)::bigint as blemished
    from {turn.parcel_lines()} where parcel_id = any({ids}) group by part_id
    """)

  take_back(edit tx, turn, order_id)
  add_parcel(edit tx, turn, order_id, is_replacement: false, contents: contents)
}

data Unsent is Row { id: Int, is_replacement: Bool }

// Gives each of the order's unsent parcels a new id.
pub fn repack_all(edit tx: Tx, turn: Turn, order_id: Int) {
  parcels = tx.all<Unsent>("select id, is_replacement from {unsent(turn, order_id)} order by id")
  for parcel in parcels {
    relabel(edit tx, turn, order_id, parcel.id, parcel.is_replacement)
  }
}

// Gives an unsent parcel a new id. Its parts never return to stock, where an earlier payer would
// get them.
pub fn relabel(edit tx: Tx, turn: Turn, order_id: Int, parcel_id: Int, is_replacement: Bool) {
  contents = tx.all<Content>(
    "select part_id, good, blemished from {turn.parcel_lines()} where parcel_id = {parcel_id}"
  )
  tx.must_change("delete from {turn.parcels()} where id = {parcel_id}")
  add_parcel(edit tx, turn, order_id, is_replacement, contents)
}
