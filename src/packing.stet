// Saves parcels. A parcel's contents never change. It's replaced by one with a new id instead, so
// that a volunteer who packed it from an old list can't record it as forwarded.
import sql { Row }
import server/db { Tx }
import server/row
import ./access { Turn }

pub data Content is Row { part_id: Int, good: Int, blemished: Int }
pub data NewParcel { order_id: Int, is_replacement: Bool, contents: List<Content> }

data ParcelLine is Row { parcel_id: Int, order_id: Int, content: Content }

pub fn contents_of(edit tx: Tx, turn: Turn, parcel_id: Int) -> List<Content> {
  tx.all<Content>(
    "select part_id, good, blemished from {turn.parcel_lines()} where parcel_id = {parcel_id}"
  )
}

// Saves a parcel, unless it's empty.
pub fn pack(edit tx: Tx, turn: Turn, parcel: NewParcel) {
  NewParcel { order_id, is_replacement, contents } = parcel
  if contents.is_empty() { return }

  parcel_id = row.required(tx.execute_one<Int>("""
    insert into {turn.parcels()} (order_id, is_replacement)
    values ({order_id}, {is_replacement}) returning id
    """))

  _ = tx.insert_all(
    turn.parcel_lines(),
    contents.map(content => ParcelLine { parcel_id, order_id, content }),
  )
}

// Deletes some unsent parcels, and packs others in their place. No allocation comes in between, so
// an earlier payer can't get the parts that are packed again. Any others return to stock.
pub fn replace_parcels(edit tx: Tx, turn: Turn, old_ids: [Int], new: [NewParcel]) {
  tx.execute("delete from {turn.parcels()} where id = any({old_ids})")
  for parcel in new { pack(edit tx, turn, parcel) }
}
