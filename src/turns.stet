// Every write takes a turn, which ends by allocating whatever can then be allocated.
import error
import server/db { Tx }
import ./access { Turn, User }
import ./allocation { Request, Share }
import ./packing { Content, NewParcel }
import ./stock
import ./supply { Supply }

// The one way for a caller to save anything. Changes take turns, so what `make` reads is still true
// when it's saved. Whatever can then be allocated is, in the same transaction.
pub fn change<T: Owned>(
  edit tx: Tx,
  user: User,
  make: fn(edit Tx, Turn) -> T fails error.Error,
) -> T {
  turn = access.take_turn(edit tx, user)
  outcome = make(edit tx, turn)
  allocate(edit tx, turn)
  outcome
}

// Allocates what an earlier build held back, which would otherwise wait for the next change.
pub fn catch_up() {
  db.transaction(tx => {
    turn = access.take_own_turn(edit tx)
    allocate(edit tx, turn)
  })
}

// This ends, since each round but the last completes an order.
fn allocate(edit tx: Tx, turn: Turn) {
  while allocate_once(edit tx, turn) {}
}

// Returns whether another round might pack more.
fn allocate_once(edit tx: Tx, turn: Turn) -> Bool {
  parts = stock.supplies(edit tx)
  if not stock.is_any_wanted(parts) { return false }

  (queue, planned) = stock.plan_now(edit tx, parts)
  for at, share in planned.shares {
    if not planned.is_packed[at] { continue }
    Request { order_id, is_replacement, .. } = queue[at]
    contents = contents_of(share, parts)
    packing.pack(edit tx, turn, NewParcel { order_id, is_replacement, contents })
  }

  planned.outruns_forecast(queue)
}

fn contents_of(share: Share, parts: [Supply]) -> List<Content> {
  var contents = List<Content>()
  for at, units in share {
    if units.total() > 0 {
      contents.push(Content {
        part_id: parts[at].part_id,
        good: units.good,
        blemished: units.blemished,
      })
    }
  }

  contents
}
