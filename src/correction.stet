// Decides which unsent parcels bear the loss when a corrected grade leaves too few of a part.
import ./allocation { Units }

// What the unsent parcels can be made up from, once the stock and then the parcels have borne each
// grade's loss. `moved` are the parts that only changed grade.
pub data Pool { packed: Units, moved: Units, stock: Units }

// A lot's grades change from `before` to `after`, while the stock and the unsent parcels have these
// many. Returns none if too many have been forwarded or released.
pub fn pool_after(before: Units, after: Units, stock: Units, packed: Units) -> Pool? {
  (lost, gained) = (before.less(after), after.less(before))
  overdrawn = lost.less(stock)
  if overdrawn.good > packed.good or overdrawn.blemished > packed.blemished { return none }

  Pool {
    packed: packed.less(overdrawn),
    moved: gained.at_most(Units { good: lost.blemished, blemished: lost.good }),
    stock: stock.less(lost),
  }
}

// What one unsent parcel has of the part. `held_back` is how much it has to leave in stock.
pub data Holding { units: Units, accepts_blemishes: Bool, accepts_splits: Bool, held_back: Units }
  where accepts_blemishes or units.blemished == 0

// Goes down the queue, and returns what each parcel has afterward. That's nothing if it's left
// short and can't be split.
pub fn divide(pool: Pool, queue: [Holding]) -> List<Units> {
  var left = pool, kept = List<Units>()
  for holding in queue {
    own = holding.units.at_most(left.packed)
    left.packed = left.packed.less(own)

    moved = holding.top_up(own, left.moved)
    left.moved = left.moved.less(moved)

    from_stock = holding.top_up(own.plus(moved), left.stock.less(holding.held_back))
    left.stock = left.stock.less(from_stock)

    so_far = own.plus(moved).plus(from_stock)
    from_later = holding.top_up(so_far, left.packed)
    if holding.accepts_splits or so_far.total() + from_later.total() == holding.units.total() {
      left.packed = left.packed.less(from_later)
      kept.push(so_far.plus(from_later))
    } else {
      // What it has goes back in stock, and not to the parcels behind it. They keep their own.
      kept.push(Units { good: 0, blemished: 0 })
    }
  }

  kept
}

// As many of those on offer as the parcel still lacks, in the grades that its member accepts.
fn Holding.top_up(self, so_far: Units, offer: Units) -> Units {
  short = @units.total() - so_far.total()
  good = min(short, offer.good)
  Units { good, blemished: if @accepts_blemishes { min(short - good, offer.blemished) } else { 0 } }
}
