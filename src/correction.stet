// Decides which unsent parcels bear the loss when a corrected grade leaves too few of a part.
part correction_proof

import ./allocation { Units }

// What the unsent parcels can be made up from, once the stock and then the parcels have borne each
// grade's loss. `moved` are the parts that only changed grade.
pub data Pool { packed: Units, moved: Units, stock: Units }

// A lot's grades change from `before` to `after`, while the stock and the unsent parcels have these
// many. Returns none if too many have been forwarded or released.
pub fn pool_after(before: Units, after: Units, stock: Units, packed: Units) -> Pool? {
  claim (result is none)
    == (before.good - after.good > stock.good + packed.good
      or before.blemished - after.blemished > stock.blemished + packed.blemished)

  claim if result is some(pool) {
    // The parcels lose only what the stock of that grade can't bear.
    pool.packed.good == packed.good + min(stock.good + after.good - before.good, 0)
      and pool.packed.blemished
        == packed.blemished + min(stock.blemished + after.blemished - before.blemished, 0)
  }

  // The pool has no part that isn't there, and makes up for all but those that are gone.
  claim if result is some(pool) {
    most_good(pool, 0) <= stock.good + packed.good + after.good - before.good
      and most_blemished(pool, 0)
        <= stock.blemished + packed.blemished + after.blemished - before.blemished
      and count(packed) - count(pool.packed) - count(pool.moved)
        <= max(count(before) - count(after), 0)
  }

  claim if result is some(pool) {
    pool.stock.good == max(stock.good - max(before.good - after.good, 0), 0)
      and pool.stock.blemished
        == max(stock.blemished - max(before.blemished - after.blemished, 0), 0)
      and pool.moved.good
        == max(min(after.good - before.good, before.blemished - after.blemished), 0)
      and pool.moved.blemished
        == max(min(after.blemished - before.blemished, before.good - after.good), 0)
  }

  (lost, gained) = (before.less(after), after.less(before))
  overdrawn = lost.less(stock)
  if overdrawn.good > packed.good or overdrawn.blemished > packed.blemished { return none }

  Pool {
    packed: packed.less(overdrawn),
    moved: gained.at_most(Units { good: lost.blemished, blemished: lost.good }),
    stock: stock.less(lost),
  }
}

// What one unsent parcel has of the part. `held_back` is how much it has to leave in stock. It may
// be split if it's a replacement, or if its member accepts splits.
pub data Holding { units: Units, accepts_blemishes: Bool, may_be_split: Bool, held_back: Units }
  where accepts_blemishes or units.blemished == 0

spec fn count(units: Units) -> Int { units.good + units.blemished }
spec fn good_in(kept: [Units]) -> Int { kept.sum(units => units.good) }
spec fn blemished_in(kept: [Units]) -> Int { kept.sum(units => units.blemished) }
spec fn good_held(queue: [Holding]) -> Int { queue.sum(holding => holding.units.good) }
spec fn blemished_held(queue: [Holding]) -> Int { queue.sum(holding => holding.units.blemished) }

// All that the pool has of each grade, if this many have to stay in stock.
spec fn most_good(pool: Pool, held_back: Int) -> Int {
  pool.packed.good + pool.moved.good + max(pool.stock.good - held_back, 0)
}

spec fn most_blemished(pool: Pool, held_back: Int) -> Int {
  pool.packed.blemished + pool.moved.blemished + max(pool.stock.blemished - held_back, 0)
}

spec fn usable(holding: Holding, good: Int, blemished: Int) -> Int {
  good + if holding.accepts_blemishes { blemished } else { 0 }
}

spec fn is_short(holding: Holding, kept: Units) -> Bool { count(kept) != count(holding.units) }

// Whether the loss falls wholly behind these parcels, which are the front of the queue.
spec fn is_spared(pool: Pool, front: [Holding]) -> Bool {
  good_held(front) <= pool.packed.good and blemished_held(front) <= pool.packed.blemished
}

// How many of the parts that these parcels held are no longer packed.
spec fn loss(pool: Pool, queue: [Holding]) -> Int {
  good_held(queue) + blemished_held(queue) - count(pool.packed)
}

// How many parts a parcel is left short of. One that goes back whole counts as short of one.
spec fn short_by(holding: Holding, kept: Units) -> Int {
  short = count(holding.units) - count(kept)
  if holding.may_be_split { short } else { min(short, 1) }
}

// How many parts all these parcels are left short of.
spec fn taken(queue: [Holding], kept: [Units]) -> Int {
  (some(holding), some(units)) = (queue.last(), kept.last()) else return 0
  taken(queue[..queue.size - 1], kept[..kept.size - 1]) + short_by(holding, units)
}

// The same, for just the parcels whose members accept blemishes.
spec fn taken_from_accepters(queue: [Holding], kept: [Units]) -> Int {
  (some(holding), some(units)) = (queue.last(), kept.last()) else return 0
  taken_from_accepters(queue[..queue.size - 1], kept[..kept.size - 1])
    + if holding.accepts_blemishes { short_by(holding, units) } else { 0 }
}

// The most that the parcels behind a short one may keep, of the grades that its member accepts.
spec fn most_behind(holding: Holding) -> Int {
  if holding.may_be_split { 0 } else { count(holding.units) - 1 }
}

// Whether a parcel is whole if the pool had enough for it after the `earlier` ones, and unchanged
// if the parcels had enough of its own grades.
spec fn is_served(holding: Holding, kept: Units, pool: Pool, earlier: [Units]) -> Bool {
  good = most_good(pool, holding.held_back.good) - good_in(earlier)
  blemished = most_blemished(pool, holding.held_back.blemished) - blemished_in(earlier)
  (not is_short(holding, kept) or usable(holding, good, blemished) < count(holding.units))
    and (kept == holding.units
      or holding.units.good > pool.packed.good - good_in(earlier)
      or holding.units.blemished > pool.packed.blemished - blemished_in(earlier))
}

// Goes down the queue, and returns what each parcel has afterward. That's nothing if it's left
// short and can't be split.
pub fn divide(pool: Pool, queue: [Holding]) -> List<Units> {
  require pool.packed.good <= queue.sum(holding => holding.units.good)
  require pool.packed.blemished <= queue.sum(holding => holding.units.blemished)
  require every at in 1..queue.size {
    queue[at - 1].held_back.good <= queue[at].held_back.good
      and queue[at - 1].held_back.blemished <= queue[at].held_back.blemished
  }

  claim result.size == queue.size

  // No part is given twice.
  claim good_in(result) <= most_good(pool, 0) and blemished_in(result) <= most_blemished(pool, 0)

  // A parcel gains nothing, gets no blemish that its member refuses, and is split only if it may
  // be.
  claim every at, holding in queue {
    count(result[at]) <= count(holding.units)
      and (holding.accepts_blemishes or result[at].blemished == 0)
      and (holding.may_be_split or not is_short(holding, result[at]) or count(result[at]) == 0)
  }

  // No more is taken than the parcels lost. Nothing that only changed grade is taken from members
  // who accept both grades.
  claim taken(queue, result) <= loss(pool, queue)
  claim taken_from_accepters(queue, result) <= max(loss(pool, queue) - count(pool.moved), 0)

  // Nobody is left short while those behind them keep parts that could have helped.
  claim every at, holding in queue {
    not is_short(holding, result[at])
      or usable(holding, good_in(result[at + 1..]), blemished_in(result[at + 1..]))
        <= most_behind(holding)
  }

  // What's held back from the first parcel that the loss reaches stays in stock.
  claim every at, holding in queue {
    if is_spared(pool, queue[..at]) {
      good_in(result) <= most_good(pool, holding.held_back.good)
        and blemished_in(result) <= most_blemished(pool, holding.held_back.blemished)
    }
  }

  // Up to the first that's left short, a parcel is made up if it can be, and changes only if it
  // must.
  claim every at, holding in queue {
    (any ahead in 0..at { is_short(queue[ahead], result[ahead]) })
      or is_served(holding, result[at], pool, result[..at])
  }

  var left = pool, kept = List<Units>()
  for at, holding in queue {
    // correction_proof.stet says which claim each of these supports.
    invariant kept.size == at and is_left(left, pool, queue[at..])
    invariant none_is_given_twice(left, pool, kept)
    invariant only_the_loss_is_taken(left, pool, queue, kept)
    invariant held_back_grows(queue, at) and short_parcels_came_first(left, queue, kept)
    invariant spared_parcels_are_unchanged(left, pool, queue, kept)
    invariant held_back_stays(left, pool, queue, kept)
    invariant nothing_is_wasted(left, pool, queue, kept)

    kept.push(left.serve(holding))
  }

  kept
}

// Takes out what the next parcel is left with. `packed` is then what the later parcels have.
fn Pool.serve(edit self, holding: Holding) -> Units {
  own = holding.units.at_most(@packed)
  @packed = @packed.less(own)

  moved = holding.top_up(own, @moved)
  @moved = @moved.less(moved)

  from_stock = holding.top_up(own.plus(moved), @stock.less(holding.held_back))
  @stock = @stock.less(from_stock)

  so_far = own.plus(moved).plus(from_stock)
  from_later = holding.top_up(so_far, @packed)
  if not holding.may_be_split and so_far.total() + from_later.total() < holding.units.total() {
    // What it has goes back in stock, and not to the parcels behind it. They keep their own.
    return Units { good: 0, blemished: 0 }
  }

  @packed = @packed.less(from_later)
  so_far.plus(from_later)
}

// As many of those on offer as the parcel still lacks, in the grades that its member accepts.
fn Holding.top_up(self, so_far: Units, offer: Units) -> Units {
  short = @units.total() - so_far.total()
  good = min(short, offer.good)
  Units { good, blemished: if @accepts_blemishes { min(short - good, offer.blemished) } else { 0 } }
}
