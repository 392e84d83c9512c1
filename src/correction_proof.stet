// What only the proof of `divide` uses: the facts about its loop, under the claim that each
// supports. `kept` is what the parcels so far are left with, and `left` is the rest of the `pool`.
part of correction

// Several claims need this: the `rest` of the queue held all that's still packed, and the stock
// hasn't grown.
spec fn is_left(left: Pool, pool: Pool, rest: [Holding]) -> Bool {
  left.packed.good <= good_held(rest)
    and left.packed.blemished <= blemished_held(rest)
    and left.stock.good <= pool.stock.good
    and left.stock.blemished <= pool.stock.blemished
}

// ## No part is given twice

// This isn't an equality, since a parcel that goes back whole takes its parts out of the pool.
spec fn none_is_given_twice(left: Pool, pool: Pool, kept: [Units]) -> Bool {
  good_in(kept) + most_good(left, 0) <= most_good(pool, 0)
    and blemished_in(kept) + most_blemished(left, 0) <= most_blemished(pool, 0)
}

// ## No more is taken than the parcels lost

// Each part that's taken leaves the rest of the queue one less to bear. A member who accepts both
// grades is left short only once the parts that changed grade have run out.
spec fn only_the_loss_is_taken(left: Pool, pool: Pool, queue: [Holding], kept: [Units]) -> Bool {
  (done, to_bear) = (queue[..kept.size], loss(left, queue[kept.size..]))
  from_accepters = taken_from_accepters(done, kept)
  taken(done, kept) + to_bear <= loss(pool, queue)
    and from_accepters + to_bear - count(left.moved) <= loss(pool, queue) - count(pool.moved)
    and (from_accepters == 0 or count(left.moved) == 0)
}

// ## Nobody is left short while those behind them keep parts that could have helped

// Later parcels have to leave at least as much in stock as earlier ones did. The claim about
// what's held back also needs this.
spec fn held_back_grows(queue: [Holding], done: Int) -> Bool {
  every ahead in 0..done {
    queue[ahead].held_back.good <= queue[done - 1].held_back.good
      and queue[ahead].held_back.blemished <= queue[done - 1].held_back.blemished
  }
}

// The claim, counting all that the later parcels could still be given as if they kept it.
spec fn short_parcels_came_first(left: Pool, queue: [Holding], kept: [Units]) -> Bool {
  every ahead in 0..kept.size {
    (holding, behind) = (queue[ahead], kept[ahead + 1..])
    good = good_in(behind) + most_good(left, holding.held_back.good)
    blemished = blemished_in(behind) + most_blemished(left, holding.held_back.blemished)
    not is_short(holding, kept[ahead]) or usable(holding, good, blemished) <= most_behind(holding)
  }
}

// ## What's held back from the first parcel that the loss reaches stays in stock

// Until then each parcel keeps its own parts, so that first one finds the stock untouched.
spec fn spared_parcels_are_unchanged(
  left: Pool,
  pool: Pool,
  queue: [Holding],
  kept: [Units],
) -> Bool {
  done = queue[..kept.size]
  not is_spared(pool, done)
    or (left.stock == pool.stock
      and left.moved == pool.moved
      and good_in(kept) == good_held(done)
      and blemished_in(kept) == blemished_held(done)
      and left.packed.good == pool.packed.good - good_in(kept)
      and left.packed.blemished == pool.packed.blemished - blemished_in(kept))
}

// The claim, counting all that the later parcels could still be given as if they kept it.
spec fn held_back_stays(left: Pool, pool: Pool, queue: [Holding], kept: [Units]) -> Bool {
  every ahead in 0..kept.size {
    Units { good, blemished } = queue[ahead].held_back
    not is_spared(pool, queue[..ahead])
      or (good_in(kept) + most_good(left, good) <= most_good(pool, good)
        and blemished_in(kept) + most_blemished(left, blemished) <= most_blemished(pool, blemished))
  }
}

// ## Up to the first that's left short, a parcel is made up if it can be

// Until then every part is either kept or still in the pool, and a packed one leaves the pool only
// for a parcel.
spec fn nothing_is_wasted(left: Pool, pool: Pool, queue: [Holding], kept: [Units]) -> Bool {
  (any ahead in 0..kept.size { is_short(queue[ahead], kept[ahead]) })
    or (good_in(kept) + most_good(left, 0) == most_good(pool, 0)
      and blemished_in(kept) + most_blemished(left, 0) == most_blemished(pool, 0)
      and good_in(kept) + left.packed.good >= pool.packed.good
      and blemished_in(kept) + left.packed.blemished >= pool.packed.blemished)
}
