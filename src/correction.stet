// Decides which unsent parcels bear the loss when a corrected grade leaves too few of a part.
import ./allocation { Units }

// What one unsent parcel has of the part.
pub data Holding { units: Units, accepts_blemishes: Bool }

// What's left once the `earlier` parcels have had theirs.
spec fn good_left(pool: Units, earlier: [Units]) -> Int {
  pool.good - earlier.sum(units => units.good)
}

spec fn blemished_left(pool: Units, earlier: [Units]) -> Int {
  pool.blemished - earlier.sum(units => units.blemished)
}

spec fn usable(holding: Holding, good: Int, blemished: Int) -> Int {
  good + if holding.accepts_blemishes { blemished } else { 0 }
}

spec fn is_lost(holding: Holding, kept: Units) -> Bool {
  kept.good + kept.blemished != holding.units.good + holding.units.blemished
}

// `pool` is what these parcels have between them, less the loss. Goes down the queue, and returns
// what each parcel has afterward, which is nothing if it has to be taken back.
pub fn divide(pool: Units, queue: [Holding]) -> List<Units> {
  claim result.size == queue.size
  claim good_left(pool, result) >= 0 and blemished_left(pool, result) >= 0

  // A parcel keeps its quantity or loses it all, and gets no blemish that its member refuses.
  claim every at, holding in queue {
    (not is_lost(holding, result[at]) or result[at] == Units { good: 0, blemished: 0 })
      and (holding.accepts_blemishes or result[at].blemished == 0)
  }

  // Nobody loses a parcel while one behind it keeps a part that they'd accept.
  claim every at, holding in queue {
    not is_lost(holding, result[at]) or every later in at + 1..queue.size {
      usable(holding, result[later].good, result[later].blemished) == 0
    }
  }

  // Up to the first that's lost, a parcel is lost only if too few are left for it, and changes
  // grade only if too few of its own are.
  claim every at, holding in queue {
    (any ahead in 0..at { is_lost(queue[ahead], result[ahead]) })
      or is_served(
        holding,
        result[at],
        good_left(pool, result[..at]),
        blemished_left(pool, result[..at]),
      )
  }

  var left = pool, kept = List<Units>()
  for at, holding in queue {
    invariant kept.size == at
    invariant left.good <= good_left(pool, kept) and left.blemished <= blemished_left(pool, kept)
    invariant every ahead in 0..at {
      not is_lost(queue[ahead], kept[ahead]) or usable(queue[ahead], left.good, left.blemished) == 0
    }

    invariant (any ahead in 0..at { is_lost(queue[ahead], kept[ahead]) })
      or (left.good == good_left(pool, kept) and left.blemished == blemished_left(pool, kept))

    offer = Units {
      good: left.good,
      blemished: if holding.accepts_blemishes { left.blemished } else { 0 },
    }

    units = refill(holding.units, offer)
    kept.push(units else Units { good: 0, blemished: 0 })

    // What a lost parcel could have used goes back in stock, and not to the parcels behind it.
    used = units else offer
    left.good -= used.good
    left.blemished -= used.blemished
  }

  kept
}

spec fn is_served(holding: Holding, kept: Units, good: Int, blemished: Int) -> Bool {
  held = holding.units
  is_lost(holding, kept) == (usable(holding, good, blemished) < held.good + held.blemished)
    and (kept == held or held.good > good or held.blemished > usable(holding, 0, blemished))
}

// As many parts as `held` from those on offer, with as few of another grade as will do.
fn refill(held: Units, offer: Units) -> Units? {
  if offer.total() < held.total() { return none }
  good = max(min(held.good, offer.good), held.total() - offer.blemished)
  Units { good, blemished: held.total() - good }
}
