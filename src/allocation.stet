// Divides the stock among those who are waiting. A part is known by its position, which is the same
// in the stock, in a request and in a share.

pub data Units { good: Size, blemished: Size }

pub fn Units.total(self) -> Int { @good + @blemished }

// The stock of one part. `reserve` good ones are held back for replacements, if there are that
// many.
pub data Pile { good: Size, blemished: Size, reserve: Size }

// What a paid order is still waiting for, or the replacements that it's owed.
pub data Request {
  wants: List<Size>,
  accepts_blemishes: Bool,
  accepts_splits: Bool,
  is_replacement: Bool = false,
}

// What one request is given of each part.
pub type Share = List<Units>

// How many of a part this request could be given.
spec fn on_offer(request: Request, pile: Pile) -> Int {
  good = if request.is_replacement { pile.good } else { max(pile.good - pile.reserve, 0) }
  good + if request.accepts_blemishes { pile.blemished } else { 0 }
}

pub spec fn completes(share: [Units], request: Request) -> Bool {
  share.size == request.wants.size
    and every part, units in share { units.good + units.blemished == request.wants[part] }
}

spec fn is_nothing(share: [Units]) -> Bool {
  every units in share { units.good == 0 and units.blemished == 0 }
}

pub spec fn good_given(shares: [Share], part: Int) -> Int {
  shares.sum(share => if share.get(part) is some(units) { units.good } else { 0 })
}

spec fn blemished_given(shares: [Share], part: Int) -> Int {
  shares.sum(share => if share.get(part) is some(units) { units.blemished } else { 0 })
}

// How many of a part a request could be given, once the `earlier` shares have been taken out.
spec fn left_for(request: Request, part: Int, pile: Pile, earlier: [Share]) -> Int {
  good = pile.good - good_given(earlier, part)
  blemished = if request.accepts_blemishes {
    pile.blemished - blemished_given(earlier, part)
  } else {
    0
  }

  blemished + max(good - if request.is_replacement { 0 } else { pile.reserve }, 0)
}

// How many of a part the members in this queue who refuse blemishes are waiting for.
pub spec fn good_wanted(queue: [Request], part: Int) -> Int {
  queue.sum(request => if request.accepts_blemishes { 0 } else { request.wants.get(part) else 0 })
}

pub spec fn all_wanted(queue: [Request], part: Int) -> Int {
  queue.sum(request => request.wants.get(part) else 0)
}

// Serves the queue from the front, and returns a share for each request, which may be nothing.
pub fn allocate(stock: [Pile], queue: [Request]) -> List<Share> {
  require every request in queue { request.wants.size == stock.size }
  claim result.size == queue.size and every share in result { share.size == stock.size }

  // Nobody gets a blemished part without agreeing to it.
  claim every at, request in queue {
    request.accepts_blemishes or every units in result[at] { units.blemished == 0 }
  }

  // A request is completed exactly if those ahead of it left enough, whatever is behind it.
  claim every at, request in queue {
    completes(result[at], request) == every part, pile in stock {
      request.wants[part] <= left_for(request, part, pile, result[..at])
    }
  }

  // A member who accepts a split gets as much as is left for them.
  claim every at, request in queue {
    not request.accepts_splits or every part, pile in stock {
      result[at][part].good + result[at][part].blemished
        == min(request.wants[part], left_for(request, part, pile, result[..at]))
    }
  }

  // Nobody gets more than they're waiting for, or only some of it without agreeing to a split.
  claim every at, request in queue {
    every part, units in result[at] { units.good + units.blemished <= request.wants[part] }
  }

  claim every at, request in queue {
    request.accepts_splits or completes(result[at], request) or is_nothing(result[at])
  }

  // No part is given twice.
  claim every part, pile in stock {
    good_given(result, part) <= pile.good and blemished_given(result, part) <= pile.blemished
  }

  // Only a replacement takes from the reserve.
  claim every at, request in queue {
    request.is_replacement or every part, pile in stock {
      result[at][part].good <= max(pile.good - good_given(result[..at], part) - pile.reserve, 0)
    }
  }

  // A member who could have had a blemished part leaves the good ones that the reserve needs, and
  // those that later members who refuse blemishes need.
  claim every at, request in queue {
    not request.accepts_blemishes or every part, pile in stock {
      result[at][part].good == 0
        or blemished_given(result[..at], part) + result[at][part].blemished == pile.blemished
        or pile.good - good_given(result[..at], part) - result[at][part].good
          >= pile.reserve + good_wanted(queue[at..], part)
    }
  }

  var left = copy stock, shares = List<Share>()
  var good_needed: List<Size> = List.filled_by(stock.size, part => {
    queue.sum(request => if request.accepts_blemishes { 0 } else { request.wants[part] })
  })

  for at, request in queue {
    invariant shares.size == at and left.size == stock.size and good_needed.size == stock.size
    invariant every part, pile in stock {
      left[part].reserve == pile.reserve
        and left[part].good == pile.good - good_given(shares, part)
        and left[part].blemished == pile.blemished - blemished_given(shares, part)
    }

    invariant every part, needed in good_needed { needed >= good_wanted(queue[at..], part) }

    share = share_for(request, left, good_needed)
    for part, units in share {
      left[part].good -= units.good
      left[part].blemished -= units.blemished
      if not request.accepts_blemishes { good_needed[part] -= units.good }
    }

    shares.push(share)
  }

  shares
}

fn share_for(request: Request, stock: [Pile], good_needed: [Size]) -> Share {
  offer = List.filled_by(stock.size, part => {
    pick(request, request.wants[part], stock[part], good_needed[part])
  })

  is_complete = every part, units in offer { units.total() == request.wants[part] }
  if is_complete or request.accepts_splits { return offer }
  List.filled(stock.size, Units { good: 0, blemished: 0 })
}

// Returns as many of one part as the request can have, up to `wanted`. `good_needed` is how many
// are still wanted by the members who refuse blemishes, wherever they are in the queue.
fn pick(request: Request, wanted: Size, pile: Pile, good_needed: Size) -> Units {
  claim result.good + result.blemished == min(wanted, on_offer(request, pile))

  // Agreeing to blemishes costs a member a good part only if someone else needs it.
  claim if result.blemished > 0 { pile.good - result.good <= pile.reserve + good_needed }

  // A member who could have had a blemished part doesn't take a good one that someone else needs.
  claim if request.accepts_blemishes and result.good > 0 and result.blemished < pile.blemished {
    pile.good - result.good >= pile.reserve + good_needed
  }

  free = if request.is_replacement { pile.good } else { max(pile.good - pile.reserve, 0) }
  if not request.accepts_blemishes { return Units { good: min(wanted, free), blemished: 0 } }

  spare = max(pile.good - pile.reserve - good_needed, 0)
  blemished = min(max(wanted - spare, 0), pile.blemished)
  Units { good: min(wanted - blemished, free), blemished }
}

// ## When there's enough for everyone

// Whether, once the `earlier` shares have been taken out, the pile has its reserve and all that the
// `rest` of the queue wants of this part.
pub spec fn is_enough(part: Int, pile: Pile, earlier: [Share], rest: [Request]) -> Bool {
  good = pile.good - good_given(earlier, part) - pile.reserve
  good >= good_wanted(rest, part)
    and good + pile.blemished - blemished_given(earlier, part) >= all_wanted(rest, part)
}

// If there's enough to begin with, no early choice of grade leaves a later request short, or dips
// into the reserve. This is for the first `done` requests.
pub proof fn enough_stays_enough(stock: [Pile], queue: [Request], shares: [Share], done: Int) {
  require every request in queue { request.wants.size == stock.size }
  require shares == allocate(stock, queue), 0 <= done <= queue.size
  require every part, pile in stock { is_enough(part, pile, [], queue) }
  claim every at in 0..done { completes(shares[at], queue[at]) }
  claim every part, pile in stock { is_enough(part, pile, shares[..done], queue[done..]) }

  if done > 0 {
    at = done - 1
    enough_stays_enough(stock, queue, shares, at)
    prove every part in 0..stock.size {
      0 <= good_wanted(queue[done..], part) <= all_wanted(queue[done..], part)
    }

    prove every part in 0..stock.size {
      all_wanted(queue[at..], part) == queue[at].wants[part] + all_wanted(queue[done..], part)
        and good_wanted(queue[at..], part)
          == good_wanted(queue[done..], part)
            + if queue[at].accepts_blemishes { 0 } else { queue[at].wants[part] }
    }
  }
}
