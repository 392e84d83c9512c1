// Divides the stock among those who are waiting. A part is known by its position, which is the same
// in the stock, in a request and in a share.
part allocation_proof

pub data Units { good: Size, blemished: Size }

pub fn Units.total(self) -> Int { @good + @blemished }

pub fn Units.plus(self, other: Units) -> Units {
  Units { good: @good + other.good, blemished: @blemished + other.blemished }
}

// How many more of each grade there are than `other` has, if any.
pub fn Units.less(self, other: Units) -> Units {
  Units { good: max(@good - other.good, 0), blemished: max(@blemished - other.blemished, 0) }
}

pub fn Units.at_most(self, other: Units) -> Units {
  Units { good: min(@good, other.good), blemished: min(@blemished, other.blemished) }
}

// The stock of one part. `reserve` good ones are held back for replacements, if there are that
// many. If the part is finished, the first order to be given any of it may draw on them too.
// Only the forecast counts those that are `coming`.
pub data Pile { good: Size, blemished: Size, reserve: Size, is_finished: Bool, coming: Size = 0 }

// What a paid order is still waiting for, or the replacements that it's owed. It may be split if
// it's for replacements, or if its member accepts splits. Otherwise it gets a share that doesn't
// complete it only if it's due, and plan.stet then sets that aside.
pub data Request {
  order_id: Int,
  wants: List<Size>,
  accepts_blemishes: Bool,
  may_be_split: Bool,
  is_replacement: Bool = false,
  is_due: Bool = false,
}

// What one request is given of each part.
pub type Share = List<Units>

pub spec fn completes(share: [Units], request: Request) -> Bool {
  share.size == request.wants.size
    and every part, units in share { units.good + units.blemished == request.wants[part] }
}

pub spec fn is_nothing(share: [Units]) -> Bool {
  every units in share { units.good == 0 and units.blemished == 0 }
}

pub spec fn good_given(shares: [Share], part: Int) -> Int {
  shares.sum(share => if share.get(part) is some(units) { units.good } else { 0 })
}

pub spec fn blemished_given(shares: [Share], part: Int) -> Int {
  shares.sum(share => if share.get(part) is some(units) { units.blemished } else { 0 })
}

// How many of these parts a request could be given. With `draws`, that includes the reserve, as it
// always does for a replacement.
spec fn usable(request: Request, good: Int, blemished: Int, reserve: Int, draws: Bool) -> Int {
  held_back = if draws or request.is_replacement { 0 } else { reserve }
  max(good - held_back, 0) + if request.accepts_blemishes { blemished } else { 0 }
}

// What's usable of a pile as it stands.
spec fn available(request: Request, pile: Pile, draws: Bool) -> Int {
  usable(request, pile.good, pile.blemished, pile.reserve, draws)
}

// What's usable of a part's pile once the `earlier` shares have been taken out.
spec fn left_for(request: Request, part: Int, pile: Pile, earlier: [Share], draws: Bool) -> Int {
  good = pile.good - good_given(earlier, part)
  blemished = pile.blemished - blemished_given(earlier, part)
  usable(request, good, blemished, pile.reserve, draws)
}

pub spec fn is_untouched(part: Int, earlier: [Share]) -> Bool {
  good_given(earlier, part) == 0 and blemished_given(earlier, part) == 0
}

// Whether a request needs this part's reserve, and is due or would be completed by the finished
// parts' reserves.
spec fn needs_reserve(request: Request, part: Int, stock: [Pile], earlier: [Share]) -> Bool {
  request.wants[part] > left_for(request, part, stock[part], earlier, false)
    and (request.is_due or every each, pile in stock {
      request.wants[each] <= left_for(request, each, pile, earlier, pile.is_finished)
    })
}

// Whether `earlier` could be the shares of the front of this queue.
spec fn is_turn(stock: [Pile], queue: [Request], earlier: [Share]) -> Bool {
  earlier.size <= queue.size
    and (every request in queue { request.wants.size == stock.size })
    and every share in earlier { share.size == stock.size }
}

// Whether an order may draw on a part's reserve after the `earlier` shares. The part is finished,
// no other order was the first to get any, and nobody since then has needed the reserve.
spec fn may_draw(
  order_id: Int,
  part: Int,
  stock: [Pile],
  queue: [Request],
  earlier: [Share],
) -> Bool {
  opaque

  require 0 <= part < stock.size, is_turn(stock, queue, earlier)

  share = earlier.last() else return stock[part].is_finished
  (request, before) = (queue[earlier.size - 1], earlier[..earlier.size - 1])
  may_draw(order_id, part, stock, queue, before)
    and if is_untouched(part, before) {
      share[part].good + share[part].blemished == 0 or request.order_id == order_id
    } else {
      not needs_reserve(request, part, stock, before)
    }
}

// How many of a part a request is offered, when its turn comes after the `earlier` shares.
spec fn offered(
  request: Request,
  part: Int,
  stock: [Pile],
  queue: [Request],
  earlier: [Share],
) -> Int {
  left_for(
    request,
    part,
    stock[part],
    earlier,
    may_draw(request.order_id, part, stock, queue, earlier),
  )
}

// How many of a part the members in this queue who refuse blemishes are waiting for.
pub spec fn good_wanted(queue: [Request], part: Int) -> Int {
  queue.sum(request => if request.accepts_blemishes { 0 } else { request.wants.get(part) else 0 })
}

pub spec fn all_wanted(queue: [Request], part: Int) -> Int {
  queue.sum(request => request.wants.get(part) else 0)
}

// Serves the queue from the front, and returns a share for each request, which may be nothing.
pub fn allocate(stock: [Pile], queue: [Request]) -> List<Share> {
  require every request in queue { request.wants.size == stock.size }
  claim result.size == queue.size and every share in result { share.size == stock.size }

  // Nobody gets a blemished part without agreeing to it.
  claim every at, request in queue {
    request.accepts_blemishes or every units in result[at] { units.blemished == 0 }
  }

  // A request is completed exactly if those ahead of it left enough, whatever is behind it.
  claim every at, request in queue {
    completes(result[at], request) == every part in 0..stock.size {
      request.wants[part] <= offered(request, part, stock, queue, result[..at])
    }
  }

  // A request that may be split, or is due, gets as much as is left for it.
  claim every at, request in queue {
    not (request.may_be_split or request.is_due) or every part in 0..stock.size {
      result[at][part].good + result[at][part].blemished
        == min(request.wants[part], offered(request, part, stock, queue, result[..at]))
    }
  }

  // Nobody gets more than they're waiting for, or only some of it unless it's such a request.
  claim every at, request in queue {
    every part, units in result[at] { units.good + units.blemished <= request.wants[part] }
  }

  claim every at, request in queue {
    request.may_be_split
      or request.is_due
      or completes(result[at], request)
      or is_nothing(result[at])
  }

  // No part is given twice.
  claim every part, pile in stock {
    good_given(result, part) <= pile.good and blemished_given(result, part) <= pile.blemished
  }

  // Only a replacement takes from the reserve, or the first order to get a finished part.
  claim every at, request in queue {
    request.is_replacement or every part, pile in stock {
      result[at][part].good <= max(pile.good - good_given(result[..at], part) - pile.reserve, 0)
        or may_draw(request.order_id, part, stock, queue, result[..at])
    }
  }

  // A member who could have had a blemished part leaves the good ones that the reserve needs, and
  // those that later members who refuse blemishes need.
  claim every at, request in queue {
    not request.accepts_blemishes or every part, pile in stock {
      result[at][part].good == 0
        or blemished_given(result[..at], part) + result[at][part].blemished == pile.blemished
        or pile.good - good_given(result[..at], part) - result[at][part].good
          >= pile.reserve + good_wanted(queue[at..], part)
    }
  }

  var left = copy stock, shares = List<Share>()
  var chances = stock.map(pile => if pile.is_finished { Chance.open } else { Chance.closed })
  var good_needed: List<Size> = List.filled_by(stock.size, part => {
    queue.sum(request => if request.accepts_blemishes { 0 } else { request.wants[part] })
  })

  for at, request in queue {
    invariant shares.size == at and good_needed.size == stock.size
    invariant is_turn(stock, queue, shares)
    invariant is_left(left, stock, shares) and are_chances(chances, stock, queue, shares)
    invariant every part, needed in good_needed { needed >= good_wanted(queue[at..], part) }
    invariant every done in 0..at { is_served(shares[done], stock, queue, shares[..done]) }

    share = share_for(request, left, good_needed, chances)
    prove is_served(share, stock, queue, shares) by {
      prove every part in 0..stock.size {
        available(request, left[part], chances[part].is_for(request.order_id))
          == offered(request, part, stock, queue, shares)
      }
    }

    next = chances_after(request, share, left, chances)
    proof chances_follow(chances, next, left, stock, queue, shares, share)
    chances = next
    for part, units in share {
      left[part].good -= units.good
      left[part].blemished -= units.blemished
      if not request.accepts_blemishes { good_needed[part] -= units.good }
    }

    shares.push(share)
  }

  shares
}

// Who may draw on one part's reserve, besides the replacements.
type Chance = open | taken_by(order_id: Int) | closed

fn Chance.is_for(self, order_id: Int) -> Bool { self == :open or self == :taken_by(order_id) }

// An order may take the chance with its replacement, at the front of the queue, and use it at its
// own place. It loses it to an earlier payer who lacks the part and is due, or whom the reserve
// would complete, or it would pass them with the very parts that they were refused.
fn Chance.after(self, order_id: Int, is_given: Bool, is_needed: Bool) -> Chance {
  match self {
    :open if is_given => :taken_by(order_id)
    :taken_by(_) if is_needed => :closed
    else => self
  }
}

fn chances_after(request: Request, share: Share, stock: [Pile], chances: [Chance]) -> List<Chance> {
  require request.wants.size == stock.size
  claim is_next(result, request, share, stock, chances)

  has_priority = request.is_due or every part, pile in stock {
    request.wants[part] <= pile.on_offer(request, draws: pile.is_finished)
  }

  List.filled_by(stock.size, part => {
    is_needed = has_priority and request.wants[part] > stock[part].on_offer(request, draws: false)
    chances[part].after(request.order_id, share[part].total() > 0, is_needed)
  })
}

fn Pile.good_for(self, request: Request, draws: Bool) -> Size {
  if draws or request.is_replacement { @good } else { max(@good - @reserve, 0) }
}

pub fn Pile.on_offer(self, request: Request, draws: Bool) -> Int {
  @good_for(request, draws) + if request.accepts_blemishes { @blemished } else { 0 }
}

pub fn Request.is_completed_by(self, share: [Units]) -> Bool {
  every part, units in share { units.total() == @wants[part] }
}

fn share_for(request: Request, stock: [Pile], good_needed: [Size], chances: [Chance]) -> Share {
  offer = List.filled_by(stock.size, part => {
    draws = chances[part].is_for(request.order_id)
    pick(request, request.wants[part], stock[part], good_needed[part], draws)
  })

  if request.may_be_split or request.is_due or request.is_completed_by(offer) { return offer }
  List.filled(stock.size, Units { good: 0, blemished: 0 })
}

// Returns as many of one part as the request can have, up to `wanted`. `good_needed` is how many
// are still wanted by the members who refuse blemishes, wherever they are in the queue.
fn pick(request: Request, wanted: Size, pile: Pile, good_needed: Size, draws: Bool) -> Units {
  claim result.good + result.blemished == min(wanted, available(request, pile, draws))

  // Agreeing to blemishes costs a member a good part only if someone else needs it.
  claim if result.blemished > 0 { pile.good - result.good <= pile.reserve + good_needed }

  // A member who could have had a blemished part doesn't take a good one that someone else needs.
  claim if request.accepts_blemishes and result.good > 0 and result.blemished < pile.blemished {
    pile.good - result.good >= pile.reserve + good_needed
  }

  free = pile.good_for(request, draws)
  if not request.accepts_blemishes { return Units { good: min(wanted, free), blemished: 0 } }

  spare = max(pile.good - pile.reserve - good_needed, 0)
  blemished = min(max(wanted - spare, 0), pile.blemished)
  Units { good: min(wanted - blemished, free), blemished }
}

// ## The harm that drawing on a reserve must never do

// Whether the request at this position is an ordinary one, and got some of the part's reserve.
spec fn took_reserve(at: Int, part: Int, stock: [Pile], queue: [Request], shares: [Share]) -> Bool {
  free = max(stock[part].good - good_given(shares[..at], part) - stock[part].reserve, 0)
  not queue[at].is_replacement and shares[at][part].good > free
}

// If every part is finished and nothing goes out ahead of a request, no reserve keeps it waiting.
pub proof fn nobody_waits_for_good(stock: [Pile], queue: [Request], shares: [Share], at: Int) {
  require is_turn(stock, queue, shares), 0 <= at < shares.size, shares.size == queue.size
  require shares == allocate(stock, queue)
  require every part, pile in stock { pile.is_finished and is_untouched(part, shares[..at]) }
  claim completes(shares[at], queue[at]) == every part, pile in stock {
    queue[at].wants[part]
      <= pile.good + if queue[at].accepts_blemishes { pile.blemished } else { 0 }
  }

  claim not queue[at].may_be_split or every part, pile in stock {
    shares[at][part].good + shares[at][part].blemished
      == min(queue[at].wants[part], available(queue[at], pile, true))
  }

  prove every part in 0..stock.size {
    may_draw(queue[at].order_id, part, stock, queue, shares[..at])
  } by {
    untouched_is_open(queue[at].order_id, part, stock, queue, shares[..at])
  }
}

// The reserve goes to no ordinary order, except the first that's given a finished part.
pub proof fn only_the_first_draws(
  stock: [Pile],
  queue: [Request],
  shares: [Share],
  at: Int,
  part: Int,
) {
  require is_turn(stock, queue, shares), 0 <= at < shares.size, shares.size == queue.size
  require shares == allocate(stock, queue), 0 <= part < stock.size
  require took_reserve(at, part, stock, queue, shares)
  claim stock[part].is_finished
  claim every first in 0..at {
    if is_untouched(part, shares[..first])
        and shares[first][part].good + shares[first][part].blemished > 0 {
      queue[first].order_id == queue[at].order_id
    }
  }

  chance_was_kept(queue[at].order_id, part, stock, queue, shares, at)
}

// Nobody is refused reserves that would complete their order, only for later orders to get them.
pub proof fn nobody_is_passed_with_the_reserve(
  stock: [Pile],
  queue: [Request],
  shares: [Share],
  at: Int,
) {
  require is_turn(stock, queue, shares), 0 <= at < shares.size, shares.size == queue.size
  require shares == allocate(stock, queue)
  require every part, pile in stock {
    went_later = any later in at + 1..queue.size { took_reserve(later, part, stock, queue, shares) }
    queue[at].wants[part] <= left_for(queue[at], part, pile, shares[..at], went_later)
  }

  claim completes(shares[at], queue[at])

  prove every part in 0..stock.size {
    every later in at + 1..queue.size {
      if took_reserve(later, part, stock, queue, shares) {
        stock[part].is_finished
          and (is_untouched(part, shares[..at])
            or not needs_reserve(queue[at], part, stock, shares[..at]))
      }
    }
  } by {
    chance_was_kept(queue[later].order_id, part, stock, queue, shares, later)
  }

  prove every part in 0..stock.size {
    if stock[part].is_finished and is_untouched(part, shares[..at]) {
      may_draw(queue[at].order_id, part, stock, queue, shares[..at])
    }
  } by {
    untouched_is_open(queue[at].order_id, part, stock, queue, shares[..at])
  }
}

// Whatever of a part an order that's due would accept, no later order has any packed or set aside
// while it lacks some. Only a replacement may.
pub proof fn nobody_passes_a_due_order(
  stock: [Pile],
  queue: [Request],
  shares: [Share],
  at: Int,
  later: Int,
  part: Int,
) {
  require is_turn(stock, queue, shares), 0 <= at < later < shares.size, shares.size == queue.size
  require shares == allocate(stock, queue), 0 <= part < stock.size
  require queue[at].is_due, not queue[later].is_replacement
  require shares[at][part].good + shares[at][part].blemished < queue[at].wants[part]
  claim shares[later][part].good == 0
  claim not queue[at].accepts_blemishes or shares[later][part].blemished == 0

  given_grows(shares, at, later, part)
  untouched_is_open(queue[at].order_id, part, stock, queue, shares[..at])
  chance_was_kept(queue[later].order_id, part, stock, queue, shares, later)
}

// ## When there's enough for everyone

// Whether, once the `earlier` shares have been taken out, the pile has its reserve and all that the
// `rest` of the queue wants of this part.
pub spec fn is_enough(part: Int, pile: Pile, earlier: [Share], rest: [Request]) -> Bool {
  good = pile.good - good_given(earlier, part) - pile.reserve
  good >= good_wanted(rest, part)
    and good + pile.blemished - blemished_given(earlier, part) >= all_wanted(rest, part)
}

// If there's enough to begin with, no early choice of grade leaves a later request short, or dips
// into the reserve. This is for the first `done` requests.
pub proof fn enough_stays_enough(stock: [Pile], queue: [Request], shares: [Share], done: Int) {
  require every request in queue { request.wants.size == stock.size }
  require shares == allocate(stock, queue), 0 <= done <= queue.size
  require every part, pile in stock { is_enough(part, pile, [], queue) }
  claim every at in 0..done { completes(shares[at], queue[at]) }
  claim every part, pile in stock { is_enough(part, pile, shares[..done], queue[done..]) }

  if done > 0 {
    at = done - 1
    enough_stays_enough(stock, queue, shares, at)
    prove every part in 0..stock.size {
      0 <= good_wanted(queue[done..], part) <= all_wanted(queue[done..], part)
    }

    prove every part in 0..stock.size {
      all_wanted(queue[at..], part) == queue[at].wants[part] + all_wanted(queue[done..], part)
        and good_wanted(queue[at..], part)
          == good_wanted(queue[done..], part)
            + if queue[at].accepts_blemishes { 0 } else { queue[at].wants[part] }
    }
  }
}
