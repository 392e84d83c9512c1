// What only the proofs in allocation.stet use: the facts about its loop, and lemmas on `may_draw`.
part of allocation

spec fn is_left(left: [Pile], stock: [Pile], earlier: [Share]) -> Bool {
  left.size == stock.size and every part, pile in stock {
    left[part].reserve == pile.reserve
      and left[part].is_finished == pile.is_finished
      and left[part].good == pile.good - good_given(earlier, part)
      and left[part].blemished == pile.blemished - blemished_given(earlier, part)
  }
}

spec fn are_chances(chances: [Chance], stock: [Pile], queue: [Request], earlier: [Share]) -> Bool {
  chances.size == stock.size and every part, chance in chances {
    (chance is :open) == (stock[part].is_finished and is_untouched(part, earlier))
      and every order_id: Int {
        chance.is_for(order_id) == may_draw(order_id, part, stock, queue, earlier)
      }
  }
}

spec fn is_next(
  next: [Chance],
  request: Request,
  share: [Units],
  stock: [Pile],
  chances: [Chance],
) -> Bool {
  next.size == stock.size and every part, chance in next {
    chance == chances[part].after(
      request.order_id,
      share[part].good + share[part].blemished > 0,
      needs_reserve(request, part, stock, []),
    )
  }
}

proof fn chances_follow(
  chances: [Chance],
  next: [Chance],
  left: [Pile],
  stock: [Pile],
  queue: [Request],
  earlier: [Share],
  share: Share,
) {
  require earlier.size < queue.size, share.size == stock.size, is_turn(stock, queue, earlier)
  require is_left(left, stock, earlier), are_chances(chances, stock, queue, earlier)
  require is_next(next, queue[earlier.size], share, left, chances)
  claim are_chances(next, stock, queue, earlier + [share])

  request = queue[earlier.size]
  prove (earlier + [share])[..earlier.size] == earlier
  prove every part in 0..stock.size {
    needs_reserve(request, part, left, []) == needs_reserve(request, part, stock, earlier)
  }

  prove every part in 0..stock.size {
    is_untouched(part, earlier + [share])
      == (is_untouched(part, earlier) and share[part].good + share[part].blemished == 0)
  }
}

// What `allocate` claims of one share, which follows the `earlier` ones.
spec fn is_served(share: [Units], stock: [Pile], queue: [Request], earlier: [Share]) -> Bool {
  opaque
  request = queue[earlier.size]
  is_on_offer = every part in 0..stock.size {
    request.wants[part] <= offered(request, part, stock, queue, earlier)
  }

  takes_some = request.may_be_split or request.is_due
  is_whole = takes_some or completes(share, request) or is_nothing(share)
  completes(share, request) == is_on_offer and is_whole and every part, pile in stock {
    (units, most) = (share[part], offered(request, part, stock, queue, earlier))
    good_left = pile.good - good_given(earlier, part) - units.good
    (not takes_some or units.good + units.blemished == min(request.wants[part], most))
      and (units.good == 0
        or good_left >= pile.reserve
        or request.is_replacement
        or may_draw(request.order_id, part, stock, queue, earlier))
      and (not request.accepts_blemishes
        or units.good == 0
        or blemished_given(earlier, part) + units.blemished == pile.blemished
        or good_left >= pile.reserve + good_wanted(queue[earlier.size..], part))
  }
}

proof fn untouched_is_open(
  order_id: Int,
  part: Int,
  stock: [Pile],
  queue: [Request],
  earlier: [Share],
) {
  require 0 <= part < stock.size, is_turn(stock, queue, earlier)
  claim if stock[part].is_finished and is_untouched(part, earlier) {
    may_draw(order_id, part, stock, queue, earlier)
  }

  if earlier.size > 0 {
    untouched_is_open(order_id, part, stock, queue, earlier[..earlier.size - 1])
  }
}

proof fn chance_was_kept(
  order_id: Int,
  part: Int,
  stock: [Pile],
  queue: [Request],
  shares: [Share],
  done: Int,
) {
  require 0 <= part < stock.size, is_turn(stock, queue, shares), 0 <= done <= shares.size
  claim if may_draw(order_id, part, stock, queue, shares[..done]) {
    stock[part].is_finished and every at in 0..done {
      if is_untouched(part, shares[..at]) {
        shares[at][part].good + shares[at][part].blemished == 0 or queue[at].order_id == order_id
      } else {
        not needs_reserve(queue[at], part, stock, shares[..at])
      }
    }
  }

  if done > 0 {
    chance_was_kept(order_id, part, stock, queue, shares, done - 1)
  }
}

proof fn given_grows(shares: [Share], at: Int, done: Int, part: Int) {
  require 0 <= at < done <= shares.size, 0 <= part < shares[at].size
  claim good_given(shares[..done], part) >= good_given(shares[..at], part) + shares[at][part].good
  claim blemished_given(shares[..done], part)
    >= blemished_given(shares[..at], part) + shares[at][part].blemished

  if done > at + 1 { given_grows(shares, at, done - 1, part) }
}
