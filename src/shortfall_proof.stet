// Proves that the shortfall is enough, by following it through the allocation.
part of supply

// Whether `after` is `before` once at least its shortfall has come from the factory, all good.
spec fn is_made_up(before: Supply, after: Supply) -> Bool {
  covers_everything(after.good, before)
    and after.good >= before.good
    and after.graded_good - before.graded_good == after.good - before.good
    and after == Supply { ..before, good: after.good, graded_good: after.graded_good }
}

// Members can't have been sent a part of which none was graded.
spec fn is_possible(supply: Supply) -> Bool {
  supply.reports_approved == 0 or supply.graded_good + supply.graded_blemished > 0
}

// What the organizer relies on. Once each part's shortfall has come, the allocation completes every
// request, and what's left covers the reserve for all that's then on the way.
pub proof fn the_shortfall_is_enough(
  before: [Supply],
  after: [Supply],
  stock: [Pile],
  queue: [Request],
  shares: [Share],
) {
  require after.size == before.size, stock.size == before.size
  require every request in queue { request.wants.size == stock.size }
  require every part, supply in before {
    is_possible(supply)
      and supply.waiting == allocation.all_wanted(queue, part)
      and supply.waiting_for_good == allocation.good_wanted(queue, part)
      and is_made_up(supply, after[part])
  }

  require every part, supply in after { is_pile_of(stock[part], supply) }
  require shares == allocation.allocate(stock, queue)

  claim every at, request in queue { allocation.completes(shares[at], request) }
  claim every part, supply in after {
    is_cover(
      supply.good - allocation.good_given(shares, part),
      supply.on_the_way + supply.waiting,
      supply,
    )
  }

  prove every part, supply in after {
    fills_orders(supply.good - stock[part].reserve, supply)
      and stock[part].good == supply.good
      and stock[part].blemished == supply.blemished
      and is_cover(stock[part].reserve, supply.on_the_way + supply.waiting, supply)
  } by {
    made_up_pile(before[part], supply, stock[part])
  }

  allocation.enough_stays_enough(stock, queue, shares, queue.size)
}

// A made-up part's pile holds back the whole reserve, and still fills the orders.
proof fn made_up_pile(before: Supply, after: Supply, pile: Pile) {
  require is_possible(before), is_made_up(before, after), is_pile_of(pile, after)
  claim pile.good == after.good and pile.blemished == after.blemished
  claim fills_orders(after.good - pile.reserve, after)
  claim is_cover(pile.reserve, after.on_the_way + after.waiting, after)

  at_risk = after.on_the_way + after.waiting
  good_parts_lower_the_rate(before, after, after.good - after.waiting_for_good, at_risk)
  good_parts_lower_the_rate(before, after, after.good - (after.waiting - after.blemished), at_risk)
  more_spares_cover(after.good - after.waiting_for_good, pile.reserve - 1, at_risk, after)
}

proof fn good_parts_lower_the_rate(before: Supply, after: Supply, spares: Int, at_risk: Int) {
  require is_possible(before), is_made_up(before, after), is_cover(spares, at_risk, before)
  claim is_cover(spares, at_risk, after)
}

proof fn more_spares_cover(fewer: Int, more: Int, at_risk: Int, supply: Supply) {
  claim if fewer <= more and is_cover(fewer, at_risk, supply) { is_cover(more, at_risk, supply) }
}
