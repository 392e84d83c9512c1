// What follows from the counts of each part: the reserve, the factory's debt and the extras.
part shortfall_proof

import sql { Row }
import ./allocation { Pile, Request, Share, Units }

// All that's known of one part.
pub data Supply is Row {
  part_id: Int,
  name: Text,
  ordered: Size,
  is_delayed: Bool,

  // From the factory. A shipment is `uninspected` until all of it is graded.
  uninspected: Size,
  graded_good: Size,
  graded_blemished: Size,
  graded_damaged: Size,

  // In stock, which includes the reserve.
  good: Size,
  blemished: Size,

  // What paid orders and their replacements still need, and how much of that has to be good.
  waiting: Size,
  waiting_for_good: Size,

  // Allocated, not yet known to have arrived, and not in an approved report.
  on_the_way: Size,

  // The parts in members' damage reports.
  reports_open: Size,
  reports_approved: Size,
} where waiting_for_good <= waiting

// A flawed part doesn't count as delivered. One that isn't graded yet does, until it is.
pub fn Supply.factory_owes(self) -> Size {
  claim result + @graded_good + @uninspected >= @ordered
  claim result == 0 or result + @graded_good + @uninspected == @ordered

  max(@ordered - @graded_good - @uninspected, 0)
}

// How many more the forecast counts on.
fn Supply.coming(self) -> Size {
  @uninspected + if @is_delayed { 0 } else { @factory_owes() }
}

// Whether `spares` would replace every part in an open report, and also as many of `at_risk` parts
// as the damage so far leads us to expect. Nothing is rounded here.
spec fn is_cover(spares: Int, at_risk: Int, supply: Supply) -> Bool {
  graded = supply.graded_good + supply.graded_blemished + supply.graded_damaged
  damaged = supply.graded_damaged + supply.reports_approved
  spares >= supply.reports_open
    and (graded == 0 or (spares - supply.reports_open) * graded >= damaged * at_risk)
}

fn Supply.spares_for(self, at_risk: Size) -> Size {
  claim is_cover(result, at_risk, self) and not is_cover(result - 1, at_risk, self)

  graded = @graded_good + @graded_blemished + @graded_damaged
  if graded == 0 { return @reports_open }
  @reports_open + ((@graded_damaged + @reports_approved) * at_risk).ceil_div(graded)
}

// The parts that are on the way, and the most in stock that could be sent to those who are waiting.
spec fn parts_at_risk(supply: Supply) -> Int {
  to_refusers = min(supply.waiting_for_good, supply.good)
  to_others =
    min(supply.waiting - supply.waiting_for_good, supply.good - to_refusers + supply.blemished)
  supply.on_the_way + to_refusers + to_others
}

// How many good parts to hold back. Parts that the factory has yet to send need no spares yet, or
// the reserve for a whole run could swallow its first installment. Allocating a part moves it from
// one term of the sum to the other, so that doesn't change the reserve.
pub fn Supply.reserve(self) -> Size {
  spec at_risk = parts_at_risk(self)
  claim is_cover(result, at_risk, self) and not is_cover(result - 1, at_risk, self)

  acceptable = min(@blemished, @waiting - @waiting_for_good)
  @spares_for(@on_the_way + min(@waiting, @good + acceptable))
}

// How many good parts those who are waiting need, once the blemished ones have gone to those who
// accept them.
fn Supply.good_needed(self) -> Size { max(@waiting_for_good, @waiting - @blemished) }

// Whether `good` parts and the blemished ones in stock would be enough for all who are waiting.
spec fn fills_orders(good: Int, supply: Supply) -> Bool {
  good >= supply.waiting_for_good and good + supply.blemished >= supply.waiting
}

// The pile holds back the reserve and no more. It's finished if the factory has sent it all, that's
// all graded, and none is on the way or in an open report. What's coming is what awaits
// inspection, and the rest of what was ordered unless it's delayed.
spec fn is_pile_of(pile: Pile, supply: Supply) -> Bool {
  at_risk = parts_at_risk(supply)
  pile.good == supply.good
    and pile.blemished == supply.blemished
    and is_cover(pile.reserve, at_risk, supply)
    and not is_cover(pile.reserve - 1, at_risk, supply)
    and pile.is_finished
      == (supply.graded_good >= supply.ordered
        and supply.uninspected + supply.on_the_way + supply.reports_open == 0)
    and pile.coming == max(
      supply.uninspected,
      if supply.is_delayed { 0 } else { supply.ordered - supply.graded_good },
    )
}

// Nothing more can happen to a finished part by itself, so an order that waited for its reserve to
// shrink would wait forever.
pub fn Supply.pile(self) -> Pile {
  claim is_pile_of(result, self)

  is_finished =
    @factory_owes() == 0 and @uninspected == 0 and @on_the_way == 0 and @reports_open == 0
  Pile { good: @good, blemished: @blemished, reserve: @reserve(), is_finished, coming: @coming() }
}

// Whether `good` parts would fill the orders, and leave spares for all that would then be on the
// way.
spec fn covers_everything(good: Int, supply: Supply) -> Bool {
  at_risk = supply.on_the_way + supply.waiting
  is_cover(good - supply.waiting_for_good, at_risk, supply)
    and is_cover(good - (supply.waiting - supply.blemished), at_risk, supply)
}

// How many more good parts it would take to cover every paid order, and their reserve.
// It goes by today's damage rate, which more good parts can only lower.
pub fn Supply.shortfall(self) -> Size {
  claim covers_everything(@good + result, self)
  claim result == 0 or not covers_everything(@good + result - 1, self)

  max(@good_needed() + @spares_for(@on_the_way + @waiting) - @good, 0)
}

pub type ExtrasBlock = orders_waiting | reserve_short

// Why no extras can be released. A shortage of one part holds back the extras of all of them.
pub fn extras_block(supplies: [Supply]) -> ExtrasBlock? {
  if supplies.any(supply => supply.waiting > 0) { return :orders_waiting }
  if supplies.any(supply => supply.good < supply.reserve()) { return :reserve_short }
  none
}

// The most of the part at this position that may be released.
pub fn extras(supplies: [Supply], part: Size) -> Units {
  require part < supplies.size
  spec supply = supplies[part]
  spec is_all_covered = every each in supplies {
    each.waiting == 0 and is_cover(each.good, each.on_the_way, each)
  }

  claim is_all_covered or (result.good == 0 and result.blemished == 0)

  // Selling them all leaves the reserve covered, and no more than that.
  claim if is_all_covered {
    is_cover(supply.good - result.good, supply.on_the_way, supply)
      and not is_cover(supply.good - result.good - 1, supply.on_the_way, supply)
      and result.blemished == supply.blemished
  }

  if extras_block(supplies) is not none { return Units { good: 0, blemished: 0 } }
  Units {
    good: supplies[part].good - supplies[part].reserve(),
    blemished: supplies[part].blemished,
  }
}

// Whether every paid order has its parts, and every reserve is still covered once `units` of the
// part at this position have gone.
pub spec fn is_safe_release(supplies: [Supply], part: Int, units: Units) -> Bool {
  every at, each in supplies {
    each.waiting == 0
      and is_cover(each.good - if at == part { units.good } else { 0 }, each.on_the_way, each)
      and (at != part or units.blemished <= each.blemished)
  }
}

pub type ReleaseRefusal = blocked(ExtrasBlock) | not_enough_extras

// Why `units` of the part at this position can't be released.
pub fn release_refusal(supplies: [Supply], part: Size, units: Units) -> ReleaseRefusal? {
  require part < supplies.size
  claim (result is none) == is_safe_release(supplies, part, units)

  if extras_block(supplies) is some(block) { return :blocked(block) }
  on_offer = extras(supplies, part)
  if units.good > on_offer.good or units.blemished > on_offer.blemished {
    return :not_enough_extras
  }

  none
}
