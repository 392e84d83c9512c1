// One whole allocation: who is due, what goes in parcels, and what's set aside.
import ./allocation { Pile, Request, Share, Units, completes, is_nothing, is_untouched }
import ./forecast { Outlook }

// Each list has an item for each request. A share that isn't packed is set aside, so it stays in
// stock and is never saved.
pub data Plan { outlooks: List<Outlook>, shares: List<Share>, is_packed: List<Bool> }

pub fn Plan.set_aside(self, at: Size, part: Size) -> Units {
  if @is_packed[at] { Units { good: 0, blemished: 0 } } else { @shares[at][part] }
}

// Whether an order that refuses splits is completed though it isn't due, as it can be if it's first
// by its replacement. A later order may then stop being due, which frees what's set aside for it.
pub fn Plan.outruns_forecast(self, queue: [Request]) -> Bool {
  any at, request in queue {
    @is_packed[at] and not request.may_be_split and not @outlooks[at].is_due
  }
}

pub fn make(stock: [Pile], queue: [Request]) -> Plan {
  require every request in queue { request.wants.size == stock.size and not request.is_due }
  claim result.outlooks == forecast.forecast(stock, queue)
  claim result.shares == allocation.allocate(stock, with_due(queue, result.outlooks))
  claim result.is_packed.size == queue.size

  // A request that can't be split gets a parcel exactly if that completes it.
  claim every at, request in queue {
    result.is_packed[at] == (request.may_be_split or completes(result.shares[at], request))
  }

  // Only an order that's due has anything set aside.
  claim every at in 0..queue.size {
    result.is_packed[at] or result.outlooks[at].is_due or is_nothing(result.shares[at])
  }

  outlooks = forecast.forecast(stock, queue)
  shares = allocation.allocate(stock, with_due(queue, outlooks))

  is_packed = List.filled_by(queue.size, at => {
    queue[at].may_be_split or queue[at].is_completed_by(shares[at])
  })

  Plan { outlooks, shares, is_packed }
}

fn with_due(queue: [Request], outlooks: [Outlook]) -> List<Request> {
  claim result.size == queue.size and every at, request in queue {
    result[at] == Request { ..request, is_due: outlooks[at].is_due }
  }

  List.filled_by(queue.size, at => Request { ..queue[at], is_due: outlooks[at].is_due })
}

// ## The harm that setting aside must never do

// Whether all that's in stock, including the reserve, would complete a request.
spec fn could_complete(request: Request, stock: [Pile]) -> Bool {
  every part, pile in stock {
    request.wants[part] <= pile.good + if request.accepts_blemishes { pile.blemished } else { 0 }
  }
}

// Once the run is over and the plan has nothing more to send, nothing is set aside, and nobody is
// waiting whom the stock could complete. This is for the first `done` requests.
pub proof fn nobody_is_stranded(
  stock: [Pile],
  queue: [Request],
  plan: Plan,
  future: [Share],
  done: Int,
) {
  require every request in queue { request.wants.size == stock.size and not request.is_due }
  require plan == make(stock, queue), 0 <= done <= queue.size
  require future == allocation.allocate(forecast.imagined(stock), queue)
  require every pile in stock { pile.is_finished and pile.coming == 0 }
  require every at, share in plan.shares { plan.is_packed.get(at) != true or is_nothing(share) }
  claim every at in 0..done {
    is_nothing(plan.shares[at])
      and (not could_complete(queue[at], stock) or every wanted in queue[at].wants { wanted == 0 })
  }

  claim every part in 0..stock.size {
    is_untouched(part, plan.shares[..done]) and is_untouched(part, future[..done])
  }

  if done > 0 {
    at = done - 1
    marked = with_due(queue, plan.outlooks)
    nobody_is_stranded(stock, queue, plan, future, at)
    allocation.nobody_waits_for_good(stock, marked, plan.shares, at)
    prove completes(plan.shares[at], queue[at]) == could_complete(queue[at], stock)
    prove completes(future[at], queue[at]) == could_complete(queue[at], stock)
    prove is_nothing(plan.shares[at])
    prove is_nothing(future[at])
  }
}
