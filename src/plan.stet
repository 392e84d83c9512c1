// One whole allocation: who is due, what goes in parcels, and what's set aside.
import ./allocation { Pile, Request, Share, Units }
import ./forecast { Outlook }

// Each list has an item for each request. What's set aside stays in stock, and is never saved.
pub data Plan { outlooks: List<Outlook>, parcels: List<Share>, set_aside: List<Share> }

pub fn make(stock: [Pile], queue: [Request]) -> Plan {
  require every request in queue { request.wants.size == stock.size and not request.is_due }

  outlooks = forecast.forecast(stock, queue)
  shares = allocation.allocate(stock, with_due(queue, outlooks))

  nothing = List.filled(stock.size, Units { good: 0, blemished: 0 })
  var parcels = List<Share>(), set_aside = List<Share>()
  for at, share in shares {
    is_packed = queue[at].accepts_splits or queue[at].is_completed_by(share)
    parcels.push(if is_packed { share } else { nothing })
    set_aside.push(if is_packed { nothing } else { share })
  }

  Plan { outlooks, parcels, set_aside }
}

fn with_due(queue: [Request], outlooks: [Outlook]) -> List<Request> {
  List.filled_by(queue.size, at => Request { ..queue[at], is_due: outlooks[at].is_due })
}
