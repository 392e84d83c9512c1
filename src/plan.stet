// One whole allocation: who is due, what goes in parcels, and what's set aside.
import ./allocation { Pile, Request, Share }
import ./forecast { Outlook }

// Each list has an item for each request. A share that isn't packed is set aside, so it stays in
// stock and is never saved.
pub data Plan { outlooks: List<Outlook>, shares: List<Share>, is_packed: List<Bool> }

pub fn Plan.set_aside(self, at: Size, part: Size) -> Int {
  if @is_packed[at] { 0 } else { @shares[at][part].total() }
}

pub fn make(stock: [Pile], queue: [Request]) -> Plan {
  require every request in queue { request.wants.size == stock.size and not request.is_due }

  outlooks = forecast.forecast(stock, queue)
  shares = allocation.allocate(stock, with_due(queue, outlooks))

  is_packed = List.filled_by(queue.size, at => {
    queue[at].accepts_splits or queue[at].is_completed_by(shares[at])
  })

  Plan { outlooks, shares, is_packed }
}

fn with_due(queue: [Request], outlooks: [Outlook]) -> List<Request> {
  List.filled_by(queue.size, at => Request { ..queue[at], is_due: outlooks[at].is_due })
}
