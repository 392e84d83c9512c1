// Imagines that all that's coming has come, to see which orders it would complete.
import ./allocation { Pile, Request }

// `uncovered` is how many of each part wouldn't be there at the request's turn.
pub data Outlook { is_due: Bool, uncovered: List<Size> }

// All that's coming is in stock and good, and there's no reserve.
fn imagined(stock: [Pile]) -> List<Pile> {
  stock.map(pile => Pile { ..pile, good: pile.good + pile.coming, reserve: 0, coming: 0 })
}

// Returns an outlook for each request. Only an order's own lines can be due.
pub fn forecast(stock: [Pile], queue: [Request]) -> List<Outlook> {
  require every request in queue { request.wants.size == stock.size and not request.is_due }

  var left = imagined(stock), outlooks = List<Outlook>()
  shares = allocation.allocate(left, queue)
  for at, request in queue {
    uncovered: List<Size> = List.filled_by(stock.size, part => {
      max(request.wants[part] - left[part].on_offer(request, draws: true), 0)
    })

    is_due = not request.is_replacement and uncovered.all(count => count == 0)
    outlooks.push(Outlook { is_due, uncovered })
    for part, units in shares[at] {
      left[part].good -= units.good
      left[part].blemished -= units.blemished
    }
  }

  outlooks
}
