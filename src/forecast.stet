// Imagines that all that's coming has come, to see which orders it would complete.
import ./allocation { Pile, Request, Share, blemished_given, completes, good_given }

// `uncovered` is how many of each part wouldn't be there at the request's turn.
pub data Outlook { is_due: Bool, uncovered: List<Size> }

// All that's coming is in stock and good, and there's no reserve.
pub fn imagined(stock: [Pile]) -> List<Pile> {
  claim result.size == stock.size and every part, pile in stock {
    result[part].good == pile.good + pile.coming
      and result[part].blemished == pile.blemished
      and result[part].reserve == 0
  }

  stock.map(pile => Pile { ..pile, good: pile.good + pile.coming, reserve: 0, coming: 0 })
}

// Whether `counts` are what a request lacks of all that's in stock or coming, in the grades that it
// accepts, once the `earlier` shares have been taken out.
spec fn is_uncovered(counts: [Size], request: Request, stock: [Pile], earlier: [Share]) -> Bool {
  counts.size == stock.size and every part, pile in stock {
    good = pile.good + pile.coming - good_given(earlier, part)
    blemished = if request.accepts_blemishes {
      pile.blemished - blemished_given(earlier, part)
    } else {
      0
    }

    counts[part] == max(request.wants[part] - good - blemished, 0)
  }
}

// Returns an outlook for each request. Only an order's own lines can be due.
pub fn forecast(stock: [Pile], queue: [Request]) -> List<Outlook> {
  require every request in queue { request.wants.size == stock.size and not request.is_due }
  spec future = allocation.allocate(imagined(stock), queue)
  claim result.size == queue.size

  claim every at, request in queue {
    result[at].is_due == (not request.is_replacement and completes(future[at], request))
  }

  claim every at, request in queue {
    is_uncovered(result[at].uncovered, request, stock, future[..at])
  }

  var left = imagined(stock), outlooks = List<Outlook>()
  shares = allocation.allocate(left, queue)
  for at, request in queue {
    invariant outlooks.size == at and left.size == stock.size
    invariant every part, pile in stock {
      left[part].good == pile.good + pile.coming - good_given(shares[..at], part)
        and left[part].blemished == pile.blemished - blemished_given(shares[..at], part)
    }

    invariant every done in 0..at {
      is_uncovered(outlooks[done].uncovered, queue[done], stock, shares[..done])
        and outlooks[done].is_due
          == (not queue[done].is_replacement and completes(shares[done], queue[done]))
    }

    uncovered: List<Size> = List.filled_by(stock.size, part => {
      max(request.wants[part] - left[part].on_offer(request, draws: true), 0)
    })

    is_due = not request.is_replacement and uncovered.all(count => count == 0)
    outlooks.push(Outlook { is_due, uncovered })
    for part, units in shares[at] {
      left[part].good -= units.good
      left[part].blemished -= units.blemished
    }
  }

  outlooks
}
