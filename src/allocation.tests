fn pile(good: Size, blemished: Size = 0, reserve: Size = 0) -> Pile {
  Pile { good, blemished, reserve }
}

fn strict(wants: [Size]) -> Request {
  Request { wants: copy wants, accepts_blemishes: false, accepts_splits: false }
}

fn easy(wants: [Size]) -> Request { Request { ..strict(wants), accepts_blemishes: true } }
fn split(wants: [Size]) -> Request { Request { ..strict(wants), accepts_splits: true } }

// Writes each share as good+blemished for each part.
fn shown(stock: [Pile], queue: [Request]) -> Text {
  allocate(stock, queue)
    .map(share => share.map(units => "{units.good}+{units.blemished}").join(" "))
    .join(", ")
}

test "the earliest payers are served first" {
  expect shown([pile(2)], [strict([1]), strict([1]), strict([1])]) == "1+0, 1+0, 0+0"
  expect shown([pile(2)], []) == "" and shown([], [strict([])]) == ""
}

test "an order that can't be completed is passed, and takes nothing" {
  expect shown([pile(1), pile(0)], [strict([1, 1]), strict([1, 0])]) == "0+0 0+0, 1+0 0+0"
  expect shown([pile(0, 1)], [strict([1]), easy([1])]) == "0+0, 0+1"
}

test "an order that accepts splits takes what there is, in its turn" {
  expect shown([pile(1), pile(0)], [split([1, 1]), strict([1, 0])]) == "1+0 0+0, 0+0 0+0"
}

test "a good part is left for a member who refuses blemishes" {
  expect shown([pile(1, 1)], [easy([1]), strict([1]), easy([1])]) == "0+1, 1+0, 0+0"
}

test "but it isn't kept from an earlier payer who has no other" {
  expect shown([pile(1)], [easy([1]), strict([1])]) == "1+0, 0+0"
}

test "spare good parts go to the earliest payers" {
  expect shown([pile(2, 5)], [easy([1]), easy([1]), strict([1])]) == "1+0, 0+1, 1+0"
  expect shown([pile(2, 5)], [strict([1]), easy([2])]) == "1+0, 1+1"
}

test "only a replacement takes from the reserve" {
  replacement = Request { ..split([1]), is_replacement: true }
  expect shown([pile(3, reserve: 2)], [strict([1]), strict([1])]) == "1+0, 0+0"
  expect shown([pile(1, reserve: 2)], [replacement, strict([1])]) == "1+0, 0+0"
}

type Few = Int where 0 <= it <= 4
data SmallOrder { wants: [Few; 2], accepts_blemishes: Bool, accepts_splits: Bool }

test "over a whole queue, the grades are divided fairly" (
  piles: [(Few, Few, Few); 2],
  orders: List<SmallOrder>,
) {
  stock = piles.map(((good, blemished, reserve)) => pile(good * 3, blemished * 2, reserve))
  queue = orders.map(order => Request {
    wants: [order.wants[0], order.wants[1]],
    accepts_blemishes: order.accepts_blemishes,
    accepts_splits: order.accepts_splits,
  })

  shares = allocate(stock, queue)
  for part, first in stock {
    var spare = first.good - first.reserve, blemished_left: Int = first.blemished, good_to_easy = 0
    for at, request in queue {
      spare -= if request.accepts_blemishes { shares[at][part].good } else { request.wants[part] }
      blemished_left -= shares[at][part].blemished
      if request.accepts_blemishes { good_to_easy += shares[at][part].good }
    }

    if blemished_left < first.blemished { expect spare <= 0 }
    if blemished_left > 0 and good_to_easy > 0 { expect spare >= 0 }
  }
}
