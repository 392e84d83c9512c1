fn pile(good: Size, blemished: Size = 0, reserve: Size = 0) -> Pile {
  Pile { good, blemished, reserve, is_finished: false }
}

fn finished(good: Size, blemished: Size = 0, reserve: Size = 0) -> Pile {
  Pile { good, blemished, reserve, is_finished: true }
}

fn strict(wants: [Size]) -> Request {
  Request { order_id: 0, wants: copy wants, accepts_blemishes: false, may_be_split: false }
}

fn easy(wants: [Size]) -> Request { Request { ..strict(wants), accepts_blemishes: true } }
fn split(wants: [Size]) -> Request { Request { ..strict(wants), may_be_split: true } }

fn due(wants: [Size]) -> Request { Request { ..strict(wants), is_due: true } }

fn replacement(wants: [Size]) -> Request { Request { ..split(wants), is_replacement: true } }

// Writes each share as good+blemished for each part. Each request is of a different order, unless
// `order_ids` are given.
fn shown(stock: [Pile], queue: [Request], order_ids: List<Int>? = none) -> Text {
  numbered = List.filled_by(queue.size, at => {
    Request { ..queue[at], order_id: if order_ids is some(ids) { ids[at] } else { at } }
  })

  allocate(stock, numbered)
    .map(share => share.map(units => "{units.good}+{units.blemished}").join(" "))
    .join(", ")
}

test "the earliest payers are served first" {
  expect shown([pile(2)], [strict([1]), strict([1]), strict([1])]) == "1+0, 1+0, 0+0"
  expect shown([pile(2)], []) == "" and shown([], [strict([])]) == ""
}

test "an order that can't be completed is passed, and takes nothing" {
  expect shown([pile(1), pile(0)], [strict([1, 1]), strict([1, 0])]) == "0+0 0+0, 1+0 0+0"
  expect shown([pile(0, 1)], [strict([1]), easy([1])]) == "0+0, 0+1"
}

test "an order that accepts splits takes what there is, in its turn" {
  expect shown([pile(1), pile(0)], [split([1, 1]), strict([1, 0])]) == "1+0 0+0, 0+0 0+0"
}

test "a good part is left for a member who refuses blemishes" {
  expect shown([pile(1, 1)], [easy([1]), strict([1]), easy([1])]) == "0+1, 1+0, 0+0"
}

test "a good part isn't kept from an earlier payer who has no other" {
  expect shown([pile(1)], [easy([1]), strict([1])]) == "1+0, 0+0"
}

test "spare good parts go to the earliest payers" {
  expect shown([pile(2, 5)], [easy([1]), easy([1]), strict([1])]) == "1+0, 0+1, 1+0"
  expect shown([pile(2, 5)], [strict([1]), easy([2])]) == "1+0, 1+1"
}

test "only a replacement takes from the reserve of a part that isn't finished" {
  expect shown([pile(3, reserve: 2)], [strict([1]), strict([1])]) == "1+0, 0+0"
  expect shown([pile(1, reserve: 2)], [replacement([1]), strict([1])]) == "1+0, 0+0"
}

test "the first order to get a finished part takes no more of the reserve than it needs" {
  expect shown([finished(31, reserve: 3)], [easy([30]), strict([1])]) == "30+0, 0+0"
  expect shown([finished(31, 1, 3)], [easy([30])]) == "29+1"
  expect shown([finished(31, 9, 3)], [easy([30])]) == "28+2"
  expect shown([finished(31, 9, 3)], [strict([30]), easy([1])]) == "30+0, 0+1"
}

test "the chance at the reserve passes on, until some of the part is given" {
  stock: List<Pile> = [finished(2, reserve: 2), finished(2, reserve: 2)]
  expect shown(stock, [strict([3, 1]), strict([1, 0]), strict([1, 1]), strict([0, 2])])
    == "0+0 0+0, 1+0 0+0, 0+0 0+0, 0+0 2+0"
  expect shown(stock, [split([3, 0]), strict([1, 0])]) == "2+0 0+0, 0+0 0+0"
}

test "an order uses up the chance even if it needs none of the reserve" {
  expect shown([finished(3, reserve: 2)], [strict([1]), strict([1])]) == "1+0, 0+0"
  expect shown([finished(1, 1, 1)], [easy([1]), strict([1])]) == "0+1, 0+0"
  expect shown([finished(2, reserve: 2)], [replacement([1]), strict([1])]) == "1+0, 0+0"
}

test "an order that's first by its replacement draws for the rest, unless an earlier payer needs it" {
  stock: List<Pile> = [finished(3, reserve: 3)]
  (owed, rest) = (replacement([1]), split([2]))
  expect shown(stock, [owed, rest, strict([2])], [1, 1, 2]) == "1+0, 2+0, 0+0"
  expect shown(stock, [owed, strict([3]), rest], [2, 1, 2]) == "1+0, 0+0, 2+0"
  expect shown(stock, [owed, strict([2]), rest], [2, 1, 2]) == "1+0, 0+0, 0+0"
  expect shown(stock, [owed, owed, rest], [1, 2, 2]) == "1+0, 1+0, 0+0"
}

test "an order that's due takes what it would if it accepted splits, and so uses up the chance" {
  expect shown([pile(1), pile(0)], [due([1, 1]), strict([1, 0])]) == "1+0 0+0, 0+0 0+0"
  expect shown([pile(3, reserve: 2)], [due([2]), due([1])]) == "1+0, 0+0"

  stock: List<Pile> = [finished(2, reserve: 2), pile(0)]
  expect shown(stock, [due([1, 1]), strict([1, 0])]) == "1+0 0+0, 0+0 0+0"
}

test "an order that's first by its replacement doesn't draw on a part that an earlier due one lacks" {
  stock: List<Pile> = [finished(4, reserve: 2), pile(0)]
  (owed, rest) = (replacement([1, 0]), split([2, 0]))
  expect shown(stock, [owed, due([2, 1]), rest], [2, 1, 2]) == "1+0 0+0, 1+0 0+0, 0+0 0+0"
  expect shown(stock, [owed, due([1, 1]), rest], [2, 1, 2]) == "1+0 0+0, 1+0 0+0, 2+0 0+0"
  expect shown(stock, [owed, strict([2, 1]), rest], [2, 1, 2]) == "1+0 0+0, 0+0 0+0, 2+0 0+0"
}

type Few = Int where 0 <= it <= 4
data SmallOrder { wants: [Few; 2], accepts_blemishes: Bool, accepts_splits: Bool }

test "over a whole queue, the grades are divided fairly" (
  piles: [(Few, Few, Few); 2],
  orders: List<SmallOrder>,
) {
  stock = piles.map(((good, blemished, reserve)) => pile(good * 3, blemished * 2, reserve))
  queue = orders.map(order => Request {
    order_id: 0,
    wants: [order.wants[0], order.wants[1]],
    accepts_blemishes: order.accepts_blemishes,
    may_be_split: order.accepts_splits,
  })

  shares = allocate(stock, queue)
  for part, first in stock {
    var spare = first.good - first.reserve, blemished_left: Int = first.blemished, good_to_easy = 0
    for at, request in queue {
      spare -= if request.accepts_blemishes { shares[at][part].good } else { request.wants[part] }
      blemished_left -= shares[at][part].blemished
      if request.accepts_blemishes { good_to_easy += shares[at][part].good }
    }

    if blemished_left < first.blemished { expect spare <= 0 }
    if blemished_left > 0 and good_to_easy > 0 { expect spare >= 0 }
  }
}
