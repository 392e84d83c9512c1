// What an order and the overview show of an allocation that started now. It takes no turn.
import server/db { Tx }
import ./stock
import ./supply { Supply }

// How an order's own lines stand. Each map has a count for each part's id.
pub data Prospect { is_due: Bool, set_aside: Map<Int, Int>, uncovered: Map<Int, Int> }

// What an allocation that started now would work out, for those of these orders that are waiting
// for any of their own lines.
pub fn of_orders(edit tx: Tx, order_ids: Set<Int>) -> Map<Int, Prospect> {
  var found = Map<Int, Prospect>()
  if order_ids.is_empty() { return found }

  parts = stock.supplies(edit tx)
  (queue, planned) = stock.plan_now(edit tx, parts)
  for at, outlook in planned.outlooks {
    if order_ids.has(queue[at].order_id) and not queue[at].is_replacement {
      found[queue[at].order_id] = Prospect {
        is_due: outlook.is_due,
        set_aside: by_id(parts, part => planned.set_aside(at, part).total()),
        uncovered: by_id(parts, part => outlook.uncovered[part]),
      }
    }
  }

  found
}

// How many of each of these parts an allocation that started now would set aside.
pub fn total_set_aside(edit tx: Tx, parts: [Supply]) -> List<Int> {
  if not stock.is_any_wanted(parts) { return List.filled(parts.size, 0) }

  (queue, planned) = stock.plan_now(edit tx, parts)
  var totals = List<Int>.filled(parts.size, 0)
  for at in 0..queue.size {
    for part, edit total in totals { total += planned.set_aside(at, part).total() }
  }

  totals
}

fn by_id(parts: [Supply], count_at: fn(Size) -> Int) -> Map<Int, Int> {
  Map.of_pairs(List.filled_by(parts.size, at => (parts[at].part_id, count_at(at))))
}
