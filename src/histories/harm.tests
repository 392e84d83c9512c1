// The harm that must never happen, whatever the books' own `allocate` and `make_up` say. The
// numbers are those of the rules in NOTES.md.
import ./books {
  Books, Line, Order, Parcel, SetAside, all_in, first_given, good_in, lines_for, lines_in, parts,
}

// How many of a part in these lines the order would accept.
fn Order.usable(self, part: Int, lines: [Line]) -> Int {
  if @wish.blemishes { all_in(lines, part) } else { good_in(lines, part) }
}

// All that's in stock, including the reserve.
fn Books.shelf(self) -> List<Line> {
  parts.map(part => Line { part_id: part, good: @good(part), blemished: @blemished(part) })
}

// ## After an allocation

// `before` is the books just before the allocation, and `set_aside` is what it set aside.
pub fn check_allocation(after: Books, before: Books, set_aside: SetAside) {
  fresh = after.packed_since(before)
  for part in parts {
    after.check_nobody_has_too_many(part)
    after.check_the_reserve_is_kept(before, fresh, part)
    after.check_replacements_come_first(fresh, part)
  }

  (queue, due) = (after.queue(), before.due_orders())
  for at, order in queue {
    after.check_unsent_parcels(order)

    // The books without what's set aside for earlier payers, which this order can't have.
    var rest = copy after
    for earlier in queue[..at] { rest.pack(earlier, false, lines_for(set_aside, [earlier])) }

    // What has just been packed for later payers, apart from their replacements.
    passed_with = lines_in(fresh.filter(parcel => {
      not parcel.is_replacement and queue[at + 1..].any(later => later.id == parcel.order_id)
    }))

    after.check_is_not_passed(order, rest, passed_with)
    after.check_set_aside(order, due.has(order.id), lines_for(set_aside, [order]), passed_with)
  }
}

// Rule 4.
fn Books.check_nobody_has_too_many(self, part: Int) {
  expect @orders.all(order => @missing(order, part) >= 0 and @missing(order, part, true) >= 0)
}

// Rule 6.
fn Books.check_the_reserve_is_kept(self, before: Books, fresh: [Parcel], part: Int) {
  var good = before.good(part)
  for parcel in fresh {
    good -= good_in(parcel.lines, part)
    if not parcel.is_replacement and good_in(parcel.lines, part) > 0 and good < @reserve(part) {
      expect before.is_finished(part) and first_given(part, fresh) == parcel.order_id
    }
  }
}

// A replacement waits only if no usable part is in stock, and none has just gone to an order.
fn Books.check_replacements_come_first(self, fresh: [Parcel], part: Int) {
  for order in @orders.filter(order => @missing(order, part, is_replacement: true) > 0) {
    usable = order.usable(part, lines_in(fresh.filter(parcel => not parcel.is_replacement)))
    expect usable == 0 and @good(part) == 0
    expect not order.wish.blemishes or @blemished(part) == 0
  }
}

// Rules 11, 13, 4, 1 and 5, in that sequence.
fn Books.check_unsent_parcels(self, order: Order) {
  unsent = @parcels.filter(parcel => parcel.is_unsent_for(order))
  expect unsent.all(parcel => not @outdated.has(parcel.id))
  expect unsent.all(parcel => @reports.all(report => report.parcel != parcel.id))
  expect not order.is_canceled or unsent.all(parcel => parcel.is_replacement)
  if not order.wish.blemishes {
    expect unsent.all(parcel => parcel.lines.all(line => line.blemished == 0))
  }

  if not order.wish.splits {
    most = if @is_waiting(order) { 0 } else { 1 }
    expect unsent.count(parcel => not parcel.is_replacement) <= most
  }
}

// Rules 2 and 9. An order that accepts splits also has all that's left for it.
fn Books.check_is_not_passed(self, order: Order, rest: Books, passed_with: [Line]) {
  if not @is_waiting(order) { return }
  expect not rest.could_complete(order, passed_with)
  expect not @is_completed_from(order, passed_with)
  expect not (@is_over() and @is_completed_from(order, @shelf()))

  for part in parts.filter(part => order.wish.splits and @missing(order, part) > 0) {
    expect rest.good(part) <= @reserve(part)
    expect not order.wish.blemishes or rest.blemished(part) == 0
  }
}

// Rule 2. Only a due order has parts set aside, and nobody passes it with one that it still lacks.
fn Books.check_set_aside(self, order: Order, is_due: Bool, own: [Line], passed_with: [Line]) {
  expect own.is_empty() or (is_due and @is_waiting(order) and not order.wish.splits)
  for part in parts.filter(part => is_due and order.usable(part, passed_with) > 0) {
    expect order.usable(part, own) == @missing(order, part)
  }
}

// ## After a correction

// Rule 14. `before` is the books just before this part's grade was corrected.
pub fn check_correction(after: Books, before: Books, part: Int) {
  turns = after.turns()
  var taken = 0, taken_from_accepters = 0
  for at, (order, is_replacement) in turns {
    lost = Map.of(parts, each => {
      now = after.missing(order, each, is_replacement)
      (each, now - before.missing(order, each, is_replacement))
    })

    // Other parts go only with a parcel that's left short, and whose member refuses splits.
    may_split = is_replacement or order.wish.splits
    if may_split or lost[part] == 0 { expect lost.all((each, count) => each == part or count == 0) }
    if lost[part] == 0 { continue }

    // Nobody behind them has an unsent part that they'd accept, unless that couldn't have helped.
    behind =
      turns[at + 1..].flat_map(((later, as_replacement)) => after.unsent_at(later, as_replacement))
    expect order.usable(part, lines_in(behind)) < if may_split { 1 } else { lost[part] }

    short = if may_split { lost[part] } else { 1 }
    taken += short
    if order.wish.blemishes { taken_from_accepters += short }
  }

  // Members are left short of no more than has gone from a grade. For those who accept both grades,
  // a part that only changed grade hasn't gone.
  fewer_good = before.graded_good(part) - after.graded_good(part)
  fewer_blemished = before.graded_blemished(part) - after.graded_blemished(part)
  expect taken
    <= max(fewer_good - before.good(part), 0) + max(fewer_blemished - before.blemished(part), 0)
  expect taken_from_accepters <= max(fewer_good + fewer_blemished, 0)
}
