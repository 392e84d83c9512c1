// The books that the generated histories keep, and the rules in NOTES.md as checks on them. This
// uses none of the server's code.
import json { Json }
import server/scenarios { TestClient }
import ./harness { case, organizer, plate }

pub const parts = [case, plate]

pub type Few = Int where 0 <= it <= 3
pub type Member = ann | bo | cy
pub data Wish { member: Member, cases: Few, plates: Few, blemishes: Bool, splits: Bool }

pub data Order {
  id: Int,
  wish: Wish,
  address: Text = "1 Key Street",
  paid_position: Int? = none,
  is_canceled: Bool = false,
}

pub data Lot {
  shipment: Int,
  part: Int,
  quantity: Int,
  is_graded: Bool = false,
  good: Int = 0,
  blemished: Int = 0,
  damaged: Int = 0,
}

pub type Decision = open | approved | rejected

pub data Report {
  id: Int,
  order: Int,
  parcel: Int,
  part: Int,
  quantity: Int,
  decision: Decision = :open,
}

pub type Status = allocated | forwarded | arrived

pub data Line is Json { part_id: Int, good: Int, blemished: Int }

pub data Parcel is Json {
  id: Int,
  order_id: Int,
  is_replacement: Bool,
  status: Status,
  lines: List<Line>,
}

data Listed is Json { items: List<Parcel> }

// What the histories have to reach, or their checks would pass without meaning much.
pub type Situation =
  | served_before_an_earlier_id
  | order_passed
  | part_of_a_split
  | part_of_a_replacement
  | replacement_went_first
  | first_order_took_reserve
  | first_order_left_some_reserve
  | first_order_was_owed_a_replacement
  | first_order_left_others_waiting
  | first_order_gave_way
  | first_order_gave_way_to_a_due_one
  | set_aside_held_up_another
  | set_aside_took_reserve
  | set_aside_a_blemish
  | allocated_twice
  | merged
  | moved_several_parcels
  | moved_a_replacement
  | correction_took_back
  | correction_took_replacement
  | correction_left_replacement
  | correction_split
  | correction_moved_a_part
  | correction_used_stock
  | correction_changed_grade
  | correction_spared_a_later_parcel
  | correction_refused
  | released
  | undone
  | undo_repacked
  | undo_repacked_a_replacement
  | undo_took_back_a_blemish
  | undo_took_back_a_split
  | undo_took_back_a_canceled_parcel
  | undo_merged

// `ordered` is from the factory, for each part. A parcel's id is 0 until the server has listed it.
// `outdated` has the id of every parcel that was packed before its order's address last changed.
pub data Books {
  ordered: Map<Int, Int> = Map.of_pairs([(case, 100), (plate, 100)]),
  delayed: Set<Int> = Set(),
  orders: List<Order> = [],
  lots: List<Lot> = [],
  reports: List<Report> = [],
  sold: List<Line> = [],
  parcels: List<Parcel> = [],
  last_parcel: Int = 0,
  outdated: Set<Int> = Set(),
  seen: Set<Situation> = Set(),
}

// ## Counting

pub fn good_in(lines: [Line], part: Int) -> Int {
  lines.filter(line => line.part_id == part).sum(line => line.good)
}

pub fn blemished_in(lines: [Line], part: Int) -> Int {
  lines.filter(line => line.part_id == part).sum(line => line.blemished)
}

pub fn all_in(lines: [Line], part: Int) -> Int { good_in(lines, part) + blemished_in(lines, part) }

fn lines_in(parcels: [Parcel]) -> List<Line> { parcels.flat_map(parcel => parcel.lines) }

pub fn Books.lines(self, is_wanted: fn(Parcel) -> Bool) -> List<Line> {
  lines_in(@parcels.filter(is_wanted))
}

pub fn Books.is_inspected(self, shipment: Int) -> Bool {
  @lots.all(lot => lot.shipment != shipment or lot.is_graded)
}

fn Books.stocked_lots(self, part: Int) -> List<Lot> {
  @lots.filter(lot => lot.part == part and @is_inspected(lot.shipment))
}

pub fn Books.graded_good(self, part: Int) -> Int { @stocked_lots(part).sum(lot => lot.good) }

fn Books.graded_blemished(self, part: Int) -> Int { @stocked_lots(part).sum(lot => lot.blemished) }

fn Books.uninspected(self, part: Int) -> Int {
  @lots.filter(lot => lot.part == part and not @is_inspected(lot.shipment)).sum(lot => lot.quantity)
}

fn Books.factory_owes(self, part: Int) -> Int {
  max(@ordered[part] - @graded_good(part) - @uninspected(part), 0)
}

fn Books.coming(self, part: Int) -> Int {
  @uninspected(part) + if @delayed.has(part) { 0 } else { @factory_owes(part) }
}

pub fn Books.good(self, part: Int) -> Int {
  @graded_good(part) - good_in(@lines(_ => true) + @sold, part)
}

pub fn Books.blemished(self, part: Int) -> Int {
  @graded_blemished(part) - blemished_in(@lines(_ => true) + @sold, part)
}

// The paid orders, in the sequence of their payments.
pub fn Books.queue(self) -> List<Order> {
  @orders
    .filter(order => order.paid_position is not none)
    .sorted_by(order => order.paid_position else 0)
}

// How many of a part the order is waiting for, or with `is_replacement`, is owed as replacements.
fn Books.missing(self, order: Order, part: Int, is_replacement: Bool = false) -> Int {
  if order.is_canceled and not is_replacement { return 0 }
  due = if is_replacement {
    @reported(part, :approved, report => report.order == order.id)
  } else if order.paid_position is none {
    0
  } else if part == case {
    order.wish.cases
  } else {
    order.wish.plates
  }

  held = @lines(parcel => parcel.order_id == order.id and parcel.is_replacement == is_replacement)
  due - all_in(held, part)
}

fn Books.reported(self, part: Int, decision: Decision, is_wanted: fn(Report) -> Bool) -> Int {
  @reports
    .filter(report => report.part == part and report.decision == decision and is_wanted(report))
    .sum(report => report.quantity)
}

fn Books.owed(self, order: Order, part: Int) -> Int {
  @missing(order, part) + @missing(order, part, is_replacement: true)
}

fn Books.waiting(self, part: Int) -> Int { @orders.sum(order => @owed(order, part)) }

// How many of a part in this parcel aren't in an approved report.
fn Books.not_written_off(self, parcel: Parcel, part: Int) -> Int {
  all_in(parcel.lines, part) - @reported(part, :approved, report => report.parcel == parcel.id)
}

// The parcels that haven't arrived, apart from those that approved reports cover wholly.
pub fn Books.awaited(self) -> List<Parcel> {
  @parcels.filter(parcel => {
    parcel.status != :arrived and parts.any(part => @not_written_off(parcel, part) > 0)
  })
}

fn Books.on_the_way(self, part: Int) -> Int {
  @awaited().sum(parcel => @not_written_off(parcel, part))
}

fn Books.spares_for(self, part: Int, at_risk: Int) -> Int {
  lots = @stocked_lots(part)
  graded = lots.sum(lot => lot.good + lot.blemished + lot.damaged)
  damaged = lots.sum(lot => lot.damaged) + @reported(part, :approved, _ => true)

  var spares = 0
  while spares * graded < damaged * at_risk { spares += 1 }
  spares + @reported(part, :open, _ => true)
}

// The most parts in stock that could go to members who are waiting for them.
fn Books.sendable(self, part: Int) -> Int {
  var good = @good(part), blemished = @blemished(part)
  for order in @orders {
    for _ in 0..@owed(order, part) {
      if order.wish.blemishes and blemished > 0 { blemished -= 1 } else if good > 0 { good -= 1 }
    }
  }

  @good(part) - good + @blemished(part) - blemished
}

fn Books.reserve(self, part: Int) -> Int { @spares_for(part, @on_the_way(part) + @sendable(part)) }

// The fewest more good parts that would fill the orders, and leave spares for them all.
pub fn Books.shortfall(self, part: Int) -> Int {
  free = @good(part) - @spares_for(part, @on_the_way(part) + @waiting(part))
  var more = 0
  while not @fills_orders(part, free + more) { more += 1 }
  more
}

// Whether every paid order has its parts, and every reserve is in stock.
pub fn Books.is_all_covered(self) -> Bool {
  parts.all(part => {
    @waiting(part) == 0 and @good(part) >= @reserve(part) and @blemished(part) >= 0
  })
}

// ## Taking parcels back

pub fn Parcel.is_unsent_for(self, order: Order) -> Bool {
  @order_id == order.id and @status == :allocated
}

pub fn Books.take_back(edit self, order: Order) {
  @parcels.retain(parcel => not parcel.is_unsent_for(order) or parcel.is_replacement)
}

// Follows a member's choices, which may have just changed.
pub fn Books.follow_choices(edit self, order: Order) {
  if not order.wish.blemishes {
    @parcels.retain(parcel => {
      not parcel.is_unsent_for(order) or parcel.lines.all(line => line.blemished == 0)
    })
  }

  if order.wish.splits { return }
  unsent = @parcels.filter(parcel => parcel.is_unsent_for(order) and not parcel.is_replacement)
  if parts.any(part => @missing(order, part) > 0) {
    @take_back(order)
  } else if unsent.size > 1 {
    @seen.add(:merged)
    held = lines_in(unsent)
    @take_back(order)
    @pack(order, false, parts.map(part => {
      Line { part_id: part, good: good_in(held, part), blemished: blemished_in(held, part) }
    }))
  }
}

// Repacks the unsent parcels, and marks the rest.
pub fn Books.follow_new_address(edit self, order: Order) {
  @outdated.extend(
    @parcels
      .filter(parcel => parcel.order_id == order.id and parcel.id != 0)
      .map(parcel => parcel.id)
  )
  unsent = @parcels.filter(parcel => parcel.is_unsent_for(order))
  @parcels.retain(parcel => not parcel.is_unsent_for(order))
  for parcel in unsent { @pack(order, parcel.is_replacement, parcel.lines) }

  if unsent.size > 1 { @seen.add(:moved_several_parcels) }
  if unsent.any(parcel => parcel.is_replacement) { @seen.add(:moved_a_replacement) }
}

// Follows an undone forwarding.
pub fn Books.unsend(edit self, order: Order, parcel: Parcel) {
  for edit each in @parcels {
    if each.id == parcel.id { each.status = :allocated }
  }

  if @outdated.has(parcel.id) {
    @parcels.retain(each => each.id != parcel.id)
    @pack(order, parcel.is_replacement, parcel.lines)
    @seen.add(if parcel.is_replacement { :undo_repacked_a_replacement } else { :undo_repacked })
  }

  (count, held) = (@parcels.size, @lines(_ => true).sum(line => line.good + line.blemished))
  if order.is_canceled { @take_back(order) }
  @follow_choices(order)

  @seen.add(
    if @parcels.size == count {
      :undone
    } else if @lines(_ => true).sum(line => line.good + line.blemished) == held {
      :undo_merged
    } else if order.is_canceled {
      :undo_took_back_a_canceled_parcel
    } else if order.wish.splits {
      :undo_took_back_a_blemish
    } else {
      :undo_took_back_a_split
    }
  )
}

// ## Correcting a grade

// Each paid order with `true` for its replacements, and then each with `false` for its own lines.
fn Books.turns(self) -> List<(Order, Bool)> {
  [true, false].flat_map(is_replacement => @queue().map(order => (order, is_replacement)))
}

fn Books.unsent_at(self, order: Order, is_replacement: Bool) -> List<Parcel> {
  @parcels.filter(parcel => parcel.is_unsent_for(order) and parcel.is_replacement == is_replacement)
}

fn line_of(lines: [Line], part: Int) -> Line {
  Line { part_id: part, good: good_in(lines, part), blemished: blemished_in(lines, part) }
}

// Moves one part that the order accepts into `line`, if `from` has more than those that have to
// `stay`.
fn move_one(edit from: Line, edit line: Line, order: Order, stay: [Line] = []) -> Bool {
  if from.good > good_in(stay, line.part_id) {
    from.good -= 1
    line.good += 1
  } else if order.wish.blemishes and from.blemished > blemished_in(stay, line.part_id) {
    from.blemished -= 1
    line.blemished += 1
  } else {
    return false
  }

  true
}

// The reserve, and what's set aside for those who paid before this order.
fn Books.held_back_from(self, order: Order, part: Int) -> List<Line> {
  earlier = @queue()[..(order.paid_position else panic("it has a parcel")) - 1]
  lines_for(@set_aside(), earlier) + [Line { part_id: part, good: @reserve(part), blemished: 0 }]
}

// Follows a grade that the lots already have, and returns whether it's allowed. `before` is the
// books without it. Parts are taken from the unsent parcels, and then made up, one at a time.
pub fn Books.make_up(edit self, before: Books, part: Int) -> Bool {
  unsent = @turns().flat_map(((order, is_replacement)) => {
    @unsent_at(order, is_replacement).map(parcel => (order, parcel))
  })

  var lines = unsent.map(((_, parcel)) => line_of(parcel.lines, part))
  for _ in 0..-@good(part) {
    lines[lines.find_last_where(line => line.good > 0) else return false].good -= 1
  }

  for _ in 0..-@blemished(part) {
    lines[lines.find_last_where(line => line.blemished > 0) else return false].blemished -= 1
  }

  more_good = @good(part) - before.good(part)
  more_blemished = @blemished(part) - before.blemished(part)
  var moved = Line {
    part_id: part,
    good: max(min(more_good, -more_blemished), 0),
    blemished: max(min(more_blemished, -more_good), 0),
  }

  var stock = Line {
    part_id: part,
    good: max(@good(part), 0) - moved.good,
    blemished: max(@blemished(part), 0) - moved.blemished,
  }

  count = @parcels.size
  for at, (order, parcel) in unsent {
    var line = copy lines[at], others = copy lines
    for _ in line.good + line.blemished..all_in(parcel.lines, part) {
      stay: List<Line> = if parcel.is_replacement { [] } else { before.held_back_from(order, part) }
      if move_one(edit moved, edit line, order) {
        @seen.add(:correction_moved_a_part)
      } else if move_one(edit stock, edit line, order, stay) {
        @seen.add(:correction_used_stock)
      } else {
        for later in reverse at + 1..others.size {
          if move_one(edit others[later], edit line, order) { break }
        }
      }
    }

    if @leave_with(order, parcel, line) {
      if others != lines { @seen.add(:correction_changed_grade) }
      lines = others
    } else if others != lines {
      @seen.add(:correction_spared_a_later_parcel)
    }
  }

  if @parcels.size < count
      and @parcels.any(parcel => parcel.is_replacement and parcel.status == :allocated) {
    @seen.add(:correction_left_replacement)
  }

  @good(part) >= 0 and @blemished(part) >= 0
}

// Leaves a parcel with this line for the part. Returns false if it goes back in stock instead.
fn Books.leave_with(edit self, order: Order, parcel: Parcel, line: Line) -> Bool {
  if line == line_of(parcel.lines, line.part_id) { return true }

  @parcels.retain(each => each.id != parcel.id)
  if line.good + line.blemished < all_in(parcel.lines, line.part_id) {
    if not parcel.is_replacement and not order.wish.splits {
      @seen.add(:correction_took_back)
      return false
    }

    @seen.add(if parcel.is_replacement { :correction_took_replacement } else { :correction_split })
  }

  @pack(order, parcel.is_replacement, parts.map(part => {
    if part == line.part_id { line } else { line_of(parcel.lines, part) }
  }))

  true
}

// ## Allocating

fn Books.pack(edit self, order: Order, is_replacement: Bool, lines: [Line]) {
  held = lines.filter(line => line.good + line.blemished > 0)
  if held.is_empty() { return }
  @parcels.push(Parcel {
    id: 0,
    order_id: order.id,
    is_replacement,
    status: :allocated,
    lines: held,
  })
}

fn Books.waiting_for_good(self, part: Int) -> Int {
  @orders.sum(order => if order.wish.blemishes { 0 } else { @owed(order, part) })
}

fn Books.is_finished(self, part: Int) -> Bool {
  @graded_good(part) >= @ordered[part]
    and @uninspected(part) == 0
    and @on_the_way(part) == 0
    and @reported(part, :open, _ => true) == 0
}

fn Books.fills_orders(self, part: Int, good: Int) -> Bool {
  good >= @waiting_for_good(part) and good + @blemished(part) >= @waiting(part)
}

// What an order could be given of each part, chosen one at a time. `reserves` are those that the
// allocation began with, and the order may draw on those of the `open` parts.
fn Books.offer(
  self,
  reserves: Map<Int, Int>,
  order: Order,
  is_replacement: Bool,
  open: [Int],
) -> List<Line> {
  parts.map(part => {
    reserve = reserves[part]
    var line = Line { part_id: part, good: 0, blemished: 0 }
    for _ in 0..@missing(order, part, is_replacement) {
      good_left = @good(part) - line.good
      is_good_spare = good_left > reserve + @waiting_for_good(part)
      if order.wish.blemishes and not is_good_spare and line.blemished < @blemished(part) {
        line.blemished += 1
      } else if good_left > if is_replacement or open.has(part) { 0 } else { reserve } {
        line.good += 1
      }
    }

    line
  })
}

// The order that has the first of these parcels with any of the part.
fn first_given(part: Int, parcels: [Parcel]) -> Int? {
  parcels.first_where(parcel => all_in(parcel.lines, part) > 0)?.order_id
}

// For each order that's waiting for its own lines, how many of each part wouldn't be there at its
// turn, if all that's coming had come and there were no reserve.
fn Books.forecast(self) -> Map<Int, Map<Int, Int>> {
  var future = copy self, uncovered = Map<Int, Map<Int, Int>>()
  for part in parts {
    count = @coming(part)
    future.lots.push(Lot { shipment: 0, part, quantity: count, is_graded: true, good: count })
  }

  reserves = Map.of(parts, part => (part, 0))
  for order in @queue() {
    future.pack(order, true, future.offer(reserves, order, true, []))
  }

  for order in @queue().filter(order => parts.any(part => @missing(order, part) > 0)) {
    lines = future.offer(reserves, order, false, [])
    uncovered[order.id] = Map.of(parts, part => (part, @missing(order, part) - all_in(lines, part)))
    if @is_completed_from(order, lines) or order.wish.splits { future.pack(order, false, lines) }
  }

  uncovered
}

fn Books.due_orders(self) -> List<Int> {
  forecast = @forecast()
  forecast.keys().filter(id => forecast[id].all((_, uncovered) => uncovered == 0))
}

// The lines that are set aside, for each order's id.
type SetAside = Map<Int, List<Line>>

fn lines_for(set_aside: SetAside, orders: [Order]) -> List<Line> {
  orders.flat_map(order => set_aside.get(order.id) else [])
}

// Serves the replacements and then the orders, each in the sequence of their payments. What's set
// aside is packed like the rest until the end, when it's put back and returned.
fn Books.allocate(edit self) -> SetAside {
  start = copy self
  due = @due_orders()
  reserves = Map.of(parts, part => (part, @reserve(part)))
  for order in @queue() { @pack(order, true, @offer(reserves, order, true, [])) }

  finished = parts.filter(part => start.is_finished(part))
  var needed_earlier = Set<Int>(), held_for = Set<Int>()
  for order in @queue() {
    fresh = @parcels[start.parcels.size..]
    open = finished.filter(part => {
      (first_given(part, fresh) else order.id) == order.id and not needed_earlier.has(part)
    })

    lines = @offer(reserves, order, false, open)
    if due.has(order.id) or @is_completed_from(order, @offer(reserves, order, false, finished)) {
      needed_earlier.extend(parts.filter(part => all_in(lines, part) < @missing(order, part)))
    }

    if @is_completed_from(order, lines) or order.wish.splits {
      @pack(order, false, lines)
    } else if due.has(order.id) {
      @pack(order, false, lines)
      held_for.add(order.id)
    }
  }

  var set_aside = SetAside()
  for parcel in @parcels.split_off(start.parcels.size) {
    if parcel.is_replacement or not held_for.has(parcel.order_id) {
      @parcels.push(parcel)
    } else {
      set_aside[parcel.order_id] = parcel.lines
    }
  }

  set_aside
}

// What an allocation that started now would set aside.
fn Books.set_aside(self) -> SetAside {
  var again = copy self
  again.allocate()
}

// ## Checking

// Call this after each write, once it's in the books. The server has to have allocated exactly what
// the books do until there's nothing more to pack, and to have left every other parcel alone.
pub fn Books.settle(edit self) {
  var rounds = 0
  while @allocate_and_check() { rounds += 1 }
  if rounds > 1 { @seen.add(:allocated_twice) }

  listed = json.decode<Listed>(organizer().get("/parcels").body).items
  expect @parcels == listed.map(parcel => {
    if parcel.id > @last_parcel { Parcel { ..parcel, id: 0 } } else { parcel }
  })

  @last_parcel = max(@last_parcel, listed.last()?.id else 0)
  @parcels = listed

  @check_overview()
  @check_orders(organizer(), @orders)
}

// Returns whether anything was packed.
fn Books.allocate_and_check(edit self) -> Bool {
  before = copy self
  set_aside = @allocate()
  @check_rules(before, set_aside)
  @seen.extend(@situations(before) + @situations_set_aside(before, set_aside))
  @parcels.size > before.parcels.size
}

fn Books.situations_set_aside(self, before: Books, set_aside: SetAside) -> List<Situation> {
  var found = List<Situation>()
  lines = lines_for(set_aside, @orders)
  if lines.any(line => line.blemished > 0) { found.push(:set_aside_a_blemish) }
  if parts.any(part => good_in(lines, part) > max(@good(part) - @reserve(part), 0)) {
    found.push(:set_aside_took_reserve)
  }

  due = before.due_orders()
  queue = @queue()
  for at, order in queue {
    if parts.any(part => @missing(order, part) > 0) and @could_complete(order, []) {
      found.push(:set_aside_held_up_another)
    }

    is_replaced = before.missing(order, case, true) > @missing(order, case, true)
    if is_replaced
        and before.is_finished(case)
        and order.wish.splits
        and @missing(order, case) > 0
        and @good(case) > 0
        and queue[..at].any(
          earlier => due.has(earlier.id) and @missing(earlier, plate) > @good(plate)
        ) {
      found.push(:first_order_gave_way_to_a_due_one)
    }
  }

  found
}

fn Books.situations(self, before: Books) -> List<Situation> {
  var found = List<Situation>()
  queue = @queue()
  for parcel in @parcels[before.parcels.size..] {
    at = queue.find_where(order => order.id == parcel.order_id) else panic("it was paid for")
    for line in parcel.lines {
      part = line.part_id
      is_passing = queue[..at].any(order => @missing(order, part) > 0)
      if parcel.is_replacement {
        if is_passing { found.push(:replacement_went_first) }
        if @missing(queue[at], part, true) > 0 { found.push(:part_of_a_replacement) }
        if is_passing
            and before.is_finished(part)
            and @good(part) > 0
            and queue[at].wish.splits
            and @missing(queue[at], part) > 0 {
          found.push(:first_order_gave_way)
        }

        continue
      }

      if is_passing { found.push(:order_passed) }
      if @missing(queue[at], part) > 0 { found.push(:part_of_a_split) }
      if queue.any(order => order.id < parcel.order_id and @missing(order, part) > 0)
          and not is_passing {
        found.push(:served_before_an_earlier_id)
      }

      if line.good > 0 and @good(part) < @reserve(part) {
        if before.missing(queue[at], part, true) > 0 {
          found.push(:first_order_was_owed_a_replacement)
        }

        if @waiting(part) > 0 { found.push(:first_order_left_others_waiting) }

        found.push(
          if @good(part) == 0 { :first_order_took_reserve } else { :first_order_left_some_reserve }
        )
      }
    }
  }

  found
}

fn Books.check_overview(self) {
  overview = organizer().get("/overview")
  set_aside = lines_for(@set_aside(), @orders)
  for at, part in parts {
    expect overview.int_at("parts.{at}.set_aside") == all_in(set_aside, part)
    expect overview.int_at("parts.{at}.in_stock.good") == @good(part)
    expect overview.int_at("parts.{at}.in_stock.blemished") == @blemished(part)
    expect overview.int_at("parts.{at}.uninspected") == @uninspected(part)
    expect overview.int_at("parts.{at}.factory_owes") == @factory_owes(part)
    expect overview.int_at("parts.{at}.on_the_way") == @on_the_way(part)
    expect overview.int_at("parts.{at}.waiting") == @waiting(part)
    expect overview.int_at("parts.{at}.reserve") == @reserve(part)
    expect overview.int_at("parts.{at}.shortfall") == @shortfall(part)
    expect (
      overview.int_at("parts.{at}.extras.good"),
      overview.int_at("parts.{at}.extras.blemished"),
    ) == if @is_all_covered() { (@good(part) - @reserve(part), @blemished(part)) } else { (0, 0) }
  }
}

// Whether the order could be completed from the stock and the `also` lines, leaving the reserve.
fn Books.could_complete(self, order: Order, also: [Line]) -> Bool {
  parts.all(part => {
    good = @good(part) + good_in(also, part)
    blemished = @blemished(part) + blemished_in(also, part)
    @missing(order, part)
      <= max(good - @reserve(part), 0) + if order.wish.blemishes { blemished } else { 0 }
  })
}

// Whether these lines have all that the order is waiting for, in grades that it accepts.
fn Books.is_completed_from(self, order: Order, lines: [Line]) -> Bool {
  parts.all(part => {
    @missing(order, part)
      <= if order.wish.blemishes { all_in(lines, part) } else { good_in(lines, part) }
  })
}

// All that's in stock, including the reserve.
fn Books.shelf(self) -> List<Line> {
  parts.map(part => Line { part_id: part, good: @good(part), blemished: @blemished(part) })
}

// Whether nothing is left to happen that could bring any parts, or free them.
pub fn Books.is_over(self) -> Bool {
  parts.all(part => @graded_good(part) >= @ordered[part])
    and @lots.all(lot => lot.is_graded)
    and @awaited().is_empty()
    and @reports.all(report => report.decision != :open)
}

// How many of a part in these lines the order would accept.
fn Order.usable(self, part: Int, lines: [Line]) -> Int {
  if @wish.blemishes { all_in(lines, part) } else { good_in(lines, part) }
}

// The harm that a correction must never do, whatever `make_up` says. `before` is the books just
// before it.
pub fn Books.check_correction(self, before: Books, part: Int) {
  turns = @turns()
  var taken = 0, taken_from_accepters = 0
  for at, (order, is_replacement) in turns {
    lost = Map.of(parts, each => {
      (each, @missing(order, each, is_replacement) - before.missing(order, each, is_replacement))
    })

    // Other parts go only with a parcel that's left short, and whose member refuses splits.
    may_split = is_replacement or order.wish.splits
    if may_split or lost[part] == 0 { expect lost.all((each, count) => each == part or count == 0) }
    if lost[part] == 0 { continue }

    // Nobody behind them has an unsent part that they'd accept, unless that couldn't have helped.
    behind =
      turns[at + 1..].flat_map(((later, as_replacement)) => @unsent_at(later, as_replacement))
    expect order.usable(part, lines_in(behind)) < if may_split { 1 } else { lost[part] }

    short = if may_split { lost[part] } else { 1 }
    taken += short
    if order.wish.blemishes { taken_from_accepters += short }
  }

  // Members are left short of no more than has gone from a grade. For those who accept both grades,
  // a part that only changed grade hasn't gone.
  fewer_good = before.graded_good(part) - @graded_good(part)
  fewer_blemished = before.graded_blemished(part) - @graded_blemished(part)
  expect taken
    <= max(fewer_good - before.good(part), 0) + max(fewer_blemished - before.blemished(part), 0)
  expect taken_from_accepters <= max(fewer_good + fewer_blemished, 0)
}

// The harm that must never happen, whatever `allocate` says. `before` is the books just before
// that, and `set_aside` is what it set aside.
fn Books.check_rules(self, before: Books, set_aside: SetAside) {
  fresh = @parcels[before.parcels.size..]
  for part in parts {
    expect @orders.all(order => @missing(order, part) >= 0 and @missing(order, part, true) >= 0)
    var good = before.good(part)
    for parcel in fresh {
      good -= good_in(parcel.lines, part)
      if not parcel.is_replacement and good_in(parcel.lines, part) > 0 and good < @reserve(part) {
        expect before.is_finished(part) and first_given(part, fresh) == parcel.order_id
      }
    }

    for order in @orders {
      // A replacement waits only if no usable part is in stock, and none has just gone to an order.
      if @missing(order, part, is_replacement: true) > 0 {
        usable = order.usable(part, lines_in(fresh.filter(parcel => not parcel.is_replacement)))
        expect usable == 0 and @good(part) == 0
        expect not order.wish.blemishes or @blemished(part) == 0
      }
    }
  }

  (queue, due) = (@queue(), before.due_orders())
  for at, order in queue {
    // The books without what's set aside for earlier payers, which this order can't have.
    var rest = copy self
    for earlier in queue[..at] { rest.pack(earlier, false, lines_for(set_aside, [earlier])) }

    // An order that accepts splits has all that's left for it.
    for part in parts.filter(part => order.wish.splits and @missing(order, part) > 0) {
      expect rest.good(part) <= @reserve(part)
      expect not order.wish.blemishes or rest.blemished(part) == 0
    }

    unsent = @parcels.filter(parcel => parcel.is_unsent_for(order))
    expect unsent.all(parcel => not @outdated.has(parcel.id))
    expect unsent.all(parcel => @reports.all(report => report.parcel != parcel.id))
    expect not order.is_canceled or unsent.all(parcel => parcel.is_replacement)

    is_waiting = parts.any(part => @missing(order, part) > 0)
    if not order.wish.blemishes {
      expect unsent.all(parcel => parcel.lines.all(line => line.blemished == 0))
    }

    if not order.wish.splits {
      expect unsent.count(parcel => not parcel.is_replacement) <= if is_waiting { 0 } else { 1 }
    }

    passed_with = lines_in(fresh.filter(parcel => {
      not parcel.is_replacement and queue[at + 1..].any(later => later.id == parcel.order_id)
    }))

    if is_waiting {
      expect not rest.could_complete(order, passed_with)
      expect not @is_completed_from(order, passed_with)
      expect not (@is_over() and @is_completed_from(order, @shelf()))
    }

    // Only a due order has parts set aside, and nobody passes it with a part that it still lacks.
    own = lines_for(set_aside, [order])
    expect own.is_empty() or (due.has(order.id) and is_waiting and not order.wish.splits)
    for part in parts.filter(part => due.has(order.id) and order.usable(part, passed_with) > 0) {
      expect order.usable(part, own) == @missing(order, part)
    }
  }
}

// Checks what `GET /orders` and `GET /parcels` show a member, which is all of theirs and no more.
pub fn Books.check_lists(self, member: Member, client: TestClient) {
  own = @orders.filter(order => order.wish.member == member)
  expect json.decode<Listed>(client.get("/parcels").body).items
    == @parcels.filter(parcel => own.any(order => order.id == parcel.order_id))

  @check_orders(client, own)
}

fn Books.check_orders(self, client: TestClient, orders: [Order]) {
  shown = json.decode<ShownOrders>(client.get("/orders").body).items
  expect shown.map(order => (order.id, order.paid_position))
    == orders.map(order => (order.id, order.paid_position))

  (forecast, due, set_aside) = (@forecast(), @due_orders(), @set_aside())
  for at, order in orders {
    is_waiting = forecast.has(order.id)
    expect shown[at].is_due == if is_waiting { some(due.has(order.id)) } else { none }
    held = lines_for(set_aside, [order])
    for line in shown[at].lines {
      expect line.set_aside == all_in(held, line.part_id)
      expect line.uncovered == if is_waiting { forecast[order.id][line.part_id] } else { 0 }
      expect line.waiting == @missing(order, line.part_id)
      expect line.replacements_waiting == @missing(order, line.part_id, is_replacement: true)
    }
  }
}

data ShownLine is Json {
  part_id: Int,
  waiting: Int,
  set_aside: Int,
  uncovered: Int,
  replacements_waiting: Int,
}

data ShownOrder is Json { id: Int, paid_position: Int?, is_due: Bool?, lines: List<ShownLine> }
data ShownOrders is Json { items: List<ShownOrder> }
