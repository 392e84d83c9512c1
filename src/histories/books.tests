// The books that the generated histories keep: a slow model of the rules in NOTES.md. It uses none
// of the server's code, and has to stay that way, or one slip would change both.
import json { Json }
import ../harness { case, plate }

pub const parts = [case, plate]

pub type Few = Int where 0 <= it <= 3
pub type Member = ann | bo | cy
pub data Wish { member: Member, cases: Few, plates: Few, blemishes: Bool, splits: Bool }

pub data Order {
  id: Int,
  wish: Wish,
  address: Text = "1 Key Street",
  paid_position: Int? = none,
  is_canceled: Bool = false,
}

pub data Lot {
  shipment: Int,
  part: Int,
  quantity: Int,
  is_graded: Bool = false,
  good: Int = 0,
  blemished: Int = 0,
  damaged: Int = 0,
}

pub type Decision = open | approved | rejected

pub data Report {
  id: Int,
  order: Int,
  parcel: Int,
  part: Int,
  quantity: Int,
  decision: Decision = :open,
}

pub type Status = allocated | forwarded | arrived

pub data Line is Json { part_id: Int, good: Int, blemished: Int }

pub data Parcel is Json {
  id: Int,
  order_id: Int,
  is_replacement: Bool,
  status: Status,
  lines: List<Line>,
}

// `ordered` is from the factory, for each part. A parcel's id is 0 until the server has listed it.
// `outdated` has the id of every parcel that was packed before its order's address last changed.
pub data Books {
  ordered: Map<Int, Int> = Map.of_pairs([(case, 100), (plate, 100)]),
  delayed: Set<Int> = Set(),
  orders: List<Order> = [],
  lots: List<Lot> = [],
  reports: List<Report> = [],
  sold: List<Line> = [],
  parcels: List<Parcel> = [],
  last_parcel: Int = 0,
  outdated: Set<Int> = Set(),
}

// ## Counting

pub fn good_in(lines: [Line], part: Int) -> Int {
  lines.filter(line => line.part_id == part).sum(line => line.good)
}

pub fn blemished_in(lines: [Line], part: Int) -> Int {
  lines.filter(line => line.part_id == part).sum(line => line.blemished)
}

pub fn all_in(lines: [Line], part: Int) -> Int { good_in(lines, part) + blemished_in(lines, part) }

pub fn lines_in(parcels: [Parcel]) -> List<Line> { parcels.flat_map(parcel => parcel.lines) }

pub fn Books.lines(self, is_wanted: fn(Parcel) -> Bool) -> List<Line> {
  lines_in(@parcels.filter(is_wanted))
}

pub fn Books.is_inspected(self, shipment: Int) -> Bool {
  @lots.all(lot => lot.shipment != shipment or lot.is_graded)
}

fn Books.stocked_lots(self, part: Int) -> List<Lot> {
  @lots.filter(lot => lot.part == part and @is_inspected(lot.shipment))
}

pub fn Books.graded_good(self, part: Int) -> Int { @stocked_lots(part).sum(lot => lot.good) }

pub fn Books.graded_blemished(self, part: Int) -> Int {
  @stocked_lots(part).sum(lot => lot.blemished)
}

pub fn Books.uninspected(self, part: Int) -> Int {
  @lots.filter(lot => lot.part == part and not @is_inspected(lot.shipment)).sum(lot => lot.quantity)
}

pub fn Books.factory_owes(self, part: Int) -> Int {
  max(@ordered[part] - @graded_good(part) - @uninspected(part), 0)
}

fn Books.coming(self, part: Int) -> Int {
  @uninspected(part) + if @delayed.has(part) { 0 } else { @factory_owes(part) }
}

pub fn Books.good(self, part: Int) -> Int {
  @graded_good(part) - good_in(@lines(_ => true) + @sold, part)
}

pub fn Books.blemished(self, part: Int) -> Int {
  @graded_blemished(part) - blemished_in(@lines(_ => true) + @sold, part)
}

// The paid orders, in the sequence of their payments.
pub fn Books.queue(self) -> List<Order> {
  @orders
    .filter(order => order.paid_position is not none)
    .sorted_by(order => order.paid_position else 0)
}

// How many of a part the order is waiting for, or with `is_replacement`, is owed as replacements.
pub fn Books.missing(self, order: Order, part: Int, is_replacement: Bool = false) -> Int {
  if order.is_canceled and not is_replacement { return 0 }
  due = if is_replacement {
    @reported(part, :approved, report => report.order == order.id)
  } else if order.paid_position is none {
    0
  } else if part == case {
    order.wish.cases
  } else {
    order.wish.plates
  }

  held = @lines(parcel => parcel.order_id == order.id and parcel.is_replacement == is_replacement)
  due - all_in(held, part)
}

// Whether the order is waiting for any of its own lines.
pub fn Books.is_waiting(self, order: Order) -> Bool { parts.any(part => @missing(order, part) > 0) }

fn Books.reported(self, part: Int, decision: Decision, is_wanted: fn(Report) -> Bool) -> Int {
  @reports
    .filter(report => report.part == part and report.decision == decision and is_wanted(report))
    .sum(report => report.quantity)
}

fn Books.owed(self, order: Order, part: Int) -> Int {
  @missing(order, part) + @missing(order, part, is_replacement: true)
}

pub fn Books.waiting(self, part: Int) -> Int { @orders.sum(order => @owed(order, part)) }

// How many of a part in this parcel aren't in an approved report.
fn Books.not_written_off(self, parcel: Parcel, part: Int) -> Int {
  all_in(parcel.lines, part) - @reported(part, :approved, report => report.parcel == parcel.id)
}

// The parcels that haven't arrived, apart from those that approved reports cover wholly.
pub fn Books.awaited(self) -> List<Parcel> {
  @parcels.filter(parcel => {
    parcel.status != :arrived and parts.any(part => @not_written_off(parcel, part) > 0)
  })
}

pub fn Books.on_the_way(self, part: Int) -> Int {
  @awaited().sum(parcel => @not_written_off(parcel, part))
}

fn Books.spares_for(self, part: Int, at_risk: Int) -> Int {
  lots = @stocked_lots(part)
  graded = lots.sum(lot => lot.good + lot.blemished + lot.damaged)
  damaged = lots.sum(lot => lot.damaged) + @reported(part, :approved, _ => true)

  var spares = 0
  while spares * graded < damaged * at_risk { spares += 1 }
  spares + @reported(part, :open, _ => true)
}

// The most parts in stock that could go to members who are waiting for them.
fn Books.sendable(self, part: Int) -> Int {
  var good = @good(part), blemished = @blemished(part)
  for order in @orders {
    for _ in 0..@owed(order, part) {
      if order.wish.blemishes and blemished > 0 { blemished -= 1 } else if good > 0 { good -= 1 }
    }
  }

  @good(part) - good + @blemished(part) - blemished
}

pub fn Books.reserve(self, part: Int) -> Int {
  @spares_for(part, @on_the_way(part) + @sendable(part))
}

// The fewest more good parts that would fill the orders, and leave spares for them all.
pub fn Books.shortfall(self, part: Int) -> Int {
  free = @good(part) - @spares_for(part, @on_the_way(part) + @waiting(part))
  var more = 0
  while not @fills_orders(part, free + more) { more += 1 }
  more
}

// Whether every paid order has its parts, and every reserve is in stock.
pub fn Books.is_all_covered(self) -> Bool {
  parts.all(part => {
    @waiting(part) == 0 and @good(part) >= @reserve(part) and @blemished(part) >= 0
  })
}

// Whether nothing is left to happen that could bring any parts, or free them.
pub fn Books.is_over(self) -> Bool {
  parts.all(part => @graded_good(part) >= @ordered[part])
    and @lots.all(lot => lot.is_graded)
    and @awaited().is_empty()
    and @reports.all(report => report.decision != :open)
}

// Whether these lines have all that the order is waiting for, in grades that it accepts.
pub fn Books.is_completed_from(self, order: Order, lines: [Line]) -> Bool {
  parts.all(part => {
    @missing(order, part)
      <= if order.wish.blemishes { all_in(lines, part) } else { good_in(lines, part) }
  })
}

// Whether the order could be completed from the stock and the `also` lines, leaving the reserve.
pub fn Books.could_complete(self, order: Order, also: [Line]) -> Bool {
  parts.all(part => {
    good = @good(part) + good_in(also, part)
    blemished = @blemished(part) + blemished_in(also, part)
    @missing(order, part)
      <= max(good - @reserve(part), 0) + if order.wish.blemishes { blemished } else { 0 }
  })
}

// ## Changing an order

pub fn Parcel.is_unsent_for(self, order: Order) -> Bool {
  @order_id == order.id and @status == :allocated
}

pub fn Books.take_back(edit self, order: Order) {
  @parcels.retain(parcel => not parcel.is_unsent_for(order) or parcel.is_replacement)
}

// Follows a member's choices, which may have just changed.
pub fn Books.follow_choices(edit self, order: Order) {
  if not order.wish.blemishes {
    @parcels.retain(parcel => {
      not parcel.is_unsent_for(order) or parcel.lines.all(line => line.blemished == 0)
    })
  }

  if order.wish.splits { return }
  unsent = @parcels.filter(parcel => parcel.is_unsent_for(order) and not parcel.is_replacement)
  if @is_waiting(order) {
    @take_back(order)
  } else if unsent.size > 1 {
    held = lines_in(unsent)
    @take_back(order)
    @pack(order, false, parts.map(part => line_of(held, part)))
  }
}

// Repacks the unsent parcels, and marks the rest.
pub fn Books.follow_new_address(edit self, order: Order) {
  @outdated.extend(
    @parcels
      .filter(parcel => parcel.order_id == order.id and parcel.id != 0)
      .map(parcel => parcel.id)
  )
  unsent = @parcels.filter(parcel => parcel.is_unsent_for(order))
  @parcels.retain(parcel => not parcel.is_unsent_for(order))
  for parcel in unsent { @pack(order, parcel.is_replacement, parcel.lines) }
}

// Follows an undone forwarding.
pub fn Books.unsend(edit self, order: Order, parcel: Parcel) {
  for edit each in @parcels {
    if each.id == parcel.id { each.status = :allocated }
  }

  if @outdated.has(parcel.id) {
    @parcels.retain(each => each.id != parcel.id)
    @pack(order, parcel.is_replacement, parcel.lines)
  }

  if order.is_canceled { @take_back(order) }
  @follow_choices(order)
}

// ## Correcting a grade

// Each paid order with `true` for its replacements, and then each with `false` for its own lines.
pub fn Books.turns(self) -> List<(Order, Bool)> {
  [true, false].flat_map(is_replacement => @queue().map(order => (order, is_replacement)))
}

pub fn Books.unsent_at(self, order: Order, is_replacement: Bool) -> List<Parcel> {
  @parcels.filter(parcel => parcel.is_unsent_for(order) and parcel.is_replacement == is_replacement)
}

fn line_of(lines: [Line], part: Int) -> Line {
  Line { part_id: part, good: good_in(lines, part), blemished: blemished_in(lines, part) }
}

// Moves one part that the order accepts into `line`, if `from` has more than those that have to
// `stay`.
fn move_one(edit from: Line, edit line: Line, order: Order, stay: [Line] = []) -> Bool {
  if from.good > good_in(stay, line.part_id) {
    from.good -= 1
    line.good += 1
  } else if order.wish.blemishes and from.blemished > blemished_in(stay, line.part_id) {
    from.blemished -= 1
    line.blemished += 1
  } else {
    return false
  }

  true
}

// The reserve, and what's set aside for those who paid before this order.
fn Books.held_back_from(self, order: Order, part: Int) -> List<Line> {
  earlier = @queue()[..(order.paid_position else panic("it has a parcel")) - 1]
  lines_for(@set_aside(), earlier) + [Line { part_id: part, good: @reserve(part), blemished: 0 }]
}

// What became of one unsent parcel. `line` is what it had of the part once it was made up, by this
// many from each source. If it went back in stock, the later parcels keep theirs after all.
pub data Repair {
  parcel: Parcel,
  line: Line,
  from_moved: Int = 0,
  from_stock: Int = 0,
  from_later: Int = 0,
  is_taken_back: Bool = false,
}

// Follows a grade that the lots already have, or returns none if it isn't allowed. `before` is the
// books without it. Parts are taken from the unsent parcels, and then made up, one at a time.
pub fn Books.make_up(edit self, before: Books, part: Int) -> List<Repair>? {
  unsent = @turns().flat_map(((order, is_replacement)) => {
    @unsent_at(order, is_replacement).map(parcel => (order, parcel))
  })

  var lines = unsent.map(((_, parcel)) => line_of(parcel.lines, part))
  for _ in 0..-@good(part) {
    lines[lines.find_last_where(line => line.good > 0) else return none].good -= 1
  }

  for _ in 0..-@blemished(part) {
    lines[lines.find_last_where(line => line.blemished > 0) else return none].blemished -= 1
  }

  more_good = @good(part) - before.good(part)
  more_blemished = @blemished(part) - before.blemished(part)
  var moved = Line {
    part_id: part,
    good: max(min(more_good, -more_blemished), 0),
    blemished: max(min(more_blemished, -more_good), 0),
  }

  var stock = Line {
    part_id: part,
    good: max(@good(part), 0) - moved.good,
    blemished: max(@blemished(part), 0) - moved.blemished,
  }

  var repairs = List<Repair>()
  for at, (order, parcel) in unsent {
    var repair = Repair { parcel, line: lines[at] }, others = copy lines
    for _ in all_in([lines[at]], part)..all_in(parcel.lines, part) {
      stay: List<Line> = if parcel.is_replacement { [] } else { before.held_back_from(order, part) }
      if move_one(edit moved, edit repair.line, order) {
        repair.from_moved += 1
      } else if move_one(edit stock, edit repair.line, order, stay) {
        repair.from_stock += 1
      } else {
        for later in reverse at + 1..others.size {
          if not move_one(edit others[later], edit repair.line, order) { continue }
          repair.from_later += 1
          break
        }
      }
    }

    if @leave_with(order, parcel, repair.line) {
      lines = others
    } else {
      repair.is_taken_back = true
    }

    repairs.push(repair)
  }

  if @good(part) < 0 or @blemished(part) < 0 { return none }
  repairs
}

// Leaves a parcel with this line for the part. Returns false if it goes back in stock instead.
fn Books.leave_with(edit self, order: Order, parcel: Parcel, line: Line) -> Bool {
  if line == line_of(parcel.lines, line.part_id) { return true }

  @parcels.retain(each => each.id != parcel.id)
  is_short = line.good + line.blemished < all_in(parcel.lines, line.part_id)
  if is_short and not parcel.is_replacement and not order.wish.splits { return false }

  @pack(order, parcel.is_replacement, parts.map(part => {
    if part == line.part_id { line } else { line_of(parcel.lines, part) }
  }))

  true
}

// ## Allocating

pub fn Books.pack(edit self, order: Order, is_replacement: Bool, lines: [Line]) {
  held = lines.filter(line => line.good + line.blemished > 0)
  if held.is_empty() { return }
  @parcels.push(Parcel {
    id: 0,
    order_id: order.id,
    is_replacement,
    status: :allocated,
    lines: held,
  })
}

fn Books.waiting_for_good(self, part: Int) -> Int {
  @orders.sum(order => if order.wish.blemishes { 0 } else { @owed(order, part) })
}

pub fn Books.is_finished(self, part: Int) -> Bool {
  @graded_good(part) >= @ordered[part]
    and @uninspected(part) == 0
    and @on_the_way(part) == 0
    and @reported(part, :open, _ => true) == 0
}

fn Books.fills_orders(self, part: Int, good: Int) -> Bool {
  good >= @waiting_for_good(part) and good + @blemished(part) >= @waiting(part)
}

// What an order could be given of each part, chosen one at a time. `reserves` are those that the
// allocation began with, and the order may draw on those of the `open` parts.
fn Books.offer(
  self,
  reserves: Map<Int, Int>,
  order: Order,
  is_replacement: Bool,
  open: [Int],
) -> List<Line> {
  parts.map(part => {
    reserve = reserves[part]
    var line = Line { part_id: part, good: 0, blemished: 0 }
    for _ in 0..@missing(order, part, is_replacement) {
      good_left = @good(part) - line.good
      is_good_spare = good_left > reserve + @waiting_for_good(part)
      if order.wish.blemishes and not is_good_spare and line.blemished < @blemished(part) {
        line.blemished += 1
      } else if good_left > if is_replacement or open.has(part) { 0 } else { reserve } {
        line.good += 1
      }
    }

    line
  })
}

// The order that has the first of these parcels with any of the part.
pub fn first_given(part: Int, parcels: [Parcel]) -> Int? {
  parcels.first_where(parcel => all_in(parcel.lines, part) > 0)?.order_id
}

// For each order that's waiting for its own lines, how many of each part wouldn't be there at its
// turn, if all that's coming had come and there were no reserve.
pub fn Books.forecast(self) -> Map<Int, Map<Int, Int>> {
  var future = copy self, uncovered = Map<Int, Map<Int, Int>>()
  for part in parts {
    count = @coming(part)
    future.lots.push(Lot { shipment: 0, part, quantity: count, is_graded: true, good: count })
  }

  reserves = Map.of(parts, part => (part, 0))
  for order in @queue() {
    future.pack(order, true, future.offer(reserves, order, true, []))
  }

  for order in @queue().filter(order => @is_waiting(order)) {
    lines = future.offer(reserves, order, false, [])
    uncovered[order.id] = Map.of(parts, part => (part, @missing(order, part) - all_in(lines, part)))
    if @is_completed_from(order, lines) or order.wish.splits { future.pack(order, false, lines) }
  }

  uncovered
}

pub fn Books.due_orders(self) -> List<Int> {
  forecast = @forecast()
  forecast.keys().filter(id => forecast[id].all((_, uncovered) => uncovered == 0))
}

// The lines that are set aside, for each order's id.
pub type SetAside = Map<Int, List<Line>>

pub fn lines_for(set_aside: SetAside, orders: [Order]) -> List<Line> {
  orders.flat_map(order => set_aside.get(order.id) else [])
}

// Serves the replacements and then the orders, each in the sequence of their payments. What's set
// aside is packed like the rest until the end, when it's put back and returned.
pub fn Books.allocate(edit self) -> SetAside {
  start = copy self
  due = @due_orders()
  reserves = Map.of(parts, part => (part, @reserve(part)))
  for order in @queue() { @pack(order, true, @offer(reserves, order, true, [])) }

  finished = parts.filter(part => start.is_finished(part))
  var needed_earlier = Set<Int>(), held_for = Set<Int>()
  for order in @queue() {
    fresh = @packed_since(start)
    open = finished.filter(part => {
      (first_given(part, fresh) else order.id) == order.id and not needed_earlier.has(part)
    })

    lines = @offer(reserves, order, false, open)
    if due.has(order.id) or @is_completed_from(order, @offer(reserves, order, false, finished)) {
      needed_earlier.extend(parts.filter(part => all_in(lines, part) < @missing(order, part)))
    }

    if @is_completed_from(order, lines) or order.wish.splits {
      @pack(order, false, lines)
    } else if due.has(order.id) {
      @pack(order, false, lines)
      held_for.add(order.id)
    }
  }

  var set_aside = SetAside()
  for parcel in @parcels.split_off(start.parcels.size) {
    if parcel.is_replacement or not held_for.has(parcel.order_id) {
      @parcels.push(parcel)
    } else {
      set_aside[parcel.order_id] = parcel.lines
    }
  }

  set_aside
}

// The parcels that an allocation has added since `before`.
pub fn Books.packed_since(self, before: Books) -> List<Parcel> {
  copy @parcels[before.parcels.size..]
}

// What an allocation that started now would set aside.
pub fn Books.set_aside(self) -> SetAside {
  var again = copy self
  again.allocate()
}
