// The steps that a history can take. Each is sent to the server and entered in the books, and then
// the two have to agree.
import json
import server/scenarios { TestClient }
import ../harness { add_member, case, conflict, organizer, plate, with_server }
import ./books { Books, Few, Line, Lot, Member, Order, Parcel, Report, Status, Wish, parts }
import ./harm
import ./replies
import ./situations { Situation }

pub type Pick = u8  // It chooses among the orders, lots, parcels or reports that there are.

pub table Part | id: Int {
  case         | harness.case
  plate        | harness.plate
}

pub data Grades { good: Few, blemished: Few, damaged: Few }

// A lot that's received and graded in one step. It has a good part, so it's never empty.
pub data Delivery { good: OneOrMore, blemished: Few, damaged: Few }
pub type OneOrMore = Int where 1 <= it <= 4

pub type Step =
  | place(Wish)
  | pay(Pick)
  | buy(Wish)
  | prefer(Pick, blemishes: Bool?, splits: Bool?, house: Few?)
  | move(Pick, house: Few)  // Every order begins at house 1.
  | cancel(Pick)
  | receive_pairs(cases: Few, plates: Few)  // Twice this many come, and await their grades.
  | remove(Pick)
  | grade(Pick, Grades, is_rest_missing: Bool)
  | deliver(cases: Delivery?, plates: Delivery?)
  | forward(Pick)
  | retrack(Pick)
  | undo(Pick)
  | confirm(Pick)
  | report(Pick, line: Pick, quantity: Few, is_approved: Bool?)
  | decide(Pick, is_approved: Bool)
  | lose(Pick)  // All that's in the parcel is reported, and that's approved.
  | release(Part, good: Few, blemished: Few)
  | set_debt(Part, Few)  // The factory is to make just this many more.
  | delay(Part, is_delayed: Bool)
  | confirm_all
  | wind_up

// `members` has a client for each Member.
data History { members: List<TestClient>, books: Books = Books {}, seen: Set<Situation> = Set() }

// Takes the steps, and then has the factory send exactly the shortfall, which has to be enough.
// Returns the situations that came up.
pub fn play(steps: [Step]) -> Set<Situation> {
  var seen = Set<Situation>()
  with_server(() => {
    var history = History { members: Member.all.map(member => add_member(member.name)) }
    for step in steps { history.perform(step) }
    for at, member in Member.all {
      replies.check_lists(history.books, member, history.members[at])
    }

    history.deliver(parts.map(part => (harness.figure(part, "shortfall"), 0, 0)))
    expect history.books.is_all_covered()
    seen = history.seen
  })

  seen
}

// Call this after each write, once it's in the books. They allocate until there's nothing more to
// pack, which must do no harm, and the server has to have done the same.
fn History.settle(edit self) {
  var rounds = 0
  loop {
    before = copy @books
    set_aside = @books.allocate()
    harm.check_allocation(@books, before, set_aside)
    @seen.extend(situations.of_allocation(@books, before, set_aside))
    if @books.packed_since(before).is_empty() { break }
    rounds += 1
  }

  if rounds > 1 { @seen.add(:allocated_twice) }
  replies.check_all(edit @books)
}

fn pick_from<T: Copy>(items: [T], pick: Pick) -> T? {
  if items.is_empty() { none } else { items[Int(pick) % items.size] }
}

fn History.perform(edit self, step: Step) {
  match step {
    :place(wish) => _ = @place(wish)
    :pay(pick) => {
      unpaid = @books.orders.filter(order => order.paid_position is none and not order.is_canceled)
      @pay((pick_from(unpaid, pick) else return).id)
    }
    :buy(wish) => @pay(@place(wish) else return)
    :prefer(pick, blemishes, splits, house) => {
      @prefer(pick_from(@books.orders, pick) else return, blemishes, splits, house)
    }
    :move(pick, house) => @move(pick_from(@books.orders, pick) else return, house)
    :cancel(pick) => @cancel(pick_from(@books.orders, pick) else return)
    :receive_pairs(cases, plates) => _ = @receive(cases * 2, plates * 2)
    :remove(pick) => @remove((pick_from(@books.lots, pick) else return).shipment)
    :grade(pick, grades, is_rest_missing) => {
      lot = pick_from(@books.lots, pick) else return
      good = min(grades.good, lot.quantity)
      blemished = min(grades.blemished, lot.quantity - good)
      rest = lot.quantity - good - blemished
      damaged = if is_rest_missing { min(grades.damaged, rest) } else { rest }
      @grade(Lot { ..lot, is_graded: true, good, blemished, damaged })
    }
    :deliver(cases, plates) => {
      @deliver(
        [cases, plates].map(
          lot => lot.map(it => (Int(it.good), Int(it.blemished), Int(it.damaged))) else (0, 0, 0)
        )
      )
    }
    :forward(pick) => @forward(pick_from(@books.parcels, pick) else return)
    :retrack(pick) => @retrack(pick_from(@books.parcels, pick) else return)
    :undo(pick) => @undo(pick_from(@books.parcels, pick) else return)
    :confirm(pick) => @confirm(pick_from(@books.parcels, pick) else return)
    :report(pick, line, quantity, decision) => {
      parcel = pick_from(@books.parcels, pick) else return
      part = (pick_from(parcel.lines, line) else return).part_id
      report = @report(parcel, part, max(quantity, 1)) else return
      @decide(report, decision else return)
    }
    :decide(pick, is_approved) => {
      @decide(pick_from(@books.reports, pick) else return, is_approved)
    }
    :lose(pick) => {
      parcel = pick_from(@books.parcels, pick) else return
      @forward(parcel)
      sent = Parcel { ..parcel, status: :forwarded }
      for line in parcel.lines {
        @decide(@report(sent, line.part_id, line.good + line.blemished) else continue, true)
      }
    }
    :release(part, good, blemished) => {
      if good + blemished > 0 { @release(Line { part_id: part.id, good, blemished }) }
    }
    :set_debt(part, debt) => { @set_ordered(part.id, @books.graded_good(part.id) + debt) }
    :delay(part, is_delayed) => @set_delayed(part.id, is_delayed)
    :confirm_all => for parcel in @books.parcels.filter(parcel => parcel.status != :arrived) {
      @confirm(parcel)
    }
    :wind_up => @wind_up()
  }
}

// Ends the run with the parts that it has, and sees every parcel home that wasn't lost.
fn History.wind_up(edit self) {
  while @books.lots.first_where(lot => not lot.is_graded) is some(lot) { @remove(lot.shipment) }
  for part in parts { @set_ordered(part, @books.graded_good(part)) }
  for report in @books.reports.filter(report => report.decision == :open) { @decide(report, true) }
  while @books.awaited().first() is some(parcel) { @confirm(parcel) }
  expect @books.is_over()
}

// ## Orders

fn History.order(self, id: Int) -> edit Order {
  @books.orders.first_where(order => order.id == id) else panic("the books have every order")
}

fn History.member_of(self, order_id: Int) -> TestClient {
  @members[Int(@order(order_id).wish.member)]
}

fn History.place(edit self, wish: Wish) -> Int? {
  lines = [(case, Int(wish.cases)), (plate, Int(wish.plates))].filter(line => line.1 > 0)
  if lines.is_empty() { return none }
  reply = @members[Int(wish.member)].post(
    "/orders",
    harness.order_body(lines, wish.blemishes, wish.splits),
  )
  if @books.orders.count(order => order.wish.member == wish.member) == 20 {
    expect conflict(reply) == "too_many_orders"
    return none
  }

  id = reply.int_at("id")
  @books.orders.push(Order { id, wish })
  @settle()
  id
}

fn History.pay(edit self, id: Int) {
  harness.pay(id)
  position = @books.queue().size + 1
  @order(id).paid_position = position
  @settle()
}

fn History.prefer(edit self, order: Order, blemishes: Bool?, splits: Bool?, house: Few?) {
  address = house.map(number => "{number} Key Street")
  labeled = @books.parcels.filter(parcel => parcel.is_unsent_for(order))

  var body = json.object()
  if address is some(value) { body = body.put("address", value) }
  if blemishes is some(value) { body = body.put("accepts_blemishes", value) }
  if splits is some(value) { body = body.put("accepts_splits", value) }
  expect @member_of(order.id).patch("/orders/{order.id}", body.finish()).status() == 204

  wish = Wish {
    ..order.wish,
    blemishes: blemishes else order.wish.blemishes,
    splits: splits else order.wish.splits,
  }

  @order(order.id).wish = wish
  before = copy @books
  @books.follow_choices(Order { ..order, wish })
  @seen.extend(situations.of_choices(@books, before, order))
  if address is some(new) and new != order.address {
    for parcel in labeled {
      expect harness.forward(organizer(), parcel.id).status() == 404
    }

    @order(order.id).address = new
    @seen.extend(situations.of_new_address(@books, order))
    @books.follow_new_address(order)
  }

  @settle()
}

// A new address by itself moves no part to or from anyone.
fn History.move(edit self, order: Order, house: Few) {
  before = @holdings()
  @prefer(order, none, none, house)
  expect @holdings() == before
}

// What each order's parcels hold.
fn History.holdings(self) -> List<List<Line>> {
  @books.orders.map(order => {
    @books
      .lines(parcel => parcel.order_id == order.id)
      .sorted_by(line => (line.part_id, line.good, line.blemished))
  })
}

fn History.cancel(edit self, order: Order) {
  client = if order.paid_position is none { @member_of(order.id) } else { organizer() }
  expect harness.cancel(client, order.id).status() == if order.is_canceled { 409 } else { 204 }
  @order(order.id).is_canceled = true
  @books.take_back(order)
  @settle()
}

// ## Shipments

fn History.set_ordered(edit self, part: Int, ordered: Int) {
  harness.set_ordered(part, ordered)
  @books.ordered[part] = ordered
  @settle()
}

fn History.set_delayed(edit self, part: Int, is_delayed: Bool) {
  harness.set_delayed(part, is_delayed)
  @books.delayed.retain(each => each != part)
  if is_delayed { @books.delayed.add(part) }
  @settle()
}

// Returns the new shipment's lots.
fn History.receive(edit self, cases: Int, plates: Int) -> List<Lot> {
  lines = [(case, cases), (plate, plates)].filter(line => line.1 > 0)
  if lines.is_empty() { return [] }
  reference = "after {@books.lots.last()?.shipment else 0}"
  shipment = harness.receive(organizer(), reference, lines).int_at("id")
  lots = lines.map(((part, quantity)) => Lot { shipment, part, quantity })
  @books.lots.append(lots)
  @settle()
  lots
}

fn History.remove(edit self, shipment: Int) {
  is_refused = @books.is_inspected(shipment)
  expect organizer().delete("/shipments/{shipment}").status() == if is_refused { 409 } else { 204 }
  if not is_refused { @books.lots.retain(lot => lot.shipment != shipment) }
  @settle()
}

// Gives a lot the grades that `graded` has, for the first time or as a correction.
fn History.grade(edit self, graded: Lot) {
  Lot { shipment, part, quantity, good, blemished, damaged, .. } = graded
  missing = quantity - good - blemished - damaged
  reply = harness.grade(organizer(), shipment, part, good, blemished, damaged, missing)

  var after = copy @books
  for edit lot in after.lots {
    if lot.shipment == shipment and lot.part == part { lot = graded }
  }

  if after.make_up(@books, part) is some(repairs) {
    expect reply.status() == 204
    harm.check_correction(after, @books, part)
    @seen.extend(situations.of_correction(after, @books, repairs))
    @books = after
  } else {
    expect conflict(reply) == "parts_gone"
    @seen.add(:correction_refused)
  }

  @settle()
}

// Receives and grades one shipment, with this many good, blemished and damaged of each part.
fn History.deliver(edit self, counts: [(Int, Int, Int)]) {
  totals = counts.map(((good, blemished, damaged)) => good + blemished + damaged)
  for lot in @receive(totals[0], totals[1]) {
    (good, blemished, damaged) = counts[if lot.part == case { 0 } else { 1 }]
    @grade(Lot { ..lot, is_graded: true, good, blemished, damaged })
  }
}

// ## Parcels, reports and extras

fn History.advance(edit self, id: Int, from: Status, to: Status) {
  for edit parcel in @books.parcels {
    if parcel.id == id and parcel.status == from { parcel.status = to }
  }

  @settle()
}

fn History.forward(edit self, parcel: Parcel) {
  expect harness.forward(organizer(), parcel.id).status()
    == if parcel.status == :allocated { 204 } else { 409 }
  @advance(parcel.id, :allocated, :forwarded)
}

// The books don't change, so no part may move.
fn History.retrack(edit self, parcel: Parcel) {
  before = organizer().get("/parcels/{parcel.id}")
  reply = harness.retrack(organizer(), parcel.id, "fixed")
  if parcel.status == :allocated {
    expect conflict(reply) == "not_forwarded"
  } else {
    expect reply.status() == 204
    expect organizer().get("/parcels/{parcel.id}").body
      == before.body.replace(before.text_at("tracking"), "fixed")
  }

  @settle()
}

fn History.undo(edit self, parcel: Parcel) {
  reply = harness.undo(organizer(), parcel.id)
  if parcel.status == :allocated {
    expect conflict(reply) == "not_forwarded"
  } else if parcel.status == :arrived {
    expect conflict(reply) == "already_arrived"
  } else if @books.reports.any(report => report.parcel == parcel.id) {
    expect conflict(reply) == "has_report"
  } else {
    expect reply.status() == 204
    (before, order) = (copy @books, copy @order(parcel.order_id))
    @books.unsend(order, parcel)
    @seen.extend(situations.of_undo(@books, before, order, parcel))
  }

  @settle()
}

fn History.confirm(edit self, parcel: Parcel) {
  if parcel.status == :allocated { @forward(parcel) }
  expect harness.confirm(@member_of(parcel.order_id), parcel.id).status()
    == if parcel.status == :arrived { 409 } else { 204 }
  @advance(parcel.id, :forwarded, :arrived)
}

fn History.report(edit self, parcel: Parcel, part: Int, quantity: Int) -> Report? {
  if parcel.status == :allocated { @forward(parcel) }
  earlier = @books.reports
    .filter(each => each.parcel == parcel.id and each.part == part and each.decision != :rejected)
    .sum(each => each.quantity)

  reply = harness.report(@member_of(parcel.order_id), parcel.id, part, quantity)
  if earlier + quantity > books.all_in(parcel.lines, part) {
    expect conflict(reply) == "more_than_sent"
    return none
  }

  report = Report {
    id: reply.int_at("id"),
    order: parcel.order_id,
    parcel: parcel.id,
    part,
    quantity,
  }

  @books.reports.push(report)
  @settle()
  report
}

fn History.decide(edit self, report: Report, is_approved: Bool) {
  expect harness.rule_on(organizer(), report.id, is_approved).status()
    == if report.decision == :open { 204 } else { 409 }
  for edit each in @books.reports {
    if each.id == report.id and each.decision == :open {
      each.decision = if is_approved { :approved } else { :rejected }
    }
  }

  @settle()
}

fn History.release(edit self, line: Line) {
  var after = copy @books
  after.sold.push(line)
  is_safe = after.is_all_covered()
  expect harness.release(organizer(), line.part_id, line.good, line.blemished).status()
    == if is_safe { 201 } else { 409 }
  if is_safe {
    @books = after
    @seen.add(:released)
  }

  @settle()
}
