// Generated histories of a whole group order. After each write, the rules in NOTES.md are checked
// against the books in books.tests.
import json
import keys
import server/scenarios { TestClient }
import ./books {
  Books, Few, Line, Lot, Member, Order, Parcel, Report, Situation, Status, Wish, parts,
}
import ./harness { add_member, case, conflict, organizer, plate, with_server }

with scenarios
with Keys, keys.KeyChecks = harness.fake_keys()

type Pick = u8  // It chooses among the orders, lots, parcels or reports that there are.

table Part | id: Int {
  case     | harness.case
  plate    | harness.plate
}

data Grades { good: Few, blemished: Few, damaged: Few }

// A lot that's received and graded in one step. It has a good part, so it's never empty.
data Delivery { good: OneOrMore, blemished: Few, damaged: Few }
type OneOrMore = Int where 1 <= it <= 4

type Step =
  | place(Wish)
  | pay(Pick)
  | buy(Wish)
  | prefer(Pick, blemishes: Bool?, splits: Bool?, house: Few?)
  | move(Pick, house: Few)  // Every order begins at house 1.
  | cancel(Pick)
  | receive_pairs(cases: Few, plates: Few)  // Twice this many come, and await their grades.
  | remove(Pick)
  | grade(Pick, Grades, is_rest_missing: Bool)
  | deliver(cases: Delivery?, plates: Delivery?)
  | forward(Pick)
  | retrack(Pick)
  | undo(Pick)
  | confirm(Pick)
  | report(Pick, line: Pick, quantity: Few, is_approved: Bool?)
  | decide(Pick, is_approved: Bool)
  | lose(Pick)  // All that's in the parcel is reported, and that's approved.
  | release(Part, good: Few, blemished: Few)
  | set_debt(Part, Few)  // The factory is to make just this many more.
  | delay(Part, is_delayed: Bool)
  | confirm_all
  | wind_up

// `members` has a client for each Member.
data History { members: List<TestClient>, books: Books = Books {} }

fn pick_from<T: Copy>(items: [T], pick: Pick) -> T? {
  if items.is_empty() { none } else { items[Int(pick) % items.size] }
}

fn History.perform(edit self, step: Step) {
  match step {
    :place(wish) => _ = @place(wish)
    :pay(pick) => {
      unpaid = @books.orders.filter(order => order.paid_position is none and not order.is_canceled)
      @pay((pick_from(unpaid, pick) else return).id)
    }
    :buy(wish) => @pay(@place(wish) else return)
    :prefer(pick, blemishes, splits, house) => {
      @prefer(pick_from(@books.orders, pick) else return, blemishes, splits, house)
    }
    :move(pick, house) => @move(pick_from(@books.orders, pick) else return, house)
    :cancel(pick) => @cancel(pick_from(@books.orders, pick) else return)
    :receive_pairs(cases, plates) => _ = @receive(cases * 2, plates * 2)
    :remove(pick) => @remove((pick_from(@books.lots, pick) else return).shipment)
    :grade(pick, grades, is_rest_missing) => {
      lot = pick_from(@books.lots, pick) else return
      good = min(grades.good, lot.quantity)
      blemished = min(grades.blemished, lot.quantity - good)
      rest = lot.quantity - good - blemished
      damaged = if is_rest_missing { min(grades.damaged, rest) } else { rest }
      @grade(Lot { ..lot, is_graded: true, good, blemished, damaged })
    }
    :deliver(cases, plates) => {
      @deliver(
        [cases, plates].map(
          lot => lot.map(it => (Int(it.good), Int(it.blemished), Int(it.damaged))) else (0, 0, 0)
        )
      )
    }
    :forward(pick) => @forward(pick_from(@books.parcels, pick) else return)
    :retrack(pick) => @retrack(pick_from(@books.parcels, pick) else return)
    :undo(pick) => @undo(pick_from(@books.parcels, pick) else return)
    :confirm(pick) => @confirm(pick_from(@books.parcels, pick) else return)
    :report(pick, line, quantity, decision) => {
      parcel = pick_from(@books.parcels, pick) else return
      part = (pick_from(parcel.lines, line) else return).part_id
      report = @report(parcel, part, max(quantity, 1)) else return
      @decide(report, decision else return)
    }
    :decide(pick, is_approved) => {
      @decide(pick_from(@books.reports, pick) else return, is_approved)
    }
    :lose(pick) => {
      parcel = pick_from(@books.parcels, pick) else return
      @forward(parcel)
      sent = Parcel { ..parcel, status: :forwarded }
      for line in parcel.lines {
        @decide(@report(sent, line.part_id, line.good + line.blemished) else continue, true)
      }
    }
    :release(part, good, blemished) => {
      if good + blemished > 0 { @release(Line { part_id: part.id, good, blemished }) }
    }
    :set_debt(part, debt) => { @set_ordered(part.id, @books.graded_good(part.id) + debt) }
    :delay(part, is_delayed) => @set_delayed(part.id, is_delayed)
    :confirm_all => for parcel in @books.parcels.filter(parcel => parcel.status != :arrived) {
      @confirm(parcel)
    }
    :wind_up => @wind_up()
  }
}

// Ends the run with the parts that it has, and sees every parcel home that wasn't lost.
fn History.wind_up(edit self) {
  while @books.lots.first_where(lot => not lot.is_graded) is some(lot) { @remove(lot.shipment) }
  for part in parts { @set_ordered(part, @books.graded_good(part)) }
  for report in @books.reports.filter(report => report.decision == :open) { @decide(report, true) }
  while @books.awaited().first() is some(parcel) { @confirm(parcel) }
  expect @books.is_over()
}

// ## Orders

fn History.order(self, id: Int) -> edit Order {
  @books.orders.first_where(order => order.id == id) else panic("the books have every order")
}

fn History.member_of(self, order_id: Int) -> TestClient {
  @members[Int(@order(order_id).wish.member)]
}

fn History.place(edit self, wish: Wish) -> Int? {
  lines = [(case, Int(wish.cases)), (plate, Int(wish.plates))].filter(line => line.1 > 0)
  if lines.is_empty() { return none }
  reply = @members[Int(wish.member)].post(
    "/orders",
    harness.order_body(lines, wish.blemishes, wish.splits),
  )
  if @books.orders.count(order => order.wish.member == wish.member) == 20 {
    expect conflict(reply) == "too_many_orders"
    return none
  }

  id = reply.int_at("id")
  @books.orders.push(Order { id, wish })
  @books.settle()
  id
}

fn History.pay(edit self, id: Int) {
  harness.pay(id)
  position = @books.queue().size + 1
  @order(id).paid_position = position
  @books.settle()
}

fn History.prefer(edit self, order: Order, blemishes: Bool?, splits: Bool?, house: Few?) {
  address = house.map(number => "{number} Key Street")
  labeled = @books.parcels.filter(parcel => parcel.is_unsent_for(order))

  var body = json.object()
  if address is some(value) { body = body.put("address", value) }
  if blemishes is some(value) { body = body.put("accepts_blemishes", value) }
  if splits is some(value) { body = body.put("accepts_splits", value) }
  expect @member_of(order.id).patch("/orders/{order.id}", body.finish()).status() == 204

  wish = Wish {
    ..order.wish,
    blemishes: blemishes else order.wish.blemishes,
    splits: splits else order.wish.splits,
  }

  @order(order.id).wish = wish
  @books.follow_choices(Order { ..order, wish })
  if address is some(new) and new != order.address {
    for parcel in labeled {
      expect harness.forward(organizer(), parcel.id).status() == 404
    }

    @order(order.id).address = new
    @books.follow_new_address(order)
  }

  @books.settle()
}

// A new address by itself moves no part to or from anyone.
fn History.move(edit self, order: Order, house: Few) {
  before = @holdings()
  @prefer(order, none, none, house)
  expect @holdings() == before
}

// What each order's parcels hold.
fn History.holdings(self) -> List<List<Line>> {
  @books.orders.map(order => {
    @books
      .lines(parcel => parcel.order_id == order.id)
      .sorted_by(line => (line.part_id, line.good, line.blemished))
  })
}

fn History.cancel(edit self, order: Order) {
  client = if order.paid_position is none { @member_of(order.id) } else { organizer() }
  expect harness.cancel(client, order.id).status() == if order.is_canceled { 409 } else { 204 }
  @order(order.id).is_canceled = true
  @books.take_back(order)
  @books.settle()
}

// ## Shipments

fn History.set_ordered(edit self, part: Int, ordered: Int) {
  harness.set_ordered(part, ordered)
  @books.ordered[part] = ordered
  @books.settle()
}

fn History.set_delayed(edit self, part: Int, is_delayed: Bool) {
  harness.set_delayed(part, is_delayed)
  @books.delayed.retain(each => each != part)
  if is_delayed { @books.delayed.add(part) }
  @books.settle()
}

// Returns the new shipment's lots.
fn History.receive(edit self, cases: Int, plates: Int) -> List<Lot> {
  lines = [(case, cases), (plate, plates)].filter(line => line.1 > 0)
  if lines.is_empty() { return [] }
  reference = "after {@books.lots.last()?.shipment else 0}"
  shipment = harness.receive(organizer(), reference, lines).int_at("id")
  lots = lines.map(((part, quantity)) => Lot { shipment, part, quantity })
  @books.lots.append(lots)
  @books.settle()
  lots
}

fn History.remove(edit self, shipment: Int) {
  is_refused = @books.is_inspected(shipment)
  expect organizer().delete("/shipments/{shipment}").status() == if is_refused { 409 } else { 204 }
  if not is_refused { @books.lots.retain(lot => lot.shipment != shipment) }
  @books.settle()
}

// Gives a lot the grades that `graded` has, for the first time or as a correction.
fn History.grade(edit self, graded: Lot) {
  Lot { shipment, part, quantity, good, blemished, damaged, .. } = graded
  missing = quantity - good - blemished - damaged
  reply = harness.grade(organizer(), shipment, part, good, blemished, damaged, missing)

  var after = copy @books
  for edit lot in after.lots {
    if lot.shipment == shipment and lot.part == part { lot = graded }
  }

  if after.make_up(@books, part) {
    expect reply.status() == 204
    after.check_correction(@books, part)
    @books = after
  } else {
    expect conflict(reply) == "parts_gone"
    @books.seen.add(:correction_refused)
  }

  @books.settle()
}

// Receives and grades one shipment, with this many good, blemished and damaged of each part.
fn History.deliver(edit self, counts: [(Int, Int, Int)]) {
  totals = counts.map(((good, blemished, damaged)) => good + blemished + damaged)
  for lot in @receive(totals[0], totals[1]) {
    (good, blemished, damaged) = counts[if lot.part == case { 0 } else { 1 }]
    @grade(Lot { ..lot, is_graded: true, good, blemished, damaged })
  }
}

// ## Parcels, reports and extras

fn History.advance(edit self, id: Int, from: Status, to: Status) {
  for edit parcel in @books.parcels {
    if parcel.id == id and parcel.status == from { parcel.status = to }
  }

  @books.settle()
}

fn History.forward(edit self, parcel: Parcel) {
  expect harness.forward(organizer(), parcel.id).status()
    == if parcel.status == :allocated { 204 } else { 409 }
  @advance(parcel.id, :allocated, :forwarded)
}

// The books don't change, so no part may move.
fn History.retrack(edit self, parcel: Parcel) {
  before = organizer().get("/parcels/{parcel.id}")
  reply = harness.retrack(organizer(), parcel.id, "fixed")
  if parcel.status == :allocated {
    expect conflict(reply) == "not_forwarded"
  } else {
    expect reply.status() == 204
    expect organizer().get("/parcels/{parcel.id}").body
      == before.body.replace(before.text_at("tracking"), "fixed")
  }

  @books.settle()
}

fn History.undo(edit self, parcel: Parcel) {
  reply = harness.undo(organizer(), parcel.id)
  if parcel.status == :allocated {
    expect conflict(reply) == "not_forwarded"
  } else if parcel.status == :arrived {
    expect conflict(reply) == "already_arrived"
  } else if @books.reports.any(report => report.parcel == parcel.id) {
    expect conflict(reply) == "has_report"
  } else {
    expect reply.status() == 204
    @books.unsend(@order(parcel.order_id), parcel)
  }

  @books.settle()
}

fn History.confirm(edit self, parcel: Parcel) {
  if parcel.status == :allocated { @forward(parcel) }
  expect harness.confirm(@member_of(parcel.order_id), parcel.id).status()
    == if parcel.status == :arrived { 409 } else { 204 }
  @advance(parcel.id, :forwarded, :arrived)
}

fn History.report(edit self, parcel: Parcel, part: Int, quantity: Int) -> Report? {
  if parcel.status == :allocated { @forward(parcel) }
  earlier = @books.reports
    .filter(each => each.parcel == parcel.id and each.part == part and each.decision != :rejected)
    .sum(each => each.quantity)

  reply = harness.report(@member_of(parcel.order_id), parcel.id, part, quantity)
  if earlier + quantity > books.all_in(parcel.lines, part) {
    expect conflict(reply) == "more_than_sent"
    return none
  }

  report = Report {
    id: reply.int_at("id"),
    order: parcel.order_id,
    parcel: parcel.id,
    part,
    quantity,
  }

  @books.reports.push(report)
  @books.settle()
  report
}

fn History.decide(edit self, report: Report, is_approved: Bool) {
  expect harness.rule_on(organizer(), report.id, is_approved).status()
    == if report.decision == :open { 204 } else { 409 }
  for edit each in @books.reports {
    if each.id == report.id and each.decision == :open {
      each.decision = if is_approved { :approved } else { :rejected }
    }
  }

  @books.settle()
}

fn History.release(edit self, line: Line) {
  var after = copy @books
  after.sold.push(line)
  is_safe = after.is_all_covered()
  expect harness.release(organizer(), line.part_id, line.good, line.blemished).status()
    == if is_safe { 201 } else { 409 }
  if is_safe {
    @books = after
    @books.seen.add(:released)
  }

  @books.settle()
}

// ## The histories

// Takes the steps, and then has the factory send exactly the shortfall, which has to be enough.
// Returns the situations that came up.
fn play(steps: [Step]) -> Set<Situation> {
  var seen = Set<Situation>()
  with_server(() => {
    var history = History { members: Member.all.map(member => add_member(member.name)) }
    for step in steps { history.perform(step) }
    for at, member in Member.all { history.books.check_lists(member, history.members[at]) }

    history.deliver(parts.map(part => (harness.figure(part, "shortfall"), 0, 0)))
    expect history.books.is_all_covered()
    seen = history.books.seen
  })

  seen
}

type Steps = List<Step> where it.size <= 16
type FewSteps = List<Step> where it.size <= 6

// It begins with four orders, of which three are paid in any sequence, and a shipment of both
// parts.
test "every rule holds after every step" (
  wishes: [Wish; 4],
  payments: [Pick; 3],
  installment: [Delivery; 2],
  rest: Steps,
) {
  set_time_limit(5m)
  var steps: List<Step> = wishes.map(wish => Step.place(wish))
  for pick in payments { steps.push(:pay(pick)) }
  steps.push(:deliver(installment[0], installment[1]))
  _ = play(steps + rest)
}

// The factory has sent all that it owes, and all but one order have arrived.
test "every rule holds at the end of a run" (
  earlier: Wish,
  installment: [Delivery; 2],
  last: Wish,
  rest: FewSteps,
) {
  set_time_limit(5m)
  steps: List<Step> = [
    :buy(earlier),
    :deliver(installment[0], installment[1]),
    :set_debt(:case, 0),
    :set_debt(:plate, 0),
    :confirm_all,
    :buy(last),
  ]
  _ = play(steps + rest)
}

// The factory's only shipment has damage, so the reserve stands between several orders and their
// parts.
test "no order is left waiting for parts that are in stock" (
  wishes: [Wish; 3],
  installment: [Delivery; 2],
  rest: FewSteps,
) {
  set_time_limit(5m)
  var steps: List<Step> = wishes.map(wish => Step.buy(wish))
  lots = installment.map(lot => Delivery { ..lot, damaged: max(lot.damaged, 1) })
  steps.extend([:set_debt(:case, 1), :set_debt(:plate, 1), :deliver(lots[0], lots[1])])
  _ = play(steps + rest + [:wind_up])
}

// A parcel is lost, and its replacement may be too. Then a last order is paid for.
test "no order is left waiting for a parcel that's lost" (
  wishes: [Wish; 3],
  installments: [Delivery; 4],
  lost: [Pick; 2],
  rest: FewSteps,
) {
  set_time_limit(5m)
  var steps: List<Step> = [:buy(wishes[0]), :buy(wishes[1])]
  steps.extend([:deliver(installments[0], installments[1]), :lose(lost[0])])
  steps.extend([:deliver(installments[2], installments[3]), :lose(lost[1]), :buy(wishes[2])])
  _ = play(steps + rest + [:wind_up])
}

// The cases come first, and so few more parts are coming that only some of the orders are due.
test "every rule holds while parts are set aside, and nobody is stranded" (
  wishes: [Wish; 4],
  first: Delivery,
  debts: [Few; 2],
  rest: FewSteps,
) {
  set_time_limit(5m)
  var steps: List<Step> = [:set_debt(:plate, debts[1])]
  for wish in wishes {
    steps.push(:buy(Wish { ..wish, cases: wish.cases / 3 + 1, plates: wish.plates / 2 }))
  }

  steps.extend([:deliver(first, none), :set_debt(:case, debts[0])])
  _ = play(steps + rest + [:wind_up])
}

// Every order wants a case, so that each correction has several parcels to choose from.
test "every rule holds after a correction" (
  wishes: [Wish; 4],
  installment: [Delivery; 2],
  corrections: [Grades; 2],
  rest: FewSteps,
) {
  set_time_limit(5m)
  var steps: List<Step> = wishes.map(wish => Step.buy(Wish { ..wish, cases: wish.cases / 3 + 1 }))
  steps.push(:deliver(Delivery { ..installment[0], damaged: 0 }, installment[1]))
  for corrected in corrections { steps.push(:grade(0, corrected, is_rest_missing: true)) }
  _ = play(steps + rest)
}

// The second installment leaves stock, a reserve and parts that are set aside, beside the parcels
// that the first one's corrections leave short.
test "every rule holds when a parcel is made up" (
  wishes: [Wish; 4],
  installments: [Delivery; 3],
  reported: Pick?,
  corrections: [Grades; 2],
) {
  set_time_limit(5m)
  var steps: List<Step> = wishes.map(wish => Step.buy(Wish {
    ..wish,
    cases: wish.cases / 3 + 1,
    plates: wish.plates / 2,
    blemishes: wish.blemishes or wish.member != :ann,
  }))

  first = Delivery { ..installments[0], good: installments[0].good.ceil_div(2), damaged: 0 }
  steps.push(:deliver(first, installments[1]))
  if reported is some(pick) {
    steps.push(:report(pick, line: 0, quantity: 1, is_approved: true))
  }

  steps.push(:deliver(installments[2], none))
  for corrected in corrections { steps.push(:grade(0, corrected, is_rest_missing: true)) }
  _ = play(steps)
}

// The parts come in two installments, so that an order may have several parcels when it moves.
test "every rule holds after a new address" (
  wishes: [Wish; 3],
  installments: [Delivery; 3],
  changes: [(Pick, Bool?, Bool?, Few); 2],
  rest: FewSteps,
) {
  set_time_limit(5m)
  var steps: List<Step> = wishes.map(wish => Step.buy(wish))
  steps.extend([:deliver(installments[0], installments[1]), :deliver(installments[2], none)])
  for (pick, blemishes, splits, house) in changes {
    steps.push(:prefer(pick, blemishes, splits, house))
  }

  _ = play(steps + rest)
}

// Parcels are forwarded, their orders change, and then each has its tracking fixed and is undone.
test "every rule holds after a forwarding is undone" (
  wishes: [Wish; 2],
  installments: [Delivery; 3],
  changes: [(Pick, Bool?, Bool?, Few?); 2],
  canceled: Pick?,
  rest: FewSteps,
) {
  set_time_limit(5m)
  var steps: List<Step> = wishes.map(wish => Step.buy(wish))
  steps.extend([:deliver(installments[0], installments[1]), :deliver(installments[2], none)])
  for pick in 0..3 { steps.push(:forward(u8(pick))) }
  for (pick, blemishes, splits, house) in changes {
    steps.push(:prefer(pick, blemishes, splits, house))
  }

  if canceled is some(pick) { steps.push(:cancel(pick)) }
  for pick in reverse 0..3 { steps.extend([:retrack(u8(pick)), :undo(u8(pick))]) }
  _ = play(steps + rest)
}

test "every rule holds through a long history" (steps: [Step; 30]) {
  set_time_limit(5m)
  _ = play(steps)
}

fn wish(cases: Few, plates: Few = 0, blemishes: Bool = false, splits: Bool = false) -> Wish {
  Wish { member: :ann, cases, plates, blemishes, splits }
}

fn grades(good: Few, blemished: Few = 0, damaged: Few = 0) -> Grades {
  Grades { good, blemished, damaged }
}

fn delivery(good: OneOrMore, blemished: Few = 0, damaged: Few = 0) -> Delivery {
  Delivery { good, blemished, damaged }
}

// A shipment that has only cases.
fn cases(good: OneOrMore, blemished: Few = 0, damaged: Few = 0) -> Step {
  :deliver(delivery(good, blemished, damaged), none)
}

fn choose(order: Pick, blemishes: Bool? = none, splits: Bool? = none, house: Few? = none) -> Step {
  :prefer(order, blemishes, splits, house)
}

fn steps_to(situation: Situation) -> List<Step> {
  (one, replace) = (Step.buy(wish(1)), Step.report(0, line: 0, quantity: 1, is_approved: true))
  match situation {
    :served_before_an_earlier_id => [:place(wish(1)), one, :pay(0), cases(1)]
    :order_passed => [:delay(:plate, is_delayed: true), :buy(wish(1, 1)), one, cases(1)]
    :part_of_a_split => [:buy(wish(3, 1, splits: true)), one, cases(2)]
    :part_of_a_replacement => [
      :buy(wish(2)),
      cases(2),
      :report(0, line: 0, quantity: 2, is_approved: true),
      cases(1),
    ]
    :replacement_went_first => [
      :delay(:case, is_delayed: true),
      :buy(wish(2)),
      one,
      cases(1),
      replace,
      cases(3),
    ]
    :first_order_took_reserve => [cases(2, damaged: 1), :buy(wish(2)), :set_debt(:case, 0)]
    :first_order_left_some_reserve => [
      cases(3, 1, 3),
      :buy(wish(3, blemishes: true)),
      :set_debt(:case, 0),
    ]
    :first_order_was_owed_a_replacement => [
      :buy(wish(3, splits: true)),
      cases(1),
      replace,
      :confirm_all,
      :set_debt(:case, 3),
      cases(3),
    ]
    :first_order_left_others_waiting => [
      cases(2, damaged: 1),
      :buy(wish(2)),
      :buy(wish(2)),
      :set_debt(:case, 0),
    ]
    :first_order_gave_way => [
      :delay(:case, is_delayed: true),
      :buy(wish(2)),
      :buy(wish(3, splits: true)),
      cases(1),
      replace,
      :confirm_all,
      :set_debt(:case, 3),
      cases(3, damaged: 3),
    ]
    :first_order_gave_way_to_a_due_one => [
      :delay(:plate, is_delayed: true),
      :buy(wish(2, 1)),
      :buy(wish(3, splits: true)),
      cases(1),
      replace,
      :confirm_all,
      :set_debt(:case, 3),
      :delay(:plate, is_delayed: false),
      cases(3, damaged: 3),
    ]
    :set_aside_held_up_another => [:buy(wish(1, 1)), one, cases(1)]
    :set_aside_took_reserve => [:buy(wish(1, 1)), one, :set_debt(:case, 1), cases(1, damaged: 1)]
    :set_aside_a_blemish => [:buy(wish(1, 1, blemishes: true)), one, cases(1, 1)]
    // The second order isn't due, but is first by its replacement, and so is completed. That leaves
    // the third no longer due, and the plate that was set aside for it is free for the fourth.
    :allocated_twice => [
      :buy(wish(3, splits: true)),
      :buy(wish(2, 1, blemishes: true, splits: true)),
      :buy(wish(0, 2)),
      :buy(wish(0, 1)),
      :receive_pairs(1, 0),
      :grade(0, grades(0, 1), is_rest_missing: true),
      replace,
      :confirm_all,
      choose(1, splits: false),
      :set_debt(:case, 3),
      :set_debt(:plate, 2),
      :deliver(delivery(3, damaged: 3), delivery(2)),
    ]
    :merged => [:buy(wish(2, splits: true)), cases(1), cases(1), choose(0, splits: false)]
    :moved_several_parcels => [
      :buy(wish(3, 1, blemishes: true, splits: true)),
      cases(1),
      cases(1, 1),
      :move(0, house: 2),
    ]
    :moved_a_replacement => [one, cases(2), replace, :cancel(0), :move(0, house: 2)]
    :correction_took_back => [
      :place(wish(1)),
      one,
      :pay(0),
      cases(2),
      :grade(0, grades(1, 1), is_rest_missing: false),
    ]
    :correction_took_replacement => [
      one,
      cases(3),
      replace,
      one,
      :grade(0, grades(1, 2), is_rest_missing: false),
    ]
    :correction_left_replacement => [
      one,
      one,
      cases(3),
      :report(1, line: 0, quantity: 1, is_approved: true),
      :grade(0, grades(2, 1), is_rest_missing: false),
    ]
    :correction_split => [
      :buy(wish(3, 1, splits: true)),
      :deliver(delivery(3), delivery(1)),
      :grade(0, grades(2), is_rest_missing: false),
    ]
    :correction_moved_a_part => [
      :buy(wish(2, blemishes: true)),
      cases(1, 1, 1),
      cases(1),
      :grade(0, grades(2), is_rest_missing: false),
    ]
    :correction_used_stock => [
      :buy(wish(2, blemishes: true)),
      cases(1, 1),
      cases(3),
      :grade(0, grades(1), is_rest_missing: true),
    ]
    :correction_spared_a_later_parcel => [
      :buy(wish(3, blemishes: true)),
      cases(3),
      one,
      choose(1, blemishes: true),
      :receive_pairs(1, 0),
      :grade(1, grades(0, 1), is_rest_missing: true),
      :grade(0, grades(1), is_rest_missing: true),
    ]
    :correction_changed_grade => [
      :buy(wish(1, blemishes: true)),
      one,
      cases(1, 1),
      :grade(0, grades(1), is_rest_missing: true),
    ]
    :correction_refused => [
      one,
      cases(1),
      :forward(0),
      :grade(0, grades(0, 1), is_rest_missing: false),
    ]
    :released => [one, cases(3, 1, 1), :release(:case, good: 1, blemished: 1)]
    :undone => [one, cases(1), :forward(0), :undo(0)]
    :undo_repacked => [one, cases(1), :forward(0), :move(0, house: 2), :undo(0)]
    :undo_repacked_a_replacement => [
      one,
      cases(2),
      replace,
      :forward(1),
      :move(0, house: 2),
      :undo(1),
    ]
    :undo_took_back_a_blemish => [
      :buy(wish(2, 0, blemishes: true, splits: true)),
      cases(1, 1),
      :forward(0),
      choose(0, blemishes: false),
      :undo(0),
    ]
    :undo_took_back_a_split => [
      :buy(wish(2, splits: true)),
      cases(1),
      :forward(0),
      choose(0, splits: false),
      :undo(0),
    ]
    :undo_took_back_a_canceled_parcel => [one, one, cases(1), :forward(0), :cancel(0), :undo(0)]
    :undo_merged => [
      :buy(wish(2, splits: true)),
      cases(1),
      :forward(0),
      cases(1),
      choose(0, splits: false, house: 2),
      :undo(0),
    ]
  }
}

test "the histories reach each situation" {
  situation = each(Situation.all)
  expect play(steps_to(situation)).has(situation)
}

// Generated steps seldom reach some of these by themselves.
test "every rule holds after each situation" (situation: Situation, rest: Steps) {
  set_time_limit(5m)
  _ = play(steps_to(situation) + rest)
}
