// Generated histories of a whole group order. After each step, the rules in NOTES.md are checked
// against books that the test keeps itself, with none of the server's code.
import json { Json }
import keys
import server/scenarios { TestClient }
import ./harness { add_member, case, organizer, plate, with_server }

with scenarios
with Keys, keys.KeyChecks = harness.fake_keys()

type Few = Int where 0 <= it <= 3
type Pick = u8  // It chooses among the orders or parcels that there are.

data Wish { cases: Few, plates: Few, blemishes: Bool, splits: Bool }
data Grades { good: Few, blemished: Few, damaged: Few }

type Step =
  | buy(Wish)
  | deliver(Bool, Grades)
  | regrade(Pick, Grades)
  | prefer(Pick, Bool, Bool)
  | cancel(Pick)
  | forward(Pick)
  | confirm(Pick)
  | damage(Pick, Bool?)
  | release(Bool, Few, Few)

data Order { id: Int, wish: Wish, is_canceled: Bool = false }
data Lot { shipment: Int, part: Int, good: Int, blemished: Int, damaged: Int }
data Report { order: Int, part: Int, is_approved: Bool }  // Each is for one part, and not rejected.

data Line is Json { part_id: Int, good: Int, blemished: Int }

data Parcel is Json {
  id: Int,
  order_id: Int,
  is_replacement: Bool,
  status: Text,
  lines: List<Line>,
}

data Listed is Json { items: List<Parcel> }

// `orders` is in the sequence of their payments, and `parcels` is what the server last listed.
data Books {
  orders: List<Order> = [],
  lots: List<Lot> = [],
  reports: List<Report> = [],
  sold: List<Line> = [],
  parcels: List<Parcel> = [],
}

fn count(lines: [Line], part: Int, blemished_too: Bool = true) -> Int {
  lines
    .filter(line => line.part_id == part)
    .sum(line => line.good + if blemished_too { line.blemished } else { 0 })
}

fn Books.lines(self, is_wanted: fn(Parcel) -> Bool) -> List<Line> {
  @parcels.filter(is_wanted).flat_map(parcel => parcel.lines)
}

fn Books.in_stock(self, part: Int, blemished_too: Bool) -> Int {
  graded = @lots.map(lot => Line { part_id: lot.part, good: lot.good, blemished: lot.blemished })
  count(graded, part, blemished_too) - count(@lines(_ => true) + @sold, part, blemished_too)
}

fn Books.missing(self, order: Order, part: Int) -> Int {
  if order.is_canceled { return 0 }
  wanted = if part == case { order.wish.cases } else { order.wish.plates }
  wanted - count(@lines(parcel => parcel.order_id == order.id and not parcel.is_replacement), part)
}

fn Books.waiting(self, part: Int) -> Int {
  approved = @reports.count(report => report.part == part and report.is_approved)
  @orders.sum(order => @missing(order, part))
    + approved
    - count(@lines(parcel => parcel.is_replacement), part)
}

fn Books.reserve(self, part: Int) -> Int {
  lots = @lots.filter(lot => lot.part == part)
  reports = @reports.filter(report => report.part == part)
  graded = lots.sum(lot => lot.good + lot.blemished + lot.damaged)
  damaged = lots.sum(lot => lot.damaged) + reports.count(report => report.is_approved)
  at_risk = count(@lines(parcel => parcel.status != "arrived"), part)
    + min(@waiting(part), @in_stock(part, true))

  var spares = 0
  while spares * graded < damaged * at_risk { spares += 1 }
  spares + reports.count(report => not report.is_approved)
}

// Whether the order could be completed from the stock and the `also` lines, leaving the reserve.
fn Books.could_complete(self, order: Order, also: [Line]) -> Bool {
  [case, plate].all(part => {
    good = @in_stock(part, false) + count(also, part, false)
    blemished = @in_stock(part, true) + count(also, part) - good
    @missing(order, part)
      <= max(good - @reserve(part), 0) + if order.wish.blemishes { blemished } else { 0 }
  })
}

// `fresh` are the parcels that the last step allocated.
fn Books.check_rules(self, fresh: [Parcel]) {
  overview = organizer().get("/overview")
  for at, part in [case, plate] {
    expect overview.int_at("parts.{at}.in_stock.good") == @in_stock(part, false)
    expect overview.int_at("parts.{at}.in_stock.blemished")
      == @in_stock(part, true) - @in_stock(part, false)
    expect overview.int_at("parts.{at}.waiting") == @waiting(part)
    expect overview.int_at("parts.{at}.reserve") == @reserve(part)
    expect @orders.all(order => @missing(order, part) >= 0)

    // The factory never delivers all 100 here, so the last order's exception doesn't apply.
    if fresh.any(parcel => not parcel.is_replacement and count(parcel.lines, part, false) > 0) {
      expect @in_stock(part, false) >= @reserve(part)
    }
  }

  for at, order in @orders {
    unsent = @parcels.filter(parcel => parcel.order_id == order.id and parcel.status == "allocated")
    is_waiting = @missing(order, case) + @missing(order, plate) > 0
    if not order.wish.blemishes {
      expect unsent.all(parcel => parcel.lines.all(line => line.blemished == 0))
    }

    if not order.wish.splits {
      expect unsent.count(parcel => not parcel.is_replacement) <= if is_waiting { 0 } else { 1 }
    }

    passing = fresh.filter(
      parcel => not parcel.is_replacement
        and @orders[at + 1..].any(later => later.id == parcel.order_id)
    )
    if is_waiting {
      expect not @could_complete(order, passing.flat_map(parcel => parcel.lines))
    }
  }
}

fn part_for(is_case: Bool) -> Int {
  if is_case { case } else { plate }
}

fn Books.perform(edit self, ann: TestClient, step: Step) {
  match step {
    :buy(wish) => {
      lines = [(case, Int(wish.cases)), (plate, Int(wish.plates))].filter(line => line.1 > 0)
      if not lines.is_empty() {
        @orders.push(Order { id: harness.buy(ann, lines, wish.blemishes, wish.splits), wish })
      }
    }
    :deliver(is_case, grades) => {
      (part, good) = (part_for(is_case), grades.good + 1)
      shipment = harness.deliver(part, good, grades.blemished, grades.damaged)
      @lots.push(Lot { shipment, part, good, blemished: grades.blemished, damaged: grades.damaged })
    }
    :regrade(pick, grades) => if not @lots.is_empty() {
      edit lot = @lots[Int(pick) % @lots.size]
      total = lot.good + lot.blemished + lot.damaged
      good = min(grades.good, total)
      blemished = min(grades.blemished, total - good)
      reply = harness.grade(
        organizer(),
        lot.shipment,
        lot.part,
        good,
        blemished,
        total - good - blemished,
      )
      if reply.status() != 204 {
        expect harness.conflict(reply) == "parts_gone"
        return
      }

      lot = Lot { ..lot, good, blemished, damaged: total - good - blemished }
    }
    :prefer(pick, blemishes, splits) => if not @orders.is_empty() {
      edit order = @orders[Int(pick) % @orders.size]
      body = json.object().put("accepts_blemishes", blemishes).put("accepts_splits", splits)
      expect ann.patch("/orders/{order.id}", body.finish()).status() == 204
      order.wish = Wish { ..order.wish, blemishes, splits }
    }
    :cancel(pick) => if not @orders.is_empty() {
      edit order = @orders[Int(pick) % @orders.size]
      expect organizer().post("/orders/{order.id}/cancellation", "").status()
        == if order.is_canceled { 409 } else { 204 }
      order.is_canceled = true
    }
    :forward(pick) => _ = @send(pick)
    :confirm(pick) => if @send(pick) is some(parcel) {
      expect harness.confirm(ann, parcel.id).status()
        == if parcel.status == "arrived" { 409 } else { 204 }
    }
    :damage(pick, decision) => if @send(pick) is some(parcel) {
      part = parcel.lines[0].part_id
      reply = harness.report(ann, parcel.id, part, 1)
      if reply.status() != 201 {
        expect harness.conflict(reply) == "more_than_sent"
        return
      }

      if decision is some(is_approved) {
        expect harness.rule_on(organizer(), reply.int_at("id"), is_approved).status() == 204
      }

      if decision != some(false) {
        @reports.push(Report { order: parcel.order_id, part, is_approved: decision is not none })
      }
    }
    :release(is_case, good, blemished) => if good + blemished > 0 {
      var after = copy self
      after.sold.push(Line { part_id: part_for(is_case), good, blemished })
      is_safe = [case, plate].all(part => {
        after.waiting(part) == 0
          and after.in_stock(part, true) >= after.in_stock(part, false) >= after.reserve(part)
      })

      expect harness.release(organizer(), part_for(is_case), good, blemished).status()
        == if is_safe { 201 } else { 409 }
      if is_safe { self = after }
    }
  }
}

// Picks a parcel, and forwards it if it hasn't gone.
fn Books.send(self, pick: Pick) -> Parcel? {
  if @parcels.is_empty() { return none }
  parcel = @parcels[Int(pick) % @parcels.size]
  expect harness.forward(organizer(), parcel.id).status()
    == if parcel.status == "allocated" { 204 } else { 409 }
  parcel
}

type Steps = List<Step> where it.size <= 16

test "every rule holds after every step" (
  wishes: [Wish; 3],
  installments: [Grades; 2],
  rest: Steps,
) {
  set_time_limit(5m)
  var steps: List<Step> = wishes.map(wish => Step.buy(wish))
  for at, grades in installments { steps.push(:deliver(at == 0, grades)) }

  with_server(() => {
    ann = add_member("ann")
    var books = Books {}
    for step in steps + rest {
      before = copy books.parcels
      books.perform(ann, step)
      books.parcels = json.decode<Listed>(organizer().get("/parcels").body).items

      // A change of mind may repack an order's own parts as a new parcel, and then nobody is
      // passed.
      repacked = if step is :prefer(pick, _, false) and not books.orders.is_empty() {
        books.orders[Int(pick) % books.orders.size].id
      } else {
        0
      }

      books.check_rules(
        books.parcels.filter(
          parcel => parcel.order_id != repacked and before.all(known => known.id != parcel.id)
        )
      )
    }
  })
}
