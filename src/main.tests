// Generated histories of a whole group order. In histories/, history.tests plays them, books.tests
// models the rules in NOTES.md, replies.tests compares the server with those books, harm.tests
// checks for what must never happen, and situations.tests says what a history has reached.
import keys
import server/scenarios
import ./harness
import ./histories/books { Few, Wish }
import ./histories/situations { Situation }
import ./histories/history { Delivery, Grades, OneOrMore, Pick, Step, play }

with scenarios
with Keys, keys.KeyChecks = harness.fake_keys()

type Steps = List<Step> where it.size <= 16
type FewSteps = List<Step> where it.size <= 6

// It begins with four orders, of which three are paid in any sequence, and a shipment of both
// parts.
test "every rule holds after every step" (
  wishes: [Wish; 4],
  payments: [Pick; 3],
  installment: [Delivery; 2],
  rest: Steps,
) {
  set_time_limit(5m)
  var steps: List<Step> = wishes.map(wish => Step.place(wish))
  for pick in payments { steps.push(:pay(pick)) }
  steps.push(:deliver(installment[0], installment[1]))
  _ = play(steps + rest)
}

// The factory has sent all that it owes, and all but one order have arrived.
test "every rule holds at the end of a run" (
  earlier: Wish,
  installment: [Delivery; 2],
  last: Wish,
  rest: FewSteps,
) {
  set_time_limit(5m)
  steps: List<Step> = [
    :buy(earlier),
    :deliver(installment[0], installment[1]),
    :set_debt(:case, 0),
    :set_debt(:plate, 0),
    :confirm_all,
    :buy(last),
  ]
  _ = play(steps + rest)
}

// The factory's only shipment has damage, so the reserve stands between several orders and their
// parts.
test "no order is left waiting for parts that are in stock" (
  wishes: [Wish; 3],
  installment: [Delivery; 2],
  rest: FewSteps,
) {
  set_time_limit(5m)
  var steps: List<Step> = wishes.map(wish => Step.buy(wish))
  lots = installment.map(lot => Delivery { ..lot, damaged: max(lot.damaged, 1) })
  steps.extend([:set_debt(:case, 1), :set_debt(:plate, 1), :deliver(lots[0], lots[1])])
  _ = play(steps + rest + [:wind_up])
}

// A parcel is lost, and its replacement may be too. Then a last order is paid for.
test "no order is left waiting for a parcel that's lost" (
  wishes: [Wish; 3],
  installments: [Delivery; 4],
  lost: [Pick; 2],
  rest: FewSteps,
) {
  set_time_limit(5m)
  var steps: List<Step> = [:buy(wishes[0]), :buy(wishes[1])]
  steps.extend([:deliver(installments[0], installments[1]), :lose(lost[0])])
  steps.extend([:deliver(installments[2], installments[3]), :lose(lost[1]), :buy(wishes[2])])
  _ = play(steps + rest + [:wind_up])
}

// The cases come first, and so few more parts are coming that only some of the orders are due.
test "every rule holds while parts are set aside, and nobody is stranded" (
  wishes: [Wish; 4],
  first: Delivery,
  debts: [Few; 2],
  rest: FewSteps,
) {
  set_time_limit(5m)
  var steps: List<Step> = [:set_debt(:plate, debts[1])]
  for wish in wishes {
    steps.push(:buy(Wish { ..wish, cases: wish.cases / 3 + 1, plates: wish.plates / 2 }))
  }

  steps.extend([:deliver(first, none), :set_debt(:case, debts[0])])
  _ = play(steps + rest + [:wind_up])
}

// Every order wants a case, so that each correction has several parcels to choose from.
test "every rule holds after a correction" (
  wishes: [Wish; 4],
  installment: [Delivery; 2],
  corrections: [Grades; 2],
  rest: FewSteps,
) {
  set_time_limit(5m)
  var steps: List<Step> = wishes.map(wish => Step.buy(Wish { ..wish, cases: wish.cases / 3 + 1 }))
  steps.push(:deliver(Delivery { ..installment[0], damaged: 0 }, installment[1]))
  for corrected in corrections { steps.push(:grade(0, corrected, is_rest_missing: true)) }
  _ = play(steps + rest)
}

// The second installment leaves stock, a reserve and parts that are set aside, beside the parcels
// that the first one's corrections leave short.
test "every rule holds when a parcel is made up" (
  wishes: [Wish; 4],
  installments: [Delivery; 3],
  reported: Pick?,
  corrections: [Grades; 2],
) {
  set_time_limit(5m)
  var steps: List<Step> = wishes.map(wish => Step.buy(Wish {
    ..wish,
    cases: wish.cases / 3 + 1,
    plates: wish.plates / 2,
    blemishes: wish.blemishes or wish.member != :ann,
  }))

  first = Delivery { ..installments[0], good: installments[0].good.ceil_div(2), damaged: 0 }
  steps.push(:deliver(first, installments[1]))
  if reported is some(pick) {
    steps.push(:report(pick, line: 0, quantity: 1, is_approved: true))
  }

  steps.push(:deliver(installments[2], none))
  for corrected in corrections { steps.push(:grade(0, corrected, is_rest_missing: true)) }
  _ = play(steps)
}

// The parts come in two installments, so that an order may have several parcels when it moves.
test "every rule holds after a new address" (
  wishes: [Wish; 3],
  installments: [Delivery; 3],
  changes: [(Pick, Bool?, Bool?, Few); 2],
  rest: FewSteps,
) {
  set_time_limit(5m)
  var steps: List<Step> = wishes.map(wish => Step.buy(wish))
  steps.extend([:deliver(installments[0], installments[1]), :deliver(installments[2], none)])
  for (pick, blemishes, splits, house) in changes {
    steps.push(:prefer(pick, blemishes, splits, house))
  }

  _ = play(steps + rest)
}

// Parcels are forwarded, their orders change, and then each has its tracking fixed and is undone.
test "every rule holds after a forwarding is undone" (
  wishes: [Wish; 2],
  installments: [Delivery; 3],
  changes: [(Pick, Bool?, Bool?, Few?); 2],
  canceled: Pick?,
  rest: FewSteps,
) {
  set_time_limit(5m)
  var steps: List<Step> = wishes.map(wish => Step.buy(wish))
  steps.extend([:deliver(installments[0], installments[1]), :deliver(installments[2], none)])
  for pick in 0..3 { steps.push(:forward(u8(pick))) }
  for (pick, blemishes, splits, house) in changes {
    steps.push(:prefer(pick, blemishes, splits, house))
  }

  if canceled is some(pick) { steps.push(:cancel(pick)) }
  for pick in reverse 0..3 { steps.extend([:retrack(u8(pick)), :undo(u8(pick))]) }
  _ = play(steps + rest)
}

test "every rule holds through a long history" (steps: [Step; 30]) {
  set_time_limit(5m)
  _ = play(steps)
}

fn wish(cases: Few, plates: Few = 0, blemishes: Bool = false, splits: Bool = false) -> Wish {
  Wish { member: :ann, cases, plates, blemishes, splits }
}

fn grades(good: Few, blemished: Few = 0, damaged: Few = 0) -> Grades {
  Grades { good, blemished, damaged }
}

fn delivery(good: OneOrMore, blemished: Few = 0, damaged: Few = 0) -> Delivery {
  Delivery { good, blemished, damaged }
}

// A shipment that has only cases.
fn cases(good: OneOrMore, blemished: Few = 0, damaged: Few = 0) -> Step {
  :deliver(delivery(good, blemished, damaged), none)
}

fn choose(order: Pick, blemishes: Bool? = none, splits: Bool? = none, house: Few? = none) -> Step {
  :prefer(order, blemishes, splits, house)
}

fn steps_to(situation: Situation) -> List<Step> {
  (one, replace) = (Step.buy(wish(1)), Step.report(0, line: 0, quantity: 1, is_approved: true))
  match situation {
    :served_before_an_earlier_id => [:place(wish(1)), one, :pay(0), cases(1)]
    :order_passed => [:delay(:plate, is_delayed: true), :buy(wish(1, 1)), one, cases(1)]
    :part_of_a_split => [:buy(wish(3, 1, splits: true)), one, cases(2)]
    :part_of_a_replacement => [
      :buy(wish(2)),
      cases(2),
      :report(0, line: 0, quantity: 2, is_approved: true),
      cases(1),
    ]
    :replacement_went_first => [
      :delay(:case, is_delayed: true),
      :buy(wish(2)),
      one,
      cases(1),
      replace,
      cases(3),
    ]
    :first_order_took_reserve => [cases(2, damaged: 1), :buy(wish(2)), :set_debt(:case, 0)]
    :first_order_left_some_reserve => [
      cases(3, 1, 3),
      :buy(wish(3, blemishes: true)),
      :set_debt(:case, 0),
    ]
    :first_order_was_owed_a_replacement => [
      :buy(wish(3, splits: true)),
      cases(1),
      replace,
      :confirm_all,
      :set_debt(:case, 3),
      cases(3),
    ]
    :first_order_left_others_waiting => [
      cases(2, damaged: 1),
      :buy(wish(2)),
      :buy(wish(2)),
      :set_debt(:case, 0),
    ]
    :first_order_gave_way => [
      :delay(:case, is_delayed: true),
      :buy(wish(2)),
      :buy(wish(3, splits: true)),
      cases(1),
      replace,
      :confirm_all,
      :set_debt(:case, 3),
      cases(3, damaged: 3),
    ]
    :first_order_gave_way_to_a_due_one => [
      :delay(:plate, is_delayed: true),
      :buy(wish(2, 1)),
      :buy(wish(3, splits: true)),
      cases(1),
      replace,
      :confirm_all,
      :set_debt(:case, 3),
      :delay(:plate, is_delayed: false),
      cases(3, damaged: 3),
    ]
    :set_aside_held_up_another => [:buy(wish(1, 1)), one, cases(1)]
    :set_aside_took_reserve => [:buy(wish(1, 1)), one, :set_debt(:case, 1), cases(1, damaged: 1)]
    :set_aside_a_blemish => [:buy(wish(1, 1, blemishes: true)), one, cases(1, 1)]
    // The second order isn't due, but is first by its replacement, and so is completed. That leaves
    // the third no longer due, and the plate that was set aside for it is free for the fourth.
    :allocated_twice => [
      :buy(wish(3, splits: true)),
      :buy(wish(2, 1, blemishes: true, splits: true)),
      :buy(wish(0, 2)),
      :buy(wish(0, 1)),
      :receive_pairs(1, 0),
      :grade(0, grades(0, 1), is_rest_missing: true),
      replace,
      :confirm_all,
      choose(1, splits: false),
      :set_debt(:case, 3),
      :set_debt(:plate, 2),
      :deliver(delivery(3, damaged: 3), delivery(2)),
    ]
    :merged => [:buy(wish(2, splits: true)), cases(1), cases(1), choose(0, splits: false)]
    :moved_several_parcels => [
      :buy(wish(3, 1, blemishes: true, splits: true)),
      cases(1),
      cases(1, 1),
      :move(0, house: 2),
    ]
    :moved_a_replacement => [one, cases(2), replace, :cancel(0), :move(0, house: 2)]
    :correction_took_back => [
      :place(wish(1)),
      one,
      :pay(0),
      cases(2),
      :grade(0, grades(1, 1), is_rest_missing: false),
    ]
    :correction_took_replacement => [
      one,
      cases(3),
      replace,
      one,
      :grade(0, grades(1, 2), is_rest_missing: false),
    ]
    :correction_left_replacement => [
      one,
      one,
      cases(3),
      :report(1, line: 0, quantity: 1, is_approved: true),
      :grade(0, grades(2, 1), is_rest_missing: false),
    ]
    :correction_split => [
      :buy(wish(3, 1, splits: true)),
      :deliver(delivery(3), delivery(1)),
      :grade(0, grades(2), is_rest_missing: false),
    ]
    :correction_moved_a_part => [
      :buy(wish(2, blemishes: true)),
      cases(1, 1, 1),
      cases(1),
      :grade(0, grades(2), is_rest_missing: false),
    ]
    :correction_used_stock => [
      :buy(wish(2, blemishes: true)),
      cases(1, 1),
      cases(3),
      :grade(0, grades(1), is_rest_missing: true),
    ]
    :correction_spared_a_later_parcel => [
      :buy(wish(3, blemishes: true)),
      cases(3),
      one,
      choose(1, blemishes: true),
      :receive_pairs(1, 0),
      :grade(1, grades(0, 1), is_rest_missing: true),
      :grade(0, grades(1), is_rest_missing: true),
    ]
    :correction_changed_grade => [
      :buy(wish(1, blemishes: true)),
      one,
      cases(1, 1),
      :grade(0, grades(1), is_rest_missing: true),
    ]
    :correction_refused => [
      one,
      cases(1),
      :forward(0),
      :grade(0, grades(0, 1), is_rest_missing: false),
    ]
    :released => [one, cases(3, 1, 1), :release(:case, good: 1, blemished: 1)]
    :undone => [one, cases(1), :forward(0), :undo(0)]
    :undo_repacked => [one, cases(1), :forward(0), :move(0, house: 2), :undo(0)]
    :undo_repacked_a_replacement => [
      one,
      cases(2),
      replace,
      :forward(1),
      :move(0, house: 2),
      :undo(1),
    ]
    :undo_took_back_a_blemish => [
      :buy(wish(2, 0, blemishes: true, splits: true)),
      cases(1, 1),
      :forward(0),
      choose(0, blemishes: false),
      :undo(0),
    ]
    :undo_took_back_a_split => [
      :buy(wish(2, splits: true)),
      cases(1),
      :forward(0),
      choose(0, splits: false),
      :undo(0),
    ]
    :undo_took_back_a_canceled_parcel => [one, one, cases(1), :forward(0), :cancel(0), :undo(0)]
    :undo_merged => [
      :buy(wish(2, splits: true)),
      cases(1),
      :forward(0),
      cases(1),
      choose(0, splits: false, house: 2),
      :undo(0),
    ]
  }
}

test "the histories reach each situation" {
  situation = each(Situation.all)
  expect play(steps_to(situation)).has(situation)
}

// Generated steps seldom reach some of these by themselves.
test "every rule holds after each situation" (situation: Situation, rest: Steps) {
  set_time_limit(5m)
  _ = play(steps_to(situation) + rest)
}
