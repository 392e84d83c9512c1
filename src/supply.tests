const nothing_yet = Supply {
  part_id: 1,
  name: "case",
  ordered: 100,
  is_delayed: false,
  uninspected: 0,
  graded_good: 0,
  graded_blemished: 0,
  graded_damaged: 0,
  good: 0,
  blemished: 0,
  waiting: 0,
  waiting_for_good: 0,
  on_the_way: 0,
  reports_open: 0,
  reports_approved: 0,
}

// One part in ten was damaged.
const graded = Supply { ..nothing_yet, graded_good: 80, graded_blemished: 10, graded_damaged: 10 }

test "the factory owes what hasn't come, and what came flawed" {
  expect nothing_yet.factory_owes() == 100 and graded.factory_owes() == 20
  expect Supply { ..graded, uninspected: 15 }.factory_owes() == 5
  expect Supply { ..graded, uninspected: 50 }.factory_owes() == 0
}

test "the reserve follows the damage, rounded up" {
  expect Supply { ..nothing_yet, waiting: 50 }.reserve() == 0
  expect Supply { ..graded, on_the_way: 30 }.reserve() == 3
  expect Supply { ..graded, on_the_way: 31 }.reserve() == 4
  expect Supply { ..graded, on_the_way: 30, reports_approved: 10 }.reserve() == 6
  expect Supply { ..graded, on_the_way: 30, reports_open: 2 }.reserve() == 5
}

test "a small installment isn't swallowed by the reserve for the whole run" {
  expect Supply { ..graded, good: 20, waiting: 500 }.reserve() == 2
}

test "a part is finished once none is owed, uninspected, on the way or reported" {
  last = Supply { ..graded, ordered: 80, good: 31, waiting: 30 }
  expect last.pile() == Pile { good: 31, blemished: 0, reserve: 3, is_finished: true }
  expect not Supply { ..last, ordered: 81 }.pile().is_finished
  expect not Supply { ..last, uninspected: 1 }.pile().is_finished
  expect not Supply { ..last, on_the_way: 1 }.pile().is_finished
  expect not Supply { ..last, reports_open: 1 }.pile().is_finished
}

test "what's owed of a delayed part isn't coming, but it's still owed, and so isn't finished" {
  expect Supply { ..graded, uninspected: 15 }.coming() == 20
  expect Supply { ..graded, uninspected: 50 }.coming() == 50

  delayed = Supply { ..graded, is_delayed: true }
  expect delayed.coming() == 0 and Supply { ..delayed, uninspected: 15 }.coming() == 15
  expect delayed.factory_owes() == 20 and not delayed.pile().is_finished
}

test "the shortfall counts blemished parts only for those who accept them" {
  short = Supply { ..graded, good: 5, blemished: 10, waiting: 20, waiting_for_good: 18 }
  expect short.shortfall() == 15
  expect Supply { ..short, waiting_for_good: 0 }.shortfall() == 7
  expect Supply { ..short, good: 30 }.shortfall() == 0
}

test "extras wait for every part's orders and reserve" {
  plenty = Supply { ..graded, good: 9, blemished: 2, on_the_way: 31 }
  expect extras([plenty], 0) == Units { good: 5, blemished: 2 }
  expect extras_block([plenty, Supply { ..nothing_yet, waiting: 1 }]) == :orders_waiting
  expect extras_block([plenty, Supply { ..plenty, good: 3 }]) == :reserve_short
  expect extras([plenty, Supply { ..plenty, good: 3 }], 0) == Units { good: 0, blemished: 0 }
  expect extras_block([]) is none
}
