import keys
import tasks
import server/scenarios
import ./harness {
  add_member, buy, case, confirm, deliver, figure, forward, given, grade, organizer, parcel_of, pay,
  place, plate, receive, report, rule_on, send_home, with_server, write_off,
}

with scenarios
with Keys, keys.KeyChecks = harness.fake_keys()

test "installments fill paid orders in the sequence of their payments" {
  with_server(() => {
    ann = add_member("ann")
    (unpaid, late) = (place(ann, [(case, 1)]), place(ann, [(case, 1)]))
    early = buy(ann, [(case, 1)])
    pay(late)

    _ = deliver(case, 1)
    expect [unpaid, early, late].map(id => given(id)) == ["", "case 1+0", ""]
    expect ann.get("/orders/{early}").text_at("status") == "allocated"
    expect ann.get("/orders/{late}").text_at("status") == "waiting"

    _ = deliver(case, 2)
    expect [unpaid, late].map(id => given(id)) == ["", "case 1+0"]
    pay(unpaid)
    expect given(unpaid) == "case 1+0"
  })
}

test "an order that can't be completed is passed, unless it accepts a split" {
  with_server(() => {
    ann = add_member("ann")
    kit = [(case, 1), (plate, 1)]
    orders = [buy(ann, kit), buy(ann, kit, splits: true), buy(ann, [(case, 1)])]
    _ = deliver(case, 3)
    expect orders.map(id => given(id)) == ["", "case 1+0", "case 1+0"]
    expect ann.get("/orders/{orders[1]}").int_at("lines.1.waiting") == 1

    _ = deliver(plate, 2)
    expect orders.map(id => given(id))
      == ["case 1+0, plate 1+0", "case 1+0 | plate 1+0", "case 1+0"]
  })
}

test "blemished parts go only to those who accept them" {
  with_server(() => {
    ann = add_member("ann")
    orders = [true, false, false, true].map(blemishes => buy(ann, [(case, 1)], blemishes))
    _ = deliver(case, 1, blemished: 3)
    expect orders.map(id => given(id)) == ["case 0+1", "case 1+0", "", "case 0+1"]
  })
}

test "the lot that's graded first doesn't let a later order jump the queue" {
  with_server(() => {
    ann = add_member("ann")
    orders = [buy(ann, [(case, 1), (plate, 1)]), buy(ann, [(case, 1)])]
    id = receive(organizer(), "both", [(case, 1), (plate, 1)]).int_at("id")
    _ = grade(organizer(), id, case, 1)
    expect orders.map(order => given(order)) == ["", ""]
    _ = grade(organizer(), id, plate, 1)
    expect orders.map(order => given(order)) == ["case 1+0, plate 1+0", ""]
  })
}

test "damage holds parts back" {
  with_server(() => {
    ann = add_member("ann")
    orders = List.filled_by(8, _ => buy(ann, [(case, 1)]))
    _ = deliver(case, 8, damaged: 2)
    expect orders.map(id => given(id) != "") == [true, true, true, true, true, true, false, false]
  })
}

test "blemished parts that nobody will take hold no good ones back" {
  with_server(() => {
    ann = add_member("ann")
    orders = List.filled_by(10, _ => buy(ann, [(case, 1)]))

    // One in five is damaged, and only the good ones can be sent, so those need one spare.
    _ = deliver(case, 3, blemished: 9, damaged: 3)
    expect figure(case, "reserve") == 1
    expect orders[..3].map(id => given(id)) == ["case 1+0", "case 1+0", ""]
  })
}

type Obstacle = factory_owes | uninspected | on_the_way | open_report

test "an order takes the reserve, but only once the part is finished" {
  obstacle = each(Obstacle.all)
  with_server(() => {
    ann = add_member("ann")
    first = buy(ann, [(case, 1)])
    _ = deliver(case, 2, damaged: 1)
    parcel = parcel_of(first)
    _ = forward(organizer(), parcel)
    last = buy(ann, [(case, 1)])

    // It doesn't matter who else is waiting.
    _ = (place(ann, [(case, 1)]), buy(ann, [(plate, 1)]), buy(ann, [(case, 1)]))

    var id = 0
    match obstacle {
      :uninspected => id = receive(organizer(), "late", [(case, 1)]).int_at("id")
      :open_report => id = report(ann, parcel, case, 1).int_at("id")
      :factory_owes | :on_the_way => {}
    }

    if obstacle != :on_the_way { _ = confirm(ann, parcel) }
    harness.set_ordered(case, if obstacle == :factory_owes { 3 } else { 2 })
    expect given(last) == ""

    match obstacle {
      :factory_owes => harness.set_ordered(case, 2)
      :uninspected => _ = organizer().delete("/shipments/{id}")
      :on_the_way => _ = confirm(ann, parcel)
      :open_report => _ = rule_on(organizer(), id, false)
    }

    expect given(last) == "case 1+0"
  })
}

// Each order wants nearly all of one part, so neither can be completed outside the reserve.
fn two_large_orders(ordered: Int) -> List<Int> {
  for part in [case, plate] { harness.set_ordered(part, ordered) }
  orders: List<Int> = [
    buy(add_member("ann"), [(case, 90), (plate, 1)]),
    buy(add_member("bob"), [(case, 1), (plate, 90)]),
  ]

  id = receive(organizer(), "all", [(case, 93), (plate, 93)]).int_at("id")
  for part in [case, plate] {
    expect grade(organizer(), id, part, 91, damaged: 2).status() == 204
  }

  orders
}

test "once the parts are finished, the last orders are served one after the other" {
  with_server(() => {
    orders = two_large_orders(ordered: 91)
    expect orders.map(id => given(id)) == ["case 90+0, plate 1+0", ""]
    expect forward(organizer(), parcel_of(orders[0])).status() == 204
    expect given(orders[1]) == ""
    expect confirm(organizer(), parcel_of(orders[0])).status() == 204
    expect given(orders[1]) == "case 1+0, plate 90+0"
  })
}

test "a part isn't finished while the factory owes any, and each is finished by itself" {
  with_server(() => {
    orders = two_large_orders(ordered: 92)
    expect orders.map(id => given(id)) == ["", ""]
    harness.set_ordered(case, 91)
    expect orders.map(id => given(id)) == ["case 90+0, plate 1+0", ""]
  })
}

test "a finished part's reserve goes to the earlier payer, before a small order can pass" {
  with_server(() => {
    harness.set_ordered(case, 91)
    orders = [buy(add_member("ann"), [(case, 90)]), buy(add_member("bob"), [(case, 1)])]
    _ = deliver(case, 91, damaged: 2)
    expect orders.map(id => given(id)) == ["case 90+0", ""]

    expect figure(case, "in_stock.good") == 1 and figure(case, "reserve") == 2
    send_home(organizer(), parcel_of(orders[0]))
    expect given(orders[1]) == "case 1+0"
  })
}

test "a finished part's reserve is used after the blemished parts that the order accepts" {
  with_server(() => {
    harness.set_ordered(case, 4)
    orders = [
      buy(add_member("ann"), [(case, 4)], blemishes: true),
      buy(add_member("bob"), [(case, 1)]),
    ]

    _ = deliver(case, 4, blemished: 1, damaged: 5)
    expect orders.map(id => given(id)) == ["case 3+1", ""]
    send_home(organizer(), parcel_of(orders[0]))
    expect given(orders[1]) == "case 1+0"
  })
}

test "after the first order to get a finished part, the others keep to the reserve" {
  with_server(() => {
    harness.set_ordered(case, 10)
    orders = List.filled_by(10, n => buy(add_member("member {n}"), [(case, 1)]))
    _ = deliver(case, 10, damaged: 10)
    expect orders.filter(id => given(id) != "") == orders[..5]
    expect figure(case, "in_stock.good") == 5

    for order in orders[..5] { send_home(organizer(), parcel_of(order)) }
    expect orders.filter(id => given(id) != "") == orders[..7]
  })
}

test "a replacement doesn't let its order take the finished parts that an earlier payer needs" {
  with_server(() => {
    (ann, bob) = (add_member("ann"), add_member("bob"))
    harness.set_ordered(case, 4)
    harness.set_delayed(case, true)  // Or the first case would be set aside for Ann.
    orders = [buy(ann, [(case, 2)]), buy(bob, [(case, 3)], splits: true)]
    _ = deliver(case, 1)
    send_home(organizer(), parcel_of(orders[1]))
    write_off(bob, parcel_of(orders[1]), case, 1)

    _ = deliver(case, 3, damaged: 4)
    expect orders.map(id => given(id)) == ["", "case 1+0 | case 1+0"]
    send_home(organizer(), parcel_of(orders[1]))
    expect orders.map(id => given(id)) == ["case 2+0", "case 1+0 | case 1+0"]
  })
}

test "payments and grades at the same moment give each part once, in sequence" {
  with_server(() => {
    ann = add_member("ann")
    orders = List.filled_by(3, _ => place(ann, [(case, 1), (plate, 1)]))
    id = receive(organizer(), "both", [(case, 2), (plate, 2)]).int_at("id")
    simulate(only: [], () => {
      _ = tasks.map_index(5, i => {
        if i < 3 { pay(orders[i]) } else { expect grade(organizer(), id, i - 2, 2).status() == 204 }
      })
    })

    for order in orders {
      is_early = ann.get("/orders/{order}").int_at("paid_position") <= 2
      expect given(order) == if is_early { "case 1+0, plate 1+0" } else { "" }
    }
  })
}
