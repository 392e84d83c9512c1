import keys
import tasks
import server/scenarios
import ./harness {
  add_member, buy, cancel, case, deliver, figure, forward, given, grade, organizer, outlook,
  parcel_of, plate, receive, report, rule_on, send_home, set_delayed, set_ordered, with_run,
}

with scenarios
with Keys, keys.KeyChecks = harness.fake_keys()

const kit = [(case, 1), (plate, 1)]
const one_case = [(case, 1)]

fn parcels(orders: [Int]) -> List<Text> { orders.map(id => given(id)) }
fn outlooks(orders: [Int]) -> List<Text> { orders.map(id => outlook(id)) }

test "an early payer's case waits for their plate" {
  with_run(10, 10, () => {
    ann = add_member("ann")
    orders = [
      buy(ann, kit),
      buy(add_member("bob"), kit, splits: true),
      buy(add_member("cy"), one_case),
    ]
    _ = deliver(case, 1)
    expect parcels(orders) == ["", "", ""]
    expect outlooks(orders) == ["due, case aside 1", "due", "due"]
    shown = ann.get("/orders/{orders[0]}")
    expect ["waiting", "set_aside", "uncovered"].map(field => shown.int_at("lines.0.{field}"))
      == [1, 1, 0]
    expect figure(case, "in_stock.good") == 1 and figure(case, "set_aside") == 1

    _ = deliver(case, 1)
    expect parcels(orders) == ["", "case 1+0", ""]
    _ = deliver(plate, 1)
    expect parcels(orders) == ["case 1+0, plate 1+0", "case 1+0", ""]
    expect not ann.get("/orders/{orders[0]}").contains("is_due")
    expect figure(case, "set_aside") == 0 and figure(plate, "set_aside") == 0
  })
}

test "an order that isn't due is passed, and takes no parcel back once it is" {
  with_run(10, 1, () => {
    orders = [
      buy(add_member("ann"), kit),
      buy(add_member("bob"), kit),
      buy(add_member("cy"), one_case),
    ]
    _ = deliver(case, 2)
    expect parcels(orders) == ["", "", "case 1+0"]
    expect outlooks(orders) == ["due, case aside 1", "plate short 1", ""]
    expect organizer().get("/orders/{orders[1]}").json_at("is_due") == "false"

    parcel = parcel_of(orders[2])
    set_ordered(plate, 2)
    expect outlook(orders[1]) == "due" and parcel_of(orders[2]) == parcel

    expect cancel(organizer(), orders[0]).status() == 204
    expect outlooks(orders) == ["", "due, case aside 1", ""]
  })
}

test "a delayed part doesn't hold up the others" {
  with_run(10, 10, () => {
    orders = [buy(add_member("ann"), kit), buy(add_member("bob"), one_case)]
    _ = deliver(case, 1)
    expect outlook(orders[0]) == "due, case aside 1"

    set_delayed(plate, true)
    expect outlook(orders[0]) == "plate short 1" and parcels(orders) == ["", "case 1+0"]
    expect figure(plate, "factory_owes") == 10

    set_ordered(plate, 10)
    expect organizer().get("/parts").json_at("items.1.is_delayed") == "true"
    expect organizer().put("/parts/2", `{"name":"plate","ordered":10,"is_delayed":"yes"}`).status()
      == 400

    _ = receive(organizer(), "a plate", [(plate, 1)])
    expect outlook(orders[0]) == "due"
  })
}

test "a finished part's reserve can be set aside" {
  with_run(1, 10, () => {
    orders = [buy(add_member("ann"), kit), buy(add_member("bob"), one_case)]
    _ = deliver(case, 1, damaged: 1)
    expect figure(case, "reserve") == 1 and parcels(orders) == ["", ""]
    expect outlooks(orders) == ["due, case aside 1", "case short 1"]

    _ = deliver(plate, 1)
    expect parcels(orders) == ["case 1+0, plate 1+0", ""]
  })
}

test "an order that waits for the reserve keeps what's set aside, and isn't stranded" {
  with_run(2, 2, () => {
    ann = add_member("ann")
    orders = [buy(ann, kit), buy(add_member("bob"), kit), buy(add_member("cy"), one_case)]
    _ = deliver(case, 2)
    expect outlooks(orders[..2]) == ["due, case aside 1", "due, case aside 1"]

    _ = deliver(plate, 2, damaged: 1)
    expect parcels(orders) == ["case 1+0, plate 1+0", "", ""]
    expect figure(plate, "reserve") == 1 and outlook(orders[1]) == "due, case aside 1"

    send_home(ann, parcel_of(orders[0]))
    expect parcels(orders[1..]) == ["case 1+0, plate 1+0", ""]
  })
}

test "what's set aside follows the members' choices" {
  with_run(10, 10, () => {
    (ann, bob) = (add_member("ann"), add_member("bob"))
    orders = [
      buy(ann, kit),
      buy(bob, kit, blemishes: true),
      buy(add_member("cy"), one_case, blemishes: true),
    ]
    _ = deliver(case, 1, blemished: 1)
    expect outlooks(orders) == ["due, case aside 1", "due, case aside 1", "due"]
    expect parcels(orders) == ["", "", ""] and figure(case, "set_aside") == 2

    _ = bob.patch("/orders/{orders[1]}", `{"accepts_blemishes":false}`)
    expect outlook(orders[1]) == "due" and parcels(orders) == ["", "", "case 0+1"]

    _ = ann.patch("/orders/{orders[0]}", `{"accepts_splits":true}`)
    expect given(orders[0]) == "case 1+0"
    parcel = parcel_of(orders[0])
    _ = ann.patch("/orders/{orders[0]}", `{"accepts_splits":false}`)
    expect ann.get("/parcels/{parcel}").status() == 404
    expect outlook(orders[0]) == "due, case aside 1"
  })
}

test "a grown reserve and a replacement take what's set aside" {
  with_run(10, 10, () => {
    bob = add_member("bob")
    orders = [buy(add_member("ann"), kit), buy(bob, one_case)]
    _ = deliver(case, 2)
    expect forward(organizer(), parcel_of(orders[1])).status() == 204
    expect outlook(orders[0]) == "due, case aside 1"

    id = report(bob, parcel_of(orders[1]), case, 1).int_at("id")
    expect figure(case, "reserve") == 1 and outlook(orders[0]) == "due"

    _ = rule_on(organizer(), id, true)
    expect parcels(orders) == ["", "case 1+0 | case 1+0"] and outlook(orders[0]) == "due"
  })
}

test "a corrected grade takes what's set aside before any parcel" {
  with_run(10, 10, () => {
    orders = [buy(add_member("ann"), kit), buy(add_member("bob"), one_case)]
    shipment = deliver(case, 2)
    parcel = parcel_of(orders[1])
    expect grade(organizer(), shipment, case, 1, blemished: 1).status() == 204
    expect outlook(orders[0]) == "due" and parcel_of(orders[1]) == parcel
  })
}

test "an order that's read during a grade and a delay is shown as it was at one moment" {
  with_run(10, 10, () => {
    ann = add_member("ann")
    orders = [buy(ann, kit), buy(add_member("bob"), one_case)]
    shipment = receive(organizer(), "a case", one_case).int_at("id")
    simulate(only: [], () => {
      _ = tasks.map_index(3, i => match i {
        0 => expect grade(organizer(), shipment, case, 1).status() == 204
        1 => set_delayed(plate, true)
        else => expect outlook(orders[0]) is "due" | "due, case aside 1" | "plate short 1"
      })
    })

    expect parcels(orders) == ["", "case 1+0"] and outlook(orders[0]) == "plate short 1"
  })
}
