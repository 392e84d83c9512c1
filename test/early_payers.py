#!/usr/bin/env python3
"""Sets cases aside for the earliest of 300 payers, and times reading an order with 10 parts."""
import statistics
import time

from servers import call, deliver, every, serve

MEMBERS = 300


def add_parts(names):
    return [call("POST", "/parts", {"name": name, "ordered": 315})["id"] for name in names]


def everyone_buys(parts):
    """Every third payer accepts splits. Returns the orders' ids, in the sequence of payment."""
    ids = []
    for payer in range(1, MEMBERS + 1):
        account = call("POST", "/accounts", {"name": f"payer {payer}", "role": "member"})["id"]
        order = {
            "region_id": 1,
            "address": "1 Key Street",
            "accepts_blemishes": False,
            "accepts_splits": payer % 3 == 0,
            "lines": [{"part_id": part, "quantity": 1} for part in parts],
        }
        token = call("POST", f"/accounts/{account}/token")["token"]
        ids.append(call("POST", "/orders", order, token)["id"])
        call("POST", f"/orders/{ids[-1]}/payment")
    return ids


def payers(is_wanted):
    return [order["paid_position"] for order in every("/orders") if is_wanted(order)]


def refusers(first, last):
    return [payer for payer in range(first, last + 1) if payer % 3]


def totals(field):
    return [part[field] for part in call("GET", "/overview")["parts"]]


def cases_come_first():
    case, plate, board = add_parts(["case", "plate", "board"])
    ids = everyone_buys([case, plate, board])

    deliver("cases", {case: {"good": 100, "damaged": 5}})
    assert totals("reserve") == [5, 0, 0] and totals("set_aside") == [64, 0, 0]
    assert [parcel["order_id"] for parcel in every("/parcels")] == ids[2:95:3]
    assert payers(lambda order: order["lines"][0]["set_aside"]) == refusers(1, 95)

    deliver("the rest", {plate: {"good": 150}, board: {"good": 150}})
    assert payers(lambda order: order["status"] == "allocated") == list(range(1, 96))
    assert payers(lambda order: order["lines"][1]["set_aside"]) == refusers(97, 149)
    assert totals("set_aside") == [0, 36, 36]


def an_order_is_read_quickly():
    parts = add_parts(f"part {n}" for n in range(10))
    last = everyone_buys(parts)[-1]
    deliver("nine of ten", {part: {"good": 200, "damaged": 5} for part in parts[:9]})

    seconds = []
    for _ in range(9):
        began = time.monotonic()
        assert call("GET", f"/orders/{last}")["is_due"]
        seconds.append(time.monotonic() - began)
    assert statistics.median(seconds) < 0.5, seconds


def run():
    call("POST", "/regions", {"name": "Europe"})
    cases_come_first()
    an_order_is_read_quickly()


serve(run)
