#!/usr/bin/env python3
"""Runs a whole group order through two copies of the built server, with many callers at once."""
import os
import random

from servers import at_once, call, deliver, every, serve

MEMBERS = int(os.environ.get("MEMBERS", 300))
PARTS = 200  # The most that the catalog holds.


def check_parcels(orders):
    """Checks consent and splits, and returns the parcels."""
    parcels = every("/parcels")
    for parcel in parcels:
        order = orders[parcel["order_id"]]
        assert order["accepts_blemishes"] or not any(line["blemished"] for line in parcel["lines"])
        held = {line["part_id"]: line["good"] + line["blemished"] for line in parcel["lines"]}
        wanted = {line["part_id"]: line["quantity"] for line in order["lines"]}
        assert order["accepts_splits"] or held == wanted
    return parcels


def run():
    region = call("POST", "/regions", {"name": "Europe"})["id"]
    parts = at_once(
        lambda n: call("POST", "/parts", {"name": f"part {n}", "ordered": 1_000_000})["id"],
        range(PARTS))

    def join(n):
        choose = random.Random(n)
        account = call("POST", "/accounts", {"name": f"member {n}", "role": "member"})["id"]
        token = call("POST", f"/accounts/{account}/token")["token"]
        wanted = parts if n == 0 else choose.sample(parts[:12], 5)
        order = {
            "region_id": region,
            "address": "x" * 500,
            "accepts_blemishes": choose.random() < 0.4,
            "accepts_splits": choose.random() < 0.3,
            "lines": [{"part_id": part, "quantity": choose.randint(1, 3)} for part in wanted],
        }
        order_id = call("POST", "/orders", order, token)["id"]
        call("POST", f"/orders/{order_id}/payment")
        return order_id, order

    orders = dict(at_once(join, range(MEMBERS)))
    assert sorted(order["paid_position"] for order in every("/orders")) == list(range(1, MEMBERS + 1))

    short = {"good": MEMBERS // 3, "blemished": MEMBERS // 10, "damaged": MEMBERS // 30}
    deliver("short", {part: short for part in parts[:12]})
    parcels = check_parcels(orders)
    assert MEMBERS // 4 < len(parcels) < MEMBERS
    assert call("GET", "/overview")["extras_blocked_by"] == "orders_waiting"
    at_once(lambda each: call("POST", f"/parcels/{each['id']}/forwarding", {"tracking": "T"}), parcels)

    deliver("largest", {part: {"good": 900_000, "damaged": 100_000} for part in parts})
    lines = [line for parcel in check_parcels(orders) for line in parcel["lines"]]
    paid_for = sum(line["quantity"] for order in orders.values() for line in order["lines"])
    assert sum(line["good"] + line["blemished"] for line in lines) == paid_for

    first = call("GET", "/overview")["parts"][0]
    call("POST", "/extras", {"part_id": first["part_id"], **first["extras"]})
    assert call("GET", "/overview")["parts"][0]["in_stock"]["good"] == first["reserve"] > 0


serve(run)
