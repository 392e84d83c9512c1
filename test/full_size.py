#!/usr/bin/env python3
"""Runs a whole group order through two copies of the built server, with many callers at once."""
import http.client
import json
import os
import random
import secrets
import subprocess
import time
from concurrent.futures import ThreadPoolExecutor

MEMBERS = int(os.environ.get("MEMBERS", 300))
PARTS = 200  # The most that the catalog holds.
PORTS = [int(os.environ["PORT"]), int(os.environ["PORT"]) + 1]
ORGANIZER = secrets.token_hex(16)
slowest = {}


def call(method, path, body=None, token=ORGANIZER):
    connection = http.client.HTTPConnection("127.0.0.1", random.choice(PORTS), timeout=60)
    headers = {"authorization": f"Bearer {token}", "content-type": "application/json"}
    began = time.monotonic()
    connection.request(method, path, None if body is None else json.dumps(body), headers)
    reply = connection.getresponse()
    text = reply.read()
    connection.close()
    route = method + " " + "".join(c for c in path.split("?")[0] if not c.isdigit())
    slowest[route] = max(slowest.get(route, 0), time.monotonic() - began)
    assert reply.status < 300, (method, path, reply.status, text)
    return json.loads(text) if text else None


def every(path):
    page = call("GET", path)
    items = page["items"]
    while page.get("next"):
        page = call("GET", f"{path}?after={page['next']}")
        items += page["items"]
    return items


def at_once(work, items):
    with ThreadPoolExecutor(8) as pool:
        return list(pool.map(work, items))


def start(port):
    settings = dict(os.environ, PORT=str(port), ORGANIZER_TOKEN=ORGANIZER)
    with open(f"{port}.log", "w") as log:
        return subprocess.Popen([os.environ["PROGRAM"]], env=settings, stderr=log)


def wait_for(port):
    for _ in range(600):
        try:
            connection = http.client.HTTPConnection("127.0.0.1", port, timeout=5)
            connection.request("GET", "/healthz")
            if connection.getresponse().status == 200:
                return
        except OSError:
            pass
        time.sleep(0.1)
    raise AssertionError("the server didn't start")


def deliver(reference, grades):
    lines = [{"part_id": part, "quantity": sum(lot.values())} for part, lot in grades.items()]
    shipment = call("POST", "/shipments", {"reference": reference, "lines": lines})["id"]
    at_once(lambda part: call("PUT", f"/shipments/{shipment}/grades/{part}", grades[part]), grades)


def check_parcels(orders):
    """Checks consent and splits, and returns the parcels."""
    parcels = every("/parcels")
    for parcel in parcels:
        order = orders[parcel["order_id"]]
        assert order["accepts_blemishes"] or not any(line["blemished"] for line in parcel["lines"])
        held = {line["part_id"]: line["good"] + line["blemished"] for line in parcel["lines"]}
        wanted = {line["part_id"]: line["quantity"] for line in order["lines"]}
        assert order["accepts_splits"] or held == wanted
    return parcels


def run():
    region = call("POST", "/regions", {"name": "Europe"})["id"]
    parts = at_once(
        lambda n: call("POST", "/parts", {"name": f"part {n}", "ordered": 1_000_000})["id"],
        range(PARTS))

    def join(n):
        choose = random.Random(n)
        account = call("POST", "/accounts", {"name": f"member {n}", "role": "member"})["id"]
        token = call("POST", f"/accounts/{account}/token")["token"]
        wanted = parts if n == 0 else choose.sample(parts[:12], 5)
        order = {
            "region_id": region,
            "address": "x" * 500,
            "accepts_blemishes": choose.random() < 0.4,
            "accepts_splits": choose.random() < 0.3,
            "lines": [{"part_id": part, "quantity": choose.randint(1, 3)} for part in wanted],
        }
        order_id = call("POST", "/orders", order, token)["id"]
        call("POST", f"/orders/{order_id}/payment")
        return order_id, order

    orders = dict(at_once(join, range(MEMBERS)))
    assert sorted(order["paid_position"] for order in every("/orders")) == list(range(1, MEMBERS + 1))

    short = {"good": MEMBERS // 3, "blemished": MEMBERS // 10, "damaged": MEMBERS // 30}
    deliver("short", {part: short for part in parts[:12]})
    parcels = check_parcels(orders)
    assert MEMBERS // 4 < len(parcels) < MEMBERS
    assert call("GET", "/overview")["extras_blocked_by"] == "orders_waiting"
    at_once(lambda each: call("POST", f"/parcels/{each['id']}/forwarding", {"tracking": "T"}), parcels)

    deliver("largest", {part: {"good": 900_000, "damaged": 100_000} for part in parts})
    lines = [line for parcel in check_parcels(orders) for line in parcel["lines"]]
    paid_for = sum(line["quantity"] for order in orders.values() for line in order["lines"])
    assert sum(line["good"] + line["blemished"] for line in lines) == paid_for

    first = call("GET", "/overview")["parts"][0]
    call("POST", "/extras", {"part_id": first["part_id"], **first["extras"]})
    assert call("GET", "/overview")["parts"][0]["in_stock"]["good"] == first["reserve"] > 0


servers = [start(port) for port in PORTS]
try:
    for port in PORTS:
        wait_for(port)
    run()
finally:
    for server in servers:
        server.terminate()
        server.wait()
    for route, seconds in sorted(slowest.items()):
        print(f"{seconds:6.2f} s at most for {route}")
