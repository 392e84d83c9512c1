#!/usr/bin/env python3
"""Has one grade give every part to every member, which has to fit in a request's time limit.

Until then, all the other parts are set aside. So the parcel tables are empty, which is when
Postgres plans the rules' queries worst.
"""
import os
import subprocess

from servers import at_once, call, deliver, every, serve

MEMBERS = 300
PARTS = 200  # The most that the catalog holds.


def psql(statements):
    """Adds rows directly, where calling the routes would take minutes."""
    subprocess.run(["psql", "-q", os.environ["DATABASE_URL"], "-c", statements], check=True)


def run():
    call("POST", "/regions", {"name": "Europe"})
    psql(f"""
        insert into part (name, ordered) select 'part ' || n, 1000 from generate_series(1, {PARTS}) n;
        insert into orders
          (member_id, region_id, address, accepts_blemishes, accepts_splits, paid_position)
        select 1, 1, '1 Key Street', false, false, n from generate_series(1, {MEMBERS}) n;
        insert into order_line select orders.id, part.id, 2 from orders, part
        """)
    lines = [{"part_id": part, "quantity": 1000} for part in range(2, PARTS + 1)]
    shipment = call("POST", "/shipments", {"reference": "all but one", "lines": lines})["id"]
    psql("update lot set inspector_id = 1, good = 900, damaged = 100 where part_id > 2; analyze")
    call("PUT", f"/shipments/{shipment}/grades/2", {"good": 900, "damaged": 100})

    each = [0] + [2] * (PARTS - 1)
    for order in every("/orders") + at_once(lambda n: call("GET", f"/orders/{n}"), range(1, 17)):
        assert order["is_due"] and [line["set_aside"] for line in order["lines"]] == each
    totals = [part["set_aside"] for part in call("GET", "/overview")["parts"]]
    assert totals == [count * MEMBERS for count in each] and every("/parcels") == []

    deliver("the last", {1: {"good": 900, "damaged": 100}})
    assert [len(parcel["lines"]) for parcel in every("/parcels")] == [PARTS] * MEMBERS
    assert call("GET", "/overview")["extras_blocked_by"] is None
    call("POST", "/extras", {"part_id": 1, "good": 1})

    [labeled] = call("GET", "/parcels?order_id=1")["items"]
    call("PATCH", "/orders/1", {"address": "2 Cap Road"})
    [repacked] = call("GET", "/parcels?order_id=1")["items"]
    assert repacked["id"] != labeled["id"] and repacked["lines"] == labeled["lines"]

    forwarding = f"/parcels/{repacked['id']}/forwarding"
    call("POST", forwarding, {"tracking": "T0"})
    call("PUT", forwarding, {"tracking": "T1"})
    call("DELETE", forwarding)
    assert call("GET", "/parcels?order_id=1")["items"] == [repacked]

    call("POST", forwarding, {"tracking": "T2"})
    call("PATCH", "/orders/1", {"address": "3 Switch Lane"})
    call("DELETE", forwarding)
    [returned] = call("GET", "/parcels?order_id=1")["items"]
    assert returned["id"] != repacked["id"] and returned["lines"] == labeled["lines"]

    # One part goes from every parcel but the first, and each keeps all its others.
    psql("update orders set accepts_splits = true")
    call("PUT", f"/shipments/{shipment}/grades/2", {"good": 3, "damaged": 997})
    corrected = sorted(every("/parcels"), key=lambda parcel: parcel["order_id"])
    assert corrected[0] == returned and corrected[1]["lines"][1]["good"] == 1
    assert [len(parcel["lines"]) for parcel in corrected] == [PARTS] * 2 + [PARTS - 1] * (MEMBERS - 2)


serve(run)
