"""Starts two copies of the built server for a script, and calls them."""
import http.client
import json
import os
import random
import secrets
import subprocess
import time
from concurrent.futures import ThreadPoolExecutor

PORTS = [int(os.environ["PORT"]), int(os.environ["PORT"]) + 1]
ORGANIZER = secrets.token_hex(16)
slowest = {}


def call(method, path, body=None, token=ORGANIZER):
    connection = http.client.HTTPConnection("127.0.0.1", random.choice(PORTS), timeout=60)
    headers = {"authorization": f"Bearer {token}", "content-type": "application/json"}
    began = time.monotonic()
    connection.request(method, path, None if body is None else json.dumps(body), headers)
    reply = connection.getresponse()
    text = reply.read()
    connection.close()
    route = method + " " + "".join(c for c in path.split("?")[0] if not c.isdigit())
    slowest[route] = max(slowest.get(route, 0), time.monotonic() - began)
    assert reply.status < 300, (method, path, reply.status, text)
    return json.loads(text) if text else None


def every(path):
    page = call("GET", path)
    items = page["items"]
    while page.get("next"):
        page = call("GET", f"{path}?after={page['next']}")
        items += page["items"]
    return items


def at_once(work, items):
    with ThreadPoolExecutor(8) as pool:
        return list(pool.map(work, items))


def deliver(reference, grades):
    lines = [{"part_id": part, "quantity": sum(lot.values())} for part, lot in grades.items()]
    shipment = call("POST", "/shipments", {"reference": reference, "lines": lines})["id"]
    at_once(lambda part: call("PUT", f"/shipments/{shipment}/grades/{part}", grades[part]), grades)


def start(port):
    settings = dict(os.environ, PORT=str(port), ORGANIZER_TOKEN=ORGANIZER)
    with open(f"{port}.log", "w") as log:
        return subprocess.Popen([os.environ["PROGRAM"]], env=settings, stderr=log)


def wait_for(port):
    for _ in range(600):
        try:
            connection = http.client.HTTPConnection("127.0.0.1", port, timeout=5)
            connection.request("GET", "/healthz")
            if connection.getresponse().status == 200:
                return
        except OSError:
            pass
        time.sleep(0.1)
    raise AssertionError("the server didn't start")


def serve(run):
    servers = [start(port) for port in PORTS]
    try:
        for port in PORTS:
            wait_for(port)
        run()
    finally:
        for server in servers:
            server.terminate()
            server.wait()
        for route, seconds in sorted(slowest.items()):
            print(f"{seconds:6.2f} s at most for {route}")
