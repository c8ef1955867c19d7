"""Runs two copies of the built server on one database, and calls them. The scripts here and in slow/
import this. It has no #! line, so `stet test --scripts` doesn't run it."""
import datetime
import json
import os
import subprocess
import sys
import time
import urllib.error
import urllib.request
from concurrent.futures import ThreadPoolExecutor
from contextlib import contextmanager
from dataclasses import dataclass
from fractions import Fraction

ADMIN_TOKEN = "a token for these scripts only"
PORTS = [int(os.environ.get("PORT", 8080)) + copy for copy in (0, 1)]
MEASURES = ["moisture", "starch", "fiber"]


@dataclass
class Reply:
    status: int
    body: bytes
    seconds: float

    def json(self):
        """Decimals are read as exact fractions."""
        return json.loads(self.body, parse_float=Fraction)


def call(method, path, body=None, *, copy=0, token=ADMIN_TOKEN, allowed=(200, 201)):
    """Sends a request to one copy of the server, and fails unless its status is allowed."""
    request = urllib.request.Request(
        f"http://127.0.0.1:{PORTS[copy]}{path}",
        method=method,
        data=None if body is None else json.dumps(body).encode(),
        headers={"authorization": f"Bearer {token}", "content-type": "application/json"},
    )
    began = time.monotonic()
    try:
        response = urllib.request.urlopen(request, timeout=60)
    except urllib.error.HTTPError as refusal:
        response = refusal
    reply = Reply(response.status, response.read(), time.monotonic() - began)
    assert reply.status in allowed, f"{method} {path} should get one of {allowed}, but got {reply}"
    return reply


def wait_until_up(copy):
    for _ in range(300):
        try:
            urllib.request.urlopen(f"http://127.0.0.1:{PORTS[copy]}/healthz", timeout=5).close()
            return
        except OSError:
            time.sleep(0.1)
    raise SystemExit("the server didn't start")


@contextmanager
def two_servers(log_folder):
    servers = []
    try:
        for copy, port in enumerate(PORTS):
            program = os.environ.get("PROGRAM", "tmp/main")
            settings = {**os.environ, "PORT": str(port), "ADMIN_TOKEN": ADMIN_TOKEN}
            with open(f"{log_folder}/server{copy}.log", "w") as log:
                servers.append(subprocess.Popen([program], env=settings, stderr=log))
            wait_until_up(copy)
        yield
    finally:
        for server in servers:
            server.terminate()
            server.wait()


def add_member(name):
    return call("POST", "/members", {"name": name}).json()["id"]


def add_lot(member, bags, age, results, verdict="passed"):
    day = datetime.date.today() - datetime.timedelta(days=age)
    lot = call("POST", "/lots", {"member_id": member, "bags": bags, "delivered_on": str(day)}).json()
    call("PUT", f"/lots/{lot['id']}/results", dict(zip(MEASURES, results)))
    if verdict:
        call("POST", f"/lots/{lot['id']}/safety-checks", {"name": "cyanide", "verdict": verdict})


def all_lots():
    lots, query = {}, ""
    while True:
        page = call("GET", "/lots" + query).json()
        lots.update((lot["id"], lot) for lot in page["items"])
        if not page.get("next"):
            return lots
        query = "?after=" + page["next"]


def write_off_stock():
    with ThreadPoolExecutor(4) as pool:
        drawn = {id: lot["bags"] - lot["bags_left"] for id, lot in all_lots().items() if lot["bags_left"]}
        list(pool.map(lambda id: call("PATCH", f"/lots/{id}", {"bags": drawn[id]}), drawn))


def add_order(bags, moisture, starch, fiber, **more):
    limits = {"moisture": {"max": moisture}, "starch": {"min": starch}, "fiber": {"max": fiber}}
    return call("POST", "/orders", {"buyer": "Ibadan Bakery", "bags": bags, "limits": limits, **more}).json()


def read_order(order):
    return call("GET", f"/orders/{order['id']}").json()


def correct(order, changes, allowed=(200,), **options):
    return call("PATCH", f"/orders/{order['id']}", changes, allowed=allowed, **options)


def match(order, allowed=(200,), **options):
    return call("GET", f"/orders/{order['id']}/match", allowed=allowed, **options)


def fill(order, allowed=(200,), **options):
    return call("POST", f"/orders/{order['id']}/fill", allowed=allowed, **options)


def run(scenes, log_folder="."):
    """Runs the scenes that the command line names, or else all of them. Each begins with no stock."""
    by_name = {scene.__name__: scene for scene in scenes}
    with two_servers(log_folder):
        for name in sys.argv[1:] or by_name:
            write_off_stock()
            by_name[name]()
