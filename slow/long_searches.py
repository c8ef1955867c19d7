#!/usr/bin/env python3
"""Sends repeats and revokes tokens during searches that take many seconds, on two real servers.
It takes about two minutes, so the gate doesn't run it. After `stet build`:

    DATA=$(mktemp -d) kit/bin/with-database slow/long_searches.py
"""
import datetime
import json
import os
import subprocess
import time
import urllib.error
import urllib.request
from concurrent.futures import ThreadPoolExecutor

ADMIN = "a token for this script only"
SALES_TOKEN = "/accounts/2/token"
PORTS = [int(os.environ.get("PORT", 8080)) + copy for copy in (0, 1)]
pool = ThreadPoolExecutor(8)


def call(method, path, body=None, token=ADMIN, copy=0):
    """Returns the status, the body and when they came."""
    request = urllib.request.Request(
        f"http://127.0.0.1:{PORTS[copy]}{path}",
        method=method,
        data=None if body is None else json.dumps(body).encode(),
        headers={"authorization": f"Bearer {token}"},
    )
    try:
        reply = urllib.request.urlopen(request, timeout=60)
    except urllib.error.HTTPError as refusal:
        reply = refusal
    return reply.status, reply.read(), time.monotonic()


def done(method, path, body=None):
    status, text, _ = call(method, path, body)
    assert status < 300, (method, path, status, text)
    return json.loads(text or "null")


def wait_until_up(copy):
    for _ in range(300):
        try:
            return call("GET", "/healthz", copy=copy)
        except OSError:
            time.sleep(0.1)
    raise SystemExit("the server didn't start")


def add_lot(n):
    day = datetime.date.today() - datetime.timedelta(days=n % 91)
    lot = done("POST", "/lots", {"member_id": 1, "bags": 8 + 7 * n % 53, "delivered_on": str(day)})
    results = {"moisture": 900 + 37 * n * n % 601, "starch": 6600 + 53 * n * n % 1601, "fiber": 100 + 29 * n * n % 223}
    done("PUT", f"/lots/{lot['id']}/results", {name: value / 100 for name, value in results.items()})
    done("POST", f"/lots/{lot['id']}/safety-checks", {"name": "cyanide", "verdict": "passed"})


def add_load(bags, batch_bags=50, moisture=11, starch=76, fiber=1.9):
    limits = {"moisture": {"max": moisture}, "starch": {"min": starch}, "fiber": {"max": fiber}}
    order = done("POST", "/orders", {"buyer": "Kano Mills", "bags": bags, "batch_bags": batch_bags, "limits": limits})
    return f"/orders/{order['id']}"


def bags_left():
    page = done("GET", "/lots")
    total = sum(lot["bags_left"] for lot in page["items"])
    while page.get("next"):
        page = done("GET", "/lots?after=" + page["next"])
        total += sum(lot["bags_left"] for lot in page["items"])
    return total


def tokens_ended_during_searches():
    for order in [add_load(10_000, 100, 10, 78, 1.6), add_load(1_000)]:
        for ending in ["DELETE", "POST"]:
            token = done("POST", SALES_TOKEN)["token"]
            asked = [pool.submit(call, method, order + action, token=token) for method, action in [("GET", "/match"), ("POST", "/fill")]]
            time.sleep(0.2)
            done(ending, SALES_TOKEN)
            for status, text, _ in (reply.result() for reply in asked):
                assert status == 401 and b"outcome" not in text, (status, text)
            assert done("GET", order)["status"] == "open"


def refusal_overtaken_by_a_fill():
    """While one server finds that a load can't be made, it's cut down and filled through the other."""
    order = add_load(10_000, 100, 10, 78, 1.6)
    first = pool.submit(call, "POST", order + "/fill")
    time.sleep(0.2)
    done("PATCH", order, {"bags": 1})
    status, sheet, _ = call("POST", order + "/fill", copy=1)
    assert status == 200 and first.result()[:2] == (200, sheet)


def repeat_beside_other_loads():
    order, others, before = add_load(5_000), [add_load(1_000) for _ in range(3)], bags_left()
    began = time.monotonic()
    search_seconds = call("GET", order + "/match")[2] - began
    first = pool.submit(call, "POST", order + "/fill")
    time.sleep(search_seconds * 2 / 3)
    repeat = pool.submit(call, "POST", order + "/fill")
    status, sheet, filled_at = first.result()
    statuses = list(pool.map(lambda other: call("POST", other + "/fill")[0], others))
    print(f"a search took {search_seconds:.1f} s, and its repeat {repeat.result()[2] - filled_at:.1f} s more")
    assert status == 200 and repeat.result()[:2] == (200, sheet)
    assert before - bags_left() == 5_000 + 1_000 * statuses.count(200)


def searches_that_run_out_of_time():
    """They'd take minutes. Meanwhile the order is cut down and filled, and one caller's token ends."""
    list(pool.map(add_lot, range(1_000, 2_500)))
    pinned = {name: {"min": value, "max": value} for name, value in [("moisture", 12), ("starch", 74), ("fiber", 2.1)]}
    order, token = add_load(4_700, 47), done("POST", SALES_TOKEN)["token"]
    done("PATCH", order, {"limits": pinned})
    began, first = time.monotonic(), pool.submit(call, "POST", order + "/fill")
    matches = [pool.submit(call, "GET", order + "/match", token=caller) for caller in [token, ADMIN]]
    time.sleep(1)
    done("DELETE", SALES_TOKEN)
    done("PATCH", order, {"bags": 1, "limits": {name: {"min": 0, "max": 100} for name in pinned}})
    status, sheet, _ = call("POST", order + "/fill", copy=1)
    print(f"a fill whose order was filled meanwhile took {first.result()[2] - began:.1f} s")
    assert status == 200 and first.result()[:2] == (200, sheet)
    assert [match.result()[0] for match in matches] == [401, 504]


servers = []
try:
    for copy, port in enumerate(PORTS):
        settings = {**os.environ, "PORT": str(port), "ADMIN_TOKEN": ADMIN}
        servers.append(subprocess.Popen([os.environ.get("PROGRAM", "tmp/main")], env=settings, stderr=subprocess.DEVNULL))
        wait_until_up(copy)
    done("POST", "/accounts", {"name": "Sade", "role": "sales"})
    done("POST", "/members", {"name": "Adaeze"})
    for n in range(1_000):
        add_lot(n)
    tokens_ended_during_searches()
    refusal_overtaken_by_a_fill()
    repeat_beside_other_loads()
    searches_that_run_out_of_time()
finally:
    for server in servers:
        server.terminate()
        server.wait()
