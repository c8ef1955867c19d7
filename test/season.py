#!/usr/bin/env python3
"""Runs two copies of the built server on one database, with 1,000 lots in stock. Orders are filled
through both at once, and then every sheet and lot is audited in exact fractions. Truckloads are
then filled from a stock of their own, and orders are corrected through both."""
import datetime
import json
import os
import random
import statistics
import subprocess
import time
import urllib.error
import urllib.request
from collections import Counter
from concurrent.futures import ThreadPoolExecutor
from fractions import Fraction

TOKEN = "a token for this script only"
PORTS = [int(os.environ["PORT"]), int(os.environ["PORT"]) + 1]
MEASURES = ["moisture", "starch", "fiber"]
rng = random.Random(1)


def call(method, path, body=None, copy=0, allowed=(200, 201)):
    request = urllib.request.Request(
        f"http://127.0.0.1:{PORTS[copy]}{path}",
        method=method,
        data=None if body is None else json.dumps(body).encode(),
        headers={"authorization": f"Bearer {TOKEN}", "content-type": "application/json"},
    )
    try:
        reply = urllib.request.urlopen(request, timeout=60)
    except urllib.error.HTTPError as refusal:
        reply = refusal
    text = reply.read()
    assert reply.status in allowed, (method, path, reply.status, text)
    return json.loads(text, parse_float=Fraction)


def wait_until_up(copy):
    for _ in range(300):
        try:
            urllib.request.urlopen(f"http://127.0.0.1:{PORTS[copy]}/healthz", timeout=5).close()
            return
        except OSError:
            time.sleep(0.1)
    raise SystemExit("the server didn't start")


def add_lot(member, bags, age, results, verdict):
    day = datetime.date.today() - datetime.timedelta(days=age)
    lot = call("POST", "/lots", {"member_id": member, "bags": bags, "delivered_on": str(day)})
    call("PUT", f"/lots/{lot['id']}/results", dict(zip(MEASURES, results)))
    if verdict:
        call("POST", f"/lots/{lot['id']}/safety-checks", {"name": "cyanide", "verdict": verdict})


def percent(low, high):
    return rng.randint(low * 100, high * 100) / 100


def some_results():
    return [percent(9, 15), percent(65, 85), percent(1, 4)]


def add_order(bags, moisture, starch, fiber, **more):
    limits = {"moisture": {"max": moisture}, "starch": {"min": starch}, "fiber": {"max": fiber}}
    return call("POST", "/orders", {"buyer": "Ibadan Bakery", "bags": bags, "limits": limits, **more})


def fill(job):
    order, copy = job
    return call("POST", f"/orders/{order['id']}/fill", copy=copy, allowed=(200, 422))


def all_lots():
    lots, query = {}, ""
    while True:
        page = call("GET", "/lots" + query)
        lots.update((lot["id"], lot) for lot in page["items"])
        if not page.get("next"):
            return lots
        query = "?after=" + page["next"]


def audit_mix(order, mix, lots):
    """Audits a batch or the top of a sheet, and returns the bags that it takes from each lot."""
    parts = [(lots[line["lot_id"]], line["bags"]) for line in mix["lots"]]
    taken = Counter({lot["id"]: bags for lot, bags in parts})
    assert len(taken) == len(parts) and sum(taken.values()) == mix["bags"]
    assert all(lot["safety"] == "passed" for lot, _ in parts)
    for measure in MEASURES:
        average = sum(lot["results"][measure] * bags for lot, bags in parts) / mix["bags"]
        assert order["limits"][measure]["min"] <= average <= order["limits"][measure]["max"]
        assert abs(mix["averages"][measure] - average) <= Fraction(1, 200)
    owed = Counter()
    for lot, bags in parts:
        owed[lot["member_id"]] += bags
    shares = [(share["member"]["id"], share["bags"]) for share in mix["contributions"]]
    assert sorted(owed.items()) == sorted(shares)
    return taken


def audit(order, sheet, lots):
    taken, rest = Counter(), order["bags"]
    for number, batch in enumerate(sheet["batches"], 1):
        assert batch["number"] == number and 1 <= len(batch["lots"]) <= 3
        assert batch["bags"] == min(rest, order.get("batch_bags", rest))
        taken += audit_mix(order, batch, lots)
        rest -= batch["bags"]
    assert rest == 0 and audit_mix(order, sheet, lots) == taken


def season():
    members = [call("POST", "/members", {"name": f"Member {n}"})["id"] for n in range(40)]
    deliveries = []
    for n in range(1_000):
        bags = 10_000 if n % 200 == 199 else rng.randint(5, 100)
        verdict = rng.choice(["passed"] * 18 + ["failed", None])
        deliveries.append((rng.choice(members), bags, rng.randint(1, 120), some_results(), verdict))
    with ThreadPoolExecutor(4) as pool:
        list(pool.map(lambda delivery: add_lot(*delivery), deliveries))

    orders = [add_order(10_000, 15, 65, 4), add_order(50, 8, 70, 3)]
    for _ in range(40):
        orders.append(add_order(rng.randint(1, 150), percent(11, 14), percent(68, 78), percent(2, 4)))
    for at, bags, batch_bags in [(10, 600, 50), (20, 205, 20), (30, 300, 3)]:
        orders.insert(at, add_order(bags, 13, 70, 3, batch_bags=batch_bags))

    began = time.monotonic()
    with ThreadPoolExecutor(8) as pool:
        replies = list(pool.map(fill, [(order, copy) for order in orders for copy in (0, 1)]))
    print(f"{len(replies)} fills took {time.monotonic() - began:.1f} s")

    lots, drawn = all_lots(), Counter()
    for order, first, second in zip(orders, replies[::2], replies[1::2]):
        assert first == second, (first, second)
        if order is orders[1]:
            assert first["measures"] == ["moisture"], first
            continue
        audit(order, first, lots)
        drawn.update({line["lot_id"]: line["bags"] for line in first["lots"]})
    assert len(lots) == 1_000
    assert all(0 <= lot["bags_left"] == lot["bags"] - drawn[id] for id, lot in lots.items())


def write_off_stock():
    with ThreadPoolExecutor(4) as pool:
        drawn = {id: lot["bags"] - lot["bags_left"] for id, lot in all_lots().items() if lot["bags_left"]}
        list(pool.map(lambda id: call("PATCH", f"/lots/{id}", {"bags": drawn[id]}), drawn))


def truckloads():
    """A usual load and then the largest, from 1,000 lots of 8 to 60 bags."""
    write_off_stock()
    for _ in range(1_000):
        results = [round(rng.gauss(*spread), 2) for spread in [(12, 1.2), (74, 3), (2.1, 0.4)]]
        add_lot(rng.randint(1, 40), rng.randint(8, 60), rng.randint(1, 90), results, "passed")

    usual = add_order(600, 12, 72, 2, batch_bags=50)
    largest = add_order(10_000, 16, 65, 4, batch_bags=100)
    for order in [usual, largest]:
        before, began = all_lots(), time.monotonic()
        sheet = fill((order, 0))
        seconds = time.monotonic() - began
        print(f"{len(sheet['batches'])} batches took {seconds:.1f} s")
        assert seconds < 10

        after = all_lots()
        audit(order, sheet, after)
        drawn = Counter({line["lot_id"]: line["bags"] for line in sheet["lots"]})
        assert all(lot["bags_left"] == before[id]["bags_left"] - drawn[id] for id, lot in after.items())


def small_fills_beside_a_load():
    """Small fills that lose their lots to each other don't wait for a long load's second search."""
    load, began = add_order(1_200, 12, 72, 2, batch_bags=50), time.monotonic()
    chosen = call("GET", f"/orders/{load['id']}/match")["lots"][0]["lot_id"]
    search_seconds, seconds = time.monotonic() - began, []
    with ThreadPoolExecutor(7) as pool:
        filling = pool.submit(fill, (load, 0))
        time.sleep(search_seconds / 4)
        call("POST", f"/lots/{chosen}/safety-checks", {"name": "mold", "verdict": "failed"})
        while not filling.done():
            for _ in range(6):
                add_lot(1, 10, 1, [99, 1, 99], "passed")  # The load can't use these.
            small = {"buyer": "Oyo Feeds", "bags": 10, "limits": {"fiber": {"min": 99}}}
            jobs = [(call("POST", "/orders", small), 0) for _ in range(6)]
            began = time.monotonic()
            assert all(reply["outcome"] == "blend" for reply in pool.map(fill, jobs))
            seconds.append(time.monotonic() - began)
    print(f"beside a search of {search_seconds:.1f} s, small fills took up to {max(seconds):.1f} s")
    audit(load, filling.result(), all_lots())
    assert max(seconds) < search_seconds / 2


def correct(order, changes, copy=0, allowed=(200,)):
    return call("PATCH", f"/orders/{order['id']}", changes, copy, allowed)


def corrections_at_once():
    """Each value of an order gets a correction of its own, up to the largest that it may be."""
    limits = {measure: {"min": 1, "max": 99} for measure in MEASURES}
    terms = {"buyer": "\u1ecc" * 200, "bags": 10_000, "batch_bags": 100}
    changes = [{name: value} for name, value in terms.items()]
    changes += [{"limits": {name: {end: limits[name][end]}}} for name in limits for end in ("min", "max")]
    with ThreadPoolExecutor(len(changes)) as pool:
        for _ in range(10):
            order = add_order(10, 12, 72, 2)
            list(pool.map(lambda at: correct(order, changes[at], at % 2), range(len(changes))))
            assert call("GET", f"/orders/{order['id']}") == {**order, **terms, "limits": limits}


def load_corrected_during_its_fill():
    """The other server gets the correction, usually while the first is still searching."""
    for changes in [{"bags": 100}, {"limits": {"moisture": {"max": 13}}}]:
        load = add_order(150, 12, 72, 2, batch_bags=50)
        twin = correct(add_order(150, 12, 72, 2, batch_bags=50), changes)
        as_corrected, began = call("GET", f"/orders/{twin['id']}/match"), time.monotonic()
        as_entered = call("GET", f"/orders/{load['id']}/match")
        search_seconds = time.monotonic() - began
        with ThreadPoolExecutor(1) as pool:
            filling = pool.submit(fill, (load, 0))
            time.sleep(search_seconds / 4)
            reply = correct(load, changes, copy=1, allowed=(200, 409))
        was_too_late = reply.get("code") == "filled"
        print(f"a correction came {'after' if was_too_late else 'before'} the draw")
        assert filling.result() == (as_entered if was_too_late else as_corrected)
        audit(call("GET", f"/orders/{load['id']}"), filling.result(), all_lots())


def opposite_loads():
    """One load begins with the dampest lot and the other with the driest. If they deadlock, Postgres
    takes a second to notice."""
    write_off_stock()
    seconds = []
    for _ in range(7):
        for step in range(30):
            add_lot(1, 10, 1, [8 + step / 10, 75, 2], "passed")
        load = {"buyer": "Kano Mills", "bags": 300, "batch_bags": 10}
        ends = [{"max": 14}, {"min": 5}]
        orders = [call("POST", "/orders", {**load, "limits": {"moisture": end}}) for end in ends]
        began = time.monotonic()
        with ThreadPoolExecutor(2) as pool:
            replies = list(pool.map(fill, zip(orders, (0, 1))))
        seconds.append(time.monotonic() - began)
        assert sorted(reply["outcome"] for reply in replies) == ["blend", "no_match"]
    assert statistics.median(seconds) < 1, seconds


servers = []
try:
    for copy, port in enumerate(PORTS):
        settings = {**os.environ, "PORT": str(port), "ADMIN_TOKEN": TOKEN}
        with open(f"server{copy}.log", "w") as log:
            servers.append(subprocess.Popen([os.environ["PROGRAM"]], env=settings, stderr=log))
        wait_until_up(copy)
    season()
    truckloads()
    small_fills_beside_a_load()
    corrections_at_once()
    load_corrected_during_its_fill()
    opposite_loads()
finally:
    for server in servers:
        server.terminate()
        server.wait()
