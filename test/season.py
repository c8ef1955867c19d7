#!/usr/bin/env python3
"""Fills and corrects orders through two real servers at once, from stocks of up to 1,000 lots, and
audits the sheets and lots in exact fractions."""
import random
import statistics
import time
from collections import Counter
from concurrent.futures import ThreadPoolExecutor
from fractions import Fraction

from harness import MEASURES, add_lot, add_member, add_order, all_lots, call, correct, fill, match, read_order, run


def add_members():
    return [add_member(f"Member {n}") for n in range(40)]


def stock_usual_lots(count=1_000, days=90):
    """Adds lots of 8 to 60 bags, delivered over that many days."""
    rng, members = random.Random(1), add_members()
    for _ in range(count):
        results = [round(rng.gauss(*spread), 2) for spread in [(12, 1.2), (74, 3), (2.1, 0.4)]]
        add_lot(rng.choice(members), rng.randint(8, 60), rng.randint(1, days), results)


def add_usual_and_largest_loads():
    return [add_order(600, 12, 72, 2, batch_bags=50), add_order(10_000, 16, 65, 4, batch_bags=100)]


def sheet_or_refusal(job):
    order, copy = job
    return fill(order, copy=copy, allowed=(200, 422)).json()


def audit_mix(order, mix, lots):
    """Audits a batch or the top of a sheet, and returns the bags that it takes from each lot."""
    parts = [(lots[line["lot_id"]], line["bags"]) for line in mix["lots"]]
    taken = Counter({lot["id"]: bags for lot, bags in parts})
    assert len(taken) == len(parts) and sum(taken.values()) == mix["bags"]
    assert all(lot["safety"] == "passed" for lot, _ in parts)
    for measure in MEASURES:
        average = sum(lot["results"][measure] * bags for lot, bags in parts) / mix["bags"]
        assert order["limits"][measure]["min"] <= average <= order["limits"][measure]["max"]
        assert abs(mix["averages"][measure] - average) <= Fraction(1, 200)
    owed = Counter()
    for lot, bags in parts:
        owed[lot["member_id"]] += bags
    shares = [(share["member"]["id"], share["bags"]) for share in mix["contributions"]]
    assert sorted(owed.items()) == sorted(shares)
    return taken


def audit(order, sheet, lots):
    taken, rest = Counter(), order["bags"]
    for number, batch in enumerate(sheet["batches"], 1):
        assert batch["number"] == number and 1 <= len(batch["lots"]) <= 3
        assert batch["bags"] == min(rest, order.get("batch_bags", rest))
        taken += audit_mix(order, batch, lots)
        rest -= batch["bags"]
    assert rest == 0 and audit_mix(order, sheet, lots) == taken


def season():
    """Each of many orders is filled through both servers at once."""
    rng, members, earlier_lots = random.Random(1), add_members(), all_lots()

    def percent(low, high):
        return rng.randint(low * 100, high * 100) / 100

    def some_results():
        return [percent(9, 15), percent(65, 85), percent(1, 4)]

    deliveries = []
    for n in range(1_000):
        bags = 10_000 if n % 200 == 199 else rng.randint(5, 100)
        verdict = rng.choice(["passed"] * 18 + ["failed", None])
        deliveries.append((rng.choice(members), bags, rng.randint(1, 120), some_results(), verdict))
    with ThreadPoolExecutor(4) as pool:
        list(pool.map(lambda delivery: add_lot(*delivery), deliveries))

    orders = [add_order(10_000, 15, 65, 4), add_order(50, 8, 70, 3)]
    for _ in range(40):
        orders.append(add_order(rng.randint(1, 150), percent(11, 14), percent(68, 78), percent(2, 4)))
    for at, bags, batch_bags in [(10, 600, 50), (20, 205, 20), (30, 300, 3)]:
        orders.insert(at, add_order(bags, 13, 70, 3, batch_bags=batch_bags))

    began = time.monotonic()
    with ThreadPoolExecutor(8) as pool:
        replies = list(pool.map(sheet_or_refusal, [(order, copy) for order in orders for copy in (0, 1)]))
    print(f"{len(replies)} fills took {time.monotonic() - began:.1f} s")

    lots, drawn = {id: lot for id, lot in all_lots().items() if id not in earlier_lots}, Counter()
    for order, first, second in zip(orders, replies[::2], replies[1::2]):
        assert first == second, (first, second)
        if order is orders[1]:
            assert first["measures"] == ["moisture"], first
            continue
        audit(order, first, lots)
        drawn.update({line["lot_id"]: line["bags"] for line in first["lots"]})
    assert len(lots) == 1_000
    assert all(0 <= lot["bags_left"] == lot["bags"] - drawn[id] for id, lot in lots.items())


def truckloads():
    stock_usual_lots()
    for order in add_usual_and_largest_loads():
        before, reply = all_lots(), fill(order)
        sheet = reply.json()
        print(f"{len(sheet['batches'])} batches took {reply.seconds:.1f} s")
        assert reply.seconds < 10

        after = all_lots()
        audit(order, sheet, after)
        drawn = Counter({line["lot_id"]: line["bags"] for line in sheet["lots"]})
        assert all(lot["bags_left"] == before[id]["bags_left"] - drawn[id] for id, lot in after.items())


def small_fills_beside_a_load():
    """Small fills that lose their lots to each other don't wait for a long load's second search."""
    stock_usual_lots()
    for earlier in add_usual_and_largest_loads():
        fill(earlier)  # A search is long once the old flour has gone.
    load, member = add_order(1_200, 12, 72, 2, batch_bags=50), add_member("Adaeze")
    shown, seconds = match(load), []
    chosen = shown.json()["lots"][0]["lot_id"]
    with ThreadPoolExecutor(7) as pool:
        filling = pool.submit(fill, load)
        time.sleep(shown.seconds / 4)
        call("POST", f"/lots/{chosen}/safety-checks", {"name": "mold", "verdict": "failed"})
        while not filling.done():
            for _ in range(6):
                add_lot(member, 10, 1, [99, 1, 99])  # The load can't use these.
            small = {"buyer": "Oyo Feeds", "bags": 10, "limits": {"fiber": {"min": 99}}}
            orders = [call("POST", "/orders", small).json() for _ in range(6)]
            began = time.monotonic()
            assert all(reply.json()["outcome"] == "blend" for reply in pool.map(fill, orders))
            seconds.append(time.monotonic() - began)
    print(f"beside a search of {shown.seconds:.1f} s, small fills took up to {max(seconds):.1f} s")
    audit(load, filling.result().json(), all_lots())
    assert max(seconds) < shown.seconds / 2


def corrections_at_once():
    """Each value of an order gets a correction of its own, up to the largest that it may be."""
    limits = {measure: {"min": 1, "max": 99} for measure in MEASURES}
    terms = {"buyer": "\u1ecc" * 200, "bags": 10_000, "batch_bags": 100}
    changes = [{name: value} for name, value in terms.items()]
    changes += [{"limits": {name: {end: limits[name][end]}}} for name in limits for end in ("min", "max")]
    with ThreadPoolExecutor(len(changes)) as pool:
        for _ in range(10):
            order = add_order(10, 12, 72, 2)
            list(pool.map(lambda at: correct(order, changes[at], copy=at % 2), range(len(changes))))
            assert read_order(order) == {**order, **terms, "limits": limits}


def load_corrected_during_its_fill():
    """The other server gets the correction, usually while the first is still searching."""
    stock_usual_lots(300, days=1)  # Lots of one date make a search long.
    for changes in [{"bags": 100}, {"limits": {"moisture": {"max": 13}}}]:
        load = add_order(150, 12, 72, 2, batch_bags=50)
        twin = correct(add_order(150, 12, 72, 2, batch_bags=50), changes).json()
        as_corrected, as_entered = match(twin), match(load)
        with ThreadPoolExecutor(1) as pool:
            filling = pool.submit(fill, load)
            time.sleep(as_entered.seconds / 4)
            reply = correct(load, changes, copy=1, allowed=(200, 409)).json()
        was_too_late = reply.get("code") == "filled"
        print(f"in a search of {as_entered.seconds:.1f} s, a correction came {'after' if was_too_late else 'before'} the draw")
        assert filling.result().body == (as_entered if was_too_late else as_corrected).body
        audit(read_order(load), filling.result().json(), all_lots())


def opposite_loads():
    """One load begins with the dampest lot and the other with the driest. If they deadlock, Postgres
    takes a second to notice."""
    member, seconds = add_member("Adaeze"), []
    for _ in range(7):
        for step in range(30):
            add_lot(member, 10, 1, [8 + step / 10, 75, 2])
        load = {"buyer": "Kano Mills", "bags": 300, "batch_bags": 10}
        ends = [{"max": 14}, {"min": 5}]
        orders = [call("POST", "/orders", {**load, "limits": {"moisture": end}}).json() for end in ends]
        began = time.monotonic()
        with ThreadPoolExecutor(2) as pool:
            replies = list(pool.map(sheet_or_refusal, zip(orders, (0, 1))))
        seconds.append(time.monotonic() - began)
        assert sorted(reply["outcome"] for reply in replies) == ["blend", "no_match"]
    assert statistics.median(seconds) < 1, seconds


run([season, truckloads, small_fills_beside_a_load, corrections_at_once, load_corrected_during_its_fill, opposite_loads])
