#!/usr/bin/env python3
"""Sends repeats and revokes tokens during searches that take many seconds, on two real servers.
It takes about three minutes, so the gate doesn't run it. After `stet build`:

    DATA=$(mktemp -d) kit/bin/with-database slow/long_searches.py [SCENE]...
"""
import os
import sys
import time
from concurrent.futures import ThreadPoolExecutor
from pathlib import Path

sys.path.insert(0, str(Path(__file__).resolve().parent.parent / "test"))
from harness import add_lot, add_member, add_order, all_lots, call, correct, fill, match, read_order, run

SEARCH_LIMIT_SECONDS = 30
pool = ThreadPoolExecutor(8)


def stock_lots(count):
    member = add_member("Adaeze")
    for n in range(count):
        hundredths = [900 + 37 * n * n % 601, 6600 + 53 * n * n % 1601, 100 + 29 * n * n % 223]
        add_lot(member, 8 + 7 * n % 53, n % 91, [value / 100 for value in hundredths])


def add_load(bags):
    return add_order(bags, 11, 76, 1.9, batch_bags=50)


def add_load_that_runs_short():
    return add_order(10_000, 10, 78, 1.6, batch_bags=100)


def add_sales_account():
    """Returns the path that issues and revokes its token."""
    account = call("POST", "/accounts", {"name": "Sade", "role": "sales"}).json()
    return f"/accounts/{account['id']}/token"


def bags_left():
    return sum(lot["bags_left"] for lot in all_lots().values())


def tokens_ended_during_searches():
    stock_lots(1_000)
    token_path = add_sales_account()
    for order in [add_load_that_runs_short(), add_load(1_000)]:
        for ending, status in [("DELETE", 204), ("POST", 201)]:
            token = call("POST", token_path).json()["token"]
            asked = [pool.submit(ask, order, token=token, allowed=(401,)) for ask in [match, fill]]
            time.sleep(0.2)
            call(ending, token_path, allowed=(status,))
            assert all(b"outcome" not in reply.result().body for reply in asked)
            assert read_order(order)["status"] == "open"


def refusal_overtaken_by_a_fill():
    """While one server finds that a load can't be made, it's cut down and filled through the other."""
    stock_lots(1_000)
    order = add_load_that_runs_short()
    first = pool.submit(fill, order)
    time.sleep(0.2)
    correct(order, {"bags": 1})
    assert fill(order, copy=1).body == first.result().body


def add_long_load():
    """Returns a load whose search is long on this machine, but well within the limit, and its seconds."""
    for bags in range(1_000, 5_001, 500):
        order = add_load(bags)
        seconds = match(order).seconds
        if seconds > SEARCH_LIMIT_SECONDS / 3:
            break
    return order, seconds


def hold_the_queue():
    """Fills a small load, and makes it huge during its search. It then searches again in its turn,
    which it keeps until it runs out of flour or time. Returns the reply that's to come."""
    order = add_load(200)
    filling = pool.submit(fill, order, allowed=(422, 503))
    time.sleep(0.2)
    correct(order, {"bags": 5_000})
    return filling


def repeat_beside_other_loads():
    """The order is filled during its repeat's search, and other loads have the queue when that ends.
    If the repeat waited for them, it would run out of time."""
    stock_lots(1_000)
    order, search_seconds = add_long_load()
    others, before = [add_load(1_000) for _ in range(3)], bags_left()
    first = pool.submit(fill, order)
    time.sleep(search_seconds * 2 / 3)
    repeat = pool.submit(fill, order)
    sheet = first.result().body

    holder = hold_the_queue()
    statuses = list(pool.map(lambda other: fill(other, allowed=(200, 422, 503)).status, others))
    print(f"a search for {order['bags']} bags took {search_seconds:.1f} s, and its repeat {repeat.result().seconds:.1f} s")
    print(f"the load that held the queue took {holder.result().seconds:.1f} s")
    assert repeat.result().body == sheet, "the repeat got another sheet"
    assert before - bags_left() == order["bags"] + 1_000 * statuses.count(200), f"the bags drawn don't fit {statuses}"


def searches_that_run_out_of_time():
    """They'd take minutes. Meanwhile the order is cut down and filled, and one caller's token ends."""
    stock_lots(2_500)
    pinned = {name: {"min": value, "max": value} for name, value in [("moisture", 12), ("starch", 74), ("fiber", 2.1)]}
    order = call("POST", "/orders", {"buyer": "Kano Mills", "bags": 4_700, "batch_bags": 47, "limits": pinned}).json()
    token_path = add_sales_account()
    token = call("POST", token_path).json()["token"]
    first = pool.submit(fill, order)
    matches = [pool.submit(match, order, token=token, allowed=(401,)), pool.submit(match, order, allowed=(504,))]
    time.sleep(1)
    call("DELETE", token_path, allowed=(204,))
    correct(order, {"bags": 1, "limits": {name: {"min": 0, "max": 100} for name in pinned}})
    assert fill(order, copy=1).body == first.result().body
    print(f"a fill whose order was filled meanwhile took {first.result().seconds:.1f} s")
    for reply in matches:
        reply.result()  # This raises if it had the wrong status.


run(
    [tokens_ended_during_searches, refusal_overtaken_by_a_fill, repeat_beside_other_loads, searches_that_run_out_of_time],
    log_folder=os.environ.get("DATA", "."),
)
