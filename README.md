# Blending cassava flour lots

A cooperative's HTTP service, on Postgres. The lab records members' lots, and sales enters buyers' orders. For each order the service finds a single lot, or a blend of up to three in whole bags, that meets the buyer's limits on moisture, starch and fiber. It returns a mixing sheet with each member's contribution, or names the measure that prevents a match. A large order can be mixed in several batches, each a blend of its own.

It picks the blend that gives away the least quality and uses the oldest flour, so the best lots are kept for stricter orders. Quality counts even on a measure that the buyer left open. There's one exception: if a measure's only limit caps how good it may be, such as starch of at most 80, the flour nearest that cap goes first, though it's the better flour. NOTES.md says how quality and age are weighed.

## Running it
`stet build` writes the program to tmp/main. It needs Postgres 14 or later, and creates its own tables.

    export ADMIN_TOKEN=$(openssl rand -hex 16)
    kit/bin/with-database tmp/main &

That serves http://127.0.0.1:8080 on a development database. For a real one, set `DATABASE_URL` and run the program by itself. `HOST` and `PORT` say where it listens, and `HOSTS` lists the names that it answers to. Several copies may share a database.

    api() { path=$1; shift; curl -s "127.0.0.1:8080$path" -H "Authorization: Bearer $ADMIN_TOKEN" "$@"; echo; }

    api /members --json '{"name": "Adaeze"}'
    api /members --json '{"name": "Bola"}'
    api /lots --json '{"member_id": 1, "bags": 40}'
    api /lots --json '{"member_id": 2, "bags": 25, "delivered_on": "2026-12-14"}'
    api /lots/1/results -X PUT --json '{"moisture": 10, "starch": 78, "fiber": 1.5}'
    api /lots/2/results -X PUT --json '{"moisture": 15, "starch": 71, "fiber": 2.5}'
    api /lots/1/safety-checks --json '{"name": "cyanide", "verdict": "passed"}'
    api /lots/2/safety-checks --json '{"name": "cyanide", "verdict": "passed"}'

    api /orders --json '{"buyer": "Ibadan Bakery", "bags": 30, "limits": {"moisture": {"max": 13}, "starch": {"min": 70}}}'
    api /orders/1/fill -X POST

The sheet has 12 bags of Adaeze's dry flour, stretched with 18 of Bola's. Its `lots` and `batches` are cut short here.

    {"outcome": "blend", "bags": 30, "averages": {"moisture": 13.00, "starch": 73.80, "fiber": 2.10},
     "lots": [{"lot_id": 1, "bags": 12, …}, {"lot_id": 2, "bags": 18, …}],
     "contributions": [{"member": {"id": 1, "name": "Adaeze"}, "bags": 12},
                       {"member": {"id": 2, "name": "Bola"}, "bags": 18}],
     "batches": [{"number": 1, "bags": 30, …}]}

If the lab later corrects a lot's results, that lot on a filled order's sheet also has `corrected_results`, with all three current values, at the top and in each batch. It's there only while they differ from `results`. Those, and the averages, bags and credits, stay as they were mixed.

An order that can't be met is told why:

    api /orders --json '{"buyer": "Lagos Biscuits", "bags": 10, "limits": {"fiber": {"max": 1}}}'
    api /orders/2/match

    {"outcome": "no_match", "reason": "out_of_reach", "measures": ["fiber"],
     "message": "No blend is within the limits on fiber."}

| `reason` | Meaning |
|-|-|
| `too_few_bags` | No three safe, tested lots hold enough bags, whatever their quality |
| `out_of_reach` | Each of the `measures` prevents a match by itself |
| `conflict` | Each of the `measures` can be met, but not all at once |

## Batches
An order with `batch_bags` is mixed that many bags at a time, in up to 100 batches, and the last has whatever remains. Each batch is a blend of up to three lots that meets every limit by itself. A fill draws every batch or none.

A sheet's `batches` are in mixing order, each with its `number`, `bags`, `averages`, `lots` and `contributions`. The top of the sheet covers the whole order, with each lot and each member once. An order without `batch_bags` has one batch.

If a batch can't be made, the whole order is refused with that batch's `reason` and `measures`, and stays open. `bags_possible` is the smaller load that sales can offer.

    api /orders --json '{"buyer": "Kano Mills", "bags": 40, "batch_bags": 15, "limits": {"moisture": {"max": 13}}}'
    api /orders/3/match

    {"outcome": "no_match", "reason": "too_few_bags", "measures": [],
     "message": "Batch 3 can't be made, with 30 bags possible before it. No three safe, tested lots hold 10 bags between them.",
     "batch": 3, "bags_possible": 30}

**Earlier batches are never rearranged to help a later one.** Each is the best blend of what the earlier ones leave, so the promises about turning an order away and saving the best flour apply batch by batch. An order can be refused though another arrangement would fill it. Say that 10 old bags have moisture 10, 10 fresh ones have 14, and the order is for 20 in batches of 10, with moisture at most 12. The first batch takes all of the old flour and the second can't be made, though five of each would have made both.

## Correcting an order
Sales can correct an open order, which keeps its `id` and `created_at`. Here the buyer has agreed to the smaller load, and to damper flour.

    api /orders/3 -X PATCH --json '{"bags": 30, "limits": {"moisture": {"max": 14}}}'

Whatever isn't sent keeps its value, down to each end of each limit. A `min` of 0 or a `max` of 100 lifts that end, and a `batch_bags` of null makes it an order without `batch_bags`. Any other null, or any other field, gets 400. So does an order that, as corrected, couldn't have been entered. A filled or canceled order gets 409.

A correction needs no flour in stock, and reserves none. If a fill is under way, the two end as if one came wholly before the other, so a correction that's too late for the draw gets 409.

## Routes
Every request has a bearer token. An account's role is `lab`, `sales` or `manager`. A manager may call any route, and `ADMIN_TOKEN` is the first manager's. No route can revoke or replace that one, so to end it, change the setting and restart.

| Route | Who | What it does |
|-|-|-|
| `GET /accounts`, `POST /accounts` | manager | Lists accounts, or adds one from `name` and `role` |
| `POST /accounts/:id/token`, `DELETE /accounts/:id/token` | manager | Issues a token in place of the last, or revokes it |
| `POST /members` | manager | Adds a member from `name` |
| `POST /lots` | lab | Records a delivery from `member_id`, `bags` and `delivered_on`, which defaults to today |
| `PATCH /lots/:id` | lab | Corrects `bags` or `delivered_on` |
| `PUT /lots/:id/results` | lab | Records or corrects `moisture`, `starch` and `fiber` |
| `POST /lots/:id/safety-checks` | lab | Records a `name` and a `verdict`, which is `passed` or `failed` |
| `POST /orders` | sales | Enters `buyer`, `bags`, an optional `batch_bags`, and `limits`, where each measure may have a `min` and a `max` |
| `PATCH /orders/:id` | sales | Corrects any of an open order's `buyer`, `bags`, `batch_bags` and `limits`, and returns the order |
| `POST /orders/:id/fill` | sales | Draws the best blend for each batch and returns the sheet, or 422 with the reason that one has none |
| `POST /orders/:id/cancel` | sales | Cancels an open order |
| `GET /orders/:id/match` | any role | Shows what a fill would do now, and draws nothing |
| `GET /orders/:id/sheet` | any role | Shows a filled order's sheet |
| `GET /members`, `/lots`, `/lots/:id`, `/orders`, `/orders/:id` | any role | Lots can be filtered by `member_id` and `in_stock`, and orders by `status` and `lot_id` |

A fill or a cancel is for the whole order. It takes no query parameters, and no body but an empty object. Anything else gets 400 and changes nothing, and an unknown field in the body is named in `field`.

Measures are percentages with up to two decimal places, and a lot or an order has up to 10,000 bags. A list has 100 `items` to a page, and its `next` goes in `?after=`. To retry a POST safely, send an `Idempotency-Key` header. A fill needs none, since a repeat gets the same sheet. `GET /healthz` needs no token.

## What's proved, and what's only tested
**Checked on every call, by a check that's proved.** Every batch that's offered or drawn has passed one check. It's proved to accept exactly the blends in which:
- the exact weighted averages are within every limit
- every lot has passed a safety check and failed none
- one to three different lots give exactly the batch's bags, and none gives more than it has left.

The check runs again in the transaction that draws the bags, on what the earlier batches leave. It's proved that the search's blends pass it, as long as no two lots have one id.

**Proved, for a stock of any size.**
- The search finds a blend whenever the lots that it's given can make one, and it uses only those lots.
- No other blend of them is better, with quality and age weighed as in NOTES.md, and none that ties has fewer lots. So none has less quality to spare and flour as old, or older flour and no more to spare. Less to spare means plainer flour, except where a measure's only limit caps how good it may be.
- When the search finds no blend, its `reason` and `measures` are true. The blamed measures prevent a match, a conflict has none that could be left out, and an open measure is never blamed.
- An order's batches have its limits and add up to its bags, and all but the last have `batch_bags`. The three points above hold of each batch, on what the earlier ones leave.
- Together the batches take no more than a lot has left, both at the search and at the draw.
- A match or a fill searches with the order and the stock as it last read them.
- A match shows the blends that the search found, or its `reason` and `measures`. In a refusal, `batch` is the first that has no blend, and `bags_possible` is the bags before that.
- A fill only answers 422 if the search found no blend for a batch, and its order was read as unfilled after that.
- A match only shows its outcome, and a fill that didn't draw only sends a sheet or a refusal, if a check after its last search found that the caller's token hadn't ended.
- If a fill draws, it draws just the blends that the search found, each once and under its batch's number. They were found for the order's batches and limits as the fill last read them.
- The check at the draw only rejects those blends if the order or one of their lots has changed.
- Each batch, and the top of the sheet, lists each contributing member once, with exactly the bags from their lots, and those add up to its total. The top lists each lot once, with its bags from every batch, and its averages are within half a hundredth of the exact ones over all the bags.
- On a match's sheet, the averages of each batch and of the whole are still within the buyer's limits after they're rounded for display.
- A filled order's sheet has just the draws that were read from the database, each credited to its lot's member. If those are the draws that the fill saved, it has that fill's credits, and averages within the limits.
- At the top and in each batch, a filled order's lot has `corrected_results` just if the results that were read for it differ from those that it was mixed by, and they're the ones that were read. A match's lots have none.

**Where the proofs stop.**
- Reading and writing the database are only tested. That includes giving the search the buyer's limits and every tested lot in stock, with its bags left and all of its safety checks, and taking drawn bags off a lot.
- A fill's steps are proved, but much of what joins them is only tested: that it goes on to draw what it found, that it reads the order again at the draw and the stock again for a new search, and that it only answers 200 for a filled order.
- That a fill or `GET /orders/:id/sheet` replies with the right sheet is only tested. So is what a fill's 422 says, and so are every reply's JSON and the wording of a `message`.
- The proofs cover a search that returns. That it doesn't overflow is only tested, and some searches do run out of time (see Speed). Either way the request draws nothing.
- A blend is the best of the stock as it was when the search began. A lot that arrives or changes during the search isn't reconsidered, unless a fill chose it. A refusal is for the stock and the order as they were then, even if the order has since been corrected or canceled.

**Checked as it runs.**
- Postgres refuses any commit that draws a batch against one of the three rules of the check above, fills an order with a batch missing, changes or deletes a draw or a safety check, reopens an order, or gives a lot to another member.
- A corrected order is read into the same type as a new one, and has the same check on its number of batches. It's proved that this check passes exactly the orders with up to 100, and that a correction is only saved after it, for an order that was read as open.
- A filled order's sheet isn't shown unless its draws add up to the order.

**Only tested.**
- That fills which race each other, a cancel or the lab draw their bags once, and never from a lot that was ruled out first. A fill and a change to a lot that it chose end as if one came before the other.
- That a fill whose order has been filled by another gets the sheet, instead of waiting in a queue or failing for lack of time.
- That a fill draws all of its batches or none under each single fault that the simulation has, such as a crash or a lost reply, and exactly once when it's retried. Faults that come together are only sampled.
- That an order for `bags_possible` matches on the same stock.
- That a correction changes only what it names, and is saved whole or not at all under faults. Runs of corrections are compared with entering the whole order again.
- That corrections which race each other, a fill or a cancel end as if they came one at a time.
- That a fill or a cancel refuses a body or a query, and then changes nothing.
- Who may call each route, and that no route saves anything with a token once it has been revoked or replaced.
- That the check after a search notices a token that has ended, and that the reply is then 401, even if the search failed.
- Two real servers filling orders at once from 1,000 lots, truckloads of up to 100 batches, and corrections through both (test/season.py). Repeated fills and ended tokens during long searches are in slow/long_searches.py, which is run by hand.

The search is also compared with two slow models, in case a claim is wrong. One tries every count of bags in thousands of small stocks, for single blends and batch by batch. The other tries every set of lots in stocks of up to 300 lots of 8 to 60 bags, including stocks that are round or in a few grades, and checks a run of fills through the server.

## Speed
The search is exact, and never settles for a worse blend to save time. With 1,000 lots in stock, a usual order takes about 60 ms, and with 10,000 about 2 s. With 1,000 it can take up to 10 s if they all have the same delivery date, or if the buyer pins all three measures to exact values, and those cases grow with nearly the cube of the stock. So with 2,500 lots, such a pinned order runs out of time. With 10,000 lots, an order can also be slow if they all came in one week, and one for thousands of bags that leaves a measure open has taken up to 16 s. A search that's still going after 30 s fails, and draws nothing.

Among 1,000 lots whose results are round or fall in a few grades, a narrow order usually takes under 0.1 s, even if whole bags only just miss it or it needs one of a few odd lots. Such orders have taken up to 4 s, apart from these two kinds, which also grow with nearly the cube of the stock:
- If one measure follows exactly from another in nearly every lot, over dozens of values or more, an order that only just meets or misses its limits on both has taken up to 26 s, whether or not those values are round.
- If whole bags only just miss two limits together, and the lots fall in a few grades on those measures but have hundreds of values on a third that the buyer also limits, the order has taken 14 s.

Each batch is a search of its own, and they share those 30 s. With 1,000 lots, 600 bags in batches of 50 take about 1 s, and with 10,000 lots about 7 s. Batches get slower as the flour that fits runs low. So 100 batches with tight limits have taken about 20 s with 1,000 lots, and run out of time with 10,000.

Fills that come at once often choose the same lots. Those that lose take turns to search again, within each copy of the server. With 1,000 lots, 100 such fills take about 10 s in all. One that's still waiting after 30 s gets 503, and can be sent again. If another request fills its order, through any copy, it stops waiting within about half a second and gets that sheet. It finishes a search that it has begun, and then gets the sheet even if that found nothing or ran out of time. Orders with `batch_bags` take their turns in a queue of their own, so other fills don't wait for those. Such an order searches all of its batches again if it loses a lot, so send large loads one at a time. A fill also searches again, within the same 30 s, if its order's batches or limits are corrected before the draw.
