# Blending cassava flour lots

This service helps a cooperative fill buyers' orders from its members' cassava flour. It's an HTTP API that keeps its data in Postgres. The lab records members' lots, and sales enters buyers' orders. For each order the service finds a single lot, or a blend of up to three in whole bags, that meets the buyer's limits on moisture, starch and fiber. It returns a mixing sheet with each member's contribution, or names the measure that prevents a match. A large order can be mixed in several batches, each a blend of its own.

It picks the blend that gives away the least quality and uses the oldest flour, so the best lots are kept for stricter orders. Quality counts even on a measure that the buyer left open. There's one exception: if a measure's only limit caps how good it may be, such as starch of at most 80, the flour nearest that cap goes first, though it's the better flour. NOTES.md says how quality and age are weighed.

## Running it
The program needs Postgres 14 or later, and creates its own tables. From the project's folder, build it, start it and wait until it answers:

    stet build
    export ADMIN_TOKEN=$(openssl rand -hex 16)
    kit/bin/with-database tmp/main &
    curl -s -o /dev/null --retry 30 --retry-delay 1 --retry-connrefused 127.0.0.1:8080/healthz

That serves http://127.0.0.1:8080 on a development database. For a real one, set `DATABASE_URL` and run the program by itself. `HOST` and `PORT` say where it listens, and `HOSTS` lists the names that it answers to. Several copies may share a database.

The examples on this page run one after another, starting from an empty database. This one records two lots, enters an order and fills it:

    api() { path=$1; shift; curl -s "127.0.0.1:8080$path" -H "Authorization: Bearer $ADMIN_TOKEN" "$@"; echo; }

    api /members --json '{"name": "Adaeze"}'
    api /members --json '{"name": "Bola"}'
    api /lots --json '{"member_id": 1, "bags": 40}'
    api /lots --json '{"member_id": 2, "bags": 25, "delivered_on": "2026-12-14"}'
    api /lots/1/results -X PUT --json '{"moisture": 10, "starch": 78, "fiber": 1.5}'
    api /lots/2/results -X PUT --json '{"moisture": 15, "starch": 71, "fiber": 2.5}'
    api /lots/1/safety-checks --json '{"name": "cyanide", "verdict": "passed"}'
    api /lots/2/safety-checks --json '{"name": "cyanide", "verdict": "passed"}'

    api /orders --json '{"buyer": "Ibadan Bakery", "bags": 30, "limits": {"moisture": {"max": 13}, "starch": {"min": 70}}}'
    api /orders/1/fill -X POST

The sheet has 12 bags of Adaeze's dry flour, stretched with 18 of Bola's. Its `lots` and `batches` are cut short here.

    {"outcome": "blend", "bags": 30, "averages": {"moisture": 13.00, "starch": 73.80, "fiber": 2.10},
     "lots": [{"lot_id": 1, "bags": 12, …}, {"lot_id": 2, "bags": 18, …}],
     "contributions": [{"member": {"id": 1, "name": "Adaeze"}, "bags": 12},
                       {"member": {"id": 2, "name": "Bola"}, "bags": 18}],
     "batches": [{"number": 1, "bags": 30, …}]}

If the lab later corrects a lot's results, that lot on a filled order's sheet also has `corrected_results`, with all three current values, at the top and in each batch. It's there only while they differ from `results`. Those, and the averages, bags and credits, stay as they were mixed.

An order that can't be met is told why:

    api /orders --json '{"buyer": "Lagos Biscuits", "bags": 10, "limits": {"fiber": {"max": 1}}}'
    api /orders/2/match

    {"outcome": "no_match", "reason": "out_of_reach", "measures": ["fiber"],
     "message": "No blend is within the limits on fiber."}

| `reason` | Meaning |
|-|-|
| `too_few_bags` | No three safe, tested lots hold enough bags, whatever their quality |
| `out_of_reach` | Each of the `measures` prevents a match by itself |
| `conflict` | Each of the `measures` can be met, but not all at once |

## Batches
An order with `batch_bags` is mixed that many bags at a time, in up to 100 batches, and the last has whatever remains. Each batch is a blend of up to three lots that meets every limit by itself. A fill draws every batch or none.

A sheet's `batches` are in mixing order, each with its `number`, `bags`, `averages`, `lots` and `contributions`. The top of the sheet covers the whole order, with each lot and each member once. An order without `batch_bags` has one batch.

If a batch can't be made, the whole order is refused with that batch's `reason` and `measures`, and stays open. `bags_possible` is a smaller load that sales can offer. It counts only whole batches, so a slightly larger one may work too. With 99 good bags in stock, it's 50 for an order of 100 in batches of 50, though an order of 99 would be filled.

    api /orders --json '{"buyer": "Kano Mills", "bags": 40, "batch_bags": 15, "limits": {"moisture": {"max": 13}}}'
    api /orders/3/match

    {"outcome": "no_match", "reason": "too_few_bags", "measures": [],
     "message": "Batch 3 can't be made, with 30 bags possible before it. No three safe, tested lots hold 10 bags between them.",
     "batch": 3, "bags_possible": 30}

**Earlier batches are never rearranged to help a later one.** Each is the best blend of what the earlier ones leave, so the promises about turning an order away and saving the best flour apply batch by batch. An order can be refused though another arrangement would fill it. Say that 10 old bags have moisture 10, 10 fresh ones have 14, and the order is for 20 in batches of 10, with moisture at most 12. The first batch takes all of the old flour and the second can't be made, though five of each would have made both.

## Correcting an order
Sales can correct an open order, which keeps its `id` and `created_at`. Here the buyer has agreed to the smaller load, and to damper flour.

    api /orders/3 -X PATCH --json '{"bags": 30, "limits": {"moisture": {"max": 14}}}'

Whatever isn't sent keeps its value, down to each end of each limit. A `min` of 0 or a `max` of 100 lifts that end, and a `batch_bags` of null makes it an order without `batch_bags`. Any other null, or any other field, gets 400. So does an order that, as corrected, couldn't have been entered. A filled or canceled order gets 409.

A correction needs no flour in stock, and reserves none. If a fill is under way, the two end as if one came wholly before the other, so a correction that's too late for the draw gets 409.

## Routes
Every request has a bearer token. An account's role is `lab`, `sales` or `manager`. A manager may call any route, and `ADMIN_TOKEN` is the first manager's. No route can revoke or replace that one, so to end it, change the setting and restart. Revoking a manager doesn't end the tokens that they issued, so revoke those too if you need to.

| Route | Who | What it does |
|-|-|-|
| `GET /accounts`, `POST /accounts` | manager | Lists accounts, or adds one from `name` and `role` |
| `POST /accounts/:id/token`, `DELETE /accounts/:id/token` | manager | Issues a token in place of the last, or revokes it |
| `POST /members` | manager | Adds a member from `name` |
| `POST /lots` | lab | Records a delivery from `member_id`, `bags` and `delivered_on`, which defaults to today |
| `PATCH /lots/:id` | lab | Corrects `bags` or `delivered_on`. A recount's `bags` includes those already drawn, so if 10 were drawn and 30 are in the store, send 40 |
| `PUT /lots/:id/results` | lab | Records or corrects `moisture`, `starch` and `fiber` |
| `POST /lots/:id/safety-checks` | lab | Records a `name` and a `verdict`, which is `passed` or `failed` |
| `POST /orders` | sales | Enters `buyer`, `bags`, an optional `batch_bags`, and `limits`, where each measure may have a `min` and a `max` |
| `PATCH /orders/:id` | sales | Corrects any of an open order's `buyer`, `bags`, `batch_bags` and `limits`, and returns the order |
| `POST /orders/:id/fill` | sales | Draws the best blend for each batch and returns the sheet, or 422 with the reason that one has none |
| `POST /orders/:id/cancel` | sales | Cancels an open order |
| `GET /orders/:id/match` | any role | Shows what a fill would do now, and draws nothing |
| `GET /orders/:id/sheet` | any role | Shows a filled order's sheet |
| `GET /members`, `/lots`, `/lots/:id`, `/orders`, `/orders/:id` | any role | Lots can be filtered by `member_id` and `in_stock`, and orders by `status` and `lot_id` |

A fill or a cancel is for the whole order. It takes no query parameters, and no body but an empty object. Anything else gets 400 and changes nothing, and an unknown field in the body is named in `field`. The other routes that write ignore a query, even `?dry_run=true`, and the token routes ignore a body.

Measures are percentages with up to two decimal places, and a lot or an order has up to 10,000 bags. A list has 100 `items` to a page, and its `next` goes in `?after=`. To retry a POST safely, send an `Idempotency-Key` header. A fill needs none, since a repeat gets the same sheet.

`GET /healthz` needs no token. It doesn't check the database, so it answers 200 even while that's down.

## What's proved, and what's only tested
The proofs cover a stock of any size, from the rows as they were read. Reading and writing the database are only tested, and so are every reply's JSON and wording.

**A buyer gets safe flour within their limits, and no lot is overdrawn.**
- Every batch is checked before it's offered, and again as it's drawn. That check is proved to accept just the blends whose exact averages meet every limit, whose lots have passed a safety check and failed none, and whose one to three lots give exactly the batch's bags from what they have left.
- It's proved that an order's batches add up to its bags, and together take no more than a lot has left. Postgres also refuses a draw that breaks any of these rules.
- It's only tested that a fill draws all of its batches once or none at all, through races, repeats, crashes and lost replies. Faults that come together are only sampled.

**The best flour is saved, and an order is only refused for a true reason.**
- It's proved that the search finds a blend for a batch whenever what the earlier ones leave can make one, and that no other is better by the weights in NOTES.md. If there's none, the `reason` and `measures` are true, and an open measure is never blamed.
- It's proved that a match shows what the search found, that a fill draws nothing else, and that a fill only answers 422 if the search found no blend for a batch.
- It's only tested that a fill goes on to draw what it found, that its 422 gives the right reason, and that an order for `bags_possible` matches. That a search doesn't overflow is only tested too.
- All of this is about the stock and the order as they were when the search began. A lot that arrives during it isn't considered, and a refusal may come for an order that has since been corrected or canceled.

**Each member is credited with their own bags.**
- It's proved that each batch, and the top of a sheet, credits each member with exactly the bags from their lots, and shows averages within half a hundredth of the exact ones. On a match's sheet, those rounded averages are still within the limits.
- It's proved that a filled order's sheet shows just the draws that were read, with `corrected_results` just where a lot's results now differ. If those are the draws that the fill saved, it has that fill's credits, and averages within the limits.
- It's only tested that a fill or `GET /orders/:id/sheet` replies with the right sheet, and that a waiting fill gets it once another request has filled its order.

**A correction changes only what it names.** It's proved that one is only saved for an order that was read as open, and leaves at most 100 batches. The rest is only tested, including corrections that meet a fault or race another request.

**Only the right people can act.** It's proved that a match, or a fill that didn't draw, only sends a sheet or a refusal if the token passed a check after the search. That the check notices an ended token is only tested. So are each route's roles, that an ended token saves nothing, and that a fill or a cancel refuses a body or a query.

`stet prove` runs the proofs, and `stet test --thorough --scripts` runs the tests. In case a claim is wrong, those also compare the search with two slow models.

## Speed
**A search never settles for a worse blend to save time.** A match or a fill has 30 s for all of its batches. After that a match gets 504, and a fill gets 503 and draws nothing. A token that ends during a search gets 401, but a match that runs out of time may get 504 instead if its token ends in the last half second.

| Order | With 1,000 lots | With 10,000 lots |
|-|-|-|
| A usual one | 60 ms | 2 s |
| 600 bags in batches of 50 | 1 s | 7 s |
| 100 batches with tight limits | 20 s or more | Runs out of time |

**A few kinds of search are much slower.** These times are for one batch from 1,000 lots, and grow with nearly the cube of the stock:
- It can take 10 s if all the lots have one delivery date, or if the buyer pins all three measures to exact values.
- An order that whole bags only just meet or miss usually takes under 0.1 s, and sometimes 4 s. But it has taken 14 s where the lots fall in a few grades on two measures and vary widely on a third that's also limited, and 26 s where one measure follows exactly from another.

With 10,000 lots, an order can also be slow if they all came in one week, or if it's for thousands of bags and leaves a measure open.

**Fills that come at once often choose the same lots.** Those that lose take turns to search again, within each copy of the server, and 100 of them take about 10 s in all with 1,000 lots. One that's still waiting after 30 s gets 503, and can be sent again. If another request fills its order, it gets that sheet within about half a second, or when a search that it has begun ends.

Orders with `batch_bags` have a queue of their own, and search all of their batches again if they lose a lot. So steady small fills can keep a large load from being filled. Send large loads one at a time, and hold other fills until they're done.
