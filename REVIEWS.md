# Reviews

## 2027-01-07, of cce3377
Two bugs, and neither loses data. I saw no blend that breaks a limit, uses unsafe flour, overdraws a lot or credits the wrong member, and no panic.

### What I tried
All of it was on the built server, with Postgres and four cores.
- 2,400 rounds of correct, match and fill on 300 small stocks, against a brute-force model of my own. Every blend, credit, refusal and `bags_possible` agreed.
- Twelve callers filling, correcting, canceling and changing lots through two servers, which were killed eight times. All 1,206 filled orders and every lot added up, and no answered fill or cancel was lost.
- About 60 odd corrections (nulls, repeated keys, numbers a hair off a limit, Yoruba names), odd ids, dates and filters, repeats with an `Idempotency-Key`, and each role and a stranger on every route that writes.
- Orders of 10,000 bags, 100 batches, results of 0 and 100, and stocks of up to 10,000 lots, some with round or equal results.

### Bugs
**1. A small order that one lot would fill can take over 20 s, or run out of time, among about 1,000 lots.**

Input: lots numbered n from 0, each with 40 bags and a passed check. Results are moisture / starch / fiber. Neither order has `batch_bags`.
- Lot n is (10 + n mod 5) / (70 + n mod 9) / (1 + n mod 3), and came n mod 91 days ago. One more lot, 12.5 / 74 / 2, came today. The order is for 25 bags, and its only limit is moisture from 12.5 to 12.5.
- Even lots are 10 / 78 / 2 and odd ones 14 / 70 / 2, and lot n came n mod 90 days ago. The order is for 33 bags, with moisture from 12 to 13 and starch at least 74.

Right answer: 25 bags of the last lot for the first, and a `conflict` for the second, within seconds. SPEC.md promises a sheet or the measure at fault. README.md gives 10 s for its slow cases with 1,000 lots, which are one delivery date or all three measures pinned, and these are neither.

What it did:
- The first took 21 s with 1,000 lots and the one more. With 1,200, the match got 504 and the fill 503 after 30 s, so the order can't be filled. For 24 bags it took 0.01 s. It also took 22 s among 1,000 random lots with results to one decimal place, with one more lot and the order at moisture 12.25.
- The second took 0.9 s with 250 lots and 7 s with 500, and got 504 with 1,000. With one more lot that fits by itself, 12.5 / 76 / 2, it took 26 s. For 32 bags it took 0.01 s.

**2. A search that's under way when its token is revoked still gets its answer.** This is minor, since nothing is saved.

Input: 1,000 lots of 8 to 60 bags over 90 days, spread around 12 / 74 / 2.1. An order is for 10,000 bags in batches of 100, with moisture at most 11, starch at least 76 and fiber at most 1.9. Sales sends a fill and a match, and 0.2 s later a manager revokes that token and gets 204.

Right answer: 401. NOTES.md says of a revoked token, "A request that was under way gets 401."

What it did: ten seconds later the fill got 422 and the match 200, each with the reason for the refusal and its batch.

### For the owner to decide
README.md or NOTES.md allows each of these. I saw each happen, and each could hurt a user.
1. **Any one passed check clears a lot.** A lot that was only checked for mold was sold, with no cyanide check. Should some checks be required? (Settled before as no.)
2. **A sheet doesn't show that its results were corrected.** After a fill for moisture at most 12, the lab corrected the lot from 12 to 21. The sheet still shows 12, with no warning, though it does show a later failed check.
3. **Small fills can keep a large load from being filled, even if it's the only load.** On the stock of bug 2, 2,000 bags in batches of 50 (moisture at most 12, starch at least 72, fiber at most 2) matched in 4 s. With a 20-bag fill for the same limits every 2 s, the load's fill got 503 after 30 s. It was filled once they stopped. README.md only says to send large loads one at a time.
4. **A usual load can run out of time if the lots share a date.** Among 1,000 such lots, the match of 600 bags in batches of 50, with those limits, got 504. `delivered_on` defaults to today, so a stock that's typed in on one day is like this. An order that pins all three measures also got 504, among 2,500 lots of many dates.
5. **A refusal can be out of date when it arrives.** A load was cut from 10,000 bags to 100 during its fill, and the correction got 200. The fill answered 13 s later that batch 68 can't be made, though the order now had one batch. An order that's canceled during its fill gets that 422 too.
6. **A lot that's entered under the wrong member can't be moved,** and a check that's failed by mistake can't be undone. The lab can enter the lot again, but bags that were drawn stay credited to the wrong member.
7. **Three that the owner has settled still cost orders or flour.** An order for starch at most 80 took the lot at 79 and left the one at 66, and the next, for at least 75, was refused. README.md's load of 20 in batches of 10 is refused, though another arrangement would fill it. An old lot that was entered during a fill's search wasn't used.

## 2027-01-08, of 31cc47c
One new bug, which is minor and loses no data. The code is the same as in the review above, so its two bugs stand, and I didn't try them again.

### What I tried
I looked where that review didn't, on the built server with Postgres and four cores.
- A failing database. Six callers retried each request while its connections were cut about 10,000 times. All 905 lots and 699 fills were saved once and added up, and no lot was drawn after it had failed. In 2,754 more fills and corrections, none that a cut left with "it can't be done now" had been saved.
- An upgrade from the first release (7be8611) with both builds serving, a dump and restore, a stop during a fill, and a caller who hangs up. Nothing was lost. Postgres refused the old build's fill of a load in batches, and eight rule-breaking statements after the restore.
- Pages of lists over 4,000 lots and 19,000 draws, 100 loads from the same two lots, 200 matches at once among 10,000 lots, and a small match beside eight slow ones.
- 108 orders with open, tight, narrow or pinned limits, on lots of up to 10,000 bags. Only those that pin all three measures took over a second.
- Odd results, checks and recounts, 16 lab workers at once, managers revoking each other at once, and one `Idempotency-Key` across callers, routes, servers and a new token.

### Bug
**1. A repeated fill can get 503 long after its order was filled.** Nothing is drawn twice, but sales is told that a fill failed when the bags are gone.

Input: 1,000 lots, numbered n from 0, each with a passed check. Lot n has 8 + (7n mod 53) bags and came n mod 91 days ago. In hundredths, its moisture is 900 + (37n² mod 601), its starch 6600 + (53n² mod 1601) and its fiber 100 + (29n² mod 223). There are four orders in batches of 50, with moisture at most 11, starch at least 76 and fiber at most 1.9. A is for 5,000 bags, and the others for 1,000 each. Fill A, and send that fill again 15 s later, as a caller who's tired of waiting would. When the first answers, fill the other three at once.

Right answer: 200 with A's sheet for the repeat. README.md says that "a repeat gets the same sheet". It does advise sending large loads one at a time, but its 503 is for fills that lost their lots and have to search again, and A had nothing left to search for.

What it did: the first fill got 200 after 22 s. About 23 s after that, the repeat got 503, "it can't be done now", which is what a fill that drew nothing gets. That happened in two runs of three. A small order shows the wait too. While another load was searching again, 200 bags in batches of 50 (moisture at most 14, starch at least 67, fiber at most 3.2) were filled twice at once. One reply took 0.04 s, and the other up to 12 s.

### For the owner to decide
No document rules these out. I saw each happen.
1. **A fill ignores a body and a query.** `{"bags": 5}` sent to the fill of an order for 20 drew all 20, for good, and so did `?dry_run=true`. A correction refuses a field that it doesn't know. Should a fill?
2. **A recount is easy to get wrong.** `bags` includes those drawn, which README.md doesn't say. With 10 of 40 drawn, a lab worker who counts 30 in the store and sends `{"bags": 30}` leaves 20 for sale. Writing the lot off with `{"bags": 0}` gets 409.
3. **`bags_possible` counts only whole batches, so sales may offer too little.** For 100 bags in batches of 50, it's 0 with 45 good bags in stock, and 50 with 99. Orders for 45 and for 99 both matched.
4. **Unlikely entries from the lab get no warning.** A lot with moisture 11, starch 97 (for 79) and fiber 2 adds up to 110%. Four bags of it lifted 16 at starch 66 over a minimum of 72, so the buyer would get 68.6. A lot dated 2017 for 2027 went first to a loose order, and the strict order that needed it was refused.
5. **Slow orders without `batch_bags` hold up small ones.** Among 1,000 lots, while eight fills that pin all three measures took their turns, five of six 40-bag fills took 17 s. The sixth took 0.2 s.
6. **Revoking a manager doesn't end the tokens that they issued.** One who had made a second manager's account used it to get a new token for their own. `GET /accounts` doesn't show which accounts have a token, or who issued it.
7. **`GET /healthz` answers 200 while the database can't be reached,** and other requests get 503.
8. **No reply says when an order was filled,** and no route corrects a member's name. Both matter if members are paid from the sheets.
