# Notes

## Open questions about the spec
None.

## Rules that must always hold
1. A buyer never gets a batch whose exact weighted averages miss one of their limits, by however little.
2. Flour that failed a safety check, or has had none, never goes into a blend.
3. An order gets all of its batches, adding up to exactly its bags, or none, and is filled only once. Each batch is from at most three lots. An order without `batch_bags` is one batch.
4. No more bags are drawn from a lot than remain in it, by all of an order's batches together, even when orders are filled at the same moment.
5. Each member is credited with exactly the bags that came from their lots, in each batch and in total.
6. An order is only turned away if one of its batches has no blend in what the earlier ones leave, and the measure that's blamed really does prevent that batch. An open measure never prevents one, and is never blamed. If `bags_possible` isn't 0, an order for that many, with the same limits and batch size, matches on the same stock.
7. Better or fresher flour is never used where plainer or older flour would do. That is, no blend is chosen for a batch if another, from what the earlier batches leave, has less quality to spare and flour at least as old, or older flour and no more quality to spare. Age is averaged over the bags, and open measures count. The owner has made one exception to "plainer": where a measure's only limit caps how good it may be, the flour nearest that cap has the least to spare, so it goes first.
8. A search never settles for a worse blend. Running out of time is a failure that draws nothing, and isn't turning the order away.
9. A correction to an order is saved whole or not at all, and changes only what it names, even when several are sent at the same moment.
10. No correction leaves an order with values that couldn't have been entered.
11. A fill or a cancel that carries something it doesn't understand changes nothing.
12. A filled order's sheet shows every lot whose results are no longer those that it was mixed by.
13. A fill isn't turned away, and doesn't give up for lack of time, if its order has been filled by then.
14. If a token is revoked or replaced during a search, the match or the fill gets 401, with no sheet or reason.

## Other rules
- "Quality to spare" is the percentage points by which the averages clear the buyer's limits, added over all three measures. A measure that the buyer leaves open counts as if its limit were moisture at most 100, starch at least 0 or fiber at most 100. If a range has both ends, the one that counts is the most moisture, the least starch or the most fiber.
- A point to spare, on any measure, counts the same as being ten days fresher.
- All bags weigh the same, so an average is weighted by bags.
- A blend is chosen over a single lot that fits if it gives away less or is older. On a tie, fewer lots win. Other ties are settled the same way each time for the same stock.
- A limit includes its end, so an average of exactly 13 meets a `max` of 13. A `min` of 0 or a `max` of 100 is no limit.
- A number with more than two decimal places is refused, not rounded.
- A lot with no lab results is never blended.
- One passed safety check of any kind is enough, if none failed.
- A failed check is final, even if it was entered by mistake or a retest passes.
- A match reserves nothing, so a later fill may use other lots. No flour is held back for a particular open order, so it goes to whichever sales fills first. Of fills that overlap, any may draw first.
- A fill picks the best blends of the stock as it was when its search began. It searches again, from the first batch, if a lot in any batch is ruled out, runs short of what the batches take together, gains bags or has its results or date corrected before the draw, but not if another lot changes or arrives.
- A fill also searches again if a correction changes its order's batches or limits before the draw, but not for a new `buyer`. A correction that comes after the draw is refused.
- A filled or canceled order is final, and drawn bags never return to stock. Any correction of one gets the 409 that canceling it does, before the new values are checked.
- A fill's or a cancel's body and query are checked after the token and the role, and before the order is looked up. A `?` with nothing after it isn't a query.
- A filled order's sheet shows each lot's safety as it is now, so a later failure appears there.
- A sheet lists lots by id, in each batch and at the top, and members in the order of their first lot there.
- If several of a corrected order's values are bad, the first is named, in the order `buyer`, `bags`, `batch_bags`, `limits`. The number of batches is checked last.
- In a new order, a `batch_bags` of null is the same as leaving it out.
- If several pairs of measures conflict, the first is named, in the order moisture, starch, fiber.
- A lot's `bags` includes those already drawn, and can't be corrected to fewer than that.
- A delivery date is from the year 2000 up to today in Nigeria.
- Once a token has been revoked or replaced, nothing more is saved with it. A write that was under way gets 401, unless it was saved first. So a fill that drew before its token ended still gets its sheet.
- Members don't sign in, and two may have the same name.
