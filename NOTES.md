# Notes

## Open questions about the spec
None.

## Rules that must always hold
- **Exact limits.** A buyer never gets a batch whose exact weighted averages miss one of their limits, by however little.
- **Safe flour.** Flour that failed a safety check, or has had none, never goes into a blend.
- **Whole orders.** An order gets all of its batches, adding up to exactly its bags, or none, and is filled only once. Each batch is from at most three lots.
- **No overdraw.** No more bags are drawn from a lot than remain in it, by all of an order's batches together, even when orders are filled at the same moment.
- **Fair credit.** Each member is credited with exactly the bags that came from their lots, in each batch and in total.
- **True refusals.** An order is only turned away if one of its batches has no blend in what the earlier ones leave, and the measure that's blamed really does prevent that batch. An open measure never prevents one, and is never blamed. If `bags_possible` isn't 0, an order for that many, with the same limits and batch size, matches on the same stock.
- **No waste.** Better or fresher flour is never used where plainer or older flour would do. That is, no blend is chosen for a batch if another, from what the earlier batches leave, has less quality to spare and flour at least as old, or older flour and no more quality to spare. Age is averaged over the bags, and open measures count. The owner has made one exception to "plainer": where a measure's only limit caps how good it may be, the flour nearest that cap has the least to spare, so it goes first.
- **No settling.** A search never settles for a worse blend. Running out of time is a failure that draws nothing, and isn't turning the order away.
- **Sound corrections.** A correction to an order is saved whole or not at all, changes only what it names, and never leaves values that couldn't have been entered, even when several are sent at the same moment.
- **No stray input.** A fill or a cancel that carries something it doesn't understand changes nothing.
- **Honest sheets.** A filled order's sheet shows every lot whose results are no longer those that it was mixed by.
- **Repeated fills.** A fill isn't turned away, and doesn't give up for lack of time, if its order has been filled by then.
- **Ended tokens.** Once a token has been revoked or replaced, nothing more is saved with it. A write or a search that was under way gets 401, with no sheet or reason, unless it had already saved its work. So a fill that drew before its token ended still gets its sheet. README.md gives the one case in which a match gets 504 instead.

## Other rules
### Choosing a blend
- "Quality to spare" is the percentage points by which the averages clear the buyer's limits, added over all three measures. A measure that the buyer leaves open counts as if its limit were moisture at most 100, starch at least 0 or fiber at most 100. If a range has both ends, the one that counts is the most moisture, the least starch or the most fiber.
- A point to spare, on any measure, counts the same as being ten days fresher.
- All bags weigh the same, so an average is weighted by bags.
- A blend is chosen over a single lot that fits if it gives away less or is older. On a tie, fewer lots win. Other ties are settled the same way each time for the same stock.
- A limit includes its end, so an average of exactly 13 meets a `max` of 13. A `min` of 0 or a `max` of 100 is no limit.
- If several pairs of measures conflict, the first is named, in the order moisture, starch, fiber.

### Members and lots
- Members don't sign in, and two may have the same name.
- A delivery date is from the year 2000 up to today in Nigeria.
- A lot's `bags` can't be corrected to fewer than have been drawn, and a lot can't be moved to another member.
- A lot with no lab results is never blended.
- One passed safety check of any kind is enough, if none failed. A failed check is final, even if it was entered by mistake or a retest passes.

### Fills and sheets
- A match reserves nothing, so a later fill may use other lots. No flour is held back for a particular open order, so it goes to whichever sales fills first. Of fills that overlap, any may draw first.
- A fill searches again, from the first batch, if something that it chose by changes before the draw. That's when its order's batches or limits are corrected, or a lot in any batch is ruled out, runs short of what the batches take together, gains bags or has its results or date corrected. It doesn't for a new `buyer`, or if another lot changes or arrives.
- A filled or canceled order is final, and drawn bags never return to stock.
- A filled order's sheet shows each lot's safety as it is now, so a later failure appears there.
- A sheet lists lots by id, in each batch and at the top, and members in the order of their first lot there.

### Reading a request
- A number with more than two decimal places is refused, not rounded.
- A `name` or a `buyer` has 1 to 200 characters, and can't be blank.
- In a new order, a `batch_bags` of null is the same as leaving it out.
- A correction of a filled or canceled order gets the 409 that canceling it does, before the new values are checked. If several values are bad, the first is named, in the order `buyer`, `bags`, `batch_bags`, `limits`. The number of batches is checked last.
- A fill's or a cancel's body and query are checked after the token and the role, and before the order is looked up. A `?` with nothing after it isn't a query.
