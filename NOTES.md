# Notes

## Open questions about the spec
1. **Should a buyer who only caps how good a measure may be get the plainer flour?** With only a `max` on starch, or only a `min` on moisture or fiber, the flour nearest that limit has the least to spare. So an order for starch of at most 80 gets a lot of 79 before one of 66, as the owner has asked, though a later order for at least 75 may then be turned away. That goes against the spec's "saving the best flour for stricter orders". Counting such a measure as an open one is counted would end rule 7's exception.
2. **If a search runs out of time, should it settle for the best blend that it has found?** Today the request fails after 30 s and draws nothing, which keeps rule 7 at the cost of rule 6. With 2,500 lots, that happens to an order that pins all three measures to exact values, even if one lot fits it. Settling would fill that order, but might use better or fresher flour than it needs.
3. **Should a fill search again if a lot that it didn't choose arrives or changes during its search?** Today it doesn't, so older flour that the lab clears in that moment is passed over. The search usually takes under a second. Searching again would make rule 7 hold at the moment of the draw, but a fill might then never finish while the lab is entering many lots.

## Rules that must always hold
1. A buyer never gets flour whose exact weighted averages miss one of their limits, by however little.
2. Flour that failed a safety check, or has had none, never goes into a blend.
3. A buyer gets exactly the bags that they ordered, from at most three lots, and an order is filled only once.
4. No more bags are drawn from a lot than remain in it, even when orders are filled at the same moment.
5. Each member is credited with exactly the bags that came from their lots.
6. An order is never turned away if some blend would fill it, and the measure that's blamed really does prevent a match. An open measure never prevents one, and is never blamed.
7. Better or fresher flour is never used where plainer or older flour would do. That is, no blend is chosen if another that fills the order has less quality to spare and flour at least as old, or older flour and no more quality to spare. Age is averaged over the bags, and open measures count. The owner has made one exception to "plainer": where a measure's only limit caps how good it may be, the flour nearest that cap has the least to spare, so it goes first (question 1).

## Other rules
- "Quality to spare" is the percentage points by which the averages clear the buyer's limits, added over all three measures. A measure that the buyer leaves open counts as if its limit were moisture at most 100, starch at least 0 or fiber at most 100. If a range has both ends, the one that counts is the most moisture, the least starch or the most fiber.
- A point to spare, on any measure, counts the same as being ten days fresher.
- All bags weigh the same, so an average is weighted by bags.
- A blend is chosen over a single lot that fits if it gives away less or is older. On a tie, fewer lots win. Other ties are settled the same way each time for the same stock.
- A limit includes its end, so an average of exactly 13 meets a `max` of 13. A `min` of 0 or a `max` of 100 is no limit.
- A number with more than two decimal places is refused, not rounded.
- A lot with no lab results is never blended.
- One passed safety check of any kind is enough, if none failed.
- A failed check is final, even if it was entered by mistake or a retest passes.
- A match reserves nothing, so a later fill may use other lots. No flour is held back for a particular open order, so it goes to whichever sales fills first. Of fills that overlap, any may draw first.
- A fill picks the best blend of the stock as it was when its search began. It searches again if a chosen lot is ruled out, runs short, gains bags or has its results or date corrected before the draw, but not if another lot changes or arrives.
- A filled or canceled order is final, and drawn bags never return to stock.
- A filled order's sheet keeps the results that it was mixed by. It shows each lot's safety as it is now, so a later failure appears there.
- If several pairs of measures conflict, the first is named, in the order moisture, starch, fiber.
- A lot's `bags` includes those already drawn, and can't be corrected to fewer than that.
- A delivery date is from the year 2000 up to today in Nigeria.
- Once a token has been revoked or replaced, nothing more is saved with it. A request that was under way gets 401.
- Members don't sign in, and two may have the same name.
