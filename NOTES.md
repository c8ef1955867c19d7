# Notes

## Open questions about the spec
1. **How does age weigh against quality to spare?** The spec prefers both older stock and blends that exceed the requirements least, and doesn't say which wins. If either always came first, the other would hardly ever count. So they're traded: one percentage point to spare counts the same as being ten days fresher. The rate is `days_per_point` in src/search.stet.
2. **Do all bags weigh the same?** We take it that they do, so an average is weighted by bags.
3. **Which safety checks does a lot need?** The spec names none. Any one passed check will do, as long as none failed. If cyanide and aflatoxin, say, are both required, that's not enforced.
4. **Can a retest clear a failed safety check?** We chose the safer answer, which is no. So a failure that was entered by mistake can't be undone either.

## Rules that must always hold
1. A buyer never gets flour whose exact weighted averages miss one of their limits, by however little.
2. Flour that failed a safety check, or has had none, never goes into a blend.
3. A buyer gets exactly the bags that they ordered, from at most three lots, and an order is filled only once.
4. No more bags are drawn from a lot than remain in it, even when orders are filled at the same moment.
5. Each member is credited with exactly the bags that came from their lots.
6. An order is never turned away if some blend would fill it, and the measure that's blamed really does prevent a match.
7. Better or fresher flour is never used where plainer or older flour would do.

## Other rules
- "Quality to spare" is the percentage points by which the averages clear the buyer's limits, added over the measures that the buyer limited. A measure with no limit doesn't count. If a range has both ends, the one that counts is the most moisture, the least starch or the most fiber.
- A blend is chosen over a single lot that fits if it gives away less or is older. On a tie, fewer lots win. Other ties are settled the same way each time for the same stock.
- A limit includes its end, so an average of exactly 13 meets a `max` of 13. A `min` of 0 or a `max` of 100 is no limit.
- A number with more than two decimal places is refused, not rounded.
- A lot with no lab results is never blended.
- A match reserves nothing, so a later fill may use other lots. Orders are filled in the order that sales asks, and no flour is held back for a particular open order.
- A filled or canceled order is final, and drawn bags never return to stock.
- A filled order's sheet keeps the results that it was mixed by. It shows each lot's safety as it is now, so a later failure appears there.
- If several pairs of measures conflict, the first is named, in the order moisture, starch, fiber.
- A lot's `bags` includes those already drawn, and can't be corrected to fewer than that.
- A delivery date is from the year 2000 up to today in Nigeria.
- Members don't sign in, and two may have the same name.
