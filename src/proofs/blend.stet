// Why a blend meets the limits on any one measure.
part of blend

pub proof fn meets_limit(blend: Blend, measure: Measure) {
  claim is_within(
    blend.wanted.limits.on(measure),
    blend.draws.sum(draw => draw.bags * draw.lot.results.of(measure).units),
    blend.wanted.bags,
  )
}
