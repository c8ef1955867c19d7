// Why a blend that meets both of a band's limits has a total margin within its width.
part of gaps

proof fn has_room(band: Band, picked: [Int], chosen: [Source], bags: [Int], total: Int) {
  require band.may_pick(picked, chosen) and split.fits(chosen, bags, total)
  claim 0 <= split.total_margin(chosen, bags, band.limit) <= band.width * total

  prove split.total_margin(chosen, bags, band.limit + 1) >= 0

  split.weighted_is_linear(
    bags,
    chosen.map(source => source.margin(band.limit + 1)),
    chosen.map(source => source.margin(band.limit)),
    band.width,
    -1,
  )
}
