// Why the measures that `explain` names are the right ones.
part of obstacle

spec fn is_open(measure: Measure, wanted: Wanted) -> Bool {
  wanted.limits.on(measure) == Range { min: 0, max: 100 }
}

// More limits never help, and an open measure makes no difference.
proof fn more_still_prevent(few: [Measure], more: [Measure], wanted: Wanted, lots: [Lot]) {
  require every measure: Measure {
    if few.has(measure) { more.has(measure) or is_open(measure, wanted) }
  }

  claim if prevent_match(few, wanted, lots) { prevent_match(more, wanted, lots) }

  prove every draws: List<Draw> {
    if blend.fills(draws, loosened(more, wanted)) { blend.fills(draws, loosened(few, wanted)) }
  }
}

proof fn each_prevents(alone: [Measure], wanted: Wanted, lots: [Lot]) {
  require not prevent_match([], wanted, lots) and not alone.is_empty()
  require every measure: Measure { alone.has(measure) == prevent_match([measure], wanted, lots) }
  claim prevent_match(alone, wanted, lots) by {
    more_still_prevent([alone[0]], alone, wanted, lots)
  }

  claim every measure in alone { not is_open(measure, wanted) } by {
    if is_open(measure, wanted) { more_still_prevent([measure], [], wanted, lots) }
  }
}

spec fn is_least_conflict(together: [Measure], wanted: Wanted, lots: [Lot]) -> Bool {
  prevent_match(together, wanted, lots)
    and (every measure: Measure { not prevent_match([measure], wanted, lots) })
    and (together.size == 2 or every pair in pairs { not prevent_match(pair, wanted, lots) })
}

proof fn is_needed(measure: Measure, together: [Measure], wanted: Wanted, lots: [Lot]) {
  spec rest = together.filter(other => other != measure)

  require is_least_conflict(together, wanted, lots) and together.has(measure)

  claim not prevent_match(rest, wanted, lots) and not is_open(measure, wanted)

  if together.size == 2 {
    more_still_prevent(
      rest,
      [if together[0] == measure { together[1] } else { together[0] }],
      wanted,
      lots,
    )
  } else {
    more_still_prevent(rest, pairs[2 - Int(measure)], wanted, lots)
  }

  if is_open(measure, wanted) { more_still_prevent(together, rest, wanted, lots) }
}

proof fn all_are_needed(together: [Measure], wanted: Wanted, lots: [Lot]) {
  require is_least_conflict(together, wanted, lots)
  claim every measure: Measure {
    if together.has(measure) {
      not prevent_match(together.filter(other => other != measure), wanted, lots)
        and not is_open(measure, wanted)
    }
  } by {
    is_needed(measure, together, wanted, lots)
  }
}
