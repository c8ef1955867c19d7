// Sources that have the same margins are of one grade. A blend has at most three, so the best one
// only needs the cheapest few of each grade, however many lots there are.
import ./split { Source }

// Whether this can give the other's bags, in any blend of `total`, at no more cost.
pub fn can_replace(source: Source, other: Source, total: Int) -> Bool {
  source.margins == other.margins
    and source.cost <= other.cost
    and source.bags_left >= min(other.bags_left, total)
}

// Whether these are three or more needed sources that can each replace `source`. The rest of a
// blend can only be using two of them.
pub spec fn are_stand_ins(
  others: [Int],
  source: Source,
  is_needed: [Bool],
  sources: [Source],
  total: Int,
) -> Bool {
  others.size >= 3 and others.all_distinct(at => at) and every at in others {
    is_needed.get(at) == true
      and sources.get(at) is some(other)
      and can_replace(other, source, total)
  }
}

pub spec fn is_covered(at: Int, is_needed: [Bool], sources: [Source], total: Int) -> Bool {
  is_needed.get(at) == true
    or (sources.get(at) is some(source)
      and any others: List<Int> { are_stand_ins(others, source, is_needed, sources, total) })
}

pub spec fn are_enough(is_needed: [Bool], sources: [Source], total: Int) -> Bool {
  is_needed.size == sources.size
    and every at in 0..sources.size { is_covered(at, is_needed, sources, total) }
}

// Returns whether each source is needed. Of those that tie, the first in `order` are kept.
pub fn needed(sources: [Source], order: [Int], total: Int) -> List<Bool> {
  proved require is_permutation(order, range_list(0, sources.size))
  claim are_enough(result, sources, total)

  by_grade = order.sorted_by(at => (sources[at].margins[..], sources[at].cost))
  prove by_grade.all_distinct(at => at)
  var is_needed = List.filled(sources.size, false), kept = List<Int>()
  for done, at in by_grade {
    invariant is_needed.size == sources.size
    invariant kept.all_distinct(other => other)
    invariant every other in kept { is_needed.get(other) == true and by_grade[..done].has(other) }
    invariant every seen in by_grade[..done] { is_covered(seen, is_needed, sources, total) }

    if kept.last() is some(last) and sources[last].margins != sources[at].margins { kept.clear() }
    stand_ins = kept.filter(other => can_replace(sources[other], sources[at], total))
    if stand_ins.size < 3 {
      prove not kept.has(at)
      is_needed[at] = true
      kept.push(at)
    }
  }

  is_needed
}
