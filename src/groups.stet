// Sorts sources into a tree of similar ones, so that a search can rule out many at once.
part proofs/groups

import ./split { Source }

pub type Contents = single(Int) | halves(Int, Int)  // A source's position, or two groups'.

pub data Group {
  // The group has the tree's leaves in `start..end`, counting from the left.
  start: Int,
  end: Int,
  // It's as good as the group's best in every way. If it can't improve a blend, none of them can.
  ideal: Source,
  contents: Contents,
}

pub fn Group.size(self) -> Int { @end - @start }

// The last group has all the sources. `leaves` has their positions, from left to right.
pub data Tree { groups: List<Group>, leaves: List<Int> }

// Whether the group stands for just the leaves in its range. `leaves` begins at leaf `first`.
pub spec fn Group.is_sound(
  self,
  groups: [Group],
  sources: [Source],
  leaves: [Int],
  first: Int,
) -> Bool {
  first <= @start < @end <= first + leaves.size
    and (every leaf in @start..@end {
      sources.get(leaves[leaf - first]) is some(source) and @ideal.is_as_good_as(source)
    })
    and match @contents {
      :single(position) => @end == @start + 1
        and leaves[@start - first] == position
        and sources.get(position) == @ideal
      :halves(left, right) => groups.get(left) is some(low)
        and groups.get(right) is some(high)
        and low.start == @start
        and low.end == high.start
        and high.end == @end
    }
}

// Whether each source is in the tree once, and each group's ideal is as good as all of its sources.
pub spec fn Tree.is_of(self, sources: [Source]) -> Bool {
  @leaves.size == sources.size
    and is_permutation(@leaves, range_list(0, sources.size))
    and (every group in @groups { group.is_sound(@groups, sources, @leaves, 0) })
    and (sources.is_empty()
      or (@groups.last() is some(root) and root.start == 0 and root.end == sources.size))
}

pub spec fn have_same_limits(sources: [Source]) -> Bool {
  every source in sources { source.margins.size == sources[0].margins.size }
}

pub fn tree(sources: [Source]) -> Tree {
  proved require have_same_limits(sources)
  claim result.is_of(sources)

  var groups = List<Group>(), leaves = List.filled_by(sources.size, at => at)
  prove leaves == range_list(0, sources.size)
  if not sources.is_empty() { _ = add_group(edit groups, sources, edit leaves[..], 0) }
  Tree { groups, leaves }
}

fn add_group(
  edit groups: List<Group>,
  sources: [Source],
  edit positions: [Int],
  start: Int,
) -> Int {
  proved require have_same_limits(sources) and not positions.is_empty()
  claim is_permutation(positions, old positions)
  claim (old groups).is_prefix_of(groups)
  claim old groups.size <= result and result == groups.size - 1
  claim groups[result].start == start and groups[result].end == start + positions.size
  claim are_sound(groups, old groups.size, sources, positions, start)

  spec added_from = groups.size
  end = start + positions.size
  if positions is [only] {
    groups.push(Group { start, end, ideal: sources[only], contents: :single(only) })
  } else {
    axis = widest_axis(sources, positions)
    positions.sort_by(at => along(sources[at], axis))
    half = positions.size / 2
    spec sorted = positions

    // allow(may-not-terminate): each call halves a list that isn't empty.
    left = add_group(edit groups, sources, edit positions[..half], start)
    spec with_left = groups
    right = add_group(edit groups, sources, edit positions[half..], start + half)
    proof halves_are_reordered(positions, sorted, half)
    proof halves_are_sound(with_left, groups, added_from, sources, positions, start, half)
    proof ideal_has_limits(groups[left], groups, sources, positions, start)
    proof ideal_has_limits(groups[right], groups, sources, positions, start)
    ideal = groups[left].ideal.best_of_both(groups[right].ideal)
    groups.push(Group { start, end, ideal, contents: :halves(left, right) })
  }

  groups.size - 1
}

// The ways in which sources differ. The choice only affects speed, and which blend wins a tie.
fn along(source: Source, axis: Int) -> Int {
  if axis == 0 { source.cost } else { source.margins[axis - 1] }
}

fn widest_axis(sources: [Source], positions: [Int]) -> Int {
  spreads = List.filled_by(sources[0].margins.size + 1, axis => {
    values = positions.map(at => along(sources[at], axis))
    (values.max() else panic("a group has sources")) - (values.min() else panic("it has"))
  })

  spreads.find_max_by(spread => spread) else panic("cost is an axis")
}
