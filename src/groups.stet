// Sorts sources into a tree of similar ones, so that a search can rule out many at once.
import ./split { Source }

pub type Contents = single(Int) | halves(Int, Int)  // A source's position, or two groups'.

pub data Group {
  // The group has the tree's leaves in `start..end`, counting from the left.
  start: Int,
  end: Int,
  // It's as good as the group's best in every way. If it can't improve a blend, none of them can.
  ideal: Source,
  contents: Contents,
}

pub fn Group.size(self) -> Int { @end - @start }

// Returns the groups. The last one has all the sources.
pub fn tree(sources: [Source]) -> List<Group> {
  var groups = List<Group>(), positions = List.filled_by(sources.size, at => at)
  if not sources.is_empty() { _ = add_group(edit groups, sources, edit positions[..], 0) }
  groups
}

fn add_group(
  edit groups: List<Group>,
  sources: [Source],
  edit positions: [Int],
  start: Int,
) -> Int {
  end = start + positions.size
  if positions is [only] {
    groups.push(Group { start, end, ideal: sources[only], contents: :single(only) })
  } else {
    axis = widest_axis(sources, positions)
    positions.sort_by(at => along(sources[at], axis))
    half = positions.size / 2

    // allow(may-not-terminate): each call halves a list that isn't empty.
    left = add_group(edit groups, sources, edit positions[..half], start)
    right = add_group(edit groups, sources, edit positions[half..], start + half)
    ideal = groups[left].ideal.best_of_both(groups[right].ideal)
    groups.push(Group { start, end, ideal, contents: :halves(left, right) })
  }

  groups.size - 1
}

// The ways in which sources differ. The choice only affects speed.
fn along(source: Source, axis: Int) -> Int {
  if axis == 0 { source.cost } else { source.margins[axis - 1] }
}

fn widest_axis(sources: [Source], positions: [Int]) -> Int {
  spreads = List.filled_by(sources[0].margins.size + 1, axis => {
    values = positions.map(at => along(sources[at], axis))
    (values.max() else panic("a group has sources")) - (values.min() else panic("it has"))
  })

  spreads.find_max_by(spread => spread) else panic("cost is an axis")
}
