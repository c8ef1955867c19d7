// Why two trees and a group above them make a tree.
part of groups

spec fn are_sound(
  groups: [Group],
  from: Int,
  sources: [Source],
  leaves: [Int],
  first: Int,
) -> Bool {
  every at, group in groups {
    if at >= from { group.is_sound(groups, sources, leaves, first) }
  }
}

proof fn halves_are_reordered(now: [Int], was: [Int], half: Int) {
  require 0 <= half <= now.size and now.size == was.size
  require is_permutation(now[..half], was[..half]) and is_permutation(now[half..], was[half..])
  claim is_permutation(now, was)
}

// A group stays sound as groups are added after it, and leaves on either side.
proof fn stays_sound(
  group: Group,
  groups: [Group],
  more: [Group],
  sources: [Source],
  leaves: [Int],
  first: Int,
  low: Int,
  high: Int,
) {
  require groups.is_prefix_of(more) and 0 <= low <= high <= leaves.size
  require group.is_sound(groups, sources, leaves[low..high], first + low)
  claim group.is_sound(more, sources, leaves, first)
}

proof fn halves_are_sound(
  with_left: [Group],
  groups: [Group],
  from: Int,
  sources: [Source],
  leaves: [Int],
  first: Int,
  half: Int,
) {
  require with_left.is_prefix_of(groups) and 0 <= half <= leaves.size
  require are_sound(with_left, from, sources, leaves[..half], first)
  require are_sound(groups, with_left.size, sources, leaves[half..], first + half)
  claim are_sound(groups, from, sources, leaves, first)

  prove every at, group in groups {
    if at >= from { group.is_sound(groups, sources, leaves, first) }
  } by {
    if at < with_left.size {
      stays_sound(with_left[at], with_left, groups, sources, leaves, first, 0, half)
    } else {
      stays_sound(group, groups, groups, sources, leaves, first, half, leaves.size)
    }
  }
}

proof fn whole_is_sound(
  whole: Group,
  groups: [Group],
  from: Int,
  sources: [Source],
  leaves: [Int],
  left: Int,
  right: Int,
) {
  require 0 <= from <= left < right < groups.size
  require whole.contents is :halves(low, high) and low == left and high == right
  require are_sound(groups, from, sources, leaves, whole.start)
  require groups[left].start == whole.start
    and groups[left].end == groups[right].start
    and groups[right].end == whole.end
  require whole.ideal.is_as_good_as(groups[left].ideal)
    and whole.ideal.is_as_good_as(groups[right].ideal)
  claim are_sound(groups + [whole], from, sources, leaves, whole.start)

  prove groups[left].is_sound(groups, sources, leaves, whole.start)
  prove groups[right].is_sound(groups, sources, leaves, whole.start)
  prove whole.is_sound(groups, sources, leaves, whole.start)
  prove every at, group in groups + [whole] {
    if at >= from {
      group.is_sound(groups + [whole], sources, leaves, whole.start)
    }
  } by {
    stays_sound(group, groups, groups + [whole], sources, leaves, whole.start, 0, leaves.size)
  }
}

proof fn ideal_has_limits(
  group: Group,
  groups: [Group],
  sources: [Source],
  leaves: [Int],
  first: Int,
) {
  require have_same_limits(sources) and group.is_sound(groups, sources, leaves, first)
  claim sources.size > 0 and group.ideal.margins.size == sources[0].margins.size

  prove sources.get(leaves[group.start - first]) is some(source)
    and group.ideal.is_as_good_as(source)
}
