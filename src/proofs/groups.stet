// Why two trees and a group above them make a tree.
part of groups

spec fn are_sound(
  groups: [Group],
  from: Int,
  sources: [Source],
  leaves: [Int],
  first: Int,
) -> Bool {
  every at, group in groups {
    if at >= from { group.is_sound(groups, sources, leaves, first) }
  }
}

proof fn halves_are_reordered(now: [Int], was: [Int], half: Int) {
  require 0 <= half <= now.size and now.size == was.size
  require is_permutation(now[..half], was[..half]) and is_permutation(now[half..], was[half..])
  claim is_permutation(now, was)
}

proof fn halves_are_sound(
  with_left: [Group],
  groups: [Group],
  from: Int,
  sources: [Source],
  leaves: [Int],
  first: Int,
  half: Int,
) {
  require with_left.is_prefix_of(groups) and 0 <= half <= leaves.size
  require are_sound(with_left, from, sources, leaves[..half], first)
  require are_sound(groups, with_left.size, sources, leaves[half..], first + half)
  claim are_sound(groups, from, sources, leaves, first)
}

proof fn ideal_has_limits(
  group: Group,
  groups: [Group],
  sources: [Source],
  leaves: [Int],
  first: Int,
) {
  require have_same_limits(sources) and group.is_sound(groups, sources, leaves, first)
  claim sources.size > 0 and group.ideal.margins.size == sources[0].margins.size
}
