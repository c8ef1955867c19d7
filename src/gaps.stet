// A buyer's range may be so narrow that it lies in the gap between two averages that whole bags of
// round lots can make. Each group of lots is tested by its own grain, so that a few odd lots
// elsewhere in the stock don't hide the gap.
part proofs/gaps

import ./grain { Grid }
import ./groups { Tree }
import ./split { Source }

// Two limits that pull against each other, as the ends of a range do: every source's margins on
// `limit` and the next one add up to `width`. `grids` has the grid of each group's margins on
// `limit`.
pub data Band { limit: Int, width: Int, grids: List<Grid> }

// Whether the source is like those of that group.
pub spec fn Band.allows(self, group: Int, source: Source) -> Bool {
  0 <= @limit < source.margins.size - 1
    and source.margin(@limit) + source.margin(@limit + 1) == @width
    and @grids.get(group) is some(grid)
    and grid.has(source.margin(@limit))
}

pub spec fn Band.is_of(self, tree: Tree, sources: [Source]) -> Bool {
  every at, group in tree.groups {
    every leaf in group.start..group.end {
      if tree.leaves.get(leaf) is some(position) and sources.get(position) is some(source) {
        @allows(at, source)
      }
    }
  }
}

// Returns a band for any two neighboring limits whose margins have the same sum in every source.
// `search.limits_set` puts the ends of a range side by side, so each such range gets one. So do a
// most moisture and a least starch, say, if every lot's starch is its moisture plus 60.
pub fn bands(tree: Tree, sources: [Source]) -> List<Band> {
  proved require tree.is_of(sources) and groups.have_same_limits(sources)
  claim every band in result { band.is_of(tree, sources) }

  var found = List<Band>()
  first = sources.first() else return found
  for limit in 0..first.margins.size - 1 {
    width = first.margins[limit] + first.margins[limit + 1]
    if sources.all(source => source.margins[limit] + source.margins[limit + 1] == width) {
      found.push(band_of(tree, sources, limit, width))
    }
  }

  found
}

fn band_of(tree: Tree, sources: [Source], limit: Int, width: Int) -> Band {
  proved require tree.is_of(sources) and every source in sources {
    0 <= limit < source.margins.size - 1
      and source.margin(limit) + source.margin(limit + 1) == width
  }

  claim result.is_of(tree, sources)

  margins = tree.leaves.map(at => sources[at].margins[limit])
  Band { limit, width, grids: tree.groups.map(group => Grid.of(margins[group.start..group.end])) }
}

pub spec fn Band.may_pick(self, picked: [Int], chosen: [Source]) -> Bool {
  chosen.size == picked.size and every at in 0..picked.size { @allows(picked[at], chosen[at]) }
}

// If this is true, no `total` bags from the picked groups are within the range.
pub fn Band.is_missed_by(self, picked: [Int], total: Int) -> Bool {
  require not picked.is_empty()
  claim every chosen: List<Source> {
    every bags: List<Int> {
      if result and @may_pick(picked, chosen) { not split.fits(chosen, bags, total) }
    }
  }

  room = @width * total
  var grid = @grids[picked[0]]
  for done, at in picked {
    invariant every place in 0..done {
      every margin: Int {
        if @grids[picked[place]].has(margin) { grid.has(margin) }
      }
    }

    grid = grid.merged_with(@grids[at])
    if 0 < grid.step <= room + 1 { return false }  // It can only get finer.
  }

  least = grid.least_sum(total)
  prove every chosen: List<Source> {
    every bags: List<Int> {
      if @may_pick(picked, chosen) and split.fits(chosen, bags, total) { least <= room }
    }
  } by {
    has_room(self, picked, chosen, bags, total)
    margins = chosen.map(source => source.margin(@limit))
    prove grid.has_all(margins)
  }

  least > room
}
