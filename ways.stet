// What it means for a traveler to keep its ways, and to get no new ones. None of it is compiled.

import ./contacts { share_border }
import ./grid { Grid }
import ./regions { RegionId }

// `usable` says of each region whether the traveler can use it.
pub spec fn is_usable(usable: [Bool], id: Int) -> Bool { 0 <= id < usable.size and usable[id] }

// Two usable regions only share an edge if they did before.
pub spec fn opens_no_way(before: Grid<RegionId>, after: Grid<RegionId>, usable: [Bool]) -> Bool {
  opaque

  every first: Int {
    every second: Int {
      if first != second and is_usable(usable, first) and is_usable(usable, second) {
        share_border(before, first, second) or not share_border(after, first, second)
      }
    }
  }
}
