// What it means for regions to meet each other and the map's sides, and lemmas about that. Two
// regions have a border if they share an edge, a contact if they share an edge or a corner, and
// otherwise a gap. There are four rules about a change to the map:
//
//                  none is lost      none is new
//     borders      keeps_borders     adds_no_borders
//     contacts     keeps_contacts    adds_no_contacts
//
// Doubling and trimming obey all four. Adopting a cell only `keeps_borders_and_gaps`.

import ./grid { Cell, Grid }
import ./regions { RegionId }

// What's beyond each side of the map counts as a label of its own. A region's borders are kept, so
// one that reaches a side goes on reaching it.
pub const beyond_top = -1
pub const beyond_bottom = -2
pub const beyond_left = -3
pub const beyond_right = -4

// The region that a cell is in, or the side of the map that it's beyond.
pub spec fn owner_of(ids: Grid<RegionId>, cell: Cell) -> Int {
  if cell.y < 0 { return beyond_top }
  if cell.y >= ids.height { return beyond_bottom }
  if cell.x < 0 { return beyond_left }
  if cell.x >= ids.width { return beyond_right }
  ids.at(cell)
}

// Two cells share an edge or a corner, or are the same.
pub spec fn touch(a: Cell, b: Cell) -> Bool { -1 <= a.x - b.x <= 1 and -1 <= a.y - b.y <= 1 }

// `a` and `b` have these two owners, and they aren't both off the map.
pub spec fn are_owned_by(ids: Grid<RegionId>, a: Cell, b: Cell, first: Int, second: Int) -> Bool {
  (ids.has(a) or ids.has(b)) and owner_of(ids, a) == first and owner_of(ids, b) == second
}

// Two owners share an edge.
pub spec fn share_border(ids: Grid<RegionId>, first: Int, second: Int) -> Bool {
  opaque

  any a: Cell {
    any b: Cell { a.is_next_to(b) and are_owned_by(ids, a, b, first, second) }
  }
}

// Two owners share an edge or a corner.
pub spec fn meet(ids: Grid<RegionId>, first: Int, second: Int) -> Bool {
  opaque

  any a: Cell {
    any b: Cell { touch(a, b) and are_owned_by(ids, a, b, first, second) }
  }
}

pub spec fn keeps_borders(before: Grid<RegionId>, after: Grid<RegionId>) -> Bool {
  opaque

  every first: Int {
    every second: Int {
      if first != second and share_border(before, first, second) {
        share_border(after, first, second)
      }
    }
  }
}

pub spec fn adds_no_borders(before: Grid<RegionId>, after: Grid<RegionId>) -> Bool {
  opaque

  every first: Int {
    every second: Int {
      if first != second and share_border(after, first, second) {
        share_border(before, first, second)
      }
    }
  }
}

pub spec fn keeps_contacts(before: Grid<RegionId>, after: Grid<RegionId>) -> Bool {
  opaque

  every first: Int {
    every second: Int {
      if meet(before, first, second) { meet(after, first, second) }
    }
  }
}

pub spec fn adds_no_contacts(before: Grid<RegionId>, after: Grid<RegionId>) -> Bool {
  opaque

  every first: Int {
    every second: Int {
      if first != second and meet(after, first, second) { meet(before, first, second) }
    }
  }
}

// Owners that shared a border still do, and those that didn't meet still don't. Two that only met
// at a corner may have parted, or come to share an edge.
pub spec fn keeps_borders_and_gaps(before: Grid<RegionId>, after: Grid<RegionId>) -> Bool {
  keeps_borders(before, after) and adds_no_contacts(before, after)
}

pub spec type Side = top | bottom | left | right

pub spec fn is_on_side(ids: Grid<RegionId>, cell: Cell, side: Side) -> Bool {
  ids.has(cell) and match side {
    :top => cell.y == 0
    :bottom => cell.y == ids.height - 1
    :left => cell.x == 0
    :right => cell.x == ids.width - 1
  }
}

pub spec fn reaches(ids: Grid<RegionId>, id: RegionId, side: Side) -> Bool {
  opaque

  any cell: Cell { is_on_side(ids, cell, side) and ids.at(cell) == id }
}

pub spec fn keeps_sides(before: Grid<RegionId>, after: Grid<RegionId>) -> Bool {
  opaque

  every id: RegionId {
    every side: Side { reaches(after, id, side) == reaches(before, id, side) }
  }
}

// No step, even a diagonal one, leads from the regions `inside` to anywhere but the `wall`. So an
// island encloses its lake, along with any islets in that.
pub spec fn encloses(ids: Grid<RegionId>, wall: [RegionId], inside: [RegionId]) -> Bool {
  opaque

  every from: Cell {
    every to: Cell {
      if ids.has(from) and inside.has(ids.at(from)) and touch(from, to) {
        ids.has(to) and (inside.has(ids.at(to)) or wall.has(ids.at(to)))
      }
    }
  }
}

pub spec fn keeps_enclosures(before: Grid<RegionId>, after: Grid<RegionId>) -> Bool {
  opaque

  every wall: List<RegionId> {
    every inside: List<RegionId> {
      if encloses(before, wall, inside) { encloses(after, wall, inside) }
    }
  }
}

pub proof fn cells_make_contact(ids: Grid<RegionId>, a: Cell, b: Cell) {
  spec first = owner_of(ids, a)
  spec second = owner_of(ids, b)

  require ids.has(a) or ids.has(b), touch(a, b)

  claim meet(ids, first, second) and meet(ids, second, first)
  claim if a.is_next_to(b) {
    share_border(ids, first, second) and share_border(ids, second, first)
  }
}

pub proof fn sides_are_kept(before: Grid<RegionId>, after: Grid<RegionId>) {
  require keeps_borders_and_gaps(before, after)
  claim keeps_sides(before, after)

  prove every id: RegionId {
    every side: Side { reaches(after, id, side) == reaches(before, id, side) }
  } by {
    reaching_is_contact(before, id, side)
    reaching_is_contact(after, id, side)
  }
}

spec fn beyond(side: Side) -> Int {
  match side {
    :top => beyond_top
    :bottom => beyond_bottom
    :left => beyond_left
    :right => beyond_right
  }
}

proof fn reaching_is_contact(ids: Grid<RegionId>, id: RegionId, side: Side) {
  claim reaches(ids, id, side) == share_border(ids, id, beyond(side))
  claim reaches(ids, id, side) == meet(ids, id, beyond(side))

  prove every cell: Cell {
    if is_on_side(ids, cell, side) and ids.at(cell) == id {
      share_border(ids, id, beyond(side)) and meet(ids, id, beyond(side))
    }
  } by {
    cells_make_contact(ids, cell, match side {
      :top => Cell { ..cell, y: -1 }
      :bottom => Cell { ..cell, y: ids.height }
      :left => Cell { ..cell, x: -1 }
      :right => Cell { ..cell, x: ids.width }
    })
  }
}

// A way out would be a new contact.
pub proof fn enclosures_are_kept(before: Grid<RegionId>, after: Grid<RegionId>) {
  require adds_no_contacts(before, after)
  claim keeps_enclosures(before, after)

  prove every wall: List<RegionId> {
    every inside: List<RegionId> {
      if encloses(before, wall, inside) { encloses(after, wall, inside) }
    }
  } by {
    enclosure_is_kept(before, after, wall, inside)
  }
}

proof fn enclosure_is_kept(
  before: Grid<RegionId>,
  after: Grid<RegionId>,
  wall: [RegionId],
  inside: [RegionId],
) {
  require adds_no_contacts(before, after), encloses(before, wall, inside)
  claim encloses(after, wall, inside)

  prove every from: Cell {
    every to: Cell {
      if after.has(from) and inside.has(after.at(from)) and touch(from, to) {
        after.has(to) and (inside.has(after.at(to)) or wall.has(after.at(to)))
      }
    }
  } by {
    cells_make_contact(after, from, to)
  }
}
