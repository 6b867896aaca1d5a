// What it means for regions to meet each other and the map's sides, and lemmas about that.

import ./grid { Cell, Grid }
import ./regions { RegionId }

// What's beyond each side of the map counts as a label of its own. A region's borders are kept, so
// one that reaches a side goes on reaching it.
pub const beyond_top = -1
pub const beyond_bottom = -2
pub const beyond_left = -3
pub const beyond_right = -4

// The region that a cell is in, or the side of the map that it's beyond.
pub spec fn owner_of(ids: Grid<RegionId>, cell: Cell) -> Int {
  if cell.y < 0 { return beyond_top }
  if cell.y >= ids.height { return beyond_bottom }
  if cell.x < 0 { return beyond_left }
  if cell.x >= ids.width { return beyond_right }
  ids.at(cell)
}

// Two cells share an edge or a corner, or are the same.
pub spec fn touch(a: Cell, b: Cell) -> Bool { -1 <= a.x - b.x <= 1 and -1 <= a.y - b.y <= 1 }

// `a` and `b` have these two owners, and they aren't both off the map.
pub spec fn are_owned_by(ids: Grid<RegionId>, a: Cell, b: Cell, first: Int, second: Int) -> Bool {
  (ids.has(a) or ids.has(b)) and owner_of(ids, a) == first and owner_of(ids, b) == second
}

// Two owners share an edge.
pub spec fn share_border(ids: Grid<RegionId>, first: Int, second: Int) -> Bool {
  opaque

  any a: Cell {
    any b: Cell { a.is_next_to(b) and are_owned_by(ids, a, b, first, second) }
  }
}

// Two owners share an edge or a corner.
pub spec fn meet(ids: Grid<RegionId>, first: Int, second: Int) -> Bool {
  opaque

  any a: Cell {
    any b: Cell { touch(a, b) and are_owned_by(ids, a, b, first, second) }
  }
}

// Owners that shared a border still do, and those that didn't meet still don't.
pub spec fn keeps_contacts(before: Grid<RegionId>, after: Grid<RegionId>) -> Bool {
  keeps_borders(before, after) and adds_no_contacts(before, after)
}

pub spec fn keeps_borders(before: Grid<RegionId>, after: Grid<RegionId>) -> Bool {
  opaque

  every first: Int {
    every second: Int {
      if first != second and share_border(before, first, second) {
        share_border(after, first, second)
      }
    }
  }
}

pub spec fn adds_no_contacts(before: Grid<RegionId>, after: Grid<RegionId>) -> Bool {
  opaque

  every first: Int {
    every second: Int {
      if first != second and meet(after, first, second) { meet(before, first, second) }
    }
  }
}

pub proof fn contacts_carry_over(
  first: Grid<RegionId>,
  second: Grid<RegionId>,
  third: Grid<RegionId>,
) {
  require keeps_contacts(first, second), keeps_contacts(second, third)
  claim keeps_contacts(first, third)
}

pub proof fn cells_make_contact(ids: Grid<RegionId>, a: Cell, b: Cell) {
  spec first = owner_of(ids, a)
  spec second = owner_of(ids, b)

  require ids.has(a) or ids.has(b), touch(a, b)

  claim meet(ids, first, second) and meet(ids, second, first)
  claim if a.is_next_to(b) {
    share_border(ids, first, second) and share_border(ids, second, first)
  }
}
