// Finds where labels that are to be kept apart share an edge, or would after a change.

must only panic explicitly

import ./grid { Cell, Grid }
import ./region_states { RegionState, label_of }
import ./regions { RegionId, has_only_ids_below }

pub type LabelPairs = Set<(Int, Int)>

// The order within a pair doesn't matter.
// Without `inline`, a call with a large painting and no doublings takes 8% longer.
pub inline fn forbids(pairs: LabelPairs, a: Int, b: Int) -> Bool {
  a != b and (pairs.has((a, b)) or pairs.has((b, a)))
}

// Two painted cells share an edge, though their labels may not touch.
pub data ForbiddenContact { cell: Cell, neighbor: Cell }

pub spec fn ForbiddenContact.is_in(
  self,
  ids: Grid<RegionId>,
  regions: [RegionState],
  forbidden: LabelPairs,
) -> Bool {
  ids.has(@cell)
    and ids.has(@neighbor)
    and @cell.is_next_to(@neighbor)
    and forbids(forbidden, label_of(regions, ids.at(@cell)), label_of(regions, ids.at(@neighbor)))
}

pub spec fn has_no_forbidden_contact(
  ids: Grid<RegionId>,
  regions: [RegionState],
  forbidden: LabelPairs,
) -> Bool {
  opaque

  every a: Cell {
    every b: Cell {
      if ids.has(a) and ids.has(b) and a.is_next_to(b) {
        not forbids(forbidden, label_of(regions, ids.at(a)), label_of(regions, ids.at(b)))
      }
    }
  }
}

// Fails with the first forbidden contact in reading order, if there is one.
pub fn check_contacts(ids: Grid<RegionId>, regions: [RegionState], forbidden: LabelPairs)
    fails ForbiddenContact {
  proved require has_only_ids_below(ids, regions.size)
  claim succeeds == has_no_forbidden_contact(ids, regions, forbidden)
  claim if fails contact { contact.is_in(ids, regions, forbidden) }

  for y in 0..ids.height {
    for x in 0..ids.width {
      invariant is_clear_before(ids, regions, forbidden, x, y)

      cell = Cell { x, y }
      label = regions[ids.at(cell)].label
      if forbidden_neighbor(ids, regions, forbidden, cell, label) is some(neighbor) {
        fail ForbiddenContact { cell, neighbor }
      }
    }
  }
}

// No cell that comes before (x, y) in reading order has a forbidden neighbor.
spec fn is_clear_before(
  ids: Grid<RegionId>,
  regions: [RegionState],
  forbidden: LabelPairs,
  x: Int,
  y: Int,
) -> Bool {
  every a: Cell {
    every b: Cell {
      if a.comes_before(x, y) and ids.has(a) and ids.has(b) and a.is_next_to(b) {
        not forbids(forbidden, label_of(regions, ids.at(a)), label_of(regions, ids.at(b)))
      }
    }
  }
}

// Returns a neighbor of the cell that `label` may not touch.
pub fn forbidden_neighbor(
  ids: Grid<RegionId>,
  regions: [RegionState],
  forbidden: LabelPairs,
  cell: Cell,
  label: Int,
) -> Cell? {
  require ids.has(cell)
  proved require has_only_ids_below(ids, regions.size)
  claim if result is some(found) {
    ids.has(found)
      and cell.is_next_to(found)
      and forbids(forbidden, label, label_of(regions, ids.at(found)))
  } else {
    every other: Cell {
      not (ids.has(other)
        and cell.is_next_to(other)
        and forbids(forbidden, label, label_of(regions, ids.at(other))))
    }
  }

  prove every other: Cell { not cell.is_next_to(other) or cell.neighbors().has(other) }
  for neighbor in cell.neighbors() {
    id = ids.get(neighbor) else continue
    if forbids(forbidden, label, regions[id].label) { return neighbor }
  }

  none
}
