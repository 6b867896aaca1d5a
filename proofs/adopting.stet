// Why a look at eight cells is enough to keep the regions of the whole map as they are.

part of canvas

// The cell at a position of the Ring around `center`.
spec fn around(center: Cell, at: Int) -> Cell {
  require 0 <= center.x < 1 << 56, 0 <= center.y < 1 << 56

  right = if 1 <= at <= 3 { 1 } else if at >= 5 { -1 } else { 0 }
  down = if 3 <= at <= 5 { 1 } else if at == 2 or at == 6 { 0 } else { -1 }
  Cell { x: center.x + right, y: center.y + down }
}

spec fn is_ring_of(ids: Grid<RegionId>, regions: [RegionState], center: Cell, ring: Ring) -> Bool {
  ids.has(center) and every at in 0..8 {
    if ids.has(around(center, at)) {
      ring[at] == label_of(regions, ids.at(around(center, at)))
    } else {
      ring[at] < 0
    }
  }
}

// Two cells of one label that follow each other in the ring are neighbors in one region.
proof fn ring_is_linked(
  ids: Grid<RegionId>,
  regions: [RegionState],
  center: Cell,
  ring: Ring,
  label: LabelId,
) {
  require has_no_joined_regions(ids, regions), is_ring_of(ids, regions, center, ring)
  claim every at in 0..8 {
    if ring[at] == label and ring[(at + 1) % 8] == label {
      ids.links(around(center, at), around(center, (at + 1) % 8))
    }
  }
}

proof fn arc_is_one_region(
  ids: Grid<RegionId>,
  regions: [RegionState],
  center: Cell,
  ring: Ring,
  label: LabelId,
) {
  require has_no_joined_regions(ids, regions), is_ring_of(ids, regions, center, ring)
  require is_connected_around(ring, label)
  claim every a: Cell {
    every b: Cell {
      if is_neighbor_with(ids, regions, center, a, label)
          and is_neighbor_with(ids, regions, center, b, label) {
        ids.at(a) == ids.at(b)
      }
    }
  }

  ring_is_linked(ids, regions, center, ring, label)
  neighbors_are_in_ring(ids, regions, center, ring, label)
}

spec fn is_neighbor_with(
  ids: Grid<RegionId>,
  regions: [RegionState],
  center: Cell,
  cell: Cell,
  label: Int,
) -> Bool {
  ids.has(cell) and center.is_next_to(cell) and label_of(regions, ids.at(cell)) == label
}

proof fn neighbors_are_in_ring(
  ids: Grid<RegionId>,
  regions: [RegionState],
  center: Cell,
  ring: Ring,
  label: LabelId,
) {
  require is_ring_of(ids, regions, center, ring)
  claim every cell: Cell {
    if is_neighbor_with(ids, regions, center, cell, label) {
      any side in [0, 2, 4, 6] { cell == around(center, side) and ring[side] == label }
    }
  }
}
