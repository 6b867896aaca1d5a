// Why a look at eight cells is enough to keep the regions of the whole map as they are.

part of canvas

// The cell at a position of the Ring around `center`.
spec fn around(center: Cell, at: Int) -> Cell {
  require is_bounded(center)

  right = if 1 <= at <= 3 { 1 } else if at >= 5 { -1 } else { 0 }
  down = if 3 <= at <= 5 { 1 } else if at == 2 or at == 6 { 0 } else { -1 }
  Cell { x: center.x + right, y: center.y + down }
}

spec fn is_ring_of(ids: Grid<RegionId>, regions: [RegionState], center: Cell, ring: Ring) -> Bool {
  ids.has(center) and every at in 0..8 {
    if ids.has(around(center, at)) {
      ring[at] == label_of(regions, ids.at(around(center, at)))
    } else {
      ring[at] == owner_of(ids, around(center, at))
    }
  }
}

// Two cells of one label that follow each other in the ring are neighbors in one region.
proof fn ring_is_linked(
  ids: Grid<RegionId>,
  regions: [RegionState],
  center: Cell,
  ring: Ring,
  label: LabelId,
) {
  require has_no_joined_regions(ids, regions), is_ring_of(ids, regions, center, ring)
  claim every at in 0..8 {
    if ring[at] == label and ring[(at + 1) % 8] == label {
      ids.links(around(center, at), around(center, (at + 1) % 8))
    }
  }
}

proof fn arc_is_one_region(
  ids: Grid<RegionId>,
  regions: [RegionState],
  center: Cell,
  ring: Ring,
  label: LabelId,
) {
  require has_no_joined_regions(ids, regions), is_ring_of(ids, regions, center, ring)
  require is_connected_around(ring, label)
  claim every a: Cell {
    every b: Cell {
      if is_neighbor_with(ids, regions, center, a, label)
          and is_neighbor_with(ids, regions, center, b, label) {
        ids.at(a) == ids.at(b)
      }
    }
  }

  ring_is_linked(ids, regions, center, ring, label)
}

spec fn is_neighbor_with(
  ids: Grid<RegionId>,
  regions: [RegionState],
  center: Cell,
  cell: Cell,
  label: Int,
) -> Bool {
  ids.has(cell) and center.is_next_to(cell) and label_of(regions, ids.at(cell)) == label
}

spec fn differs_only_at(before: Grid<RegionId>, after: Grid<RegionId>, center: Cell) -> Bool {
  after.has_shape_of(before) and every cell: Cell {
    if before.has(cell) and cell != center { after.at(cell) == before.at(cell) }
  }
}

proof fn adopting_keeps_labels_apart(
  before: Grid<RegionId>,
  after: Grid<RegionId>,
  regions: [RegionState],
  center: Cell,
  neighbor: Cell,
  ring: Ring,
  forbidden: LabelPairs,
) {
  require has_no_joined_regions(before, regions),
    has_no_forbidden_contact(before, regions, forbidden)
  require differs_only_at(before, after, center), after.links(center, neighbor)
  require is_ring_of(before, regions, center, ring), after.at(center) < regions.size
  require is_connected_around(ring, label_of(regions, after.at(center)))
  require every cell: Cell {
    if before.has(cell) and center.is_next_to(cell) {
      not forbids(
        forbidden,
        label_of(regions, after.at(center)),
        label_of(regions, before.at(cell)),
      )
    }
  }

  claim has_no_joined_regions(after, regions)
    and has_no_forbidden_contact(after, regions, forbidden)

  arc_is_one_region(before, regions, center, ring, regions[after.at(center)].label)
}

// A side of the center that has this label, if any does.
spec fn side_with(ring: Ring, label: Int) -> Int {
  if ring[0] == label { 0 } else if ring[2] == label { 2 } else if ring[4] == label { 4 } else { 6 }
}

proof fn adopting_cuts_nothing(
  before: Grid<RegionId>,
  after: Grid<RegionId>,
  regions: [RegionState],
  center: Cell,
  neighbor: Cell,
  ring: Ring,
) {
  require has_whole_regions(before), has_no_joined_regions(before, regions)
  require is_ring_of(before, regions, center, ring), before.at(center) < regions.size
  require is_beside(ring, regions[before.at(center)].label)
  require is_connected_around(ring, regions[before.at(center)].label)
  require differs_only_at(before, after, center), after.links(center, neighbor)
  claim has_whole_regions(after)

  label = regions[before.at(center)].label
  side = side_with(ring, label)
  prove every cell: Cell {
    if before.links(center, cell) { are_connected(after, around(center, side), cell) }
  } by {
    // The links along the arc don't involve the center, so they outlast the change.
    ring_is_linked(before, regions, center, ring, label)
    arc_is_a_detour(after, center, ring, label, side)
  }

  detour_cuts_nothing(before, after, center, neighbor, around(center, side))
}

proof fn arc_is_a_detour(ids: Grid<RegionId>, center: Cell, ring: Ring, label: LabelId, side: Int) {
  require ids.has(center),
    side is 0 | 2 | 4 | 6,
    ring[side] == label,
    is_connected_around(ring, label)
  require every at in 0..8 {
    if ring[at] == label and ring[(at + 1) % 8] == label {
      ids.links(around(center, at), around(center, (at + 1) % 8))
    }
  }

  claim every other in [0, 2, 4, 6] {
    if ring[other] == label {
      are_connected(ids, around(center, side), around(center, other))
    }
  }

  connection_laws(ids)
  prove every at in [0, 2, 4, 6] {
    if ring[at] == label and ring[at + 1] == label and ring[(at + 2) % 8] == label {
      are_connected(ids, around(center, at), around(center, (at + 2) % 8))
    }
  }
}

// Any route that went through the center can go by way of `stand_in` instead.
proof fn detour_cuts_nothing(
  before: Grid<RegionId>,
  after: Grid<RegionId>,
  center: Cell,
  neighbor: Cell,
  stand_in: Cell,
) {
  require has_whole_regions(before)
  require differs_only_at(before, after, center), after.links(center, neighbor)
  require every cell: Cell {
    if before.links(center, cell) { are_connected(after, stand_in, cell) }
  }

  claim has_whole_regions(after)

  connection_laws(after)
  connections_carry_over(before, after, cell => if cell == center { stand_in } else { cell })
}
