// What holds while regions are still being found.

part of regions

// Only `count` ids are in use, and each cell that comes before (x, y) has one.
spec fn is_assigned_before(ids: Grid<RegionId>, x: Int, y: Int, count: Int) -> Bool {
  count <= unassigned and every cell: Cell {
    if ids.has(cell) {
      if ids.at(cell) == unassigned { not cell.comes_before(x, y) } else { ids.at(cell) < count }
    }
  }
}

spec fn count_unassigned(ids: Grid<RegionId>) -> Int {
  opaque

  claim 0 <= result <= ids.width * ids.height

  proof areas_are_bounded(ids)

  area_of(ids, unassigned)
}

// The only change is that `start`, and other cells of its region that had no id, were given this
// one.
spec fn is_flooded_from<Label: Equal + Copy + Owned>(
  labels: Grid<Label>,
  before: Grid<RegionId>,
  after: Grid<RegionId>,
  start: Cell,
  id: RegionId,
) -> Bool {
  after.has_shape_of(before) and after.get(start) == id and every cell: Cell {
    if after.has(cell) and after.at(cell) != before.at(cell) {
      before.at(cell) == unassigned
        and after.at(cell) == id
        and labels.get(cell) == labels.get(start)
        and are_connected(labels, start, cell)
    }
  }
}

// A cell with an id has passed it to each neighbor of its label, unless that's still `pending`.
spec fn has_spread<Label: Equal + Copy + Owned>(
  labels: Grid<Label>,
  ids: Grid<RegionId>,
  pending: [Cell],
) -> Bool {
  ids.has_shape_of(labels) and every a: Cell {
    every b: Cell {
      if labels.links(a, b) and ids.at(a) != unassigned and ids.at(b) != ids.at(a) {
        ids.at(b) == unassigned and pending.has(a)
      }
    }
  }
}

// Each cell that has an id is connected to its region's first cell.
spec fn is_reached_from<Label: Equal + Copy + Owned>(
  labels: Grid<Label>,
  ids: Grid<RegionId>,
  first_cells: [Cell],
) -> Bool {
  every cell: Cell {
    if ids.has(cell) and ids.at(cell) < first_cells.size {
      are_connected(labels, first_cells[ids.at(cell)], cell)
    }
  }
}

proof fn flooded_regions_are_whole<Label: Equal + Copy + Owned>(
  labels: Grid<Label>,
  ids: Grid<RegionId>,
  first_cells: [Cell],
) {
  require has_only_ids_below(ids, first_cells.size), has_separate_regions(labels, ids)
  require is_reached_from(labels, ids, first_cells)
  claim has_whole_regions(ids)

  connection_laws(ids)
  connections_carry_over(labels, ids, cell => cell)
}

// Regions that are neither cut nor joined are exactly the connected ones.
pub proof fn whole_and_separate_is_exact<Label: Equal + Copy + Owned>(
  labels: Grid<Label>,
  ids: Grid<RegionId>,
) {
  require has_whole_regions(ids), has_separate_regions(labels, ids)
  require every a: Cell {
    every b: Cell {
      if ids.links(a, b) { labels.links(a, b) }
    }
  }

  claim ids_match_connections(labels, ids)

  connection_laws(labels)
  connections_carry_over(ids, labels, cell => cell)
  connections_carry_over(labels, ids, cell => cell)
  connected_cells_are_equal(ids)
}

pub proof fn areas_are_bounded(ids: Grid<RegionId>) {
  claim every id: Int { 0 <= area_of(ids, id) <= ids.width * ids.height } by {
    sum_bounds(ids.rows, row => row.count(each => each == id), 0, ids.width)
  }

  claim every cell: Cell {
    if ids.has(cell) { area_of(ids, ids.at(cell)) > 0 }
  }
}
