// Finds the regions of a map. A region is all the cells of one label that can reach each other by
// crossing edges.

part proofs/flooding

import ./grid { Cell, Grid }
import ./paths { are_connected, connected_cells_are_equal, connection_laws, connections_carry_over }

pub type RegionId = u32

const unassigned: RegionId = 0xffff_ffff

// Each cell may be a region of its own, so this is the most cells that there are ids for.
pub const max_cells = 0xffff_ffff

// `ids` has each cell's region. Regions are numbered in the reading order of their first cells.
pub data Regions { ids: Grid<RegionId>, first_cells: List<Cell> }

pub spec fn has_only_ids_below(ids: Grid<RegionId>, count: Int) -> Bool {
  every cell: Cell {
    if ids.has(cell) { ids.at(cell) < count }
  }
}

// Neighbors with the same label have the same id, so no two regions have run together.
pub spec fn has_separate_regions<Label: Equal + Copy + Owned>(
  labels: Grid<Label>,
  ids: Grid<RegionId>,
) -> Bool {
  ids.has_shape_of(labels) and every a: Cell {
    every b: Cell {
      if labels.links(a, b) { ids.at(a) == ids.at(b) }
    }
  }
}

// The cells of each id are all connected, so no region has been cut.
pub spec fn has_whole_regions(ids: Grid<RegionId>) -> Bool {
  opaque

  every a: Cell {
    every b: Cell {
      if ids.has(a) and ids.has(b) and ids.at(a) == ids.at(b) { are_connected(ids, a, b) }
    }
  }
}

// Two cells have the same id exactly when one can walk between them on cells of one label.
pub spec fn ids_match_connections<Label: Equal + Copy + Owned>(
  labels: Grid<Label>,
  ids: Grid<RegionId>,
) -> Bool {
  opaque

  ids.has_shape_of(labels) and every a: Cell {
    every b: Cell {
      if ids.has(a) and ids.has(b) { (ids.at(a) == ids.at(b)) == are_connected(labels, a, b) }
    }
  }
}

// Each region has its first cell, and each of its cells has that one's label.
pub spec fn has_labels_of_first_cells<Label: Equal + Copy + Owned>(
  labels: Grid<Label>,
  ids: Grid<RegionId>,
  first_cells: [Cell],
) -> Bool {
  (every id, first in first_cells { ids.has(first) and ids.at(first) == id }) and every cell: Cell {
    if ids.has(cell) and ids.at(cell) < first_cells.size {
      labels.get(cell) == labels.get(first_cells[ids.at(cell)])
    }
  }
}

pub spec fn area_of(ids: Grid<RegionId>, id: Int) -> Int {
  ids.rows.sum(row => row.count(each => each == id))
}

pub fn find<Label: Equal + Copy + Owned>(labels: Grid<Label>) -> Regions {
  proved require labels.width * labels.height <= max_cells
  claim has_separate_regions(labels, result.ids) and has_whole_regions(result.ids)
  claim ids_match_connections(labels, result.ids)
  claim has_labels_of_first_cells(labels, result.ids, result.first_cells)
  claim has_only_ids_below(result.ids, result.first_cells.size)

  var ids = labels.map(_ => unassigned), first_cells = List<Cell>()
  for y in 0..labels.height {
    invariant has_spread(labels, ids, []) and is_assigned_before(ids, 0, y, first_cells.size)
    invariant first_cells.size <= y * labels.width  // So the ids can't run out.
    invariant is_reached_from(labels, ids, first_cells)

    for x in 0..labels.width {
      invariant has_spread(labels, ids, []) and is_assigned_before(ids, x, y, first_cells.size)
      invariant has_labels_of_first_cells(labels, ids, first_cells)
      invariant first_cells.size <= y * labels.width + x

      cell = Cell { x, y }
      if ids.at(cell) != unassigned { continue }
      flood(labels, edit ids, cell, RegionId(first_cells.size))
      first_cells.push(cell)
    }
  }

  proof flooded_regions_are_whole(labels, ids, first_cells)
  proof whole_and_separate_is_exact(labels, ids)
  Regions { ids, first_cells }
}

// Gives an id to each cell of the region that `start` is in.
fn flood<Label: Equal + Copy + Owned>(
  labels: Grid<Label>,
  edit ids: Grid<RegionId>,
  start: Cell,
  id: RegionId,
) {
  require ids.width == labels.width, ids.height == labels.height
  require id != unassigned, ids.has(start), ids.at(start) == unassigned
  proved require has_spread(labels, ids, []), labels.width * labels.height <= max_cells
  claim ids.width == old ids.width and ids.height == old ids.height
  claim has_spread(labels, ids, [])
  claim is_flooded_from(labels, old ids, ids, start, id)

  proof connection_laws(labels)
  label = labels.at(start)
  assign(edit ids, start, id)
  var pending: List<Cell> = [start]

  // No cell is pending twice, so the list is empty before the count runs out. Unlike a `while`,
  // this is seen to end by an importer who doesn't prove the package's claims.
  for visited in 0..labels.width * labels.height {
    invariant every each in pending {
      labels.get(each) == label and ids.at(each) == id and are_connected(labels, start, each)
    }

    invariant has_spread(labels, ids, pending)
    invariant count_unassigned(ids) + pending.size + visited <= labels.width * labels.height

    cell = pending.pop() else break
    spec work_left = count_unassigned(ids) + pending.size
    neighbors = cell.neighbors()
    for side, neighbor in neighbors {
      // A cell is only made pending as it gets its id.
      invariant count_unassigned(ids) + pending.size == work_left
      invariant is_flooded_from(labels, old ids, ids, start, id)
      invariant has_spread(labels, ids, pending + [cell])
      invariant every done in 0..side {
        if labels.links(cell, neighbors[done]) { ids.at(neighbors[done]) == id }
      }

      if labels.get(neighbor) == label and ids.at(neighbor) == unassigned {
        prove labels.links(cell, neighbor) and are_connected(labels, start, neighbor)
        assign(edit ids, neighbor, id)
        pending.push(neighbor)
      }
    }
  }
}

fn assign(edit ids: Grid<RegionId>, cell: Cell, id: RegionId) {
  require ids.has(cell)
  proved require ids.at(cell) == unassigned, id != unassigned
  claim count_unassigned(ids) == count_unassigned(old ids) - 1
  claim ids.has_shape_of(old ids) and every other: Cell {
    if ids.has(other) {
      ids.at(other) == if other == cell { id } else { (old ids).at(other) }
    }
  }

  ids.set(cell, id)
}

// Counts the cells of each region.
pub fn Regions.areas(self) -> List<Size> {
  proved require has_only_ids_below(@ids, @first_cells.size), @ids.width * @ids.height <= max_cells
  claim result.size == @first_cells.size
  claim every id, area in result { area == area_of(@ids, id) }

  var areas = List<Size>.filled(@first_cells.size, 0)
  for y, row in @ids.rows {
    invariant every area in areas { area <= y * @ids.width }

    spec above = areas
    for x, found in row {
      invariant every id, area in areas { area == above[id] + row[..x].count(each => each == id) }

      prove found == @ids.at(Cell { x, y })
      areas[found] += 1
    }
  }

  areas
}
