// Finds the regions of a map. A region is all the cells of one label that can reach each other by
// crossing edges.

import ./grid { Cell, Grid }

pub type RegionId = u32

const unassigned: RegionId = 0xffff_ffff

// Each cell may be a region of its own, so this is the most cells that there are ids for.
pub const max_cells = 0xffff_ffff

// `ids` has each cell's region. Regions are numbered in the reading order of their first cells.
pub data Regions { ids: Grid<RegionId>, first_cells: List<Cell> }

pub spec fn has_only_ids_below(ids: Grid<RegionId>, count: Int) -> Bool {
  every cell: Cell {
    if ids.has(cell) { ids.at(cell) < count }
  }
}

pub spec fn area_of(ids: Grid<RegionId>, id: Int) -> Int {
  ids.rows.sum(row => row.count(each => each == id))
}

pub fn find<Label: Equal + Copy + Owned>(labels: Grid<Label>) -> Regions {
  claim result.ids.has_shape_of(labels) and has_only_ids_below(result.ids, result.first_cells.size)

  var ids = labels.map(_ => unassigned), first_cells = List<Cell>()
  for y in 0..labels.height {
    invariant ids.has_shape_of(labels) and is_assigned_before(ids, 0, y, first_cells.size)

    for x in 0..labels.width {
      invariant ids.has_shape_of(labels) and is_assigned_before(ids, x, y, first_cells.size)

      cell = Cell { x, y }
      if ids.at(cell) != unassigned { continue }
      flood(labels, edit ids, cell, RegionId(first_cells.size))
      first_cells.push(cell)
    }
  }

  Regions { ids, first_cells }
}

// Only `count` ids are in use, and each cell that comes before (x, y) has one.
spec fn is_assigned_before(ids: Grid<RegionId>, x: Int, y: Int, count: Int) -> Bool {
  every cell: Cell {
    if ids.has(cell) {
      if ids.at(cell) == unassigned { not cell.comes_before(x, y) } else { ids.at(cell) < count }
    }
  }
}

// The only change is that some cells without an id were given this one.
spec fn only_assigns(before: Grid<RegionId>, after: Grid<RegionId>, id: RegionId) -> Bool {
  after.has_shape_of(before) and every cell: Cell {
    if after.has(cell) and after.at(cell) != before.at(cell) {
      before.at(cell) == unassigned and after.at(cell) == id
    }
  }
}

// Gives an id to each cell of the region that `start` is in.
fn flood<Label: Equal + Copy + Owned>(
  labels: Grid<Label>,
  edit ids: Grid<RegionId>,
  start: Cell,
  id: RegionId,
) {
  require id != unassigned, ids.has(start), ids.at(start) == unassigned
  claim only_assigns(old ids, ids, id) and ids.at(start) == id

  label = labels.at(start)
  ids.set(start, id)
  var pending: List<Cell> = [start]
  while pending.pop() is some(cell) {
    invariant only_assigns(old ids, ids, id) and ids.at(start) == id

    for neighbor in cell.neighbors() {
      invariant only_assigns(old ids, ids, id) and ids.at(start) == id

      if labels.get(neighbor) == label and ids.at(neighbor) == unassigned {
        ids.set(neighbor, id)
        pending.push(neighbor)
      }
    }
  }
}

// Counts the cells of each region.
pub fn Regions.areas(self) -> List<Int> {
  claim result.size == @first_cells.size
  claim every id, area in result { area == area_of(@ids, id) }

  var areas = List.filled(@first_cells.size, 0)
  for y, row in @ids.rows {
    invariant every id, area in areas {
      area == @ids.rows[..y].sum(done => done.count(each => each == id))
    }

    spec above = areas
    for x, found in row {
      invariant every id, area in areas { area == above[id] + row[..x].count(each => each == id) }

      areas[found] += 1
    }
  }

  areas
}
