// How far one stage may change a freshly doubled map. A quad is the two by two cells that one cell
// became at the latest doubling. None of this is compiled.

import ./grid { Cell, Grid, is_bounded }
import ./regions { RegionId }

pub spec fn starts_quad(ids: Grid<RegionId>, corner: Cell) -> Bool {
  ids.has(corner) and corner.x % 2 == 0 and corner.y % 2 == 0
}

// The quad that has this cell at its top left.
pub spec fn quad_at(corner: Cell) -> [Cell; 4] {
  require is_bounded(corner)

  Cell { x, y } = corner
  [corner, Cell { x: x + 1, y }, Cell { x, y: y + 1 }, Cell { x: x + 1, y: y + 1 }]
}

// The map is made of quads, and each is all in one region.
pub spec fn is_freshly_doubled(ids: Grid<RegionId>) -> Bool {
  ids.width % 2 == 0 and ids.height % 2 == 0 and every cell: Cell {
    if ids.has(cell) {
      ids.at(cell) == ids.at(Cell { x: cell.x / 2 * 2, y: cell.y / 2 * 2 })
    }
  }
}

// The cell is in this region, or shares an edge with it.
pub spec fn is_in_reach(ids: Grid<RegionId>, cell: Cell, id: RegionId) -> Bool {
  opaque

  any other: Cell {
    ids.has(other) and ids.at(other) == id and (other == cell or cell.is_next_to(other))
  }
}

// No border of the freshly doubled map has moved by more than a cell.
pub spec fn is_nudged(doubled: Grid<RegionId>, after: Grid<RegionId>) -> Bool {
  after.has_shape_of(doubled) and every cell: Cell {
    if after.has(cell) and after.at(cell) != doubled.at(cell) {
      is_in_reach(doubled, cell, after.at(cell))
    }
  }
}

// Each quad has a cell that hasn't changed.
pub spec fn keeps_anchors(doubled: Grid<RegionId>, after: Grid<RegionId>) -> Bool {
  every corner: Cell {
    if starts_quad(doubled, corner) {
      any cell in quad_at(corner) { after.get(cell) == doubled.get(cell) }
    }
  }
}
