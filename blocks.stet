// A block is all the fine cells that one painted cell grows into, and that cell is their home. It's
// only the same as a quad (quads.stet) at the first doubling.

import ./grid { Cell, Grid }
import ./regions { RegionId, max_cells }

// How many fine cells a painted cell's block is across.
pub type Scale = Int where 1 <= it <= max_cells

// The painted cell whose block a fine cell is in.
pub fn home_of(cell: Cell, scale: Scale) -> Cell { Cell { x: cell.x / scale, y: cell.y / scale } }

// A fine cell is in the block of the painted cell `home`, or at most `margin` cells outside it.
pub spec fn is_by_block(cell: Cell, home: Cell, scale: Int, margin: Int) -> Bool {
  home.x * scale - margin <= cell.x < home.x * scale + scale + margin
    and home.y * scale - margin <= cell.y < home.y * scale + scale + margin
}

pub spec fn has_in_block(fine: Grid<RegionId>, home: Cell, scale: Int, id: RegionId) -> Bool {
  opaque

  any cell: Cell {
    fine.has(cell) and fine.at(cell) == id and is_by_block(cell, home, scale, 0)
  }
}
