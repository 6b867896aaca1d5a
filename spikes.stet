// Finds the single cells that poke out of a border.

import ./grid { Cell, Grid }
import ./regions { RegionId }

// A cell that's joined to its region by the neighbor `stem`, and has the region `winner` across its
// other three edges.
pub data Spike { cell: Cell, stem: Cell, winner: RegionId }

// This goes by regions and not by labels, so it passes over two kinds of spike that have to stay.
// One with no stem is its region's last cell, and one between two regions of a label keeps them
// from being joined.
pub inline fn spike_at(ids: Grid<RegionId>, cell: Cell) -> Spike? {
  require ids.has(cell)

  [up, right, down, left] = cell.neighbors()
  own = ids.at(cell)
  (above, below) = (try ids.get(up), try ids.get(down))
  (before, after) = (try ids.get(left), try ids.get(right))
  if before == after and before != own {
    if above == before and below == own { return Spike { cell, stem: down, winner: before } }
    if below == before and above == own { return Spike { cell, stem: up, winner: before } }
  }

  if above == below and above != own {
    if before == above and after == own { return Spike { cell, stem: right, winner: above } }
    if after == above and before == own { return Spike { cell, stem: left, winner: above } }
  }

  none
}

// The cells that `spike_at` finds, in reading order.
pub fn find_cells(ids: Grid<RegionId>) -> List<Cell> {
  var cells = List<Cell>()
  for y in 1..ids.height - 1 {
    for x in 1..ids.width - 1 {
      if spike_at(ids, Cell { x, y }) is not none { cells.push(Cell { x, y }) }
    }
  }

  cells
}
