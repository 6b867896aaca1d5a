// Finds the single cells that poke out of a border.

import ./grid { Cell, Grid, corners_of }
import ./regions { RegionId }

// A cell that's joined to its region by the neighbor `stem`, and has the region `winner` across its
// other three edges.
pub data Spike { cell: Cell, stem: Cell, winner: RegionId }

pub spec fn Spike.is_in(self, ids: Grid<RegionId>) -> Bool {
  0 < @cell.x < ids.width - 1
    and 0 < @cell.y < ids.height - 1
    and @cell.is_next_to(@stem)
    and ids.at(@cell) != @winner
    and every other in @cell.neighbors() {
      ids.at(other) == if other == @stem { ids.at(@cell) } else { @winner }
    }
}

// `after` is `before` with this spike given to its winner, and no other change.
pub spec fn Spike.is_trimmed(self, before: Grid<RegionId>, after: Grid<RegionId>) -> Bool {
  @is_in(before) and after.has_shape_of(before) and every other: Cell {
    if before.has(other) {
      after.at(other) == if other == @cell { @winner } else { before.at(other) }
    }
  }
}

pub spec data Trims { count: Int }

// `after` comes from `before` by trimming some number of spikes, one after another.
pub spec fn differs_by_trims(before: Grid<RegionId>, after: Grid<RegionId>) -> Bool {
  opaque

  any trims: Trims {
    trims.count >= 0 and is_trimmed_from(before, after, trims.count)
  }
}

pub spec fn is_trimmed_from(before: Grid<RegionId>, after: Grid<RegionId>, count: Int) -> Bool {
  if count <= 0 { return identical(after, before) }
  any earlier: Grid<RegionId> {
    is_trimmed_from(before, earlier, count - 1)
      and any spike: Spike { spike.is_trimmed(earlier, after) }
  }
}

// This goes by regions and not by labels, so it passes over two kinds of spike that have to stay.
// One with no stem is its region's last cell, and one between two regions of a label keeps them
// from being joined.
pub inline fn spike_at(ids: Grid<RegionId>, cell: Cell) -> Spike? {
  require ids.has(cell)
  claim if result is some(spike) { spike.cell == cell and spike.is_in(ids) }

  [up, right, down, left] = cell.neighbors()
  own = ids.at(cell)
  (above, below) = (try ids.get(up), try ids.get(down))
  (before, after) = (try ids.get(left), try ids.get(right))
  if before == after and before != own {
    if above == before and below == own { return Spike { cell, stem: down, winner: before } }
    if below == before and above == own { return Spike { cell, stem: up, winner: before } }
  }

  if above == below and above != own {
    if before == above and after == own { return Spike { cell, stem: right, winner: above } }
    if after == above and before == own { return Spike { cell, stem: left, winner: above } }
  }

  none
}

// Whether a third region is at a corner of the spike's tip. The winner lies on both sides of that
// corner and is all in one piece, so the two regions can't meet anywhere else.
pub fn Spike.meets_third_region(self, ids: Grid<RegionId>) -> Bool {
  require ids.has(@cell)

  corners_of(@cell).any(corner => not corner.is_next_to(@stem) and ids.get(corner) != @winner)
}

// The cells that `spike_at` finds, in reading order.
pub fn find_cells(ids: Grid<RegionId>) -> List<Cell> {
  claim every cell in result { ids.has(cell) }

  var cells = List<Cell>()
  for y in 1..ids.height - 1 {
    for x in 1..ids.width - 1 {
      if spike_at(ids, Cell { x, y }) is not none { cells.push(Cell { x, y }) }
    }
  }

  cells
}

proof fn count_shows_trims(before: Grid<RegionId>, after: Grid<RegionId>, trims: Trims) {
  require trims.count >= 0, is_trimmed_from(before, after, trims.count)
  claim differs_by_trims(before, after)
}

pub proof fn trims_go_on(
  first: Grid<RegionId>,
  before: Grid<RegionId>,
  after: Grid<RegionId>,
  spike: Spike,
) {
  require differs_by_trims(first, before), spike.is_trimmed(before, after)
  claim differs_by_trims(first, after)

  prove every trims: Trims {
    if trims.count >= 0 and is_trimmed_from(first, before, trims.count) {
      differs_by_trims(first, after)
    }
  } by {
    count_shows_trims(first, after, Trims { count: trims.count + 1 })
  }
}
