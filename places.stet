// What it means for regions to stay where they were painted, and lemmas about that. None of it is
// compiled.

import ./blocks { has_in_block, is_by_block }
import ./grid { Cell, Grid }
import ./quads { is_nudged, keeps_anchors, quad_at }
import ./regions { RegionId }
import ./spikes { Spike }

// `fine` has a block of `scale` by `scale` cells for each painted cell. Some cell of each block is
// in that painted cell's region, and the others are in its region or that of one of the eight
// around it.
pub spec fn stays_in_place(painted: Grid<RegionId>, fine: Grid<RegionId>, scale: Int) -> Bool {
  fine.width == painted.width * scale
    and fine.height == painted.height * scale
    and keeps_ground(painted, fine, scale)
    and stays_near(painted, fine, scale)
}

pub spec fn keeps_ground(painted: Grid<RegionId>, fine: Grid<RegionId>, scale: Int) -> Bool {
  opaque

  every home: Cell {
    if painted.has(home) { has_in_block(fine, home, scale, painted.at(home)) }
  }
}

pub spec fn stays_near(painted: Grid<RegionId>, fine: Grid<RegionId>, scale: Int) -> Bool {
  opaque

  every cell: Cell {
    if fine.has(cell) { was_painted_near(painted, cell, scale, fine.at(cell)) }
  }
}

pub spec fn was_painted_near(
  painted: Grid<RegionId>,
  cell: Cell,
  scale: Int,
  id: RegionId,
) -> Bool {
  opaque

  any home: Cell {
    painted.has(home) and painted.at(home) == id and is_by_block(cell, home, scale, scale - 1)
  }
}

// The region has no fine cell outside the blocks of its painted cells.
pub spec fn never_gains(
  painted: Grid<RegionId>,
  fine: Grid<RegionId>,
  scale: Int,
  id: Int,
) -> Bool {
  opaque

  every home: Cell {
    every cell: Cell {
      if fine.has(cell) and fine.at(cell) == id and is_by_block(cell, home, scale, 0) {
        painted.has(home) and painted.at(home) == id
      }
    }
  }
}

// Each cell that the region has `after` a change was already its own.
pub spec fn only_shrinks(before: Grid<RegionId>, after: Grid<RegionId>, id: Int) -> Bool {
  every cell: Cell {
    if after.has(cell) and after.at(cell) == id { before.has(cell) and before.at(cell) == id }
  }
}

pub proof fn painting_is_in_place(painted: Grid<RegionId>) {
  claim stays_in_place(painted, painted, 1)
  claim every id: Int { never_gains(painted, painted, 1, id) }
}

pub proof fn nudging_stays_in_place(
  painted: Grid<RegionId>,
  before: Grid<RegionId>,
  doubled: Grid<RegionId>,
  after: Grid<RegionId>,
  scale: Int,
) {
  require stays_in_place(painted, before, scale), doubled.is_double_of(before)
  require is_nudged(doubled, after), keeps_anchors(doubled, after)
  claim stays_in_place(painted, after, 2 * scale)

  prove every home: Cell {
    if painted.has(home) { has_in_block(after, home, 2 * scale, painted.at(home)) }
  } by {
    prove every cell: Cell {
      if before.has(cell) and is_by_block(cell, home, scale, 0) {
        has_in_block(after, home, 2 * scale, before.at(cell))
      }
    } by {
      corner = Cell { x: 2 * cell.x, y: 2 * cell.y }
      prove any child in quad_at(corner) { after.get(child) == doubled.get(child) }
    }
  }

  prove every cell: Cell {
    if after.has(cell) { was_painted_near(painted, cell, 2 * scale, after.at(cell)) }
  } by {
    prove every other: Cell {
      if doubled.has(other) and (other == cell or cell.is_next_to(other)) {
        was_painted_near(painted, cell, 2 * scale, doubled.at(other))
      }
    } by {
      prove was_painted_near(painted, other.parent(), scale, doubled.at(other))
    }
  }
}

pub proof fn shrinking_never_gains(
  painted: Grid<RegionId>,
  before: Grid<RegionId>,
  doubled: Grid<RegionId>,
  after: Grid<RegionId>,
  scale: Int,
) {
  require doubled.is_double_of(before)
  claim every id: Int {
    if never_gains(painted, before, scale, id) and only_shrinks(doubled, after, id) {
      never_gains(painted, after, 2 * scale, id)
    }
  } by {
    prove every home: Cell {
      every cell: Cell {
        if after.has(cell) and after.at(cell) == id and is_by_block(cell, home, 2 * scale, 0) {
          painted.has(home) and painted.at(home) == id
        }
      }
    } by {
      prove before.has(cell.parent()) and before.at(cell.parent()) == id
    }
  }
}

// The cell is the only one in its block that's in the painted cell's region.
pub spec fn is_last_ground(
  painted: Grid<RegionId>,
  fine: Grid<RegionId>,
  scale: Int,
  cell: Cell,
) -> Bool {
  opaque

  any home: Cell {
    painted.has(home)
      and is_by_block(cell, home, scale, 0)
      and fine.get(cell) == painted.at(home)
      and every other: Cell {
        if other != cell and is_by_block(other, home, scale, 0) {
          fine.get(other) != painted.at(home)
        }
      }
  }
}

pub proof fn trimming_stays_in_place(
  painted: Grid<RegionId>,
  before: Grid<RegionId>,
  after: Grid<RegionId>,
  scale: Int,
  spike: Spike,
) {
  require stays_in_place(painted, before, scale), spike.is_trimmed(before, after)
  require not is_last_ground(painted, before, scale, spike.cell)
  claim stays_in_place(painted, after, scale)

  prove every home: Cell {
    if painted.has(home) { has_in_block(after, home, scale, painted.at(home)) }
  }

  // In a block of one cell, the spike would be needed.
  prove scale > 1

  [up, right, down, left] = spike.cell.neighbors()
  (first, second) = if spike.stem.x == spike.cell.x { (left, right) } else { (up, down) }
  cell_between_is_near(painted, first, spike.cell, second, scale, spike.winner)
}

// The reaches of two painted cells never leave a gap of just one fine cell.
proof fn cell_between_is_near(
  painted: Grid<RegionId>,
  first: Cell,
  cell: Cell,
  second: Cell,
  scale: Int,
  id: RegionId,
) {
  require scale > 1, first.is_next_to(cell), first.x <= cell.x, first.y <= cell.y
  require first.x + second.x == 2 * cell.x, first.y + second.y == 2 * cell.y
  require was_painted_near(painted, first, scale, id), was_painted_near(painted, second, scale, id)
  claim was_painted_near(painted, cell, scale, id)
}
