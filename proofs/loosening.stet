// What's known of the loose cells, which limits how far a border can move.

part of borders

// The cell is on the map, and its candidates are regions that it's in or beside.
spec fn LooseCell.is_in(self, ids: Grid<RegionId>) -> Bool {
  ids.has(@cell) and every id in @candidates { is_in_reach(ids, @cell, id) }
}

spec fn LooseCell.can_join(self, ids: Grid<RegionId>, rival: Cell) -> Bool {
  opaque

  ids.has(rival) and @cell.is_next_to(rival) and @candidates.has(ids.at(rival))
}

spec fn are_loose_in(ids: Grid<RegionId>, cells: [LooseCell]) -> Bool {
  every loose in cells { loose.is_in(ids) }
}

spec fn is_loose(cells: [LooseCell], cell: Cell) -> Bool {
  opaque

  any loose in cells { loose.cell == cell }
}

// Each quad has a cell that isn't loose.
spec fn leave_anchors(ids: Grid<RegionId>, cells: [LooseCell]) -> Bool {
  every corner: Cell {
    if starts_quad(ids, corner) {
      any cell in quad_at(corner) { not is_loose(cells, cell) }
    }
  }
}

spec fn differs_only_in(before: Grid<RegionId>, after: Grid<RegionId>, cells: [LooseCell]) -> Bool {
  every cell: Cell { after.get(cell) == before.get(cell) or is_loose(cells, cell) }
}

// What holds of the cells that were found before the quad at (left, top).
spec fn are_found_before(ids: Grid<RegionId>, cells: [LooseCell], left: Int, top: Int) -> Bool {
  are_loose_in(ids, cells) and leave_anchors(ids, cells) and every loose in cells {
    loose.cell.y < top or (loose.cell.y < top + 2 and loose.cell.x < left)
  }
}

// `after` is `before`, and then some loose cells of the quad at (left, top).
spec fn adds_to_quad(
  ids: Grid<RegionId>,
  before: [LooseCell],
  after: [LooseCell],
  left: Int,
  top: Int,
) -> Bool {
  before.size <= after.size and every at, loose in after {
    if at < before.size {
      loose == before[at]
    } else {
      loose.is_in(ids) and left <= loose.cell.x <= left + 1 and top <= loose.cell.y <= top + 1
    }
  }
}

// Three cells can't fill a quad, and they're in no other quad.
proof fn quad_keeps_an_anchor(
  ids: Grid<RegionId>,
  before: [LooseCell],
  after: [LooseCell],
  left: Size,
  top: Size,
) {
  require are_found_before(ids, before, left, top), starts_quad(ids, Cell { x: left, y: top })
  require adds_to_quad(ids, before, after, left, top), after.size <= before.size + 3
  claim are_found_before(ids, after, left + 2, top)
}
