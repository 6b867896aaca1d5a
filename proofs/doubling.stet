// Lemmas on how doubling changes regions.

part of canvas

proof fn doubling_keeps_neighbors(before: Grid<RegionId>, after: Grid<RegionId>) {
  require after.is_double_of(before)
  claim every cell: Cell {
    if after.has(cell) {
      before.has(cell.parent()) and after.at(cell) == before.at(cell.parent())
    }
  }

  claim every a: Cell {
    every b: Cell {
      if after.has(a) and after.has(b) and a.is_next_to(b) {
        a.parent() == b.parent() or a.parent().is_next_to(b.parent())
      }
    }
  }
}

proof fn doubling_keeps_labels_apart(
  before: Grid<RegionId>,
  after: Grid<RegionId>,
  regions: [RegionState],
  forbidden: LabelPairs,
) {
  require after.is_double_of(before), has_only_ids_below(before, regions.size)
  require has_no_joined_regions(before, regions),
    has_no_forbidden_contact(before, regions, forbidden)
  claim has_only_ids_below(after, regions.size)
  claim has_no_joined_regions(after, regions)
    and has_no_forbidden_contact(after, regions, forbidden)

  doubling_keeps_neighbors(before, after)
}

proof fn only_labels_matter(
  ids: Grid<RegionId>,
  before: [RegionState],
  after: [RegionState],
  forbidden: LabelPairs,
) {
  require has_no_joined_regions(ids, before), has_no_forbidden_contact(ids, before, forbidden)
  require after.size == before.size, every id, region in after { region.label == before[id].label }
  claim has_no_joined_regions(ids, after) and has_no_forbidden_contact(ids, after, forbidden)
}

proof fn areas_fit(canvas: Canvas) {
  claim every region in canvas.regions { region.area <= max_cells }

  areas_are_bounded(canvas.ids)
}

proof fn doubling_quadruples_area(before: Grid<RegionId>, after: Grid<RegionId>, id: Int) {
  require after.is_double_of(before)
  claim area_of(after, id) == 4 * area_of(before, id)

  top_rows_quadruple(before, after, id, before.height)
}

proof fn top_rows_quadruple(before: Grid<RegionId>, after: Grid<RegionId>, id: Int, n: Int) {
  require after.is_double_of(before), 0 <= n <= before.height
  claim after.rows[..2 * n].sum(row => row.count(each => each == id))
    == 4 * before.rows[..n].sum(row => row.count(each => each == id))

  if n > 0 {
    top_rows_quadruple(before, after, id, n - 1)

    // The last row becomes two, and each has twice as many of the region's cells.
    row_doubles(before.rows[n - 1], after.rows[2 * n - 2], id, before.width)
    row_doubles(before.rows[n - 1], after.rows[2 * n - 1], id, before.width)  // The lower one.
  }
}

proof fn row_doubles(before: [RegionId], after: [RegionId], id: Int, n: Int) {
  require after.size == 2 * before.size, 0 <= n <= before.size
  require every x in 0..after.size { after[x] == before[x / 2] }
  claim after[..2 * n].count(each => each == id) == 2 * before[..n].count(each => each == id)

  if n > 0 { row_doubles(before, after, id, n - 1) }
}

// The top left cell of the quad that a cell is doubled to.
spec fn first_child(before: Grid<RegionId>, cell: Cell) -> Cell {
  if before.has(cell) { Cell { x: 2 * cell.x, y: 2 * cell.y } } else { cell }
}

// A route can be followed in the doubled grid, by two steps for each one.
proof fn doubling_cuts_nothing(before: Grid<RegionId>, after: Grid<RegionId>) {
  require after.is_double_of(before), has_whole_regions(before)
  claim has_whole_regions(after)

  prove every a: Cell {
    every b: Cell {
      if before.links(a, b) {
        are_connected(after, first_child(before, a), first_child(before, b))
      }
    }
  } by {
    two_steps_connect(
      after,
      first_child(before, a),
      Cell { x: a.x + b.x, y: a.y + b.y },
      first_child(before, b),
    )
  }

  connections_carry_over(before, after, cell => first_child(before, cell))
  prove every cell: Cell {
    if after.has(cell) {
      before.has(cell.parent())
        and after.at(cell) == before.at(cell.parent())
        and are_connected(after, cell, first_child(before, cell.parent()))
    }
  } by {
    two_steps_connect(
      after,
      cell,
      Cell { ..cell, x: cell.x / 2 * 2 },
      first_child(before, cell.parent()),
    )
  }

  prove every a: Cell {
    every b: Cell {
      if after.has(a) and after.has(b) and after.at(a) == after.at(b) { are_connected(after, a, b) }
    }
  } by {
    prove are_connected(before, a.parent(), b.parent())
    connection_laws(after)
  }
}

proof fn two_steps_connect(ids: Grid<RegionId>, a: Cell, b: Cell, c: Cell) {
  require a == b or ids.links(a, b), b == c or ids.links(b, c)
  claim are_connected(ids, a, c)

  connection_laws(ids)
}
