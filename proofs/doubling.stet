// Lemmas on how doubling changes regions.

part of canvas

proof fn doubling_keeps_neighbors(before: Grid<RegionId>, after: Grid<RegionId>) {
  require after.is_double_of(before)
  claim every cell: Cell {
    if after.has(cell) {
      before.has(cell.parent()) and after.at(cell) == before.at(cell.parent())
    }
  }

  claim every a: Cell {
    every b: Cell {
      if after.has(a) and after.has(b) and a.is_next_to(b) {
        a.parent() == b.parent() or a.parent().is_next_to(b.parent())
      }
    }
  }
}

proof fn doubling_quadruples_area(before: Grid<RegionId>, after: Grid<RegionId>, id: Int) {
  require after.is_double_of(before)
  claim area_of(after, id) == 4 * area_of(before, id)

  top_rows_quadruple(before, after, id, before.height)
}

proof fn top_rows_quadruple(before: Grid<RegionId>, after: Grid<RegionId>, id: Int, n: Int) {
  require after.is_double_of(before), 0 <= n <= before.height
  claim after.rows[..2 * n].sum(row => row.count(each => each == id))
    == 4 * before.rows[..n].sum(row => row.count(each => each == id))

  if n > 0 {
    top_rows_quadruple(before, after, id, n - 1)
    row_doubles(before.rows[n - 1], after.rows[2 * n - 2], id, before.width)
    row_doubles(before.rows[n - 1], after.rows[2 * n - 1], id, before.width)
  }
}

proof fn row_doubles(before: [RegionId], after: [RegionId], id: Int, n: Int) {
  require after.size == 2 * before.size, 0 <= n <= before.size
  require every x in 0..after.size { after[x] == before[x / 2] }
  claim after[..2 * n].count(each => each == id) == 2 * before[..n].count(each => each == id)

  if n > 0 {
    row_doubles(before, after, id, n - 1)
    prove after[..2 * n] == after[..2 * n - 2] + [before[n - 1], before[n - 1]]
  }
}
