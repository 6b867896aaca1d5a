// What it means for two cells to be connected, and lemmas about that. None of it is compiled.

import ./grid { Cell, Grid }

pub spec data Route { steps: List<Cell> }

// Whether one can walk from `a` to `b` across edges, without leaving cells of one value.
pub spec fn are_connected<T: Equal + Copy + Owned>(grid: Grid<T>, a: Cell, b: Cell) -> Bool {
  opaque

  any route: Route { leads(grid, a, route.steps, b) }
}

pub spec fn leads<T: Equal + Copy + Owned>(grid: Grid<T>, a: Cell, steps: [Cell], b: Cell) -> Bool {
  if steps.size == 0 { return a == b }
  grid.links(a, steps[0]) and leads(grid, steps[0], steps[1..], b)
}

// Being connected is an equivalence, which includes the grid's links.
pub proof fn connection_laws<T: Equal + Copy + Owned>(grid: Grid<T>) {
  claim every a: Cell { are_connected(grid, a, a) } by {
    route_connects(grid, a, Route { steps: [] }, a)
  }

  claim every a: Cell {
    every b: Cell {
      if grid.links(a, b) { are_connected(grid, a, b) }
    }
  } by {
    route_connects(grid, a, Route { steps: [b] }, b)
  }

  claim every a: Cell {
    every b: Cell {
      if are_connected(grid, a, b) { are_connected(grid, b, a) }
    }
  } by {
    turn_back(grid, a, b)
  }

  claim every a: Cell {
    every b: Cell {
      every c: Cell {
        if are_connected(grid, a, b) and are_connected(grid, b, c) { are_connected(grid, a, c) }
      }
    }
  } by {
    go_on(grid, a, b, c)
  }
}

// If the ends of each link are still connected when they're moved to another grid, so are the ends
// of any route.
pub proof fn connections_carry_over<T: Equal + Copy + Owned, U: Equal + Copy + Owned>(
  before: Grid<T>,
  after: Grid<U>,
  moved: fn(Cell) -> Cell,
) {
  require every a: Cell {
    every b: Cell {
      if before.links(a, b) { are_connected(after, moved(a), moved(b)) }
    }
  }

  claim every a: Cell {
    every b: Cell {
      if are_connected(before, a, b) { are_connected(after, moved(a), moved(b)) }
    }
  } by {
    prove every route: Route {
      if leads(before, a, route.steps, b) { are_connected(after, moved(a), moved(b)) }
    } by {
      route_carries_over(before, after, moved, a, route.steps, b)
    }
  }
}

pub proof fn connected_cells_are_equal<T: Equal + Copy + Owned>(grid: Grid<T>) {
  claim every a: Cell {
    every b: Cell {
      if are_connected(grid, a, b) { grid.get(a) == grid.get(b) }
    }
  } by {
    prove every route: Route {
      if leads(grid, a, route.steps, b) { grid.get(a) == grid.get(b) }
    } by {
      route_keeps_value(grid, a, route.steps, b)
    }
  }
}

proof fn route_keeps_value<T: Equal + Copy + Owned>(
  grid: Grid<T>,
  a: Cell,
  steps: [Cell],
  b: Cell,
) {
  require leads(grid, a, steps, b)
  claim grid.get(a) == grid.get(b)

  if steps.size > 0 { route_keeps_value(grid, steps[0], steps[1..], b) }
}

proof fn route_carries_over<T: Equal + Copy + Owned, U: Equal + Copy + Owned>(
  before: Grid<T>,
  after: Grid<U>,
  moved: fn(Cell) -> Cell,
  start: Cell,
  steps: [Cell],
  end: Cell,
) {
  require every a: Cell {
    every b: Cell {
      if before.links(a, b) { are_connected(after, moved(a), moved(b)) }
    }
  }

  require leads(before, start, steps, end)
  claim are_connected(after, moved(start), moved(end))

  connection_laws(after)
  if steps.size > 0 {
    route_carries_over(before, after, moved, steps[0], steps[1..], end)
  }
}

proof fn route_connects<T: Equal + Copy + Owned>(grid: Grid<T>, a: Cell, route: Route, b: Cell) {
  claim if leads(grid, a, route.steps, b) { are_connected(grid, a, b) }
}

proof fn routes_join<T: Equal + Copy + Owned>(
  grid: Grid<T>,
  a: Cell,
  first: [Cell],
  b: Cell,
  second: [Cell],
  c: Cell,
) {
  require leads(grid, a, first, b), leads(grid, b, second, c)
  claim leads(grid, a, first + second, c)

  if first.size > 0 { routes_join(grid, first[0], first[1..], b, second, c) }
}

proof fn go_on<T: Equal + Copy + Owned>(grid: Grid<T>, a: Cell, b: Cell, c: Cell) {
  claim if are_connected(grid, a, b) and are_connected(grid, b, c) { are_connected(grid, a, c) }

  prove every first: Route {
    every second: Route {
      if leads(grid, a, first.steps, b) and leads(grid, b, second.steps, c) {
        are_connected(grid, a, c)
      }
    }
  } by {
    routes_join(grid, a, first.steps, b, second.steps, c)
  }
}

proof fn turn_back<T: Equal + Copy + Owned>(grid: Grid<T>, a: Cell, b: Cell) {
  claim if are_connected(grid, a, b) { are_connected(grid, b, a) }

  prove every route: Route {
    if leads(grid, a, route.steps, b) { are_connected(grid, b, a) }
  } by {
    route_reverses(grid, a, route.steps, b)
  }
}

proof fn route_reverses<T: Equal + Copy + Owned>(grid: Grid<T>, a: Cell, steps: [Cell], b: Cell) {
  require leads(grid, a, steps, b)
  claim are_connected(grid, b, a)

  if steps.size == 0 {
    route_connects(grid, b, Route { steps: [] }, a)
  } else {
    route_reverses(grid, steps[0], steps[1..], b)
    route_connects(grid, steps[0], Route { steps: [a] }, a)
    go_on(grid, b, steps[0], a)
  }
}
