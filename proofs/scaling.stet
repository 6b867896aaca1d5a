// Why the painting has every way, and so does a doubling of a map that has.

part of ways

// Each painted cell is its own stop.
spec fn own_stops(painted: Grid<RegionId>) -> Stops {
  opaque

  claim every home: Cell {
    if painted.has(home) {
      result.has(home) and result.at(home) == Place { x: home.x, y: home.y }
    }
  }

  Stops {
    rows: range_list(0, painted.height)
      .map(y => range_list(0, painted.width).map(x => Place { x, y })),
  }
}

pub proof fn painting_has_every_way(ground: Ground) {
  require identical(ground.ids, ground.painted), ground.scale == 1, ground.side == 1
  claim ground.has_every_way()

  stops = own_stops(ground.painted)

  prove every home: Cell {
    if ground.was_painted(home) { ground.has_ways_from(stops, home) }
  } by {
    prove every next: Cell {
      if ground.was_painted(next) and home.is_next_to(next) {
        ground.can_move(stops.at(home), stops.at(next), Way { home, next })
      }
    } by {
      step(ground, stops.at(home), stops.at(next), Way { home, next })
    }
  }
}

// The side is rounded up, so it may come out one short of double.
pub spec fn Ground.is_double_of(self, half: Ground) -> Bool {
  @has_painting_of(half)
    and @ids.is_double_of(half.ids)
    and @scale == 2 * half.scale
    and 1 <= 2 * half.side - 1 <= @side <= 2 * half.side
}

// After a doubling, the square can be anywhere on the ground that it swept in a step.
proof fn doubling_keeps_place(
  before: Ground,
  after: Ground,
  from: Place,
  to: Place,
  place: Place,
  way: Way,
) {
  spec slack = 2 * before.side - after.side

  require after.is_double_of(before), from == to or is_step(from, to)
  require before.is_on_way(from, way), before.is_on_way(to, way)
  require 0 <= place.x - (from.x + to.x) <= slack, 0 <= place.y - (from.y + to.y) <= slack

  claim after.is_on_way(place, way)

  prove every cell: Cell {
    if after.covers(place, cell) { after.is_open(cell) }
  } by {
    prove before.covers(from, cell.parent()) or before.covers(to, cell.parent())
  }
}

pub proof fn doubling_keeps_ways(before: Ground, after: Ground) {
  require before.has_every_way(), after.is_double_of(before)
  claim after.has_every_way()

  prove every way: Way { steps_carry_over(before, after, :doubling, way) } by {
    doubling_keeps_steps(before, after, way)
  }

  prove every home: Cell { sides_carry_over(before, after, :doubling, home) } by {
    doubling_keeps_sides(before, after, home)
  }

  ways_carry_over(before, after, :doubling)
}

proof fn doubling_keeps_steps(before: Ground, after: Ground, way: Way) {
  require after.is_double_of(before)
  claim steps_carry_over(before, after, :doubling, way)

  prove every place: Place {
    if before.is_on_way(place, way) { after.is_on_way(before.moved(place, :doubling), way) }
  } by {
    doubling_keeps_place(before, after, place, place, before.moved(place, :doubling), way)
  }

  prove every from: Place {
    every to: Place {
      if before.is_on_way(from, way) and before.is_on_way(to, way) and is_step(from, to) {
        after.can_move(before.moved(from, :doubling), before.moved(to, :doubling), way)
      }
    }
  } by {
    halfway = Place { x: from.x + to.x, y: from.y + to.y }
    doubling_keeps_place(before, after, from, to, halfway, way)
    two_steps(after, before.moved(from, :doubling), halfway, before.moved(to, :doubling), way)
  }
}

// A square that came out short takes one more step to reach the right or the bottom.
proof fn doubling_keeps_sides(before: Ground, after: Ground, home: Cell) {
  require after.is_double_of(before)
  claim sides_carry_over(before, after, :doubling, home)

  prove every place: Place {
    every side: Side {
      if before.is_on_way(place, way_at(home)) and before.is_against(place, side) {
        after.can_reach(before.moved(place, :doubling), side, home)
      }
    }
  } by {
    start = before.moved(place, :doubling)
    doubling_keeps_place(before, after, place, place, start, way_at(home))
    if not after.is_against(start, side) {
      end = start.plus(if side == :right { Cell { x: 1, y: 0 } } else { Cell { x: 0, y: 1 } })
      doubling_keeps_place(before, after, place, place, end, way_at(home))
      step(after, start, end, way_at(home))
    }
  }
}
