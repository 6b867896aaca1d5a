// Lemmas on a square's moves, and on carrying them over to a changed map.

part of ways

proof fn journey_moves(ground: Ground, from: Place, journey: Journey, to: Place, way: Way) {
  require ground.leads(from, journey.steps, to, way)
  claim ground.can_move(from, to, way)
}

proof fn stay(ground: Ground, place: Place, way: Way) {
  require ground.is_on_way(place, way)
  claim ground.can_move(place, place, way)
}

proof fn step(ground: Ground, from: Place, to: Place, way: Way) {
  require ground.is_on_way(from, way), ground.is_on_way(to, way), is_step(from, to)
  claim ground.can_move(from, to, way)

  journey_moves(ground, from, Journey { steps: [to] }, to, way)
}

proof fn journeys_join(
  ground: Ground,
  a: Place,
  first: [Place],
  b: Place,
  second: [Place],
  c: Place,
  way: Way,
) {
  require ground.leads(a, first, b, way), ground.leads(b, second, c, way)
  claim ground.leads(a, first + second, c, way)

  if first.size > 0 {
    journeys_join(ground, first[0], first[1..], b, second, c, way)
  }
}

proof fn go_on(ground: Ground, a: Place, b: Place, c: Place, way: Way) {
  require ground.can_move(a, b, way), ground.can_move(b, c, way)
  claim ground.can_move(a, c, way)

  prove every first: Journey {
    every second: Journey {
      if ground.leads(a, first.steps, b, way) and ground.leads(b, second.steps, c, way) {
        ground.can_move(a, c, way)
      }
    }
  } by {
    journeys_join(ground, a, first.steps, b, second.steps, c, way)
  }
}

proof fn two_steps(ground: Ground, a: Place, b: Place, c: Place, way: Way) {
  require ground.is_on_way(a, way), ground.is_on_way(b, way)
  require ground.is_on_way(c, way), is_step(a, b), is_step(b, c)
  claim ground.can_move(a, c, way)

  step(ground, a, b, way)
  step(ground, b, c, way)  // The second step.
  go_on(ground, a, b, c, way)
}

// What a change to the map does to the square's places.
spec type Shift = staying | doubling | stepping_back(Cell, Cell) | relocating(Place, Place)

spec fn Ground.moved(self, place: Place, shift: Shift) -> Place {
  opaque

  match shift {
    :staying => place
    :doubling => Place { x: 2 * place.x, y: 2 * place.y }
    :stepping_back(lost, back) => if @covers(place, lost) { place.plus(back) } else { place }
    :relocating(from, to) => if place == from { to } else { place }
  }
}

spec fn Place.plus(self, step: Cell) -> Place { Place { x: @x + step.x, y: @y + step.y } }

// The places on a way are still on it once they're moved, and each step can still be made.
spec fn steps_carry_over(before: Ground, after: Ground, shift: Shift, way: Way) -> Bool {
  opaque

  (every place: Place {
    if before.is_on_way(place, way) { after.is_on_way(before.moved(place, shift), way) }
  })
    and every from: Place {
      every to: Place {
        if before.is_on_way(from, way) and before.is_on_way(to, way) and is_step(from, to) {
          after.can_move(before.moved(from, shift), before.moved(to, shift), way)
        }
      }
    }
}

spec fn sides_carry_over(before: Ground, after: Ground, shift: Shift, home: Cell) -> Bool {
  opaque

  every place: Place {
    every side: Side {
      if before.is_on_way(place, way_at(home)) and before.is_against(place, side) {
        after.can_reach(before.moved(place, shift), side, home)
      }
    }
  }
}

proof fn journey_carries_over(
  before: Ground,
  after: Ground,
  shift: Shift,
  from: Place,
  steps: [Place],
  to: Place,
  way: Way,
) {
  require steps_carry_over(before, after, shift, way), before.leads(from, steps, to, way)
  claim after.can_move(before.moved(from, shift), before.moved(to, shift), way)
  claim before.is_on_way(to, way)

  start = before.moved(from, shift)
  if steps.size > 0 {
    journey_carries_over(before, after, shift, steps[0], steps[1..], to, way)
    go_on(after, start, before.moved(steps[0], shift), before.moved(to, shift), way)
  }
}

proof fn move_carries_over(
  before: Ground,
  after: Ground,
  shift: Shift,
  from: Place,
  to: Place,
  way: Way,
) {
  require steps_carry_over(before, after, shift, way), before.can_move(from, to, way)
  claim after.can_move(before.moved(from, shift), before.moved(to, shift), way)
  claim before.is_on_way(to, way)

  prove every journey: Journey {
    if before.leads(from, journey.steps, to, way) {
      after.can_move(before.moved(from, shift), before.moved(to, shift), way)
        and before.is_on_way(to, way)
    }
  } by {
    journey_carries_over(before, after, shift, from, journey.steps, to, way)
  }
}

proof fn reach_carries_over(
  before: Ground,
  after: Ground,
  shift: Shift,
  from: Place,
  side: Side,
  home: Cell,
) {
  require steps_carry_over(before, after, shift, way_at(home)),
    sides_carry_over(before, after, shift, home)
  require before.can_reach(from, side, home)
  claim after.can_reach(before.moved(from, shift), side, home)

  start = before.moved(from, shift)
  prove every to: Place {
    if before.is_against(to, side) and before.can_move(from, to, way_at(home)) {
      after.can_reach(start, side, home)
    }
  } by {
    move_carries_over(before, after, shift, from, to, way_at(home))
  }
}

spec fn Ground.has_painting_of(self, other: Ground) -> Bool {
  identical(@painted, other.painted) and identical(@usable, other.usable)
}

spec fn Ground.moved_stops(self, stops: Stops, shift: Shift) -> Stops {
  opaque

  claim every home: Cell {
    if stops.has(home) {
      result.has(home) and result.at(home) == @moved(stops.at(home), shift)
    }
  }

  Stops { rows: stops.rows.map(row => row.map(place => @moved(place, shift))) }
}

// If every step outlasts a change, so does every way.
proof fn ways_carry_over(before: Ground, after: Ground, shift: Shift) {
  require before.has_every_way(), after.has_painting_of(before)
  require every way: Way {
    if before.was_painted(way.home) and before.was_painted(way.next) {
      steps_carry_over(before, after, shift, way)
    }
  }

  require every home: Cell {
    if before.was_painted(home) { sides_carry_over(before, after, shift, home) }
  }

  claim after.has_every_way()

  prove every stops: Stops {
    if before.has_ways_between(stops) { after.has_every_way() }
  } by {
    moved = before.moved_stops(stops, shift)
    prove every home: Cell {
      if after.was_painted(home) { after.has_ways_from(moved, home) }
    } by {
      prove every next: Cell {
        if after.was_painted(next) and home.is_next_to(next) {
          after.can_move(moved.at(home), moved.at(next), Way { home, next })
        }
      } by {
        move_carries_over(before, after, shift, stops.at(home), stops.at(next), Way { home, next })
      }

      prove every side: Side {
        if is_on_side(after.painted, home, side) { after.can_reach(moved.at(home), side, home) }
      } by {
        reach_carries_over(before, after, shift, stops.at(home), side, home)
      }
    }
  }
}
