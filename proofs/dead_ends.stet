// Why a traveler can lose a dead end that isn't its only stop.

part of ways

// The cell is away from the map's sides, and `stem` is its only usable neighbor.
pub spec fn Ground.is_dead_end(self, cell: Cell, stem: Cell) -> Bool {
  opaque

  0 < cell.x < @ids.width - 1
    and 0 < cell.y < @ids.height - 1
    and cell.is_next_to(stem)
    and @is_open(cell)
    and @is_open(stem)
    and every other: Cell {
      if cell.is_next_to(other) and other != stem { not @is_open(other) }
    }
}

// The square can move between the two places, whichever way it's going between the painted cells.
pub spec fn Ground.links(self, a: Place, b: Place, home: Cell, next: Cell) -> Bool {
  opaque

  @can_move(a, b, Way { home: next, next: home }) and @can_move(b, a, Way { home, next })
}

// A painted cell has a way besides the one to `next`.
pub spec fn Ground.has_other_way(self, home: Cell, next: Cell) -> Bool {
  opaque

  (any side: Side { is_on_side(@painted, home, side) }) or any other: Cell {
    other != next and home.is_next_to(other) and @was_painted(other)
  }
}

// Another place on the block of `home` leads to `next` just as `stop` does.
pub spec fn Ground.has_other_stop(self, stop: Place, home: Cell, next: Cell) -> Bool {
  opaque

  any other: Place {
    other != stop and @is_on_way(other, way_at(home)) and @links(stop, other, home, next)
  }
}

// The painted cell whose block a cell is in.
pub spec fn Ground.home_of(self, cell: Cell) -> Cell {
  if @scale > 0 { Cell { x: cell.x / @scale, y: cell.y / @scale } } else { cell }
}

pub spec fn Ground.can_spare_dead_end(self, cell: Cell, stem: Cell) -> Bool {
  opaque

  (home, next) = (@home_of(cell), @home_of(stem))
  @is_dead_end(cell, stem)
    and (@side > 1
      or home == next
      or not @was_painted(home)
      or not @was_painted(next)
      or @has_other_way(home, next)
      or @has_other_stop(place_of(cell), home, next))
}

// A square of one cell is on a way if it's on usable ground in one of the way's blocks.
pub proof fn cell_is_on_way(ground: Ground, cell: Cell) {
  require ground.side == 1, ground.scale > 0, ground.ids.has(cell)
  claim every way: Way {
    ground.is_on_way(place_of(cell), way)
      == (ground.is_open(cell)
        and (way.home == ground.home_of(cell) or way.next == ground.home_of(cell)))
  }
}

// A square of one cell can get from `start` to `cell`, which is in one of the two blocks.
pub spec fn Ground.has_reached(self, start: Cell, cell: Cell, home: Cell, next: Cell) -> Bool {
  opaque

  @is_open(cell)
    and (@home_of(cell) == home or @home_of(cell) == next)
    and @links(place_of(start), place_of(cell), home, next)
}

pub proof fn search_starts(ground: Ground, start: Cell, home: Cell, next: Cell) {
  require ground.side == 1, ground.scale > 0, ground.is_open(start), ground.home_of(start) == home
  claim ground.has_reached(start, start, home, next)
}

pub proof fn search_goes_on(
  ground: Ground,
  start: Cell,
  from: Cell,
  to: Cell,
  home: Cell,
  next: Cell,
) {
  require ground.side == 1, ground.scale > 0, ground.has_reached(start, from, home, next)
  require from.is_next_to(to), ground.is_open(to)
  require ground.home_of(to) == home or ground.home_of(to) == next
  claim ground.has_reached(start, to, home, next)
  claim if to != start and ground.home_of(to) == home {
    ground.has_other_stop(place_of(start), home, next)
  }

  (out, back) = (Way { home: next, next: home }, Way { home, next })
  cell_is_on_way(ground, from)
  cell_is_on_way(ground, to)
  step(ground, place_of(from), place_of(to), out)
  go_on(ground, place_of(start), place_of(from), place_of(to), out)
  step(ground, place_of(to), place_of(from), back)                    // The same step leads back,
  go_on(ground, place_of(to), place_of(from), place_of(start), back)  // and then the old route.
}

// A larger square would cover two of the cell's neighbors.
proof fn only_one_cell_fits(ground: Ground, lost: Cell, stem: Cell, place: Place) {
  require ground.is_dead_end(lost, stem), ground.fits(place), ground.covers(place, lost)
  claim ground.side == 1 and place == place_of(lost)

  beside = Cell { ..lost, x: if place.x < lost.x { lost.x - 1 } else { lost.x + 1 } }
  above = Cell { ..lost, y: if place.y < lost.y { lost.y - 1 } else { lost.y + 1 } }
  prove ground.side == 1 or (ground.is_open(beside) and ground.is_open(above))
}

// The square is one cell, and stands on `cell`.
spec fn Ground.stands_on(self, place: Place, cell: Cell) -> Bool {
  @side == 1 and place == place_of(cell)
}

proof fn other_places_are_kept(
  before: Ground,
  after: Ground,
  lost: Cell,
  stem: Cell,
  place: Place,
  way: Way,
) {
  require before.loses_at_most(after, lost), before.is_dead_end(lost, stem)
  require before.is_on_way(place, way), not before.stands_on(place, lost)
  claim after.is_on_way(place, way)

  if before.covers(place, lost) { only_one_cell_fits(before, lost, stem, place) }
}

proof fn only_stem_is_beside(ground: Ground, lost: Cell, stem: Cell, place: Place, way: Way) {
  require ground.is_dead_end(lost, stem), ground.side == 1
  require ground.is_on_way(place, way), is_step(place, place_of(lost))
  claim place == place_of(stem)

  prove ground.is_open(Cell { x: place.x, y: place.y })
}

// A journey that goes into the dead end comes straight back, so it can leave those two steps out.
proof fn journey_skips_dead_end(
  before: Ground,
  after: Ground,
  lost: Cell,
  stem: Cell,
  from: Place,
  steps: [Place],
  to: Place,
  way: Way,
) {
  require before.loses_at_most(after, lost), before.is_dead_end(lost, stem)
  require before.leads(from, steps, to, way)
  require not before.stands_on(from, lost), not before.stands_on(to, lost)
  claim after.can_move(from, to, way)

  other_places_are_kept(before, after, lost, stem, from, way)
  if steps.size == 0 {
    stay(after, from, way)  // The journey is over.
  } else if before.stands_on(steps[0], lost) {
    rest = steps[1..]
    only_stem_is_beside(before, lost, stem, from, way)
    only_stem_is_beside(before, lost, stem, rest[0], way)
    journey_skips_dead_end(before, after, lost, stem, rest[0], rest[1..], to, way)
  } else {
    journey_skips_dead_end(before, after, lost, stem, steps[0], steps[1..], to, way)
    step(after, from, steps[0], way)
    go_on(after, from, steps[0], to, way)
  }
}

proof fn move_skips_dead_end(
  before: Ground,
  after: Ground,
  lost: Cell,
  stem: Cell,
  from: Place,
  to: Place,
  way: Way,
) {
  require before.loses_at_most(after, lost), before.is_dead_end(lost, stem)
  require before.can_move(from, to, way)
  require not before.stands_on(from, lost), not before.stands_on(to, lost)
  claim after.can_move(from, to, way)

  prove every journey: Journey {
    if before.leads(from, journey.steps, to, way) { after.can_move(from, to, way) }
  } by {
    journey_skips_dead_end(before, after, lost, stem, from, journey.steps, to, way)
  }
}

// Stops that are all off the dead end keep their ways.
proof fn other_stops_keep_ways(
  before: Ground,
  after: Ground,
  lost: Cell,
  stem: Cell,
  stops: Stops,
) {
  require before.loses_at_most(after, lost), before.is_dead_end(lost, stem)
  require before.has_ways_between(stops)
  require every home: Cell {
    if before.was_painted(home) { not before.stands_on(stops.at(home), lost) }
  }

  claim after.has_every_way()

  prove every home: Cell {
    if after.was_painted(home) { after.has_ways_from(stops, home) }
  } by {
    stop = stops.at(home)
    other_places_are_kept(before, after, lost, stem, stop, way_at(home))
    prove every next: Cell {
      if after.was_painted(next) and home.is_next_to(next) {
        after.can_move(stop, stops.at(next), Way { home, next })
      }
    } by {
      move_skips_dead_end(before, after, lost, stem, stop, stops.at(next), Way { home, next })
    }

    prove every side: Side {
      if before.can_reach(stop, side, home) { after.can_reach(stop, side, home) }
    } by {
      prove every to: Place {
        if before.is_against(to, side) and before.can_move(stop, to, way_at(home)) {
          after.can_reach(stop, side, home)
        }
      } by {
        move_skips_dead_end(before, after, lost, stem, stop, to, way_at(home))
      }
    }
  }
}

// The square can't leave the dead end on a way that its stem isn't on.
proof fn dead_end_leads_to_stem(ground: Ground, lost: Cell, stem: Cell, to: Place, way: Way) {
  require ground.is_dead_end(lost, stem), ground.side == 1
  require ground.can_move(place_of(lost), to, way), to != place_of(lost)
  claim ground.is_on_way(place_of(stem), way)

  prove every journey: Journey {
    if ground.leads(place_of(lost), journey.steps, to, way) {
      ground.is_on_way(place_of(stem), way)
    }
  } by {
    only_stem_is_beside(ground, lost, stem, journey.steps[0], way)
  }
}

proof fn dead_end_has_one_way(ground: Ground, lost: Cell, stem: Cell, stops: Stops) {
  spec home = ground.home_of(lost)
  spec next = ground.home_of(stem)

  require ground.is_dead_end(lost, stem), ground.scale > 0, ground.has_ways_between(stops)
  require ground.was_painted(home), ground.stands_on(stops.at(home), lost), home != next

  claim not ground.has_other_way(home, next)

  cell_is_on_way(ground, lost)
  cell_is_on_way(ground, stem)
  prove ground.has_ways_from(stops, home)
  prove every to: Place {
    if ground.can_move(place_of(lost), to, way_at(home)) { to == place_of(lost) }
  }

  prove every other: Cell {
    if home.is_next_to(other) and ground.was_painted(other) { other == next }
  } by {
    dead_end_leads_to_stem(ground, lost, stem, stops.at(other), Way { home, next: other })
  }
}

// `other` can take over each of the ways that `home` has from `stop`.
spec fn Ground.can_replace(self, stop: Place, other: Place, home: Cell) -> Bool {
  opaque

  other != stop
    and @is_on_way(other, way_at(home))
    and (every next: Cell {
      if @was_painted(next) and home.is_next_to(next) { @links(stop, other, home, next) }
    })
    and every side: Side {
      if is_on_side(@painted, home, side) { @links(stop, other, home, home) }
    }
}

// The stop of `home` is the only one at this place.
spec fn Ground.is_only_stop_of(self, stops: Stops, place: Place, home: Cell) -> Bool {
  every each: Cell {
    if @was_painted(each) { (stops.at(each) == place) == (each == home) }
  }
}

proof fn relocating_keeps_ways(
  ground: Ground,
  stops: Stops,
  stop: Place,
  other: Place,
  home: Cell,
) {
  spec moved = ground.moved_stops(stops, :relocating(stop, other))

  require ground.has_ways_between(stops), ground.can_replace(stop, other, home)
  require ground.is_only_stop_of(stops, stop, home)

  claim ground.has_ways_between(moved)
  claim every each: Cell {
    if ground.was_painted(each) { moved.at(each) != stop }
  }

  prove every each: Cell {
    if ground.was_painted(each) { ground.has_ways_from(moved, each) }
  } by {
    prove every next: Cell {
      if ground.was_painted(next) and each.is_next_to(next) {
        ground.can_move(moved.at(each), moved.at(next), Way { home: each, next })
      }
    } by {
      way = Way { home: each, next }
      if each == home {
        go_on(ground, other, stop, stops.at(next), way)
      } else if next == home {
        go_on(ground, stops.at(each), stop, other, way)
      }
    }
  }
}

// A dead end that's a stop, and can be spared, has a place to take over from it.
proof fn stop_has_replacement(ground: Ground, lost: Cell, stem: Cell, stops: Stops) {
  spec home = ground.home_of(lost)

  require ground.scale > 0, ground.can_spare_dead_end(lost, stem)
  require ground.has_ways_between(stops), ground.was_painted(home)
  require ground.stands_on(stops.at(home), lost), ground.has_other_ground(lost)

  claim any other: Place { ground.can_replace(place_of(lost), other, home) }

  next = ground.home_of(stem)
  if home == next {
    prove every each: Cell { ground.links(place_of(lost), place_of(stem), home, each) } by {
      search_starts(ground, lost, home, each)
      search_goes_on(ground, lost, lost, stem, home, each)
    }
  } else if ground.was_painted(next) {
    dead_end_has_one_way(ground, lost, stem, stops)
  } else {
    // The painted cell has no way at all, so any usable cell of its block will do.
    dead_end_has_one_way(ground, lost, stem, stops)
    prove every cell: Cell {
      if cell != lost and ground.is_open(cell) and ground.home_of(cell) == home {
        ground.can_replace(place_of(lost), place_of(cell), home)
      }
    }
  }
}

// Another cell of this one's block is usable.
spec fn Ground.has_other_ground(self, cell: Cell) -> Bool {
  opaque

  any other: Cell {
    other != cell and @is_open(other) and @home_of(other) == @home_of(cell)
  }
}

proof fn block_has_other_ground(before: Ground, after: Ground, lost: Cell) {
  spec home = before.home_of(lost)

  require before.loses_only(after, lost), keeps_ground(after.painted, after.ids, after.scale)
  require before.was_painted(home)

  claim before.has_other_ground(lost)
}

// That cell has stopped being usable, and nothing else has changed.
pub spec fn Ground.loses_only(self, after: Ground, lost: Cell) -> Bool {
  @loses_at_most(after, lost) and every cell: Cell {
    if after.is_open(cell) { cell != lost and @is_open(cell) }
  }
}

pub proof fn losing_dead_end_keeps_ways(before: Ground, after: Ground, lost: Cell, stem: Cell) {
  require before.has_every_way(), before.loses_only(after, lost)
  require before.can_spare_dead_end(lost, stem), keeps_ground(after.painted, after.ids, after.scale)
  claim after.has_every_way()

  (home, stop) = (before.home_of(lost), place_of(lost))
  prove every stops: Stops {
    if before.has_ways_between(stops) { after.has_every_way() }
  } by {
    prove every each: Cell {
      if before.was_painted(each) and before.stands_on(stops.at(each), lost) { each == home }
    } by {
      cell_is_on_way(before, lost)
    }

    if before.was_painted(home) and before.stands_on(stops.at(home), lost) {
      block_has_other_ground(before, after, lost)
      stop_has_replacement(before, lost, stem, stops)
      prove every other: Place {
        if before.can_replace(stop, other, home) { after.has_every_way() }
      } by {
        relocating_keeps_ways(before, stops, stop, other, home)
        moved = before.moved_stops(stops, :relocating(stop, other))
        other_stops_keep_ways(before, after, lost, stem, moved)
      }
    }
  }
}
