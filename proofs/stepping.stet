// Why a traveler can lose a cell if the squares around it can step back.

part of ways

// The position that's `count` steps from a place. Unlike a product, this keeps the proofs linear.
pub spec fn Place.ahead(self, step: Cell, count: Int) -> Place {
  Place { x: @x + times(step.x, count), y: @y + times(step.y, count) }
}

spec fn times(sign: Int, count: Int) -> Int {
  if sign > 0 { count } else if sign < 0 { -count } else { 0 }
}

pub spec fn place_of(cell: Cell) -> Place { Place { x: cell.x, y: cell.y } }

pub spec fn is_direction(step: Cell) -> Bool { step.x.abs() + step.y.abs() == 1 }

pub spec fn Ground.is_open_at(self, place: Place) -> Bool {
  opaque

  0 <= place.x < @ids.width
    and 0 <= place.y < @ids.height
    and @is_open(Cell { x: place.x, y: place.y })
}

// Both a front and its rear are usable.
pub spec fn Ground.may_hold_square(self, front: Place, back: Cell) -> Bool {
  opaque

  @is_open_at(front) and @is_open_at(front.ahead(back, @side - 1))
}

// The cell behind the rear is usable, and the front wouldn't step off a usable cell's block.
pub spec fn Ground.can_yield(self, front: Place, back: Cell) -> Bool {
  opaque

  @is_open_at(front.ahead(back, @side)) and every home: Cell {
    if @was_painted(home) and @is_in_block(front, home) { @is_in_block(front.plus(back), home) }
  }
}

pub spec fn Ground.is_in_block(self, place: Place, home: Cell) -> Bool {
  0 <= place.x - home.x * @scale < @scale and 0 <= place.y - home.y * @scale < @scale
}

// Going `along` from the cell, each front can yield, up to the first that can't hold a square.
pub spec fn Ground.fronts_yield(self, cell: Cell, back: Cell, along: Cell) -> Bool {
  opaque

  any end in 0..=@side + 1 {
    (end > @side or not @may_hold_square(place_of(cell).ahead(along, end), back))
      and every distance in 0..end { @can_yield(place_of(cell).ahead(along, distance), back) }
  }
}

pub spec fn Ground.can_step_back(self, cell: Cell, back: Cell) -> Bool {
  opaque

  obstacle = place_of(cell).ahead(back, -1)
  is_direction(back)
    and 0 <= obstacle.x < @ids.width
    and 0 <= obstacle.y < @ids.height
    and not @is_open_at(obstacle)
    and @fronts_yield(cell, back, Cell { x: back.y, y: back.x })
    and @fronts_yield(cell, back, Cell { x: -back.y, y: -back.x })
}

pub spec fn Ground.can_spare(self, cell: Cell) -> Bool {
  opaque

  not @is_open(cell) or any back: Cell { @can_step_back(cell, back) }
}

// No other cell has stopped being usable.
pub spec fn Ground.loses_at_most(self, after: Ground, lost: Cell) -> Bool {
  after.has_painting_of(self)
    and after.ids.has_shape_of(@ids)
    and after.scale == @scale
    and after.side == @side
    and @side > 0
    and @scale > 0
    and every cell: Cell { cell == lost or after.is_open(cell) or not @is_open(cell) }
}

pub proof fn sparing_keeps_ways(before: Ground, after: Ground, cell: Cell) {
  require before.has_every_way(), before.loses_at_most(after, cell)
  require after.is_open(cell) or before.can_spare(cell)
  claim after.has_every_way()

  if after.is_open(cell) or not before.is_open(cell) {
    losing_nothing_keeps_ways(before, after, cell)
  } else {
    prove every back: Cell {
      if before.can_step_back(cell, back) { after.has_every_way() }
    } by {
      stepping_back_keeps_ways(before, after, cell, back)
    }
  }
}

pub proof fn block_is_found_by_division(ground: Ground, cell: Cell) {
  require ground.scale > 0, cell.x >= 0, cell.y >= 0
  claim every home: Cell {
    ground.is_in_block(place_of(cell), home)
      == (home.x == cell.x / ground.scale and home.y == cell.y / ground.scale)
  }
}

// The square has `front` on the edge that it would leave by stepping back.
spec fn Ground.has_front(self, place: Place, front: Place, back: Cell) -> Bool {
  (x, y) = (front.x - place.x, front.y - place.y)
  0 <= x < @side and 0 <= y < @side and not (0 <= x - back.x < @side and 0 <= y - back.y < @side)
}

// Each front of a square that covers the cell can yield, and so can those of one beside it.
proof fn front_yields(
  ground: Ground,
  lost: Cell,
  back: Cell,
  covering: Place,
  place: Place,
  front: Place,
) {
  require ground.can_step_back(lost, back), ground.fits(covering), ground.fits(place)
  require ground.has_front(covering, place_of(lost), back), is_abreast(covering, place, back)
  require ground.has_front(place, front, back)
  claim ground.can_yield(front, back)

  prove is_direction(back)

  distance = (front.x - lost.x).abs() + (front.y - lost.y).abs()
  sideways = Cell { x: back.y, y: back.x }
  along = if front == place_of(lost).ahead(sideways, distance) {
    sideways
  } else {
    Cell { x: -back.y, y: -back.x }
  }

  prove front == place_of(lost).ahead(along, distance) and distance <= ground.side
  prove ground.fronts_yield(lost, back, along)

  // The two squares cover each front on the way to this one, so the check got this far.
  prove every end in 0..=distance {
    ground.may_hold_square(place_of(lost).ahead(along, end), back)
  }
}

// Two places are the same, or a step apart across the direction `back`.
spec fn is_abreast(a: Place, b: Place, back: Cell) -> Bool {
  a == b or (is_step(a, b) and b != a.plus(back) and a != b.plus(back))
}

proof fn square_steps_back(
  before: Ground,
  after: Ground,
  lost: Cell,
  back: Cell,
  covering: Place,
  place: Place,
  way: Way,
) {
  require before.loses_at_most(after, lost), before.can_step_back(lost, back)
  require before.fits(covering), before.covers(covering, lost), is_abreast(covering, place, back)
  require before.was_painted(way.home), before.was_painted(way.next), before.is_on_way(place, way)
  claim after.is_on_way(place.plus(back), way)

  prove every front: Place {
    if before.has_front(place, front, back) { before.can_yield(front, back) }
  } by {
    front_yields(before, lost, back, covering, place, front)
  }

  yielding_fits(before, place, back)
  yielding_overlaps(before, place, back, way.home)
  yielding_overlaps(before, place, back, way.next)  // It may be on either of the way's blocks.
}

// The square's front that's in line with `at`.
spec fn Ground.front_of(self, place: Place, at: Place, back: Cell) -> Place {
  Place {
    x: if back.x == 0 { at.x } else if back.x > 0 { place.x } else { place.x + @side - 1 },
    y: if back.y == 0 { at.y } else if back.y > 0 { place.y } else { place.y + @side - 1 },
  }
}

spec fn Ground.yields(self, place: Place, back: Cell) -> Bool {
  @side > 0 and @scale > 0 and is_direction(back) and every front: Place {
    if @has_front(place, front, back) { @can_yield(front, back) }
  }
}

proof fn yielding_fits(ground: Ground, place: Place, back: Cell) {
  require ground.fits(place), ground.yields(place, back)
  claim ground.fits(place.plus(back))

  first = ground.front_of(place, place, back)
  prove ground.can_yield(first, back)
  prove every cell: Cell {
    if ground.covers(place.plus(back), cell) and not ground.covers(place, cell) {
      ground.is_open(cell)
    }
  } by {
    prove ground.can_yield(ground.front_of(place, place_of(cell), back), back)
  }
}

proof fn yielding_overlaps(ground: Ground, place: Place, back: Cell, home: Cell) {
  require ground.was_painted(home), ground.yields(place, back)
  claim if ground.overlaps(place, home) { ground.overlaps(place.plus(back), home) }

  if ground.overlaps(place, home) {
    corner = Place {
      x: max(place.x, home.x * ground.scale),
      y: max(place.y, home.y * ground.scale),
    }

    front = ground.front_of(place, corner, back)
    prove ground.can_yield(front, back)
    prove if ground.is_in_block(front, home) { ground.is_in_block(front.plus(back), home) }
  }
}

proof fn stepping_keeps_place(
  before: Ground,
  after: Ground,
  lost: Cell,
  back: Cell,
  place: Place,
  way: Way,
) {
  require before.loses_at_most(after, lost), before.can_step_back(lost, back)
  require before.was_painted(way.home), before.was_painted(way.next), before.is_on_way(place, way)
  claim after.is_on_way(before.moved(place, :stepping_back(lost, back)), way)
  claim if before.covers(place, lost) { before.has_front(place, place_of(lost), back) }

  if before.covers(place, lost) {
    square_steps_back(before, after, lost, back, place, place, way)
  }
}

proof fn stepping_keeps_step(
  before: Ground,
  after: Ground,
  lost: Cell,
  back: Cell,
  from: Place,
  to: Place,
  way: Way,
) {
  spec start = before.moved(from, :stepping_back(lost, back))
  spec end = before.moved(to, :stepping_back(lost, back))

  require before.loses_at_most(after, lost), before.can_step_back(lost, back)
  require before.was_painted(way.home), before.was_painted(way.next)
  require before.is_on_way(from, way), before.is_on_way(to, way), is_step(from, to)

  claim after.can_move(start, end, way)

  stepping_keeps_place(before, after, lost, back, from, way)
  stepping_keeps_place(before, after, lost, back, to, way)
  if start == end {
    stay(after, start, way)
  } else if before.covers(from, lost) == before.covers(to, lost) {
    step(after, start, end, way)
  } else {
    // Only one end stepped back, so the square goes round the corner that's behind the other.
    (covering, beside) = if before.covers(from, lost) { (from, to) } else { (to, from) }
    square_steps_back(before, after, lost, back, covering, beside, way)
    two_steps(after, start, beside.plus(back), end, way)
  }
}

proof fn stepping_back_keeps_ways(before: Ground, after: Ground, lost: Cell, back: Cell) {
  require before.has_every_way(),
    before.loses_at_most(after, lost),
    before.can_step_back(lost, back)
  claim after.has_every_way()

  shift = Shift.stepping_back(lost, back)
  prove every way: Way {
    if before.was_painted(way.home) and before.was_painted(way.next) {
      steps_carry_over(before, after, shift, way)
    }
  } by {
    prove every place: Place {
      if before.is_on_way(place, way) { after.is_on_way(before.moved(place, shift), way) }
    } by {
      stepping_keeps_place(before, after, lost, back, place, way)
    }

    prove every from: Place {
      every to: Place {
        if before.is_on_way(from, way) and before.is_on_way(to, way) and is_step(from, to) {
          after.can_move(before.moved(from, shift), before.moved(to, shift), way)
        }
      }
    } by {
      stepping_keeps_step(before, after, lost, back, from, to, way)
    }
  }

  // The obstacle is on the map, so no square steps away from a side.
  prove every home: Cell {
    if before.was_painted(home) { sides_carry_over(before, after, shift, home) }
  } by {
    prove every place: Place {
      every side: Side {
        if before.is_on_way(place, way_at(home)) and before.is_against(place, side) {
          after.can_reach(before.moved(place, shift), side, home)
        }
      }
    } by {
      stay(after, before.moved(place, shift), way_at(home))
    }
  }

  ways_carry_over(before, after, shift)
}

proof fn losing_nothing_keeps_ways(before: Ground, after: Ground, cell: Cell) {
  require before.has_every_way(), before.loses_at_most(after, cell)
  require after.is_open(cell) or not before.is_open(cell)
  claim after.has_every_way()

  prove every way: Way { steps_carry_over(before, after, :staying, way) } by {
    prove every from: Place {
      every to: Place {
        if before.is_on_way(from, way) and before.is_on_way(to, way) and is_step(from, to) {
          after.can_move(from, to, way)
        }
      }
    } by {
      step(after, from, to, way)
    }
  }

  prove every home: Cell { sides_carry_over(before, after, :staying, home) }

  ways_carry_over(before, after, :staying)
}
