// What it means for a traveler to keep its ways and get no new ones, and lemmas about that. None of
// it is compiled.

part proofs/dead_ends, proofs/moving, proofs/scaling, proofs/stepping

import ./contacts { Side, is_on_side, share_border, touch }
import ./grid { Cell, Grid }
import ./places { keeps_ground }
import ./regions { RegionId }

// `usable` says of each region whether the traveler can use it.
pub spec fn is_usable(usable: [Bool], id: Int) -> Bool { 0 <= id < usable.size and usable[id] }

// Two usable regions only share an edge if they did before.
pub spec fn opens_no_way(before: Grid<RegionId>, after: Grid<RegionId>, usable: [Bool]) -> Bool {
  opaque

  every first: Int {
    every second: Int {
      if first != second and is_usable(usable, first) and is_usable(usable, second) {
        share_border(before, first, second) or not share_border(after, first, second)
      }
    }
  }
}

// A barrier is a whole group of unusable cells that are joined across edges or corners. Each one's
// regions are still joined, since no set of them has come apart from the rest.
pub spec fn keeps_barriers(before: Grid<RegionId>, after: Grid<RegionId>, usable: [Bool]) -> Bool {
  opaque

  every piece: List<RegionId> {
    if stands_apart(after, usable, piece) { stands_apart(before, usable, piece) }
  }
}

// No unusable region in `piece` meets an unusable one outside it, even at a corner.
pub spec fn stands_apart(ids: Grid<RegionId>, usable: [Bool], piece: [RegionId]) -> Bool {
  opaque

  every a: Cell {
    every b: Cell {
      if is_blocked(ids, usable, a) and is_blocked(ids, usable, b) and touch(a, b) {
        piece.has(ids.at(a)) == piece.has(ids.at(b))
      }
    }
  }
}

pub spec fn is_blocked(ids: Grid<RegionId>, usable: [Bool], cell: Cell) -> Bool {
  ids.has(cell) and not is_usable(usable, ids.at(cell))
}

// A map as one traveler sees it. Each painted cell has a block of `scale` by `scale` cells in
// `ids`, and the traveler is a square of `side` by `side`.
pub spec data Ground {
  painted: Grid<RegionId>,
  ids: Grid<RegionId>,
  usable: List<Bool>,
  scale: Int,
  side: Int,
}

// Where the square's top left cell is.
pub spec data Place { x: Int, y: Int }

pub spec data Journey { steps: List<Place> }

// The painted cells at the two ends of a way.
pub spec data Way { home: Cell, next: Cell }

// The way from a painted cell to a side of the map has only that cell.
pub spec fn way_at(home: Cell) -> Way { Way { home, next: home } }

// A place for each painted cell.
pub spec data Stops { rows: List<List<Place>> }

pub spec fn Stops.has(self, home: Cell) -> Bool {
  0 <= home.y < @rows.size and 0 <= home.x < @rows[home.y].size
}

pub spec fn Stops.at(self, home: Cell) -> Place {
  opaque

  if @has(home) { @rows[home.y][home.x] } else { Place { x: -1, y: -1 } }
}

pub spec fn Ground.has_every_way(self) -> Bool {
  opaque

  any stops: Stops { @has_ways_between(stops) }
}

// Each usable painted cell has a stop that overlaps its block. From there the square can move to
// the stop of each usable neighbor, and to each side of the map that the cell is on.
pub spec fn Ground.has_ways_between(self, stops: Stops) -> Bool {
  opaque

  every home: Cell {
    if @was_painted(home) { @has_ways_from(stops, home) }
  }
}

pub spec fn Ground.has_ways_from(self, stops: Stops, home: Cell) -> Bool {
  opaque

  stops.has(home)
    and @is_on_way(stops.at(home), way_at(home))
    and (every next: Cell {
      if @was_painted(next) and home.is_next_to(next) {
        @can_move(stops.at(home), stops.at(next), Way { home, next })
      }
    })
    and every side: Side {
      if is_on_side(@painted, home, side) { @can_reach(stops.at(home), side, home) }
    }
}

pub spec fn Ground.can_reach(self, from: Place, side: Side, home: Cell) -> Bool {
  opaque

  any to: Place { @is_against(to, side) and @can_move(from, to, way_at(home)) }
}

pub spec fn Ground.is_against(self, place: Place, side: Side) -> Bool {
  match side {
    :top => place.y == 0
    :bottom => place.y + @side == @ids.height
    :left => place.x == 0
    :right => place.x + @side == @ids.width
  }
}

// The square can move a cell at a time, without leaving the way.
pub spec fn Ground.can_move(self, from: Place, to: Place, way: Way) -> Bool {
  opaque

  any journey: Journey { @leads(from, journey.steps, to, way) }
}

pub spec fn Ground.leads(self, from: Place, steps: [Place], to: Place, way: Way) -> Bool {
  if not @is_on_way(from, way) { return false }
  if steps.size == 0 { return from == to }
  is_step(from, steps[0]) and @leads(steps[0], steps[1..], to, way)
}

pub spec fn is_step(from: Place, to: Place) -> Bool {
  (from.x - to.x).abs() + (from.y - to.y).abs() == 1
}

// The square fits here, and overlaps the block of one of the way's cells. It's no wider than a
// block, so it's within the blocks of those two and the cells around them.
pub spec fn Ground.is_on_way(self, place: Place, way: Way) -> Bool {
  opaque

  @fits(place) and (@overlaps(place, way.home) or @overlaps(place, way.next))
}

pub spec fn Ground.overlaps(self, place: Place, home: Cell) -> Bool {
  opaque

  home.x * @scale - @side < place.x < home.x * @scale + @scale
    and home.y * @scale - @side < place.y < home.y * @scale + @scale
}

// The square lies wholly on the map, and on usable regions.
pub spec fn Ground.fits(self, place: Place) -> Bool {
  opaque

  0 <= place.x <= @ids.width - @side and 0 <= place.y <= @ids.height - @side and every cell: Cell {
    if @covers(place, cell) { @is_open(cell) }
  }
}

pub spec fn Ground.covers(self, place: Place, cell: Cell) -> Bool {
  place.x <= cell.x < place.x + @side and place.y <= cell.y < place.y + @side
}

pub spec fn Ground.is_open(self, cell: Cell) -> Bool {
  opaque

  @ids.has(cell) and is_usable(@usable, @ids.at(cell))
}

pub spec fn Ground.was_painted(self, home: Cell) -> Bool {
  @painted.has(home) and is_usable(@usable, @painted.at(home))
}
