// Decides whether a cell can change its region without changing where a traveler can go.

import ./blocks { Scale, home_of }
import ./contacts { share_border }
import ./grid { Cell, Grid, corners_of }
import ./regions { RegionId, max_cells }
import ./spikes { Spike }
import ./ways { Ground, is_direction, is_usable, keeps_barriers, opens_no_way, place_of }

pub type Percent = Int where 1 <= it <= 100

// The square that uses a passage. `usable` says of each region whether its label is in the passage.
pub data Traveler { usable: List<Bool>, width_percent: Percent }

fn Traveler.can_use(self, id: RegionId) -> Bool { id < @usable.size and @usable[id] }

fn Traveler.can_stand(self, ids: Grid<RegionId>, cell: Cell) -> Bool {
  ids.has(cell) and @can_use(ids.at(cell))
}

// The map `ids` has every way that was painted for the traveler, and no other. Its barriers are
// still joined.
pub spec fn Traveler.is_suited_by(
  self,
  painted: Grid<RegionId>,
  ids: Grid<RegionId>,
  scale: Int,
) -> Bool {
  opaque

  @ground(painted, ids, scale).has_every_way()
    and opens_no_way(painted, ids, @usable)
    and keeps_barriers(painted, ids, @usable)
}

pub spec fn Traveler.ground(
  self,
  painted: Grid<RegionId>,
  ids: Grid<RegionId>,
  scale: Int,
) -> Ground {
  Ground { painted, ids, usable: @usable, scale, side: (scale * @width_percent + 99) / 100 }
}

// Whether the cell can be given to `winner`.
pub fn Traveler.allows(
  self,
  painted: Grid<RegionId>,
  ids: Grid<RegionId>,
  scale: Scale,
  cell: Cell,
  winner: RegionId,
) -> Bool {
  require ids.has(cell)
  claim if result { @can_accept(painted, ids, scale, cell, winner) }

  not @gains_way(ids, cell, winner)
    and not @opens_corner(ids, cell, winner)
    and not @may_lose_way(painted, ids, scale, cell, winner)
}

// What `allows` finds out.
pub spec fn Traveler.can_accept(
  self,
  painted: Grid<RegionId>,
  ids: Grid<RegionId>,
  scale: Int,
  cell: Cell,
  winner: RegionId,
) -> Bool {
  opaque

  ids.has(cell)
    and borders_neighbors(ids, @usable, cell, winner)
    and not @opens_corner(ids, cell, winner)
    and (is_usable(@usable, winner) or @ground(painted, ids, scale).can_spare(cell))
}

// If `winner` is usable, it already borders each usable region beside the cell.
spec fn borders_neighbors(
  ids: Grid<RegionId>,
  usable: [Bool],
  cell: Cell,
  winner: RegionId,
) -> Bool {
  not is_usable(usable, winner) or every other: Cell {
    if cell.is_next_to(other)
        and ids.get(other) is some(id)
        and id != winner
        and is_usable(usable, id) {
      share_border(ids, winner, id) and share_border(ids, id, winner)
    }
  }
}

// Whether giving the cell to `winner` would open a border between two of the traveler's regions.
fn Traveler.gains_way(self, ids: Grid<RegionId>, cell: Cell, winner: RegionId) -> Bool {
  require ids.has(cell)
  claim result or borders_neighbors(ids, @usable, cell, winner)

  if not @can_use(winner) { return false }
  prove every other: Cell { not cell.is_next_to(other) or cell.neighbors().has(other) }
  for neighbor in cell.neighbors() {
    other = ids.get(neighbor) else continue
    if other != winner and @can_use(other) and not border_near(ids, cell, winner, other) {
      return true
    }
  }

  false
}

// Whether two regions share an edge within the three by three cells around `center`.
fn border_near(ids: Grid<RegionId>, center: Cell, first: RegionId, second: RegionId) -> Bool {
  require ids.has(center)
  claim if result {
    share_border(ids, first, second) and share_border(ids, second, first)
  }

  for y in center.y - 1..=center.y + 1 {
    for x in center.x - 1..=center.x + 1 {
      cell = Cell { x, y }
      if ids.get(cell) != first { continue }
      for other in cell.neighbors() {
        is_near = (other.x - center.x).abs() <= 1 and (other.y - center.y).abs() <= 1
        if is_near and ids.get(other) == second { return true }
      }
    }
  }

  false
}

// Whether giving the cell to `winner` would open a barrier where it's only joined at a corner. Its
// other joints need no check, since regions that share an edge always go on doing so.
//
//     # .    the cell is the #
//     T ~
fn Traveler.opens_corner(self, ids: Grid<RegionId>, cell: Cell, winner: RegionId) -> Bool {
  require ids.has(cell)

  if @can_stand(ids, cell) or not @can_use(winner) { return false }
  corners_of(cell).any(corner => {
    not @can_stand(ids, corner)
      and @can_stand(ids, Cell { x: corner.x, y: cell.y })
      and @can_stand(ids, Cell { x: cell.x, y: corner.y })
  })
}

// Whether giving the cell to `winner` could close one of the traveler's ways.
fn Traveler.may_lose_way(
  self,
  painted: Grid<RegionId>,
  ids: Grid<RegionId>,
  scale: Scale,
  cell: Cell,
  winner: RegionId,
) -> Bool {
  require ids.has(cell)
  claim result or is_usable(@usable, winner) or @ground(painted, ids, scale).can_spare(cell)

  if not @can_stand(ids, cell) or @can_use(winner) { return false }

  // Any obstacle will do. If only the one that wins the cell were tried, small bumps would be hard
  // to wear away, and a passage would gain ground.
  not cell.neighbors().any(obstacle => {
    ids.has(obstacle)
      and not @can_stand(ids, obstacle)
      and @can_step_back(painted, ids, scale, cell, obstacle)
  })
}

// A square that covers the cell has its edge against the obstacle. No way is lost if each such
// square, and the next one to either side, can step back a cell. For a side of 3:
//
//           ~          the obstacle
//     . . . . . . .    fronts, with the cell in the middle
//     . . . . . . .
//     . . . . . . .    rears
//     ? ? ? ? ? ? ?    the cells behind them
//
// The cells between a front and its rear aren't read. That refuses a few changes where no square
// fits, but the cost grows with the square's side and not with its area.
fn Traveler.can_step_back(
  self,
  painted: Grid<RegionId>,
  ids: Grid<RegionId>,
  scale: Scale,
  cell: Cell,
  obstacle: Cell,
) -> Bool {
  spec ground = @ground(painted, ids, scale)

  require ids.has(cell), cell.is_next_to(obstacle)
  require ids.has(obstacle), not @can_stand(ids, obstacle)
  claim if result { ground.can_spare(cell) }

  side = @side(scale)
  back = Cell { x: cell.x - obstacle.x, y: cell.y - obstacle.y }
  sideways = [Cell { x: back.y, y: back.x }, Cell { x: -back.y, y: -back.x }]
  prove side == ground.side and is_direction(back)
  for turn, along in sideways {
    invariant every done in 0..turn { ground.fronts_yield(cell, back, sideways[done]) }

    for distance in 0..side + 1 {
      invariant every done in 0..distance {
        ground.can_yield(place_of(cell).ahead(along, done), back)
      }

      front = moved(cell, along, distance)
      if not @can_stand(ids, front) or not @can_stand(ids, moved(front, back, side - 1)) { break }
      if not @can_stand(ids, moved(front, back, side)) { return false }

      // A square that stepped off a block of its own ground could have been that block's stop.
      home = home_of(front, scale)
      leaves_block = home != home_of(moved(front, back, 1), scale)
      if leaves_block and @can_stand(painted, home) { return false }
      proof ways.block_is_found_by_division(ground, front)
    }
  }

  true
}

// Whether a spike can be trimmed, given that its block keeps some other cell of its painted region.
// Only a square of one cell fits on a spike. It's a dead end, so it can only be needed as a stop.
pub fn Traveler.allows_trim(
  self,
  painted: Grid<RegionId>,
  ids: Grid<RegionId>,
  scale: Scale,
  spike: Spike,
) -> Bool {
  proved require spike.is_in(ids)
  claim if result { @can_accept_trim(painted, ids, scale, spike) }

  prove if @can_stand(ids, spike.cell) and not @can_use(spike.winner) {
    @ground(painted, ids, scale).is_dead_end(spike.cell, spike.stem)
  }

  if @side(scale) > 1 or not @can_stand(ids, spike.cell) or @can_use(spike.winner) { return true }

  (home, next) = (home_of(spike.cell, scale), home_of(spike.stem, scale))
  if home == next or not @can_stand(painted, home) or not @can_stand(painted, next) { return true }

  // The spike only leads to `next`, so it isn't the stop of a painted cell that has another way.
  @has_other_way(painted, home, next) or @has_other_stop(painted, ids, scale, spike)
}

// What `allows_trim` finds out.
pub spec fn Traveler.can_accept_trim(
  self,
  painted: Grid<RegionId>,
  ids: Grid<RegionId>,
  scale: Int,
  spike: Spike,
) -> Bool {
  opaque

  ground = @ground(painted, ids, scale)
  is_usable(@usable, spike.winner)
    or not ground.is_open(spike.cell)
    or ground.can_spare_dead_end(spike.cell, spike.stem)
}

// Whether a painted cell is on a side of the map, or has a usable neighbor besides `next`.
fn Traveler.has_other_way(self, painted: Grid<RegionId>, home: Cell, next: Cell) -> Bool {
  require painted.has(home)

  home.neighbors().any(other => {
    other != next and (not painted.has(other) or @can_stand(painted, other))
  })
}

// Whether a square of one cell can go from a spike, through its stem's block, to another cell of
// the spike's own block.
fn Traveler.has_other_stop(
  self,
  painted: Grid<RegionId>,
  ids: Grid<RegionId>,
  scale: Scale,
  spike: Spike,
) -> Bool {
  spec ground = @ground(painted, ids, scale)

  proved require ground.side == 1, @can_stand(ids, spike.cell)
  claim if result {
    ground.has_other_stop(
      place_of(spike.cell),
      ground.home_of(spike.cell),
      ground.home_of(spike.stem),
    )
  }

  (home, next) = (home_of(spike.cell, scale), home_of(spike.stem, scale))
  var seen = Set<Cell>(), pending: List<Cell> = [spike.cell]
  proof ways.search_starts(ground, spike.cell, home, next)

  // No cell is pending twice, so the list is empty before the count runs out.
  for _ in 0..max_cells {
    invariant every each in pending {
      ids.has(each) and ground.has_reached(spike.cell, each, home, next)
    }

    cell = pending.pop() else break
    for other in cell.neighbors() {
      block = home_of(other, scale)
      if block != home and block != next { continue }
      if other == spike.cell or not @can_stand(ids, other) or not seen.add(other) { continue }
      proof ways.search_goes_on(ground, spike.cell, cell, other, home, next)
      if block == home { return true }
      pending.push(other)
    }
  }

  false
}

// The square's side in fine cells. It's rounded up, so a doubling never more than doubles it.
fn Traveler.side(self, scale: Scale) -> Int { (scale * @width_percent).ceil_div(100) }

fn moved(cell: Cell, step: Cell, count: Int) -> Cell {
  claim if is_direction(step) { place_of(result) == place_of(cell).ahead(step, count) }

  Cell { x: cell.x + step.x * count, y: cell.y + step.y * count }
}
