// The map while it's being enlarged. It can only be changed by `double` and `try_adopt`, which keep
// the package's rules whatever is asked of them.

import ./area { AreaRange }
import ./grid { Cell, Grid }
import ./regions { RegionId }
import ./ring { Ring, keeps_layout }

// The caller's labels are numbered from 0.
pub type LabelId = Size

// What's beyond each side of the map counts as a label of its own. A region's borders are kept, so
// one that reaches a side goes on reaching it.
const beyond_top = -1
const beyond_bottom = -2
const beyond_left = -3
const beyond_right = -4

pub data RegionState { label: LabelId, area: Int, nominal_area: Int, range: AreaRange }

fn RegionState.can_grow_by(self, cells: Int) -> Bool { @range.allows(@area + cells, @nominal_area) }

pub type Canvas {
  pub readonly ids: Grid<RegionId>,  // Each cell's region, as a position in `regions`.
  pub readonly regions: List<RegionState>,
  forbidden: Set<(Int, Int)>,  // Pairs of labels that may not touch, in either order.
}

pub fn Canvas.new(
  take ids: Grid<RegionId>,
  take regions: List<RegionState>,
  take forbidden: Set<(Int, Int)>,
) -> Canvas {
  Canvas { ids, regions, forbidden }
}

pub fn Canvas.double(edit self) {
  @ids = @ids.doubled()
  for edit region in @regions {
    region.area *= 4
    region.nominal_area *= 4
  }
}

// Moves a cell into its neighbor's region, unless that would break a rule. Returns whether it did.
pub fn Canvas.try_adopt(edit self, cell: Cell, neighbor: Cell) -> Bool {
  require @ids.has(cell), @ids.has(neighbor), cell.is_next_to(neighbor)

  (loser, winner) = (@ids.at(cell), @ids.at(neighbor))
  if not @regions[loser].can_grow_by(-1) or not @regions[winner].can_grow_by(1) { return false }

  (current, proposed) = (@regions[loser].label, @regions[winner].label)
  if not keeps_layout(@ring(cell), current, proposed) { return false }
  if @forbidden_neighbor(cell, proposed) is not none { return false }

  @ids.set(cell, winner)
  @regions[loser].area -= 1
  @regions[winner].area += 1
  true
}

// Returns the first two cells that share an edge though their labels may not touch.
pub fn Canvas.forbidden_contact(self) -> (Cell, Cell)? {
  for y in 0..@ids.height {
    for x in 0..@ids.width {
      cell = Cell { x, y }
      if @forbidden_neighbor(cell, @label_at(cell)) is some(neighbor) { return (cell, neighbor) }
    }
  }

  none
}

// Returns a neighbor of the cell that `label` may not touch.
fn Canvas.forbidden_neighbor(self, cell: Cell, label: Int) -> Cell? {
  for neighbor in cell.neighbors() {
    if @forbids(label, @label_at(neighbor)) { return neighbor }
  }

  none
}

fn Canvas.forbids(self, a: Int, b: Int) -> Bool {
  a != b and (@forbidden.has((a, b)) or @forbidden.has((b, a)))
}

pub fn Canvas.ring(self, cell: Cell) -> Ring {
  Cell { x, y } = cell
  [
    @label_at(Cell { x, y: y - 1 }),
    @label_at(Cell { x: x + 1, y: y - 1 }),
    @label_at(Cell { x: x + 1, y }),
    @label_at(Cell { x: x + 1, y: y + 1 }),
    @label_at(Cell { x, y: y + 1 }),
    @label_at(Cell { x: x - 1, y: y + 1 }),
    @label_at(Cell { x: x - 1, y }),
    @label_at(Cell { x: x - 1, y: y - 1 }),
  ]
}

pub fn Canvas.label_at(self, cell: Cell) -> Int {
  if cell.y < 0 { return beyond_top }
  if cell.y >= @ids.height { return beyond_bottom }
  if cell.x < 0 { return beyond_left }
  if cell.x >= @ids.width { return beyond_right }
  @regions[@ids.at(cell)].label
}
