import random

import ./area { AreaRange }
import ./regions { find }
import ./survey { Picture }

const any_area = AreaRange { min_percent: 0, max_percent: Int.max_value() }

fn doubled_canvas(
  rows: List<List<Int>>,
  range: AreaRange = any_area,
  travelers: List<Traveler> = [],
) -> Canvas {
  painted = Grid.of_rows(rows)
  found = find(painted)
  areas = found.areas()
  states = List.filled_by(areas.size, id => {
    label = painted.at(found.first_cells[id])
    RegionState(label, areas[id], range)
  })

  var canvas = Canvas(found.ids, states, Set(), travelers)
  canvas.double()
  canvas
}

fn Canvas.picture(self) -> Picture {
  Picture { labels: @ids.map(id => Int(@regions[id].label)).rows, ids: @ids.rows }
}

// Proposes changes blindly, which tangles the regions far more than a real run does.
fn Canvas.scramble(edit self, attempts: Int, edit rng: random.Rng) {
  for _ in 0..attempts {
    cell = Cell { x: rng.below(@ids.width), y: rng.below(@ids.height) }
    neighbor = cell.neighbors()[rng.below(4)]
    if @ids.has(neighbor) { _ = @try_adopt(cell, neighbor) }
  }
}

fn Canvas.adopt_from_left(edit self, x: Int, y: Int) -> Bool {
  @try_adopt(Cell { x, y }, Cell { x: x - 1, y })
}

test "a river can narrow, but can't be dammed" {
  var canvas = doubled_canvas([[0, 1, 0]])
  expect canvas.adopt_from_left(2, 0)
  expect not canvas.adopt_from_left(3, 0)
  expect canvas.picture().labels == [[0, 0, 0, 1, 0, 0], [0, 0, 1, 1, 0, 0]]
}

test "a region isn't pushed off a side of the map" {
  var canvas = doubled_canvas([[0, 1]])
  expect canvas.adopt_from_left(2, 0)
  expect not canvas.adopt_from_left(3, 0)
}

test "no series of proposals changes the layout" (seed: u64) {
  var rng = random.new(seed)
  var canvas = doubled_canvas(survey.random_map(edit rng))
  for _ in 0..5 {
    before = canvas.picture()
    canvas.scramble(300, edit rng)
    survey.expect_same_layout(before, canvas.picture())
  }
}

// Two obstacles meet at a corner, whose other two cells are ground of different labels.
test "no series of proposals opens a traveler's barrier" (seed: u64) {
  set_time_limit(120s)
  var rng = random.new(seed)
  var rows = List.filled_by(6, _ => List.filled_by(6, _ => {
    if rng.chance(0.2) { rng.between(1, 4) } else { 0 }
  }))

  square = [(2, 2), (3, 2), (3, 3), (2, 3)]
  turn = rng.below(4)
  for at, (x, y) in square { rows[y][x] = [0, 2, 1, 3][(at + turn) % 4] }

  usable = find(Grid.of_rows(rows)).first_cells.map(cell => rows[cell.y][cell.x] <= 1)
  var canvas = doubled_canvas(rows, travelers: [Traveler { usable, width_percent: 100 }])
  before = canvas.picture()
  canvas.scramble(5000, edit rng)
  survey.expect_same_barriers(before.labels, canvas.picture().labels, [0, 1])
}

test "a region doesn't shrink below its range" {
  var canvas = doubled_canvas([[0, 0, 1]], AreaRange { ..any_area, min_percent: 75 })
  expect canvas.adopt_from_left(4, 0)
  expect not canvas.adopt_from_left(4, 1)
  expect canvas.regions.map(region => region.area) == [9, 3]
}

test "a region doesn't grow above its range, which scales with the map" {
  var canvas = doubled_canvas([[0, 1, 1]], AreaRange { ..any_area, max_percent: 135 })
  expect canvas.adopt_from_left(2, 0)
  expect not canvas.adopt_from_left(2, 1)

  canvas.double()
  expect canvas.adopt_from_left(4, 2)
  expect not canvas.adopt_from_left(4, 3)
  expect canvas.regions.map(region => region.area) == [21, 27]
}
