// An enlarged map has the painting's regions, in their places and among their neighbors.

import labelmap { AreaRange, Cell, Grid, Options, Region }
import random

import ../survey
import ./helpers { enlarge_text, expect_painted_layout, painting, weighted }
import ./trials { Trial }

// The sea, an island, its lake, an islet in that, and the islet's pond.
const nested = [
  "~~~~~~~~~",
  "~.......~",
  "~.~~~~~.~",
  "~.~...~.~",
  "~.~.~.~.~",
  "~.~...~.~",
  "~.~~~~~.~",
  "~.......~",
  "~~~~~~~~~",
].join("/")

fn count_cells(ids: Grid<u32>, id: Int) -> Int {
  ids.rows.sum(row => row.count(each => each == id))
}

test "any map keeps its layout and its areas at every scale" (seed: u64) {
  trial = Trial.plain(seed)
  Trial { painted, doublings, options, .. } = trial
  scale = 1 << doublings
  map = trial.run()

  expect (map.labels.width, map.labels.height) == (painted.width * scale, painted.height * scale)
  expect_painted_layout(painted, map)
  expect map.regions.size == survey.region_counts(painted.rows, corners: false).values().sum()

  for id, region in map.regions {
    expect map.painted_region_ids.at(region.painted_cell) == id
    first = map.painted_region_ids.rows.flat_map(row => copy row).find_where(each => each == id)
    expect first == region.painted_cell.y * painted.width + region.painted_cell.x
    expect region.label == painted.at(region.painted_cell)
    expect region.painted_area == count_cells(map.painted_region_ids, id)
    expect region.area == count_cells(map.region_ids, id)

    range = if region.label == 1 { options.area_by_label[1] } else { options.area }
    nominal = region.painted_area * scale * scale
    expect nominal * range.min_percent <= region.area * 100 <= nominal * range.max_percent
  }
}

test "the layout is kept on wide maps, on thin ones and through many doublings" {
  set_time_limit(120s)
  (width, height, doublings) = each((40, 30, 2), (200, 1, 3), (1, 200, 3), (10, 10, 4), (3, 3, 6))
  label_count = each(2, 6)
  var rng = random.new(width + label_count)
  rows = List.filled_by(height, _ => List.filled_by(width, _ => rng.below(label_count)))
  maps = Trial.plain_on(Grid.of_rows(rows), doublings, edit rng).stages(doublings)

  expect maps[0].region_ids == maps[doublings].painted_region_ids
  expect_painted_layout(maps[0].labels, maps[doublings])
  survey.expect_next_stage(maps[doublings - 1].region_ids.rows, maps[doublings].region_ids.rows)
}

test "a painted cell keeps some of its ground, and spreads no further than the next" (seed: u64) {
  map = Trial { ..Trial.plain(seed), doublings: 3 }.run()

  for y, row in map.painted_region_ids.rows {
    for x, id in row {
      block = map.region_ids.rows[8 * y..8 * y + 8].flat_map(fine => copy fine[8 * x..8 * x + 8])
      nearby = List
        .filled_by(9, at => Cell { x: x + at % 3 - 1, y: y + at / 3 - 1 })
        .filter_map(cell => map.painted_region_ids.get(cell))
      expect block.has(id) and block.all(found => nearby.has(found))
    }
  }
}

test "a lake stays inside its island, however hard either one pushes" {
  (water, land) = each((1.0, 0.0), (0.0, 1.0), (1.0, 1.0))
  area = AreaRange { min_percent: 0, max_percent: Int.max_value() }
  options = Options { ..weighted(water, land), area, roughness: 1.0 }
  ids = enlarge_text(nested, 5, options).region_ids.rows

  expect survey.contacts(ids)
    == Set.of([(0, 1), (1, 0), (1, 2), (2, 1), (2, 3), (3, 2), (3, 4), (4, 3)])
  expect survey.sides(ids).all(side => side.keys() == [0])
}

test "no doublings give the painting back, with its regions" {
  map = enlarge_text("~.~/~..", 0)
  expect map.labels.rows == painting("~.~/~..").rows
  expect map.region_ids.rows == [[0, 1, 2], [0, 1, 1]]
  expect map.regions[2]
    == Region { label: '~', painted_cell: Cell { x: 2, y: 0 }, painted_area: 1, area: 1 }
}
