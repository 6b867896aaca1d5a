// What weights do to a border, including a weight of 0.

import labelmap { AreaRange, Grid, Options }
import random

import ../survey
import ./helpers { coast, enlarge_text, weighted }
import ./trials { Trial }

fn positive_weight(edit rng: random.Rng) -> F64 { [1e-9, 0.05, 1.0, 1.5, 1e9][rng.below(5)] }

// A range that's at least as wide as the default one.
fn roomy_range(edit rng: random.Rng) -> AreaRange {
  AreaRange { min_percent: rng.between(0, 75), max_percent: rng.between(125, 200) }
}

test "a heavier label gains more ground" {
  land =
    [0.25, 1.0, 4.0].map(weight => enlarge_text(coast, 3, weighted(1.0, weight)).regions[1].area)
  expect land[0] < land[1] < land[2]
}

test "the ground that a range allows is gained all along a border" {
  area = AreaRange { min_percent: 95, max_percent: 105 }
  map = enlarge_text(coast.repeat(50), 1, Options { ..weighted(0.0, 1.0), area })
  gains = map.labels.rows.chunks(200).map(rows => rows.count(row => row[7] == '.'))
  expect gains.size == 4 and gains.all(gain => gain > gains.sum() / 8)
}

test "only the ratio of two weights matters, and the default is 1" {
  weight = each(5e-324, 3.0, F64.max_value())
  expect enlarge_text(coast, 2, weighted(weight, weight)) == enlarge_text(coast, 2)
  expect enlarge_text(coast, 2, Options { weights: Map.of_pairs([('.', 2.0)]) })
    == enlarge_text(coast, 2, weighted(1.0, 2.0))
}

test "a ratio above 4 counts as 4" {
  (water, land) = each((1.0, 4.0), (4.0, 1.0))
  at_limit = enlarge_text(coast, 3, weighted(water, land))
  expect enlarge_text(coast, 3, weighted(water.powi(9), land.powi(9))) == at_limit
  expect enlarge_text(coast, 3, weighted(min(water, 3.5), min(land, 3.5))) != at_limit
}

test "a label of weight 0 never gains a cell" {
  map = enlarge_text(coast, 2, weighted(0.0, each(0.0, 1.0)))
  expect map.labels.rows.all(row => not row[16..].has('~'))
}

test "on any map, a label of weight 0 gains no cell at any doubling" (seed: u64) {
  var rng = random.new(seed)
  var trial = Trial.plain(rng.next())
  weightless = rng.below(2)
  trial.options.weights[weightless] = [0.0, -0.0][rng.below(2)]

  maps = trial.stages(3)
  for stage in 1..maps.size {
    for y, row in maps[stage].labels.rows {
      for x, label in row {
        if label == weightless {
          expect maps[stage - 1].labels.rows[y / 2][x / 2] == weightless
        }
      }
    }
  }
}

// README.md gives the figures in the next two tests.
test "a weight of 0 with a narrow range leaves a large island mostly square" {
  set_time_limit(120s)
  (water, least, most) = each((0.0, 72, 76), (0.25, 4, 15))
  sea = "~~~~~~~~~~~~~~/".repeat(2)
  text = sea + "~~..........~~/".repeat(6) + sea
  area = AreaRange { min_percent: 95, max_percent: 105 }
  rows = enlarge_text(text, 4, Options { ..weighted(water, 1.0), area }, each(0..40)).labels.rows

  // The painted outline has 512 fine edges.
  var kept = 0
  for (outside, inside) in [(31, 32), (192, 191)] {
    kept += rows[32..128].count(row => row[outside] == '~' and row[inside] == '.')
  }

  for (outside, inside) in [(31, 32), (128, 127)] {
    for x in 32..192 {
      if rows[outside][x] == '~' and rows[inside][x] == '.' { kept += 1 }
    }
  }

  expect least <= (100 * kept + 256) / 512 <= most
}

test "a small island keeps more ground at weight 0 than at 1, and less at 0.25" {
  set_time_limit(120s)
  (land, percent) = each((0.0, 97.0), (0.25, 75.0), (1.0, 84.0))
  options = weighted(1.0, land)
  maps = List.filled_by(200, seed => enlarge_text("~~~/~.~/~~~", 4, options, seed))
  mean = F64(maps.sum(map => map.regions[1].area)) / 200.0
  expect (100.0 * mean / 256.0).round() == percent
}

test "regions that trade cells with each other don't use up their ranges on one of weight 0" {
  weights = Map.of_pairs([('~', 0.0), ('.', 0.05)])
  options = Options { weights, area: AreaRange { min_percent: 56, max_percent: 125 } }
  map = enlarge_text("~~/.T", 6, options, seed: each(0..10))
  expect survey.blocky_regions(map.region_ids.rows, 2).is_empty()
}

test "a coast doesn't stay straight, however hard one side pushes" {
  area = AreaRange { min_percent: 0, max_percent: 200 }
  map = enlarge_text(coast, 4, Options { ..weighted(each(0.0, 1e-6), 1.0), area })
  expect map.labels.rows.any(row => row != map.labels.rows[0])
}

test "an island is still reshaped at the fifth doubling, however hard either side pushes" {
  (water, land) = each((1.0, 0.0), (0.0, 1.0), (1.0, 1e6), (1e6, 1.0))
  text = "~~~~/~..~/~..~/~~~~"
  options = weighted(water, land)
  expect enlarge_text(text, 5, options).labels != enlarge_text(text, 4, options).labels.doubled()
}

// Only one label can have a weight of 0 here, since a border between two such labels can't move.
test "on any map and with any weights, no region is left as big square blocks" (seed: u64) {
  set_time_limit(120s)
  var rng = random.new(seed)
  painted = Grid.of_rows(survey.random_map(edit rng))
  var weights = Map<Int, F64>()
  for label in 0..5 { weights[label] = positive_weight(edit rng) }
  if rng.chance(0.5) { weights[0] = 0.0 }
  options = Options { weights, area: roomy_range(edit rng), roughness: rng.float() }

  ids = labelmap.enlarge(painted, 6, edit rng, options).region_ids.rows
  expect survey.blocky_regions(ids, 8).is_empty() or survey.borders(painted.rows).is_empty()
}

test "with any weights, a coast that runs either way has many bends" (seed: u64) {
  set_time_limit(120s)
  var rng = random.new(seed)
  runs_down = rng.chance(0.5)
  painted = Grid.of_rows(List.filled_by(8, y => List.filled_by(8, x => if runs_down {
    x / 4
  } else {
    y / 4
  })))

  weights = Map.of_pairs([(0, if rng.chance(0.25) { 0.0 } else { positive_weight(edit rng) })])
  options = Options { weights, area: roomy_range(edit rng), roughness: rng.float() }
  rows = labelmap.enlarge(painted, 5, edit rng, options).labels.rows

  // How far label 0 reaches, at each step along the coast.
  depths = List.filled_by(256, step => {
    if runs_down {
      rows[step].count(label => label == 0)
    } else {
      rows.count(row => row[step] == 0)
    }
  })

  // On average, a straight stretch is shorter than half of a painted cell.
  expect depths.chunks_by(depth => depth).size > 16
}
