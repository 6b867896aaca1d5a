// These tests see the package as a user does.

import labelmap { AreaRange, Cell, Enlarged, Grid, Options, Passage, Region }
import random

import ../survey
import ./helpers { coast, enlarge_text, expect_painted_layout, island, painting, passage, weighted }
import ./trials { Trial }

fn count_cells(ids: Grid<u32>, id: Int) -> Int {
  ids.rows.sum(row => row.count(each => each == id))
}

test "any map keeps its layout and its areas at every scale" (seed: u64) {
  trial = Trial.plain(seed)
  Trial { painted, doublings, options, .. } = trial
  scale = 1 << doublings
  map = trial.run()

  expect (map.labels.width, map.labels.height) == (painted.width * scale, painted.height * scale)
  expect_painted_layout(painted, map)
  expect map.regions.size == survey.region_counts(painted.rows, corners: false).values().sum()

  for id, region in map.regions {
    expect map.painted_region_ids.at(region.painted_cell) == id
    first = map.painted_region_ids.rows.flat_map(row => copy row).find_where(each => each == id)
    expect first == region.painted_cell.y * painted.width + region.painted_cell.x
    expect region.label == painted.at(region.painted_cell)
    expect region.painted_area == count_cells(map.painted_region_ids, id)
    expect region.area == count_cells(map.region_ids, id)

    range = if region.label == 1 { options.area_by_label[1] } else { options.area }
    nominal = region.painted_area * scale * scale
    expect nominal * range.min_percent <= region.area * 100 <= nominal * range.max_percent
  }
}

test "the layout is kept on wide maps, on thin ones and through many doublings" {
  set_time_limit(120s)
  (width, height, doublings) = each((40, 30, 2), (200, 1, 3), (1, 200, 3), (10, 10, 4), (3, 3, 6))
  label_count = each(2, 6)
  var rng = random.new(width + label_count)
  rows = List.filled_by(height, _ => List.filled_by(width, _ => rng.below(label_count)))
  maps = Trial.plain_on(Grid.of_rows(rows), doublings, edit rng).stages(doublings)

  expect maps[0].region_ids == maps[doublings].painted_region_ids
  expect_painted_layout(maps[0].labels, maps[doublings])
  survey.expect_next_stage(maps[doublings - 1].region_ids.rows, maps[doublings].region_ids.rows)
}

test "a painted cell keeps some of its ground, and spreads no further than the next" (seed: u64) {
  map = Trial { ..Trial.plain(seed), doublings: 3 }.run()

  for y, row in map.painted_region_ids.rows {
    for x, id in row {
      block = map.region_ids.rows[8 * y..8 * y + 8].flat_map(fine => copy fine[8 * x..8 * x + 8])
      nearby = List
        .filled_by(9, at => Cell { x: x + at % 3 - 1, y: y + at / 3 - 1 })
        .filter_map(cell => map.painted_region_ids.get(cell))
      expect block.has(id) and block.all(found => nearby.has(found))
    }
  }
}

// The sea, an island, its lake, an islet in that, and the islet's pond.
const nested = [
  "~~~~~~~~~",
  "~.......~",
  "~.~~~~~.~",
  "~.~...~.~",
  "~.~.~.~.~",
  "~.~...~.~",
  "~.~~~~~.~",
  "~.......~",
  "~~~~~~~~~",
].join("/")

test "a lake stays inside its island, however hard either one pushes" {
  (water, land) = each((1.0, 0.0), (0.0, 1.0), (1.0, 1.0))
  area = AreaRange { min_percent: 0, max_percent: Int.max_value() }
  options = Options { ..weighted(water, land), area, roughness: 1.0 }
  ids = enlarge_text(nested, 5, options).region_ids.rows

  expect survey.contacts(ids)
    == Set.of([(0, 1), (1, 0), (1, 2), (2, 1), (2, 3), (3, 2), (3, 4), (4, 3)])
  expect survey.sides(ids).all(side => side.keys() == [0])
}

test "no doublings give the painting back, with its regions" {
  map = enlarge_text("~.~/~..", 0)
  expect map.labels.rows == painting("~.~/~..").rows
  expect map.region_ids.rows == [[0, 1, 2], [0, 1, 1]]
  expect map.regions[2]
    == Region { label: '~', painted_cell: Cell { x: 2, y: 0 }, painted_area: 1, area: 1 }
}

test "the random numbers decide the map" {
  expect enlarge_text(island, 3, seed: 5) == enlarge_text(island, 3, seed: 5)
  expect enlarge_text(island, 3, seed: 5).labels != enlarge_text(island, 3, seed: 6).labels
}

test "a second call with the same generator gives another map" {
  painted = painting(island)
  var rng = random.new(1)
  first = labelmap.enlarge(painted, 3, edit rng)
  expect labelmap.enlarge(painted, 3, edit rng) != first
}

test "the default options are the ones in README.md" {
  area = AreaRange { min_percent: 75, max_percent: 125 }
  expect Options<Char> {} == Options { roughness: 0.5, area, trim_spikes: false }
}

test "fewer doublings give an earlier stage of the same map" {
  (earlier, later) = (enlarge_text(island, 3).region_ids, enlarge_text(island, 4).region_ids)
  for y, row in earlier.rows {
    for x, id in row {
      expect later.rows[2 * y..2 * y + 2].any(fine => fine[2 * x..2 * x + 2].has(id))
    }
  }
}

test "on any map, each doubling goes on from the stage before it" (seed: u64) {
  maps = Trial.plain(seed).stages(4)
  for stage in 1..maps.size {
    survey.expect_next_stage(maps[stage - 1].region_ids.rows, maps[stage].region_ids.rows)
  }
}

test "a seed repeats any map, in whatever order the options were given" (seed: u64) {
  var trial = Trial.plain(seed)
  expected = trial.stages(2)
  entries = trial.options.weights.entry_list()
  trial.options.weights = Map.of(entries.reversed(), entry => (entry.key, entry.value))
  expect trial.stages(2) == expected
}

// How many times the label changes along the rows.
fn border_length(labels: Grid<Char>) -> Int {
  labels.rows.sum(row => row.chunks_by(label => label).size - 1)
}

test "a rougher map has longer borders" {
  lengths = [0.0, 0.5, 1.0].map(roughness => {
    border_length(enlarge_text(island, 4, Options { roughness }).labels)
  })

  expect lengths[0] < lengths[1] < lengths[2]
}

test "a range of exactly 100 percent keeps a label's regions square" {
  exact = AreaRange { min_percent: 100, max_percent: 100 }
  map = enlarge_text(island, 2, Options { area_by_label: Map.of_pairs([('T', exact)]) })
  square = painting(island).doubled().doubled()
  expect map.labels.map(label => label == 'T') == square.map(label => label == 'T')
  expect map.labels != square
}

test "a label's own range replaces the general one, even if it's wider" {
  exact = AreaRange { min_percent: 100, max_percent: 100 }
  wide = AreaRange { min_percent: 0, max_percent: 200 }
  area_by_label = Map.of_pairs([('~', wide), ('.', wide), ('T', wide)])
  expect enlarge_text(island, 3, Options { area: exact, area_by_label })
    == enlarge_text(island, 3, Options { area: wide })
}

type Terrain = water | land

test "a label can be a variant or a text" {
  var rng = random.new(1)
  by_case = labelmap.enlarge(Grid<Terrain>.of_rows([[:water, :land]]), 2, edit rng)
  rng = random.new(1)
  by_name = labelmap.enlarge(Grid<Text>.of_rows([["water", "land"]]), 2, edit rng)
  expect by_case.labels.map(terrain => "{terrain.name}") == by_name.labels
}

test "an impossible size is refused" {
  expect enlarge_text("~", -1) fails :negative_doublings
  expect enlarge_text("~", each(16, 31, 32, Int.max_value())) fails :too_large

  // This would be just one cell too many.
  var rng = random.new(1)
  expect labelmap.enlarge(Grid<Int>.of_rows([[0, 0], [0, 0]]), 15, edit rng) fails :too_large
}

test "a roughness outside 0 to 1 is refused" {
  roughness = each(-0.1, 1.1, 0.0 / 0.0)
  expect enlarge_text("~", 1, Options { roughness }) fails :bad_roughness(_)
}

test "an area range that's negative or leaves out the painted size is refused" {
  (min_percent, max_percent) = each((-1, 100), (101, 200), (0, 99))
  area = AreaRange { min_percent, max_percent }
  expect enlarge_text("~", 1, Options { area }) fails :bad_area_range(_)
  area_by_label = Map.of_pairs([('~', area)])
  expect enlarge_text("~", 1, Options { area_by_label }) fails :bad_area_range(_)
}

test "a heavier label gains more ground" {
  land =
    [0.25, 1.0, 4.0].map(weight => enlarge_text(coast, 3, weighted(1.0, weight)).regions[1].area)
  expect land[0] < land[1] < land[2]
}

test "the ground that a range allows is gained all along a border" {
  area = AreaRange { min_percent: 95, max_percent: 105 }
  map = enlarge_text(coast.repeat(50), 1, Options { ..weighted(0.0, 1.0), area })
  gains = map.labels.rows.chunks(200).map(rows => rows.count(row => row[7] == '.'))
  expect gains.size == 4 and gains.all(gain => gain > gains.sum() / 8)
}

test "only the ratio of two weights matters, and the default is 1" {
  weight = each(5e-324, 3.0, F64.max_value())
  expect enlarge_text(coast, 2, weighted(weight, weight)) == enlarge_text(coast, 2)
  expect enlarge_text(coast, 2, Options { weights: Map.of_pairs([('.', 2.0)]) })
    == enlarge_text(coast, 2, weighted(1.0, 2.0))
}

test "a ratio above 4 counts as 4" {
  (water, land) = each((1.0, 4.0), (4.0, 1.0))
  at_limit = enlarge_text(coast, 3, weighted(water, land))
  expect enlarge_text(coast, 3, weighted(water.powi(9), land.powi(9))) == at_limit
  expect enlarge_text(coast, 3, weighted(min(water, 3.5), min(land, 3.5))) != at_limit
}

test "a label of weight 0 never gains a cell" {
  map = enlarge_text(coast, 2, weighted(0.0, each(0.0, 1.0)))
  expect map.labels.rows.all(row => not row[16..].has('~'))
}

test "on any map, a label of weight 0 gains no cell at any doubling" (seed: u64) {
  var rng = random.new(seed)
  var trial = Trial.plain(rng.next())
  weightless = rng.below(2)
  trial.options.weights[weightless] = [0.0, -0.0][rng.below(2)]

  maps = trial.stages(3)
  for stage in 1..maps.size {
    for y, row in maps[stage].labels.rows {
      for x, label in row {
        if label == weightless {
          expect maps[stage - 1].labels.rows[y / 2][x / 2] == weightless
        }
      }
    }
  }
}

// README.md gives the figures in the next two tests.
test "a weight of 0 with a narrow range leaves a large island mostly square" {
  set_time_limit(120s)
  (water, least, most) = each((0.0, 72, 76), (0.25, 4, 15))
  sea = "~~~~~~~~~~~~~~/".repeat(2)
  text = sea + "~~..........~~/".repeat(6) + sea
  area = AreaRange { min_percent: 95, max_percent: 105 }
  rows = enlarge_text(text, 4, Options { ..weighted(water, 1.0), area }, each(0..40)).labels.rows

  // The painted outline has 512 fine edges.
  var kept = 0
  for (outside, inside) in [(31, 32), (192, 191)] {
    kept += rows[32..128].count(row => row[outside] == '~' and row[inside] == '.')
  }

  for (outside, inside) in [(31, 32), (128, 127)] {
    for x in 32..192 {
      if rows[outside][x] == '~' and rows[inside][x] == '.' { kept += 1 }
    }
  }

  expect least <= (100 * kept + 256) / 512 <= most
}

test "a small island keeps more ground at weight 0 than at 1, and less at 0.25" {
  set_time_limit(120s)
  (land, percent) = each((0.0, 97.0), (0.25, 75.0), (1.0, 84.0))
  options = weighted(1.0, land)
  maps = List.filled_by(200, seed => enlarge_text("~~~/~.~/~~~", 4, options, seed))
  mean = F64(maps.sum(map => map.regions[1].area)) / 200.0
  expect (100.0 * mean / 256.0).round() == percent
}

test "a coast doesn't stay straight, however hard one side pushes" {
  area = AreaRange { min_percent: 0, max_percent: 200 }
  map = enlarge_text(coast, 4, Options { ..weighted(each(0.0, 1e-6), 1.0), area })
  expect map.labels.rows.any(row => row != map.labels.rows[0])
}

test "an island is still reshaped at the fifth doubling, however hard either side pushes" {
  (water, land) = each((1.0, 0.0), (0.0, 1.0), (1.0, 1e6), (1e6, 1.0))
  text = "~~~~/~..~/~..~/~~~~"
  options = weighted(water, land)
  expect enlarge_text(text, 5, options).labels != enlarge_text(text, 4, options).labels.doubled()
}

test "regions that trade cells with each other don't use up their ranges on one of weight 0" {
  weights = Map.of_pairs([('~', 0.0), ('.', 0.05)])
  options = Options { weights, area: AreaRange { min_percent: 56, max_percent: 125 } }
  map = enlarge_text("~~/.T", 6, options, seed: each(0..10))
  expect survey.blocky_regions(map.region_ids.rows, 2).is_empty()
}

fn positive_weight(edit rng: random.Rng) -> F64 { [1e-9, 0.05, 1.0, 1.5, 1e9][rng.below(5)] }

// A range that's at least as wide as the default one.
fn roomy_range(edit rng: random.Rng) -> AreaRange {
  AreaRange { min_percent: rng.between(0, 75), max_percent: rng.between(125, 200) }
}

// Only one label can have a weight of 0 here, since a border between two such labels can't move.
test "on any map and with any weights, no region is left as big square blocks" (seed: u64) {
  set_time_limit(120s)
  var rng = random.new(seed)
  painted = Grid.of_rows(survey.random_map(edit rng))
  var weights = Map<Int, F64>()
  for label in 0..5 { weights[label] = positive_weight(edit rng) }
  if rng.chance(0.5) { weights[0] = 0.0 }
  options = Options { weights, area: roomy_range(edit rng), roughness: rng.float() }

  ids = labelmap.enlarge(painted, 6, edit rng, options).region_ids.rows
  expect survey.blocky_regions(ids, 8).is_empty() or survey.borders(painted.rows).is_empty()
}

test "with any weights, a coast that runs either way has many bends" (seed: u64) {
  set_time_limit(120s)
  var rng = random.new(seed)
  runs_down = rng.chance(0.5)
  painted = Grid.of_rows(List.filled_by(8, y => List.filled_by(8, x => if runs_down {
    x / 4
  } else {
    y / 4
  })))

  weights = Map.of_pairs([(0, if rng.chance(0.25) { 0.0 } else { positive_weight(edit rng) })])
  options = Options { weights, area: roomy_range(edit rng), roughness: rng.float() }
  rows = labelmap.enlarge(painted, 5, edit rng, options).labels.rows

  // How far label 0 reaches, at each step along the coast.
  depths = List.filled_by(256, step => {
    if runs_down {
      rows[step].count(label => label == 0)
    } else {
      rows.count(row => row[step] == 0)
    }
  })

  // On average, a straight stretch is shorter than half of a painted cell.
  expect depths.chunks_by(depth => depth).size > 16
}

test "a weight that's negative or isn't finite is refused" {
  weight = each(-1.0, F64.infinity(), 0.0 / 0.0)
  expect enlarge_text(coast, 1, weighted(1.0, weight)) fails :bad_weight(_)
}

test "labels that meet at a corner can become neighbors, unless they're kept apart" {
  pair = each(('~', '^'), ('^', '~'))
  var touches = 0
  for seed in 0..20 {
    free = enlarge_text("~./T^", 3, Options {}, seed)
    if survey.borders(free.labels.rows).has(pair) { touches += 1 }

    apart = enlarge_text("~./T^", 3, Options { keep_apart: [pair] }, seed)
    expect not survey.borders(apart.labels.rows).has(pair)
  }

  expect touches > 0
}

test "no new labels touch if all that don't are kept apart" (seed: u64) {
  var rng = random.new(seed)
  painted = Grid.of_rows(List.filled_by(4, _ => List.filled_by(4, _ => rng.below(10))))
  touching = survey.borders(painted.rows)
  var trial = Trial.plain_on(painted, 2, edit rng)
  trial.options.keep_apart = List
    .filled_by(100, n => (n / 10, n % 10))
    .filter(pair => pair.0 < pair.1 and not touching.has(pair))
  expect survey.borders(trial.run().labels.rows) == touching
}

test "keeping labels apart changes nothing if they never meet" {
  text = "~~.T^/~..T^"
  expect enlarge_text(text, 3, Options { keep_apart: [('~', '^')] }) == enlarge_text(text, 3)
}

test "a painting in which forbidden labels share an edge is refused" {
  options = Options<Char> { keep_apart: [each(('~', '^'), ('^', '~'))] }
  expect enlarge_text("..~/..^", each(0, 2), options) fails :already_touching(
    Cell { x: 2, y: 0 },
    Cell { x: 2, y: 1 },
  )
}

test "a label can't be kept apart from itself" {
  expect enlarge_text("~.", 1, Options { keep_apart: [('~', '~')] }) fails :kept_apart_from_itself
}

test "a call that fails draws no random numbers" {
  (doublings, options) = each(
    (-1, Options<Char> {}),
    (16, Options<Char> {}),
    (1, weighted(-1.0, 1.0)),
    (1, Options<Char> { roughness: 2.0 }),
    (1, Options<Char> { area: AreaRange { min_percent: 0, max_percent: 99 } }),
    (1, Options<Char> { keep_apart: [('~', '~')] }),
    (1, Options<Char> { keep_apart: [('~', '.')] }),
  )

  var rng = random.new(1), untouched = random.new(1)
  expect labelmap.enlarge(painting(island), doublings, edit rng, options) fails _
  expect rng.next() == untouched.next()
}

test "options for labels that aren't on the map change nothing" {
  options = Options {
    weights: Map.of_pairs([('?', 9.0)]),
    keep_apart: [('?', '~')],
    area_by_label: Map.of_pairs([('?', AreaRange { min_percent: 100, max_percent: 100 })]),
  }

  expect enlarge_text(island, 2, options) == enlarge_text(island, 2)
}

test "if no region may shrink, or none may grow, the painting is only scaled up" {
  text = "~~~~/~.T~/~~~~"
  stuck = each(
    Options<Char> { area: AreaRange { min_percent: 100, max_percent: 200 } },
    Options<Char> { area: AreaRange { min_percent: 50, max_percent: 100 } },
    Options<Char> { weights: Map.of_pairs([('~', 0.0), ('.', 0.0), ('T', 0.0)]) },
  )

  map = enlarge_text(text, 3, Options { ..stuck, trim_spikes: each(false, true) }, each(0..40))
  expect map.labels == painting(text).doubled().doubled().doubled()
}

test "labels that are kept apart still meet at their corner" {
  options = Options<Char> { keep_apart: [('~', '^')], trim_spikes: each(false, true) }
  rows = enlarge_text("~./.^", 4, options, each(0..40)).labels.rows
  expect not survey.borders(rows).has(('~', '^'))
  expect survey.contacts(rows).has(('~', '^'))
}

fn refusal(text: Str, doublings: Int, options: Options<Char>) -> Text? {
  _ = enlarge_text(text, doublings, options) catch error { return "{error}" }
  none
}

test "a refusal says what's wrong" {
  expect refusal("..~/..^", 1, Options { keep_apart: [('~', '^')] })
    == "the painted cells (2, 0) and (2, 1) share an edge, but their labels are to be kept apart"
  expect refusal("~", 16, Options {}) == "the enlarged map would have more than 4,294,967,295 cells"
  expect refusal("~", 1, Options { area: AreaRange { min_percent: 0, max_percent: 99 } })
    == "an area range of 0% to 99% is negative or leaves out 100%"
  expect refusal("~", 1, Options { passages: [passage("~", 0)] })
    == "a passage's width of 0% isn't between 1% and 100%"
}
