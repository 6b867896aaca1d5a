// These tests see passages as a user does.

import labelmap { AreaRange, Grid, Options, Passage }
import random

import ../survey
import ./helpers { bridge, enlarge_text, expect_painted_layout, painting, passage }
import ./squares { Square, Window }
import ./trials { Trial }

const mainland = "~~....~~/".repeat(8)

fn Trial.expect_every_way(self) { expect @has_every_way(@run().labels.rows) }

// The maps of the seeds from 0 to 39.
fn forty_maps(rows: Str, doublings: Int, options: Options<Char>) -> List<Grid<Char>> {
  List.filled_by(40, seed => enlarge_text(rows, doublings, options, seed).labels)
}

// The longest horizontal stretch that has land on one side and water on the other.
fn longest_straight_shore(rows: [List<Char>]) -> Int {
  var longest = 0
  for y in 1..rows.size {
    pairs = List.filled_by(rows[y].size, x => (rows[y - 1][x], rows[y][x]))
    for run in pairs.chunks_by(pair => pair) {
      if run[0].0 != run[0].1 { longest = max(longest, run.size) }
    }
  }

  longest
}

test "a bridge stays wide enough, and still winds between ragged shores" {
  set_time_limit(120s)
  options = Options { weights: Map.of_pairs([('~', 2.0)]), passages: [passage(".", 25)] }
  var winding = 0, ragged = 0
  for map in forty_maps(bridge, 5, options) {
    cart = Square.on(map.rows, ['.'], 8)
    expect cart.can_cross(cart.whole_map())
    if not cart.can_cross_straight() { winding += 1 }
    if longest_straight_shore(map.rows) < 32 { ragged += 1 }
  }

  expect winding >= 20
  expect ragged >= 20
}

test "two parallel bridges both stay open, for a side that's rounded up" {
  set_time_limit(120s)
  options = Options { weights: Map.of_pairs([('~', 4.0)]), passages: [passage(".", 30)] }
  for map in forty_maps("..~~~../......./..~~~../..~~~../......./..~~~..", 4, options) {
    cart = Square.on(map.rows, ['.'], 5)
    expect cart.can_cross(Window { ..cart.whole_map(), bottom: 48 })
    expect cart.can_cross(Window { ..cart.whole_map(), top: 48 })
  }
}

test "a road of weight 0 stays joined to the land and the forest" {
  set_time_limit(120s)
  options = Options {
    weights: Map.of_pairs([('=', 0.0), ('~', 2.0)]),
    area: AreaRange { min_percent: 10, max_percent: 400 },
    passages: [passage(".=T", 50)],
  }

  for map in forty_maps("..~~~TT/..===TT/..~~~TT", 4, options) {
    cart = Square.on(map.rows, ['.', '=', 'T'], 8)
    expect cart.can_cross(cart.whole_map())
    expect map.rows.sum(row => row.count(label => label == '='))
      == map.rows[16..32].sum(row => row[32..80].count(label => label == '='))
  }
}

test "a ford stays open to both carts and boats" {
  set_time_limit(120s)
  ford = "..~../..~../..=../..~../..~.."
  options = Options { roughness: 1.0, passages: [passage(".=", 50), passage("~=", 25)] }
  maps = forty_maps(ford, 4, options)
  for map in maps {
    cart = Square.on(map.rows, ['.', '='], 8)
    expect cart.can_cross(cart.whole_map())

    columns = List.filled_by(map.width, x => map.rows.map(row => row[x]))
    boat = Square.on(columns, ['~', '='], 4)
    expect boat.can_cross(boat.whole_map())
  }

  expect forty_maps(ford, 4, Options { ..options, passages: options.passages.reversed() }) == maps
}

test "passages of 100 percent hold on both sides of a shore" {
  options = Options { passages: [passage(".", 100), passage("~", 100)] }
  painted = painting(bridge)
  expect forty_maps(bridge, 0, options).all(map => map == painted)
  for map in forty_maps(bridge, 3, options) {
    cart = Square.on(map.rows, ['.'], 8)
    expect cart.can_cross(cart.whole_map())
    expect squares.has_every_way(painted.rows, map.rows, ['~'], 8)
  }
}

test "on any map, every painted way stays open" (seed: u64) {
  set_time_limit(120s)
  Trial.with_passages(seed).expect_every_way()
}

test "every painted way stays open on wide maps, on thin ones and through many doublings" {
  set_time_limit(120s)
  (width, height, doublings) = each((20, 15, 3), (60, 1, 3), (1, 60, 3), (3, 3, 6))
  width_percent = each(1, 26, 67, 99)
  var rng = random.new(width + width_percent)
  rows = List.filled_by(height, _ => List.filled_by(width, _ => Int(rng.below(3))))
  options = Options {
    weights: Map.of_pairs([(2, 4.0)]),
    area: AreaRange { min_percent: 0, max_percent: 900 },
    passages: [Passage { labels: [0, 1], width_percent }],
  }

  Trial { painted: Grid.of_rows(rows), doublings, options, seed: rng.next() }.expect_every_way()
}

test "borders between a passage's own labels move as freely as without it" {
  (fields, seed) = ("..TT/.==T/..TT", each(0..5))
  expect enlarge_text(fields, 4, Options { passages: [passage(".=T", 100)] }, seed)
    == enlarge_text(fields, 4, Options {}, seed)
}

test "a coast with room behind it moves both ways, at any width" {
  options = Options { passages: [passage(".", each(1, 25, 50, 100))] }
  rows = enlarge_text(mainland, 4, options, each(0..5)).labels.rows
  for (outside, inside) in [(28, 35), (99, 92)] {
    expect rows.any(row => row[outside] == '.') and rows.any(row => row[inside] == '~')
  }
}

test "a passage gains no ground along an open coast" {
  options = Options { passages: [passage(".", each(1, 25, 50, 100))] }
  land = List.filled_by(40, seed => enlarge_text(mainland, 3, options, seed).regions[1].area).sum()
  painted_land = 40 * 32 * 64
  expect 97 * painted_land <= 100 * land <= 103 * painted_land
}

test "on any map, fewer doublings give an earlier stage with passages" (seed: u64) {
  trial = Trial.with_passages(seed)
  next = Trial { ..trial, doublings: trial.doublings + 1 }
  survey.expect_next_stage(trial.run().region_ids.rows, next.run().region_ids.rows)
}

test "a lake doesn't open to the sea if they share a passage" {
  lake = "~~~~~/~~TT~/~.rT~/~...~/~~~~~"
  (options, expected) = each((Options<Char> {}, 19), (Options { passages: [passage("~r", 1)] }, 0))
  maps = List.filled_by(40, seed => enlarge_text(lake, 4, options, seed))
  expect maps.count(map => survey.borders(map.labels.rows).has(('r', '~'))) == expected
}

test "a border may still open between labels of different passages" {
  options = Options { passages: [passage("~", 1), passage("^", 1)] }
  maps = List.filled_by(20, seed => enlarge_text("~./T^", 3, options, seed))
  expect maps.any(map => survey.borders(map.labels.rows).has(('~', '^')))
}

test "on any map, no new border opens between the regions of a passage" (seed: u64) {
  trial = Trial.with_passages(seed)
  map = trial.run()
  painted_borders = survey.borders(map.painted_region_ids.rows)
  opened = survey.borders(map.region_ids.rows).difference(painted_borders)
  for Passage { labels, .. } in trial.options.passages {
    expect not opened.any(((a, b)) => {
      labels.has(map.regions[a].label) and labels.has(map.regions[b].label)
    })
  }
}

test "on any map, each passage's barriers stay shut" (seed: u64, trim_spikes: Bool) {
  set_time_limit(120s)
  for drawn in [Trial.with_passages(seed), Trial.with_corners(seed)] {
    rows = Trial { ..drawn, options: Options { ..drawn.options, trim_spikes } }.run().labels.rows
    for Passage { labels, .. } in drawn.options.passages {
      survey.expect_same_barriers(drawn.painted.rows, rows, labels)
    }
  }
}

test "any map keeps its layout and its areas with passages" (seed: u64) {
  trial = Trial.with_passages(seed)
  map = trial.run()
  expect_painted_layout(trial.painted, map)

  AreaRange { min_percent, max_percent } = trial.options.area
  for region in map.regions {
    nominal = region.painted_area * 4.pow(trial.doublings)
    expect nominal * min_percent <= region.area * 100 <= nominal * max_percent
  }
}

test "a passage of a label that the painting lacks changes nothing" {
  seed = each(0..40)
  expect enlarge_text(bridge, 4, Options { passages: [passage("X", 50)] }, seed)
    == enlarge_text(bridge, 4, Options {}, seed)
}

test "on any map, order, repeats and absent labels have no effect" (seed: u64) {
  var trial = Trial.with_passages(seed)
  expected = trial.run()
  trial.options.passages = trial.options.passages.reversed() + trial.options.passages
  for edit each in trial.options.passages {
    each.labels = each.labels.reversed() + [9] + each.labels
  }

  expect trial.run() == expected
}

test "a width outside 1 to 100 is refused, and draws no random numbers" {
  (percent, seed) = (each(0, 101, -5, Int.min_value(), Int.max_value()), each(0..40))
  options = Options { passages: [passage(each(".", "X"), percent)] }
  var rng = random.new(seed), untouched = random.new(seed)
  expect labelmap.enlarge(painting(bridge), 4, edit rng, options) fails :bad_passage_width(percent)
  expect rng.next() == untouched.next()
}

test "a passage with no labels is refused, and draws no random numbers" {
  seed = each(0..40)
  options = Options { passages: [passage("", 25)] }
  var rng = random.new(seed), untouched = random.new(seed)
  expect labelmap.enlarge(painting(bridge), 4, edit rng, options) fails :passage_without_labels
  expect rng.next() == untouched.next()
}

test "the order of passages doesn't decide which fault is reported" (seed: u64) {
  var rng = random.new(seed)
  var passages: List<Passage<Char>> = [passage(".", 25), passage(".", 101), passage("~", 0)]
  rng.shuffle(edit passages)
  expect enlarge_text(bridge, 0, Options { passages }, 1) fails :bad_passage_width(0)

  passages.push(passage("", 25))
  rng.shuffle(edit passages)
  expect enlarge_text(bridge, 0, Options { passages }, 1) fails :passage_without_labels
}

test "a seed's areas don't change for a road of weight 0, trimmed or not" {
  trim_spikes = each(false, true)
  options = Options {
    weights: Map.of_pairs([('=', 0.0), ('~', 2.0)]),
    area: AreaRange { min_percent: 50, max_percent: 150 },
    passages: [passage(".=T", 25)],
    trim_spikes,
  }

  map = enlarge_text("..~~~TT/..===TT/..~~~TT", 4, options, 0)
  expected = if trim_spikes { [1463, 1106, 1420, 455, 932] } else { [1463, 1101, 1418, 461, 933] }
  expect map.regions.map(region => region.area) == expected
}
