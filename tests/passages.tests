// These tests see passages as a user does.

import labelmap { AreaRange, Enlarged, Grid, Options, Passage }
import random

import ../survey { Picture }

const bridge = "..~~~~~~../........../..~~~~~~.."

fn painting(rows: Str) -> Grid<Char> { labelmap.parse(rows.replace("/", "\n")) }

fn passage(labels: Str, width_percent: Int) -> Passage<Char> {
  Passage { labels: labels.char_list(), width_percent }
}

fn enlarge_text(rows: Str, doublings: Int, options: Options<Char>, seed: Int) -> Enlarged<Char> {
  var rng = random.new(seed)
  labelmap.enlarge(painting(rows), doublings, edit rng, options)
}

data Trial { painted: Grid<Int>, doublings: Int, options: Options<Int>, seed: u64 }

// Up to three passages, which often share labels. Wide ranges let the weights push hard.
fn Trial.new(seed: u64) -> Trial {
  var rng = random.new(seed)
  passages = List.filled_by(rng.between(1, 3), _ => Passage {
    labels: List.filled_by(rng.between(1, 4), _ => Int(rng.below(5))),
    width_percent: if rng.chance(0.5) { 25 * rng.between(1, 4) } else { rng.between(1, 100) },
  })

  var weights = Map<Int, F64>()
  for label in 0..5 { weights[label] = [0.0, 0.25, 1.0, 1.0, 4.0][rng.below(5)] }
  area = AreaRange { min_percent: rng.between(0, 90), max_percent: rng.between(110, 400) }
  Trial {
    painted: Grid.of_rows(survey.random_map(edit rng)),
    doublings: rng.between(0, 4),
    options: Options { weights, area, passages, roughness: rng.float() },
    seed: rng.next(),
  }
}

fn Trial.run(self) -> Enlarged<Int> {
  var rng = random.new(@seed)
  labelmap.enlarge(@painted, @doublings, edit rng, @options)
}

test "a lake doesn't open to the sea if they share a passage" {
  lake = "~~~~~/~~TT~/~.rT~/~...~/~~~~~"
  (options, expected) = each((Options<Char> {}, 19), (Options { passages: [passage("~r", 1)] }, 0))
  maps = List.filled_by(40, seed => enlarge_text(lake, 4, options, seed))
  expect maps.count(map => survey.borders(map.labels.rows).has(('r', '~'))) == expected
}

test "a border may still open between labels of different passages" {
  options = Options { passages: [passage("~", 1), passage("^", 1)] }
  maps = List.filled_by(20, seed => enlarge_text("~./T^", 3, options, seed))
  expect maps.any(map => survey.borders(map.labels.rows).has(('~', '^')))
}

test "on any map, no new border opens between the regions of a passage" (seed: u64) {
  trial = Trial(seed)
  map = trial.run()
  painted_borders = survey.borders(map.painted_region_ids.rows)
  opened = survey.borders(map.region_ids.rows).difference(painted_borders)
  for Passage { labels, .. } in trial.options.passages {
    expect not opened.any(((a, b)) => {
      labels.has(map.regions[a].label) and labels.has(map.regions[b].label)
    })
  }
}

test "any map keeps its layout and its areas with passages" (seed: u64) {
  trial = Trial(seed)
  map = trial.run()
  survey.expect_same_layout(
    Picture { labels: trial.painted.rows, ids: map.painted_region_ids.rows },
    Picture { labels: map.labels.rows, ids: map.region_ids.rows },
  )

  AreaRange { min_percent, max_percent } = trial.options.area
  for region in map.regions {
    nominal = region.painted_area * 4.pow(trial.doublings)
    expect nominal * min_percent <= region.area * 100 <= nominal * max_percent
  }
}

test "a passage of a label that the painting lacks changes nothing" {
  seed = each(0..40)
  expect enlarge_text(bridge, 4, Options { passages: [passage("X", 50)] }, seed)
    == enlarge_text(bridge, 4, Options {}, seed)
}

test "on any map, order, repeats and absent labels have no effect" (seed: u64) {
  var trial = Trial(seed)
  expected = trial.run()
  trial.options.passages = trial.options.passages.reversed() + trial.options.passages
  for edit each in trial.options.passages {
    each.labels = each.labels.reversed() + [9] + each.labels
  }

  expect trial.run() == expected
}

test "a width outside 1 to 100 is refused, and draws no random numbers" {
  (percent, seed) = (each(0, 101, -5, Int.min_value(), Int.max_value()), each(0..40))
  options = Options { passages: [passage(each(".", "X"), percent)] }
  var rng = random.new(seed), untouched = random.new(seed)
  expect labelmap.enlarge(painting(bridge), 4, edit rng, options) fails :bad_passage_width(percent)
  expect rng.next() == untouched.next()
}

test "a passage with no labels is refused, and draws no random numbers" {
  seed = each(0..40)
  options = Options { passages: [passage("", 25)] }
  var rng = random.new(seed), untouched = random.new(seed)
  expect labelmap.enlarge(painting(bridge), 4, edit rng, options) fails :passage_without_labels
  expect rng.next() == untouched.next()
}

test "the order of passages doesn't decide which fault is reported" (seed: u64) {
  var rng = random.new(seed)
  var passages: List<Passage<Char>> = [passage(".", 25), passage(".", 101), passage("~", 0)]
  rng.shuffle(edit passages)
  expect enlarge_text(bridge, 0, Options { passages }, 1) fails :bad_passage_width(0)

  passages.push(passage("", 25))
  rng.shuffle(edit passages)
  expect enlarge_text(bridge, 0, Options { passages }, 1) fails :passage_without_labels
}
