// These tests see barriers as a user does. In each painting, a wall meets a river.

import labelmap { AreaRange, Enlarged, Grid, Options }

import ../survey
import ./helpers { enlarge_grid, enlarge_text, painting, passage }

const wall = ".T......../........../##......../..~~~~~~~./........../.T........"
const bank = "........../##......../TT~~~~~~~./.........."

fn on_foot(width_percent: Int) -> Options<Char> {
  Options { passages: [passage(".T", width_percent)] }
}

fn is_shut(map: Enlarged<Char>) -> Bool { survey.contacts(map.labels.rows).has(('#', '~')) }

fn trip(map: Enlarged<Char>) -> Int {
  survey.trip(map.labels.rows, ['.', 'T']) else panic("there's no way around")
}

test "after trimming, the trip still goes around the river" {
  options = Options { ..each(Options<Char> {}, on_foot(25), on_foot(50)), trim_spikes: true }
  map = enlarge_text(wall, 2, options, each(0..40))
  expect trip(map) >= 89
  expect is_shut(map)
}

test "only a few spikes stay to keep a corner shut" {
  set_time_limit(120s)
  seed = each(0..40)
  options = Options<Char> { area: AreaRange { min_percent: 10, max_percent: 400 } }
  expect 40 <= survey.spikes(enlarge_text(wall, 4, options, seed).labels.rows).size <= 80

  trimmed = enlarge_text(wall, 4, Options { ..options, trim_spikes: true }, seed)
  expect survey.spikes(trimmed.labels.rows).size <= 4
  expect is_shut(trimmed)
}

test "trimming doesn't part a wall and a river that reach no side" {
  painted = "......../.##...../...~~~~./........"
  expect is_shut(enlarge_text(painted, 3, Options { trim_spikes: true }, each(0..40)))
}

test "a passage keeps a corner shut, though the regions on its two sides share an edge elsewhere" {
  set_time_limit(120s)
  (doublings, width_percent, way_around) = each((1, 25, 41), (2, 50, 81))
  options = Options { ..on_foot(width_percent), trim_spikes: each(false, true) }
  for seed in 0..1000 {
    map = enlarge_text(bank, doublings, options, seed)
    expect trip(map) >= way_around
    expect is_shut(map)
  }
}

test "a passage keeps a corner shut in each turn and mirror image" {
  set_time_limit(120s)
  var painted = copy painting(bank).rows
  if each(false, true) { painted.reverse() }
  if each(false, true) { painted = painted.map(row => row.reversed()) }
  if each(false, true) {
    painted = List.filled_by(painted[0].size, x => painted.map(row => row[x]))
  }

  for seed in 0..1000 {
    expect is_shut(enlarge_grid(Grid.of_rows(painted), 1, on_foot(25), seed))
  }
}

test "a border between a passage's own labels still moves beside a barrier" {
  rows = enlarge_text(bank, 3, on_foot(25), each(0..40)).labels.rows
  expect rows[16..24].any(row => row[..16].has('.')) or rows[24..].any(row => row.has('T'))
}

test "without a passage, a corner of four regions may still open" {
  set_time_limit(120s)
  maps = List.filled_by(1000, seed => enlarge_text(bank, 1, Options {}, seed))
  expect maps.count(map => not is_shut(map)) == 439
}

// README.md shows this painting as the way to keep a corner shut.
test "a wall and a river that share an edge stay shut without a passage" {
  set_time_limit(120s)
  painted = "........../###......./TT~~~~~~~./.........."
  map = enlarge_text(painted, 1, Options { trim_spikes: each(false, true) }, each(0..200))
  expect survey.borders(map.labels.rows).has(('#', '~'))
  expect trip(map) >= 41
}
