// What the tests of `enlarge` share. They write a painting on one line, with a / between its rows.

import labelmap { Enlarged, Grid, Options, Passage }
import random

import ../survey { Picture }

pub const island = "~~~~~~~~/~...~TT~/~.~..TT~/~...~~~~/~~~~~~.~"
pub const coast = "~~~~..../".repeat(8)
pub const bridge = "..~~~~~~../........../..~~~~~~.."

pub fn painting(text: Str) -> Grid<Char> { labelmap.parse(text.replace("/", "\n")) }

pub fn weighted(water: F64, land: F64) -> Options<Char> {
  Options { weights: Map.of_pairs([('~', water), ('.', land)]) }
}

pub fn passage(labels: Str, width_percent: Int) -> Passage<Char> {
  Passage { labels: labels.char_list(), width_percent }
}

pub fn enlarge_grid<Label: Key + Copy + Owned>(
  painted: Grid<Label>,
  doublings: Int,
  options: Options<Label>,
  seed: i128,
) -> Enlarged<Label> {
  var rng = random.new(seed)
  labelmap.enlarge(painted, doublings, edit rng, options)
}

pub fn enlarge_text(
  text: Str,
  doublings: Int,
  options: Options<Char> = Options {},
  seed: i128 = 1,
) -> Enlarged<Char> {
  enlarge_grid(painting(text), doublings, options, seed)
}

// What one call gives with trimming off and on.
pub data Maps<Label: Copy + Owned> { off: Enlarged<Label>, on: Enlarged<Label> }

// Also checks that both calls leave the generator the same.
pub fn off_and_on<Label: Key + Copy + Owned>(
  painted: Grid<Label>,
  doublings: Int,
  options: Options<Label>,
  seed: i128,
) -> Maps<Label> {
  var off_rng = random.new(seed), on_rng = random.new(seed)
  off = labelmap.enlarge(painted, doublings, edit off_rng, options)
  on = labelmap.enlarge(painted, doublings, edit on_rng, Options { ..options, trim_spikes: true })
  expect on_rng.next() == off_rng.next()
  Maps { off, on }
}

pub fn expect_painted_layout(painted: Grid<Int>, map: Enlarged<Int>) {
  survey.expect_same_layout(
    Picture { labels: painted.rows, ids: map.painted_region_ids.rows },
    Picture { labels: map.labels.rows, ids: map.region_ids.rows },
  )
}
