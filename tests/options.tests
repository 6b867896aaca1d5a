// The options' defaults, types of label, roughness, area ranges and labels that are kept apart.

import labelmap { AreaRange, Grid, Options }
import random

import ../survey
import ./helpers { enlarge_text, island, painting }
import ./trials { Trial }

type Terrain = water | land

// How many times the label changes along the rows.
fn border_length(labels: Grid<Char>) -> Int {
  labels.rows.sum(row => row.chunks_by(label => label).size - 1)
}

test "the default options are the ones in README.md" {
  area = AreaRange { min_percent: 75, max_percent: 125 }
  expect Options<Char> {} == Options { roughness: 0.5, area, trim_spikes: false }
}

test "options for labels that aren't on the map change nothing" {
  options = Options {
    weights: Map.of_pairs([('?', 9.0)]),
    keep_apart: [('?', '~')],
    area_by_label: Map.of_pairs([('?', AreaRange { min_percent: 100, max_percent: 100 })]),
  }

  expect enlarge_text(island, 2, options) == enlarge_text(island, 2)
}

test "a label can be a variant or a text" {
  var rng = random.new(1)
  by_case = labelmap.enlarge(Grid<Terrain>.of_rows([[:water, :land]]), 2, edit rng)
  rng = random.new(1)
  by_name = labelmap.enlarge(Grid<Text>.of_rows([["water", "land"]]), 2, edit rng)
  expect by_case.labels.map(terrain => "{terrain.name}") == by_name.labels
}

test "a rougher map has longer borders" {
  lengths = [0.0, 0.5, 1.0].map(roughness => {
    border_length(enlarge_text(island, 4, Options { roughness }).labels)
  })

  expect lengths[0] < lengths[1] < lengths[2]
}

test "a range of exactly 100 percent keeps a label's regions square" {
  exact = AreaRange { min_percent: 100, max_percent: 100 }
  map = enlarge_text(island, 2, Options { area_by_label: Map.of_pairs([('T', exact)]) })
  square = painting(island).doubled().doubled()
  expect map.labels.map(label => label == 'T') == square.map(label => label == 'T')
  expect map.labels != square
}

test "a label's own range replaces the general one, even if it's wider" {
  exact = AreaRange { min_percent: 100, max_percent: 100 }
  wide = AreaRange { min_percent: 0, max_percent: 200 }
  area_by_label = Map.of_pairs([('~', wide), ('.', wide), ('T', wide)])
  expect enlarge_text(island, 3, Options { area: exact, area_by_label })
    == enlarge_text(island, 3, Options { area: wide })
}

test "if no region may shrink, or none may grow, the painting is only scaled up" {
  text = "~~~~/~.T~/~~~~"
  stuck = each(
    Options<Char> { area: AreaRange { min_percent: 100, max_percent: 200 } },
    Options<Char> { area: AreaRange { min_percent: 50, max_percent: 100 } },
    Options<Char> { weights: Map.of_pairs([('~', 0.0), ('.', 0.0), ('T', 0.0)]) },
  )

  map = enlarge_text(text, 3, Options { ..stuck, trim_spikes: each(false, true) }, each(0..40))
  expect map.labels == painting(text).doubled().doubled().doubled()
}

test "labels that meet at a corner can become neighbors, unless they're kept apart" {
  pair = each(('~', '^'), ('^', '~'))
  var touches = 0
  for seed in 0..20 {
    free = enlarge_text("~./T^", 3, Options {}, seed)
    if survey.borders(free.labels.rows).has(pair) { touches += 1 }

    apart = enlarge_text("~./T^", 3, Options { keep_apart: [pair] }, seed)
    expect not survey.borders(apart.labels.rows).has(pair)
  }

  expect touches > 0
}

test "labels that are kept apart still meet at their corner" {
  options = Options<Char> { keep_apart: [('~', '^')], trim_spikes: each(false, true) }
  rows = enlarge_text("~./.^", 4, options, each(0..40)).labels.rows
  expect not survey.borders(rows).has(('~', '^'))
  expect survey.contacts(rows).has(('~', '^'))
}

test "no new labels touch if all that don't are kept apart" (seed: u64) {
  var rng = random.new(seed)
  painted = Grid.of_rows(List.filled_by(4, _ => List.filled_by(4, _ => rng.below(10))))
  touching = survey.borders(painted.rows)
  var trial = Trial.plain_on(painted, 2, edit rng)
  trial.options.keep_apart = List
    .filled_by(100, n => (n / 10, n % 10))
    .filter(pair => pair.0 < pair.1 and not touching.has(pair))
  expect survey.borders(trial.run().labels.rows) == touching
}

test "keeping labels apart changes nothing if they never meet" {
  text = "~~.T^/~..T^"
  expect enlarge_text(text, 3, Options { keep_apart: [('~', '^')] }) == enlarge_text(text, 3)
}
