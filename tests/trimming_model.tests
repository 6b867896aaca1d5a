// Checks trimming against a slow model, which judges each spike by measuring the whole map.

import labelmap { Enlarged }

import ../survey
import ./helpers { Maps, expect_painted_layout, off_and_on }
import ./squares
import ./trials { Trial }

// Checks that `after` can be reached from `before` by giving one spike at a time its label.
fn expect_only_trims(before: List<List<Int>>, after: List<List<Int>>) {
  var rows = copy before
  while rows != after {
    due = survey.spikes(rows).filter(((x, y), label) => after[y][x] == label)
    expect not due.is_empty()
    for (x, y), label in due {
      // An earlier trim of this round could have changed a neighbor.
      around = rows[y - 1..=y + 1].map(row => copy row[x - 1..=x + 1])
      expect survey.spikes(around).get((1, 1)) == label
      rows[y][x] = label
    }
  }
}

// Whether the map would break a rule if the spike at (x, y) took this label.
fn Trial.must_keep(self, map: Enlarged<Int>, x: Int, y: Int, label: Int) -> Bool {
  if @options.weights.get(label) == 0.0 { return true }

  var labels = copy map.labels.rows
  labels[y][x] = label
  for corners in [false, true] {
    if survey.region_counts(labels, corners) != survey.region_counts(@painted.rows, corners) {
      return true
    }
  }

  // At least one of the cells to its left and right has the label.
  var ids = copy map.region_ids.rows
  (loser, winner) = (ids[y][x], ids[y][if labels[y][x - 1] == label { x - 1 } else { x + 1 }])
  ids[y][x] = winner
  if not survey.contacts(ids).has_all(survey.contacts(map.region_ids.rows)) { return true }

  scale = 1 << @doublings
  for (id, change) in [(loser, -1), (winner, 1)] {
    (area, nominal) = (map.regions[id].area + change, map.regions[id].painted_area * scale * scale)
    range = @options.area
    if not (nominal * range.min_percent <= area * 100 <= nominal * range.max_percent) {
      return true
    }
  }

  (left, top) = (x / scale * scale, y / scale * scale)
  painted_id = map.painted_region_ids.rows[y / scale][x / scale]
  if not ids[top..top + scale].any(row => row[left..left + scale].has(painted_id)) { return true }

  not @has_every_way(labels)
}

// Returns the trimmed map, after checking that only spikes changed and that nothing was broken.
fn Trial.trimmed(self) -> Enlarged<Int> {
  Maps { off, on } = off_and_on(@painted, @doublings, @options, @seed)
  expect_only_trims(off.labels.rows, on.labels.rows)
  expect survey.contacts(on.region_ids.rows) == survey.contacts(off.region_ids.rows)
  expect_painted_layout(@painted, on)
  expect @has_every_way(on.labels.rows)
  on
}

fn Trial.expect_exact_trimming(self) {
  map = @trimmed()
  for (x, y), label in survey.spikes(map.labels.rows) { expect @must_keep(map, x, y, label) }
}

test "on any map, trimming only changes spikes, and keeps the layout and every way" (seed: u64) {
  set_time_limit(120s)
  _ = Trial.with_passages(seed).trimmed()
}

test "on any map without passages, each spike that's left is needed by a rule" (seed: u64) {
  set_time_limit(120s)
  var trial = Trial.with_passages(seed)
  trial.options.passages = []
  trial.doublings = min(trial.doublings, 3)
  trial.expect_exact_trimming()
}

test "on any map of many corners, trimming opens none, and leaves no needless spike" (seed: u64) {
  set_time_limit(120s)
  var trial = Trial.with_corners(seed)
  trial.options.passages = []
  trial.expect_exact_trimming()
}

test "on any map of many corners, trimming opens none with passages either" (seed: u64) {
  set_time_limit(120s)
  _ = Trial.with_corners(seed).trimmed()
}

// The seeds are fixed, since a traveler of one cell very rarely keeps a spike that it could spare.
// At 1%, each has a spike that pokes into another block, where the square couldn't step back.
test "a passage keeps no spike that its traveler doesn't need" {
  set_time_limit(120s)
  (seed, doublings) =
    each((9, 2), (47, 2), (116, 2), (7, 3), (1264, 2), (7394, 2), (8269, 2), (400, 3))
  var trial = Trial { ..Trial.with_passages(u64(seed)), doublings }
  width_percent = each(1, 26, 75, 100)
  for edit passage in trial.options.passages { passage.width_percent = width_percent }
  trial.expect_exact_trimming()
}
