// A seed decides the map, and fewer doublings give an earlier stage of it.

import labelmap
import random

import ../survey
import ./helpers { enlarge_text, island, painting }
import ./trials { Trial }

test "the random numbers decide the map" {
  expect enlarge_text(island, 3, seed: 5) == enlarge_text(island, 3, seed: 5)
  expect enlarge_text(island, 3, seed: 5).labels != enlarge_text(island, 3, seed: 6).labels
}

test "a second call with the same generator gives another map" {
  painted = painting(island)
  var rng = random.new(1)
  first = labelmap.enlarge(painted, 3, edit rng)
  expect labelmap.enlarge(painted, 3, edit rng) != first
}

test "a seed repeats any map, in whatever order the options were given" (seed: u64) {
  var trial = Trial.plain(seed)
  expected = trial.stages(2)
  entries = trial.options.weights.entry_list()
  trial.options.weights = Map.of(entries.reversed(), entry => (entry.key, entry.value))
  expect trial.stages(2) == expected
}

test "fewer doublings give an earlier stage of the same map" {
  (earlier, later) = (enlarge_text(island, 3).region_ids, enlarge_text(island, 4).region_ids)
  for y, row in earlier.rows {
    for x, id in row {
      expect later.rows[2 * y..2 * y + 2].any(fine => fine[2 * x..2 * x + 2].has(id))
    }
  }
}

test "on any map, each doubling goes on from the stage before it" (seed: u64) {
  maps = Trial.plain(seed).stages(4)
  for stage in 1..maps.size {
    survey.expect_next_stage(maps[stage - 1].region_ids.rows, maps[stage].region_ids.rows)
  }
}
