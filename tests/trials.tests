// Generated calls of `enlarge`. There are two kinds of options, and neither covers the other:
//
//                Trial.plain                        Trial.with_passages, Trial.with_corners
//     passages   none                               one to three
//     areas      as narrow as exactly 100%, and     never narrow, so the weights push hard,
//                label 1 has its own range          and the same for all labels
//     weights    two labels', one of them anything  five labels', each 0, 0.25, 1 or 4
//                from 0 to 10

import labelmap { AreaRange, Enlarged, Grid, Options, Passage }
import random

import ../survey
import ./helpers { enlarge_grid }
import ./squares

pub data Trial { painted: Grid<Int>, doublings: Int, options: Options<Int>, seed: u64 }

pub fn Trial.plain(seed: u64) -> Trial {
  var rng = random.new(seed)
  painted = Grid.of_rows(survey.random_map(edit rng))
  doublings = rng.between(0, 3)
  Trial.plain_on(painted, doublings, edit rng)
}

// A plain trial of the test's own painting.
pub fn Trial.plain_on(take painted: Grid<Int>, doublings: Int, edit rng: random.Rng) -> Trial {
  seed = rng.next()
  options = Options<Int> {
    weights: Map.of_pairs([(0, 10.0 * rng.float()), (2, F64(rng.below(3)))]),
    roughness: rng.float(),
    area: random_range(edit rng),
    area_by_label: Map.of_pairs([(1, random_range(edit rng))]),
  }

  Trial { painted, doublings, options, seed }
}

fn random_range(edit rng: random.Rng) -> AreaRange {
  AreaRange { min_percent: rng.between(0, 100), max_percent: rng.between(100, 200) }
}

// The passages often share labels.
pub fn Trial.with_passages(seed: u64) -> Trial {
  var rng = random.new(seed)
  passages = List.filled_by(rng.between(1, 3), _ => Passage {
    labels: List.filled_by(rng.between(1, 4), _ => Int(rng.below(5))),
    width_percent: if rng.chance(0.5) { 25 * rng.between(1, 4) } else { rng.between(1, 100) },
  })

  var weights = Map<Int, F64>()
  for label in 0..5 { weights[label] = [0.0, 0.25, 1.0, 1.0, 4.0][rng.below(5)] }
  area = AreaRange { min_percent: rng.between(0, 90), max_percent: rng.between(110, 400) }
  Trial {
    painted: Grid.of_rows(survey.random_map(edit rng)),
    doublings: rng.between(0, 4),
    options: Options { weights, area, passages, roughness: rng.float() },
    seed: rng.next(),
  }
}

// Obstacles are scattered over the dark squares of a chessboard, so they only meet at corners. The
// ground between them is mostly 0, with some 1.
pub fn Trial.with_corners(seed: u64) -> Trial {
  var rng = random.new(seed)
  rows = List.filled_by(6, y => List.filled_by(6, x => {
    is_obstacle = (x + y) % 2 == 0 and rng.chance(0.6)
    if is_obstacle { rng.between(2, 6) } else if rng.chance(0.2) { 1 } else { 0 }
  }))

  Trial {
    ..Trial.with_passages(rng.next()),
    painted: Grid.of_rows(rows),
    doublings: rng.between(1, 3),
  }
}

pub fn Trial.run(self) -> Enlarged<Int> { enlarge_grid(@painted, @doublings, @options, @seed) }

// The maps that the seed gives for each number of doublings, from 0 to `last`.
pub fn Trial.stages(self, last: Size) -> List<Enlarged<Int>> {
  List.filled_by(last + 1, doublings => enlarge_grid(@painted, doublings, @options, @seed))
}

// Whether each passage's traveler has all its painted ways on this enlarged map.
pub fn Trial.has_every_way(self, rows: [List<Int>]) -> Bool {
  @options.passages.all(passage => {
    side = ((passage.width_percent << @doublings) + 99) / 100
    squares.has_every_way(@painted.rows, rows, passage.labels, side)
  })
}
