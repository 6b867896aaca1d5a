// Generated calls of `enlarge`.

import labelmap { AreaRange, Enlarged, Grid, Options, Passage }
import random

import ../survey
import ./squares

pub data Trial { painted: Grid<Int>, doublings: Int, options: Options<Int>, seed: u64 }

// Up to three passages, which often share labels. Wide ranges let the weights push hard.
pub fn Trial.new(seed: u64) -> Trial {
  var rng = random.new(seed)
  passages = List.filled_by(rng.between(1, 3), _ => Passage {
    labels: List.filled_by(rng.between(1, 4), _ => Int(rng.below(5))),
    width_percent: if rng.chance(0.5) { 25 * rng.between(1, 4) } else { rng.between(1, 100) },
  })

  var weights = Map<Int, F64>()
  for label in 0..5 { weights[label] = [0.0, 0.25, 1.0, 1.0, 4.0][rng.below(5)] }
  area = AreaRange { min_percent: rng.between(0, 90), max_percent: rng.between(110, 400) }
  Trial {
    painted: Grid.of_rows(survey.random_map(edit rng)),
    doublings: rng.between(0, 4),
    options: Options { weights, area, passages, roughness: rng.float() },
    seed: rng.next(),
  }
}

// Obstacles are scattered over the dark squares of a chessboard, so they only meet at corners. The
// ground between them is mostly 0, with some 1.
pub fn Trial.with_corners(seed: u64) -> Trial {
  var rng = random.new(seed)
  rows = List.filled_by(6, y => List.filled_by(6, x => {
    is_obstacle = (x + y) % 2 == 0 and rng.chance(0.6)
    if is_obstacle { rng.between(2, 6) } else if rng.chance(0.2) { 1 } else { 0 }
  }))

  Trial { ..Trial(rng.next()), painted: Grid.of_rows(rows), doublings: rng.between(1, 3) }
}

pub fn Trial.run(self) -> Enlarged<Int> {
  var rng = random.new(@seed)
  labelmap.enlarge(@painted, @doublings, edit rng, @options)
}

// Whether each passage's traveler has all its painted ways on this enlarged map.
pub fn Trial.has_every_way(self, rows: [List<Int>]) -> Bool {
  @options.passages.all(passage => {
    side = ((passage.width_percent << @doublings) + 99) / 100
    squares.has_every_way(@painted.rows, rows, passage.labels, side)
  })
}
