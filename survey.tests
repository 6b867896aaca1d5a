// Slow and plain measurements of a whole map, for tests to compare before and after a change. They
// call nothing in the package, so they can't share its mistakes.

import random

const edge_steps: List<(Int, Int)> = [(0, -1), (1, 0), (0, 1), (-1, 0)]
const corner_steps: List<(Int, Int)> = [(-1, -1), (1, -1), (1, 1), (-1, 1)]

// How many regions each label has. With `corners`, cells that meet at a corner are connected too.
pub fn region_counts(labels: [List<Int>], corners: Bool) -> Map<Int, Int> {
  steps = if corners { edge_steps + corner_steps } else { edge_steps }
  var counts = Map<Int, Int>(), seen = labels.map(row => row.map(_ => false))
  for start_y, row in labels {
    for start_x, label in row {
      if seen[start_y][start_x] { continue }
      counts.increment(label)
      var pending: List<(Int, Int)> = [(start_x, start_y)]
      while pending.pop() is some((x, y)) {
        if labels.get(y)?.get(x) != label or seen[y][x] { continue }
        seen[y][x] = true
        for (dx, dy) in steps { pending.push((x + dx, y + dy)) }
      }
    }
  }

  counts
}

// The pairs of different values that share an edge, in both orders.
pub fn borders<T: Key + Plain>(rows: [List<T>]) -> Set<(T, T)> { pairs_at(rows, edge_steps) }

// The pairs of different values that share an edge or a corner, in both orders.
pub fn contacts<T: Key + Plain>(rows: [List<T>]) -> Set<(T, T)> {
  pairs_at(rows, edge_steps + corner_steps)
}

fn pairs_at<T: Key + Plain>(rows: [List<T>], steps: [(Int, Int)]) -> Set<(T, T)> {
  var pairs = Set<(T, T)>()
  for y, row in rows {
    for x, value in row {
      for (dx, dy) in steps {
        other = rows.get(y + dy)?.get(x + dx) else continue
        if other != value { pairs.add((value, other)) }
      }
    }
  }

  pairs
}

// The pairs that are opposite each other at a corner where four regions meet, in both orders.
fn crossings(ids: [List<u32>]) -> Set<(u32, u32)> {
  var pairs = Set<(u32, u32)>()
  for y in 1..ids.size {
    for x in 1..ids[y].size {
      (a, b, c, d) = (ids[y - 1][x - 1], ids[y - 1][x], ids[y][x - 1], ids[y][x])
      if Set.of([a, b, c, d]).size == 4 { pairs.extend([(a, d), (d, a), (b, c), (c, b)]) }
    }
  }

  pairs
}

// The values that reach the top, the bottom, the left and the right.
pub fn sides(ids: [List<u32>]) -> List<Set<u32>> {
  [
    Set.of(ids[0]),
    Set.of(ids[ids.size - 1]),
    Set.of(ids.map(row => row[0])),
    Set.of(ids.map(row => row[row.size - 1])),
  ]
}

// The regions that are made of nothing but whole squares of a lattice, `side` cells across.
pub fn blocky_regions(ids: [List<u32>], side: Int) -> Set<u32> {
  var all = Set<u32>(), detailed = Set<u32>()
  for y, row in ids {
    for x, id in row {
      corner = ids[y / side * side][x / side * side]
      if x % side == 0 and y % side == 0 { all.add(id) }
      if id != corner { detailed.extend([id, corner]) }
    }
  }

  all.difference(detailed)
}

// Each cell (x, y) that has one other label across at least three of its edges, with that label.
pub fn spikes<T: Key + Plain>(rows: [List<T>]) -> Map<(Int, Int), T> {
  var found = Map<(Int, Int), T>()
  for y, row in rows {
    for x, label in row {
      across = edge_steps.filter_map(((dx, dy)) => rows.get(y + dy)?.get(x + dx))
      for other in across {
        if other != label and across.count(each => each == other) >= 3 { found[(x, y)] = other }
      }
    }
  }

  found
}

// The fewest steps across edges, over these labels, from the top left cell to the bottom left one.
pub fn trip<T: Key + Plain>(rows: [List<T>], labels: [T]) -> Int? {
  var seen = rows.map(row => row.map(_ => false)), pending = Deque<(Int, Int, Int)>()
  pending.push_back((0, 0, 0))
  while pending.pop_front() is some((x, y, steps)) {
    label = rows.get(y)?.get(x) else continue
    if seen[y][x] or not labels.has(label) { continue }
    if x == 0 and y == rows.size - 1 { return steps }
    seen[y][x] = true
    for (dx, dy) in edge_steps { pending.push_back((x + dx, y + dy, steps + 1)) }
  }

  none
}

// A map's labels, and its region ids.
pub data Picture { labels: List<List<Int>>, ids: List<List<u32>> }

pub fn expect_same_layout(before: Picture, after: Picture) {
  for corners in [false, true] {
    expect region_counts(after.labels, corners) == region_counts(before.labels, corners)
  }

  pieces = region_counts(after.ids.map(row => row.map(id => Int(id))), corners: false)
  expect pieces.all((_, count) => count == 1)
  expect labels_by_region(after) == labels_by_region(before)

  expect borders(after.ids).has_all(borders(before.ids))
  expect crossings(before.ids).has_all(borders(after.ids).difference(borders(before.ids)))
  expect contacts(before.ids).has_all(contacts(after.ids))
  expect sides(after.ids) == sides(before.ids)
}

// A gap in a barrier would either cut it in two, or join the ground inside it to that outside.
// `ground` has the labels that a traveler can use.
pub fn expect_same_barriers(before: [List<Int>], after: [List<Int>], ground: [Int]) {
  was = before.map(row => row.map(label => if ground.has(label) { 0 } else { 1 }))
  now = after.map(row => row.map(label => if ground.has(label) { 0 } else { 1 }))
  expect region_counts(now, corners: true).get(1) == region_counts(was, corners: true).get(1)
  expect region_counts(now, corners: false).get(0) == region_counts(was, corners: false).get(0)
}

// Each cell of `earlier` keeps one of its four children, and each child is in its parent's region
// or in the one across an edge that it lies on.
pub fn expect_next_stage(earlier: [List<u32>], later: [List<u32>]) {
  for y, row in earlier {
    for x, id in row {
      expect later[2 * y..2 * y + 2].any(fine => fine[2 * x..2 * x + 2].has(id))
      for (right, down) in [(0, 0), (1, 0), (0, 1), (1, 1)] {
        child = later[2 * y + down][2 * x + right]
        expect child == id
          or row.get(x + 2 * right - 1) == child
          or earlier.get(y + 2 * down - 1)?.get(x) == child
      }
    }
  }
}

fn labels_by_region(picture: Picture) -> Set<(u32, Int)> {
  var pairs = Set<(u32, Int)>()
  for y, row in picture.ids {
    for x, id in row { pairs.add((id, picture.labels[y][x])) }
  }

  pairs
}

// A map of up to 6 by 6 cells and up to 5 labels. Most are crowded with small regions.
pub fn random_map(edit rng: random.Rng) -> List<List<Int>> {
  (width, height, label_count) = (rng.between(1, 6), rng.between(1, 6), rng.between(2, 5))
  List.filled_by(height, _ => List.filled_by(width, _ => rng.below(label_count)))
}

test "the measurements tell edges from corners" {
  rows: List<List<Int>> = [[1, 2], [3, 1]]
  expect region_counts(rows, corners: false) == Map.of_pairs([(1, 2), (2, 1), (3, 1)])
  expect region_counts(rows, corners: true) == Map.of_pairs([(1, 1), (2, 1), (3, 1)])
  expect borders(rows) == Set.of([(1, 2), (2, 1), (1, 3), (3, 1)])
  expect contacts(rows).difference(borders(rows)) == Set.of([(2, 3), (3, 2)])
}

expect crossings([[0, 1, 4], [2, 3, 1]]) == Set.of([(0, 3), (3, 0), (1, 2), (2, 1)])
expect blocky_regions([[0, 0, 1, 1, 2, 2], [0, 0, 1, 2, 2, 2]], 2) == Set.of([0])

expect spikes([[0, 1, 0], [1, 0, 1], [2, 1, 0]])
  == Map.of_pairs([((1, 0), 0), ((1, 1), 1), ((2, 1), 0)])

expect trip([[0, 0, 0], [1, 0, 0], [0, 2, 0], [0, 0, 0]], [0]) == 7
expect trip([[0, 0], [1, 0], [0, 2]], [0]) is none
