// Decides from the eight cells around a cell whether it can change its label without changing the
// map's layout.

part proofs/surroundings

// The labels around a cell, clockwise. Each shares an edge with the next, and those at even
// positions also share one with the center.
//
//     7 0 1
//     6 . 2
//     5 4 3
pub type Ring = [Int; 8]

// Any two of the center's neighbors with this label are connected one way around it or the other.
pub spec fn is_connected_around(ring: Ring, label: Int) -> Bool {
  every first in [0, 2, 4] {
    every last in [2, 4, 6] {
      if first < last and ring[first] == label and ring[last] == label {
        (every at in 0..8 { ring[at] == label or at < first or at > last })
          or (every at in 0..8 { ring[at] == label or first < at < last })
      }
    }
  }
}

// Whether the center can change from the label `current` to `proposed`.
pub fn keeps_layout(ring: Ring, current: Int, proposed: Int) -> Bool {
  claim if result {
    current != proposed
      and is_beside(ring, current)
      and is_connected_around(ring, current)
      and is_connected_around(ring, proposed)
  }

  claim if result { is_safe_change(ring, current, proposed) }

  current != proposed
    and is_one_arc(ring, current)
    and is_one_arc(ring, proposed)
    and [0, 2, 4, 6].all(side => keeps_border(ring, side, current, proposed))
}

// Whether a label's cells make one unbroken arc that shares an edge with the center. If so, they're
// connected with or without the center, so losing it cuts nothing and gaining it joins nothing.
fn is_one_arc(ring: Ring, label: Int) -> Bool {
  claim if result { is_beside(ring, label) and is_connected_around(ring, label) }
  claim if result { is_unbroken(ring, label) }

  var arcs = 0
  for at in 0..8 {
    if ring[at] == label and ring[(at + 1) % 8] != label { arcs += 1 }
  }

  arcs == 1 and is_beside(ring, label)
}

// Whether a cell with this label shares an edge with the center.
pub fn is_beside(ring: Ring, label: Int) -> Bool {
  ring[0] == label or ring[2] == label or ring[4] == label or ring[6] == label
}

// Whether the region that loses the center still borders the neighbor on this side afterward.
// Without this, a pass from land to forest could close, though neither of them would be cut.
fn keeps_border(ring: Ring, side: Size, current: Int, proposed: Int) -> Bool {
  require side < 8
  claim if result { is_side_kept(ring, side, current, proposed) }

  ring[side] == current
    or ring[side] == proposed
    or label_after_arc(ring, side, clockwise) == current
    or label_after_arc(ring, side, counterclockwise) == current
}

const clockwise = 1
const counterclockwise = 7

// Walks around the ring from `start`, and returns the first label that's different.
fn label_after_arc(ring: Ring, start: Size, direction: Size) -> Int? {
  require start < 8, direction == clockwise or direction == counterclockwise
  claim if result is some(label) { leads_to(ring, start, direction, label) }

  for distance in 1..8 {
    label = ring[(start + distance * direction) % 8]
    if label != ring[start] { return label }
  }

  none
}
