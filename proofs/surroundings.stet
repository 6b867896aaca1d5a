// What a change that `keeps_layout` allows does to the regions in the ring. `owners` has the region
// at each position.

part of ring

// Cells that share an edge are in one region exactly when they have one label.
pub spec fn are_owners_of(ring: Ring, owners: Ring) -> Bool {
  every at in 0..8 {
    (ring[at] == ring[(at + 1) % 8]) == (owners[at] == owners[(at + 1) % 8])
  }
}

// A cell of this label and region shares an edge with the center.
pub spec fn has_neighbor(ring: Ring, owners: Ring, label: Int, owner: Int) -> Bool {
  any side in [0, 2, 4, 6] { ring[side] == label and owners[side] == owner }
}

// The two regions are at these two positions, in either order.
pub spec fn are_at(owners: Ring, first: Size, second: Size, a: Int, b: Int) -> Bool {
  (owners[first % 8] == a and owners[second % 8] == b)
    or (owners[first % 8] == b and owners[second % 8] == a)
}

// Two regions share an edge without the center's help.
pub spec fn border_around(owners: Ring, a: Int, b: Int) -> Bool {
  any at in 0..8 { are_at(owners, at, at + 1, a, b) }
}

// Two regions share an edge or a corner without the center's help.
pub spec fn meet_around(owners: Ring, a: Int, b: Int) -> Bool {
  border_around(owners, a, b) or any side in [0, 2, 4, 6] { are_at(owners, side, side + 2, a, b) }
}

// The label has at most one arc, since at most one position is the end of one.
spec fn is_unbroken(ring: Ring, label: Int) -> Bool {
  opaque

  every first in 0..8 {
    every second in 0..8 {
      first >= second or not (ends_arc(ring, first, label) and ends_arc(ring, second, label))
    }
  }
}

spec fn ends_arc(ring: Ring, at: Size, label: Int) -> Bool {
  ring[at % 8] == label and ring[(at + 1) % 8] != label
}

// The arc that `start` is in is followed by `label`, in this direction.
spec fn leads_to(ring: Ring, start: Size, direction: Size, label: Int) -> Bool {
  any distance in 1..8 {
    ring[(start + distance * direction) % 8] == label and every step in 1..8 {
      step >= distance or ring[(start + step * direction) % 8] == ring[start % 8]
    }
  }
}

// The neighbor on this side has one of the two labels, or its arc is next to that of `current`.
spec fn is_side_kept(ring: Ring, side: Size, current: Int, proposed: Int) -> Bool {
  opaque

  ring[side % 8] == current
    or ring[side % 8] == proposed
    or leads_to(ring, side, clockwise, current)
    or leads_to(ring, side, counterclockwise, current)
}

// What `keeps_layout` finds out, apart from which labels are beside the center.
pub spec fn is_safe_change(ring: Ring, current: Int, proposed: Int) -> Bool {
  current != proposed
    and is_unbroken(ring, current)
    and is_unbroken(ring, proposed)
    and every side in [0, 2, 4, 6] { is_side_kept(ring, side, current, proposed) }
}

// Each cell of the ring that has this label is in this region.
pub spec fn owns_label(ring: Ring, owners: Ring, label: Int, owner: Int) -> Bool {
  every at in 0..8 { ring[at] != label or owners[at] == owner }
}

pub proof fn arc_has_one_owner(ring: Ring, owners: Ring, label: Int, owner: Int) {
  require is_unbroken(ring, label),
    are_owners_of(ring, owners),
    has_neighbor(ring, owners, label, owner)
  claim owns_label(ring, owners, label, owner)
}

pub proof fn loser_keeps_border(
  ring: Ring,
  owners: Ring,
  side: Size,
  current: Int,
  proposed: Int,
  loser: Int,
) {
  require side is 0 | 2 | 4 | 6, ring[side] != current, ring[side] != proposed
  require is_side_kept(ring, side, current, proposed)
  require are_owners_of(ring, owners), owns_label(ring, owners, current, loser)
  claim border_around(owners, loser, owners[side])
}

pub proof fn winner_already_meets(
  ring: Ring,
  owners: Ring,
  at: Size,
  current: Int,
  proposed: Int,
  winner: Int,
) {
  require at < 8, ring[at] != current, ring[at] != proposed
  require is_safe_change(ring, current, proposed),
    is_beside(ring, current),
    is_beside(ring, proposed)
  require are_owners_of(ring, owners), owns_label(ring, owners, proposed, winner)
  claim meet_around(owners, winner, owners[at]) by { cases at }
}
