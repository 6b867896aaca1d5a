// Why neither doubling nor adopting a cell closes a border or makes a new contact.

part of canvas

pub proof fn layout_carries_over(first: Canvas, second: Canvas, third: Canvas) {
  require second.has_layout_of(first), third.has_layout_of(second)
  require second.regions.size == first.regions.size
  require every id, region in second.regions { region.label == first.regions[id].label }
  claim third.has_layout_of(first)
}

// The child of `cell` that's nearest to the quad of its neighbor.
spec fn child_toward(cell: Cell, neighbor: Cell) -> Cell {
  require is_bounded(cell)

  Cell {
    x: if neighbor.x > cell.x { 2 * cell.x + 1 } else { 2 * cell.x },
    y: if neighbor.y > cell.y { 2 * cell.y + 1 } else { 2 * cell.y },
  }
}

// Unlike `parent`, this leaves a cell that's beyond the top or the left off the map.
spec fn halved(cell: Cell) -> Cell { Cell { x: cell.x.floor_div(2), y: cell.y.floor_div(2) } }

proof fn child_keeps_owner(before: Grid<RegionId>, after: Grid<RegionId>, cell: Cell, child: Cell) {
  require after.is_double_of(before), 0 <= child.x - 2 * cell.x <= 1, 0 <= child.y - 2 * cell.y <= 1
  claim after.has(child) == before.has(cell) and owner_of(after, child) == owner_of(before, cell)
}

proof fn doubling_keeps_contacts(before: Grid<RegionId>, after: Grid<RegionId>) {
  require after.is_double_of(before)
  claim keeps_contacts(before, after) and keeps_borders_and_gaps(before, after)

  prove every a: Cell {
    every b: Cell {
      if touch(a, b) and (before.has(a) or before.has(b)) {
        meet(after, owner_of(before, a), owner_of(before, b))
          and (not a.is_next_to(b) or share_border(after, owner_of(before, a), owner_of(before, b)))
      }
    }
  } by {
    child_keeps_owner(before, after, a, child_toward(a, b))
    child_keeps_owner(before, after, b, child_toward(b, a))
  }

  prove every a: Cell {
    every b: Cell {
      if touch(a, b) and (after.has(a) or after.has(b)) {
        meet(before, owner_of(after, a), owner_of(after, b))
      }
    }
  } by {
    child_keeps_owner(before, after, halved(a), a)
    child_keeps_owner(before, after, halved(b), b)
  }
}

// `owners` has the owner of each cell around `center`.
spec fn are_owners_around(ids: Grid<RegionId>, center: Cell, owners: Ring) -> Bool {
  ids.has(center) and every at in 0..8 { owners[at] == owner_of(ids, around(center, at)) }
}

spec fn owners_around(ids: Grid<RegionId>, center: Cell) -> Ring {
  opaque

  require ids.has(center)
  claim are_owners_around(ids, center, result)

  [
    owner_of(ids, around(center, 0)),
    owner_of(ids, around(center, 1)),
    owner_of(ids, around(center, 2)),
    owner_of(ids, around(center, 3)),
    owner_of(ids, around(center, 4)),
    owner_of(ids, around(center, 5)),
    owner_of(ids, around(center, 6)),
    owner_of(ids, around(center, 7)),
  ]
}

proof fn labels_tell_owners_apart(
  ids: Grid<RegionId>,
  regions: [RegionState],
  center: Cell,
  ring: Ring,
  owners: Ring,
) {
  require has_no_joined_regions(ids, regions), has_only_ids_below(ids, regions.size)
  require is_ring_of(ids, regions, center, ring), are_owners_around(ids, center, owners)
  claim are_owners_of(ring, owners)
}

// A contact in the ring is one on the map.
proof fn ring_shows_contact(
  ids: Grid<RegionId>,
  center: Cell,
  owners: Ring,
  id: RegionId,
  other: Int,
) {
  require are_owners_around(ids, center, owners)
  claim if border_around(owners, id, other) {
    share_border(ids, id, other) and share_border(ids, other, id)
  }

  claim if meet_around(owners, id, other) { meet(ids, id, other) and meet(ids, other, id) }

  prove every at in 0..8 {
    if are_at(owners, at, at + 1, id, other) {
      share_border(ids, id, other)
        and share_border(ids, other, id)
        and meet(ids, id, other)
        and meet(ids, other, id)
    }
  }
}

proof fn adopting_keeps_borders_and_gaps(
  before: Grid<RegionId>,
  after: Grid<RegionId>,
  regions: [RegionState],
  center: Cell,
  neighbor: Cell,
  ring: Ring,
) {
  require has_no_joined_regions(before, regions), has_only_ids_below(before, regions.size)
  require is_ring_of(before, regions, center, ring)
  require differs_only_at(before, after, center), after.links(center, neighbor)
  require is_beside(ring, label_of(regions, before.at(center)))
  require is_safe_change(
    ring,
    label_of(regions, before.at(center)),
    label_of(regions, after.at(center)),
  )
  claim keeps_borders_and_gaps(before, after) and keeps_corner_links(before, after, regions)

  (loser, winner) = (before.at(center), after.at(center))
  (current, proposed) = (label_of(regions, loser), label_of(regions, winner))
  owners = owners_around(before, center)
  labels_tell_owners_apart(before, regions, center, ring, owners)
  prove are_owners_around(after, center, owners)
  arc_has_one_owner(ring, owners, current, loser)
  arc_has_one_owner(ring, owners, proposed, winner)

  prove every side in [0, 2, 4, 6] {
    if owners[side] != loser {
      share_border(after, loser, owners[side]) and share_border(after, owners[side], loser)
    }
  } by {
    if ring[side] == proposed {
      // The center is the winner's now, and the loser still has a cell beside it.
      cells_make_contact(after, center, around(center, side_with(ring, current)))
    } else {
      loser_keeps_border(ring, owners, side, current, proposed, loser)
      ring_shows_contact(after, center, owners, loser, owners[side])
    }
  }

  prove every at in 0..8 {
    if owners[at] != winner {
      meet(before, winner, owners[at]) and meet(before, owners[at], winner)
    }
  } by {
    if ring[at] == current {
      cells_make_contact(before, center, neighbor)
    } else {
      winner_already_meets(ring, owners, at, current, proposed, winner)
      ring_shows_contact(before, center, owners, winner, owners[at])
    }
  }

  other_borders_are_kept(before, after, center, owners)
  other_contacts_are_old(before, after, center, owners)
  center_is_no_corner_link(before, after, regions, center)
}

// Only a border along one of the center's edges could close.
proof fn other_borders_are_kept(
  before: Grid<RegionId>,
  after: Grid<RegionId>,
  center: Cell,
  owners: Ring,
) {
  spec loser = owner_of(before, center)

  require differs_only_at(before, after, center), are_owners_around(before, center, owners)
  require every side in [0, 2, 4, 6] {
    if owners[side] != loser {
      share_border(after, loser, owners[side]) and share_border(after, owners[side], loser)
    }
  }

  claim keeps_borders(before, after)
}

// Only the center could make a new contact.
proof fn other_contacts_are_old(
  before: Grid<RegionId>,
  after: Grid<RegionId>,
  center: Cell,
  owners: Ring,
) {
  spec winner = owner_of(after, center)

  require differs_only_at(before, after, center), are_owners_around(before, center, owners)
  require every at in 0..8 {
    if owners[at] != winner {
      meet(before, winner, owners[at]) and meet(before, owners[at], winner)
    }
  }

  claim adds_no_contacts(before, after)

  prove every cell: Cell {
    cell == center or owner_of(after, cell) == owner_of(before, cell)
  }
}

proof fn center_is_no_corner_link(
  before: Grid<RegionId>,
  after: Grid<RegionId>,
  regions: [RegionState],
  center: Cell,
) {
  require differs_only_at(before, after, center), before.has(center)
  require every at in 0..8 {
    if before.get(around(center, at)) is some(id) and id != before.at(center) {
      label_of(regions, id) != label_of(regions, before.at(center))
    }
  }

  claim keeps_corner_links(before, after, regions)

  prove every a: Cell {
    every b: Cell {
      if before.has(a) and before.has(b) and touch(a, b) and a != center and b != center {
        meet(after, before.at(a), before.at(b))
      }
    }
  }
}
