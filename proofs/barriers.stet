// Why no change to the map cuts a traveler's barrier.

part of canvas

proof fn barriers_carry_over(
  first: Grid<RegionId>,
  second: Grid<RegionId>,
  third: Grid<RegionId>,
  usable: [Bool],
) {
  require keeps_barriers(first, second, usable), keeps_barriers(second, third, usable)
  claim keeps_barriers(first, third, usable)
}

// A piece that stands apart has both of two unusable regions that meet, or neither.
proof fn meeting_joins(
  ids: Grid<RegionId>,
  usable: [Bool],
  piece: [RegionId],
  first: RegionId,
  second: RegionId,
) {
  require stands_apart(ids, usable, piece)
  require not is_usable(usable, first), not is_usable(usable, second)
  require first == second or meet(ids, first, second) or share_border(ids, first, second)
  claim piece.has(first) == piece.has(second)
}

proof fn contacts_keep_barriers(before: Grid<RegionId>, after: Grid<RegionId>, usable: [Bool]) {
  require keeps_contacts(before, after)
  claim keeps_barriers(before, after, usable)

  prove every piece: List<RegionId> {
    if stands_apart(after, usable, piece) { stands_apart(before, usable, piece) }
  } by {
    prove every a: Cell {
      every b: Cell {
        if is_blocked(before, usable, a) and is_blocked(before, usable, b) and touch(a, b) {
          piece.has(before.at(a)) == piece.has(before.at(b))
        }
      }
    } by {
      cells_make_contact(before, a, b)
    }
  }
}

// An unusable cell that touched the center is joined to the loser through one of the center's
// edges.
proof fn adopting_keeps_barriers(
  before: Grid<RegionId>,
  after: Grid<RegionId>,
  usable: [Bool],
  center: Cell,
  neighbor: Cell,
) {
  require differs_only_at(before, after, center), after.links(center, neighbor)
  require keeps_borders(before, after)
  require not is_blocked(before, usable, center)
    or is_blocked(after, usable, center)
    or every corner in grid.corners_of(center) {
      not is_blocked(before, usable, corner)
        or is_blocked(before, usable, Cell { x: corner.x, y: center.y })
        or is_blocked(before, usable, Cell { x: center.x, y: corner.y })
    }

  claim keeps_barriers(before, after, usable)

  prove every piece: List<RegionId> {
    if stands_apart(after, usable, piece) { stands_apart(before, usable, piece) }
  } by {
    if is_blocked(before, usable, center) {
      prove every other: Cell {
        if is_blocked(before, usable, other) and center.is_next_to(other) {
          piece.has(before.at(center)) == piece.has(before.at(other))
        }
      } by {
        meeting_joins(after, usable, piece, before.at(center), before.at(other))
      }

      prove every other: Cell {
        if is_blocked(before, usable, other) and touch(center, other) {
          piece.has(before.at(center)) == piece.has(before.at(other))
        }
      }
    }
  }
}
