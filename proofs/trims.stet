// Why trimming a spike keeps the regions of the whole map as they are.

part of canvas

proof fn trimming_keeps_regions(
  before: Grid<RegionId>,
  after: Grid<RegionId>,
  regions: [RegionState],
  spike: Spike,
  forbidden: LabelPairs,
) {
  require has_whole_regions(before), has_no_joined_regions(before, regions)
  require has_no_forbidden_contact(before, regions, forbidden), spike.is_trimmed(before, after)
  claim has_whole_regions(after) and has_no_joined_regions(after, regions)
  claim has_no_forbidden_contact(after, regions, forbidden)

  beside = around(spike.cell, if spike.stem.x == spike.cell.x { 2 } else { 0 })
  prove spike.cell.is_next_to(beside) and before.has(beside) and before.at(beside) == spike.winner
  detour_cuts_nothing(before, after, spike.cell, beside, spike.stem)
}

proof fn trimming_keeps_borders_and_gaps(
  before: Grid<RegionId>,
  after: Grid<RegionId>,
  spike: Spike,
) {
  require spike.is_trimmed(before, after)
  claim keeps_borders_and_gaps(before, after)

  Spike { cell, stem, winner } = spike
  owners = owners_around(before, cell)
  cells_make_contact(after, cell, stem)
  other_borders_are_kept(before, after, cell, owners)

  // Each cell of the ring touches two of the spike's neighbors, and only one can be the stem.
  prove every at in 0..8 {
    if owners[at] != winner {
      meet(before, winner, owners[at]) and meet(before, owners[at], winner)
    }
  } by {
    cells_make_contact(before, around(cell, at), around(cell, at / 2 * 2))
    cells_make_contact(before, around(cell, at), around(cell, (at / 2 * 2 + 2) % 8))
  }

  other_contacts_are_old(before, after, cell, owners)
}

// Whatever touched the spike is the winner's, or touches the stem too.
proof fn trimming_keeps_contacts(before: Grid<RegionId>, after: Grid<RegionId>, spike: Spike) {
  require spike.is_trimmed(before, after), not spike.meets_third_region(before)
  claim keeps_contacts(before, after)

  Spike { cell, stem, winner } = spike
  loser = before.at(cell)
  prove every other: Cell {
    if other != cell and touch(cell, other) {
      meet(after, loser, owner_of(before, other)) and meet(after, owner_of(before, other), loser)
    }
  }
}

proof fn trimming_adds_no_borders(before: Grid<RegionId>, after: Grid<RegionId>, spike: Spike) {
  require spike.is_trimmed(before, after)
  claim adds_no_borders(before, after)
}

proof fn trimming_suits_traveler(
  traveler: Traveler,
  painted: Grid<RegionId>,
  before: Grid<RegionId>,
  after: Grid<RegionId>,
  scale: Scale,
  spike: Spike,
) {
  require traveler.is_suited_by(painted, before, scale), spike.is_trimmed(before, after)
  require traveler.can_accept_trim(painted, before, scale, spike)
  require keeps_ground(painted, after, scale), keeps_contacts(before, after)
  claim traveler.is_suited_by(painted, after, scale)

  trimming_adds_no_borders(before, after, spike)
  contacts_keep_barriers(before, after, traveler.usable)
  (earlier, later) =
    (traveler.ground(painted, before, scale), traveler.ground(painted, after, scale))
  if earlier.can_spare_dead_end(spike.cell, spike.stem) {
    ways.losing_dead_end_keeps_ways(earlier, later, spike.cell, spike.stem)
  } else {
    ways.sparing_keeps_ways(earlier, later, spike.cell)
  }
}
