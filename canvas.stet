// The map while it's being enlarged. It can only be changed by `double`, `try_adopt` and
// `try_trim`, which keep the package's rules whatever is asked of them.

must only panic explicitly

part proofs/adopting
part proofs/barriers
part proofs/doubling
part proofs/meeting
part proofs/traveling
part proofs/trims

import ./blocks { Scale, home_of }
import ./contacts {
  adds_no_borders, adds_no_contacts, beyond_bottom, beyond_left, beyond_right, beyond_top,
  cells_make_contact, keeps_borders, keeps_borders_and_gaps, keeps_contacts, meet, owner_of,
  share_border, touch,
}
import ./forbidden_pairs {
  ForbiddenContact, LabelPairs, check_contacts, forbidden_neighbor, forbids,
  has_no_forbidden_contact,
}
import ./grid { Cell, Grid, is_bounded }
import ./paths { are_connected, connection_laws, connections_carry_over }
import ./places { is_last_ground, keeps_ground, stays_in_place }
import ./region_states {
  LabelId, RegionState, areas_allow_move, has_no_joined_regions, has_true_areas, label_of,
  move_cell,
}
import ./regions {
  RegionId, area_of, has_only_ids_below, has_whole_regions, areas_are_bounded, max_cells,
  ids_match_connections, whole_and_separate_is_exact,
}
import ./ring {
  Ring, arc_has_one_owner, are_at, are_owners_of, border_around, is_beside, is_connected_around,
  is_safe_change, keeps_layout, loser_keeps_border, meet_around, winner_already_meets,
}
import ./spikes { Spike }
import ./travelers { Traveler }
import ./ways { is_blocked, is_usable, keeps_barriers, stands_apart }

pub type Canvas {
  pub readonly ids: Grid<RegionId>,  // Each cell's region, as a position in `regions`.
  pub readonly regions: List<RegionState>,
  pub readonly forbidden: LabelPairs,
  pub readonly travelers: List<Traveler>,
  pub readonly painted: Grid<RegionId>,  // What `ids` was at first.
  pub readonly scale: Scale,
}
  claim @ids.width * @ids.height <= max_cells
  claim has_only_ids_below(@ids, @regions.size)
  claim has_no_joined_regions(@ids, @regions)
  claim has_whole_regions(@ids)
  claim has_true_areas(@ids, @regions)
  claim has_no_forbidden_contact(@ids, @regions, @forbidden)
  claim @ids.width == @painted.width * @scale
  claim every traveler in @travelers { traveler.is_suited_by(@painted, @ids, @scale) }

pub fn Canvas.new(
  take ids: Grid<RegionId>,
  take regions: List<RegionState>,
  take forbidden: LabelPairs,
  take travelers: List<Traveler>,
) -> Canvas fails ForbiddenContact {
  proved require ids.width * ids.height <= max_cells
  proved require has_only_ids_below(ids, regions.size)
  proved require has_no_joined_regions(ids, regions)
  proved require has_whole_regions(ids)
  proved require has_true_areas(ids, regions)
  claim if succeeds {
    identical((result.ids, result.regions, result.forbidden), old (ids, regions, forbidden))
  }

  claim if succeeds {
    identical((result.painted, result.travelers), old (ids, travelers))
  }

  claim if succeeds { result.regions.size == old regions.size }
  claim succeeds == old has_no_forbidden_contact(ids, regions, forbidden)
  claim if fails contact { contact.is_in(old ids, old regions, old forbidden) }

  check_contacts(ids, regions, forbidden)
  prove every traveler in travelers { traveler.is_suited_by(ids, ids, 1) } by {
    painting_suits_traveler(traveler, ids)
  }

  Canvas { ids, regions, forbidden, travelers, painted: ids, scale: 1 }
}

// Whether this canvas keeps the same rules as an earlier one, with areas `growth` times as large.
pub spec fn Canvas.has_rules_of(self, earlier: Canvas, growth: Int) -> Bool {
  identical(@forbidden, earlier.forbidden)
    and identical(@travelers, earlier.travelers)
    and identical(@painted, earlier.painted)
    and @regions.size == earlier.regions.size
    and every id, region in @regions {
      region.label == earlier.regions[id].label
        and region.range == earlier.regions[id].range
        and region.nominal_area == earlier.regions[id].nominal_area * growth
    }
}

// A corner link is a contact between two regions of one label, which can only be at a corner.
pub spec fn keeps_corner_links(
  before: Grid<RegionId>,
  after: Grid<RegionId>,
  regions: [RegionState],
) -> Bool {
  every a, first in regions {
    every b, second in regions {
      if a != b and first.label == second.label and meet(before, a, b) { meet(after, a, b) }
    }
  }
}

// What every change to the canvas keeps of the way that its regions meet.
pub spec fn Canvas.has_layout_of(self, earlier: Canvas) -> Bool {
  opaque

  keeps_borders_and_gaps(earlier.ids, @ids)
    and keeps_corner_links(earlier.ids, @ids, earlier.regions)
}

// No count would pass `max_cells` if the map had `growth` times as many cells.
pub spec fn Canvas.can_grow_by(self, growth: Int) -> Bool {
  @ids.width * @ids.height * growth <= max_cells
    and every region in @regions { region.nominal_area * growth <= max_cells }
}

pub fn Canvas.double(edit self) {
  proved require @can_grow_by(4)
  claim @has_rules_of(old self, 4) and @ids.is_double_of(old @ids)
  claim @has_layout_of(old self)

  proof areas_fit(self)
  spec before = @ids
  @ids = @ids.doubled()
  @scale *= 2
  prove every traveler in @travelers { traveler.is_suited_by(@painted, @ids, @scale) } by {
    doubling_suits_traveler(traveler, @painted, before, @ids, old @scale)
  }

  proof doubling_keeps_contacts(before, @ids)
  proof doubling_cuts_nothing(before, @ids)
  prove every id in 0..@regions.size { area_of(@ids, id) == 4 * area_of(before, id) } by {
    doubling_quadruples_area(before, @ids, id)
  }

  @regions = @regions.map(region => region.doubled())
  proof doubling_keeps_labels_apart(before, @ids, old @regions, @forbidden)
  proof only_labels_matter(@ids, old @regions, @regions, @forbidden)
}

// Moves a cell into its neighbor's region, unless that would break a rule. Returns whether it did.
// It's too long to be inlined unasked, and calls would cost 3% of a run.
pub inline fn Canvas.try_adopt(edit self, cell: Cell, neighbor: Cell) -> Bool {
  require @ids.has(cell), @ids.has(neighbor), cell.is_next_to(neighbor)
  claim @has_rules_of(old self, 1)
  claim @has_layout_of(old self)
  claim differs_only_at(old @ids, @ids, cell)
  claim @ids.at(cell) == (old @ids).at(if result { neighbor } else { cell })

  (loser, winner) = (@ids.at(cell), @ids.at(neighbor))
  if not areas_allow_move(@regions, loser, winner) { return false }

  (current, proposed) = (@regions[loser].label, @regions[winner].label)
  surroundings = @ring(cell)
  if not keeps_layout(surroundings, current, proposed) { return false }
  if forbidden_neighbor(@ids, @regions, @forbidden, cell, proposed) is not none { return false }
  if not @travelers.all(traveler => traveler.allows(@painted, @ids, @scale, cell, winner)) {
    return false
  }

  spec before = @ids
  move_cell(edit @ids, edit @regions, cell, winner)
  proof adopting_keeps_borders_and_gaps(before, @ids, old @regions, cell, neighbor, surroundings)
  proof adopting_cuts_nothing(before, @ids, old @regions, cell, neighbor, surroundings)
  proof adopting_keeps_labels_apart(
    before,
    @ids,
    old @regions,
    cell,
    neighbor,
    surroundings,
    @forbidden,
  )
  prove every traveler in @travelers { traveler.is_suited_by(@painted, @ids, @scale) } by {
    adopting_suits_traveler(traveler, @painted, before, @ids, @scale, cell, neighbor)
  }

  true
}

// Gives a spike to the region around it, unless that would break a rule. Returns whether it did.
// `try_adopt` is too cautious for this. A spike only borders that region, which already meets all
// that the spike does, so no border can open or close.
pub fn Canvas.try_trim(edit self, spike: Spike) -> Bool {
  proved require spike.is_in(@ids), stays_in_place(@painted, @ids, @scale)
  claim @has_rules_of(old self, 1)
  claim @has_layout_of(old self)
  claim keeps_contacts(old @ids, @ids)
  claim stays_in_place(@painted, @ids, @scale)
  claim if result { spike.is_trimmed(old @ids, @ids) } else { identical(@ids, old @ids) }

  // In labels, the cell had its new one across three edges, and not on itself.
  claim if result {
    label = @label_at(spike.cell)
    (old self).label_at(spike.cell) != label
      and spike.cell.neighbors().count(other => (old self).label_at(other) == label) >= 3
  }

  if not areas_allow_move(@regions, @ids.at(spike.cell), spike.winner) { return false }
  if spike.meets_third_region(@ids) or @is_last_in_block(spike) { return false }
  if not @travelers.all(traveler => traveler.allows_trim(@painted, @ids, @scale, spike)) {
    return false
  }

  spec before = @ids
  move_cell(edit @ids, edit @regions, spike.cell, spike.winner)
  proof trimming_keeps_regions(before, @ids, old @regions, spike, @forbidden)
  proof trimming_keeps_borders_and_gaps(before, @ids, spike)
  proof trimming_keeps_contacts(before, @ids, spike)
  proof places.trimming_stays_in_place(@painted, before, @ids, @scale, spike)
  proof only_labels_matter(@ids, old @regions, @regions, @forbidden)
  prove every traveler in @travelers { traveler.is_suited_by(@painted, @ids, @scale) } by {
    trimming_suits_traveler(traveler, @painted, before, @ids, @scale, spike)
  }

  true
}

// Whether the spike is all that a painted cell has left of its own region.
fn Canvas.is_last_in_block(self, spike: Spike) -> Bool {
  proved require spike.is_in(@ids)
  claim result or not is_last_ground(@painted, @ids, @scale, spike.cell)

  (home, id) = (home_of(spike.cell, @scale), @ids.at(spike.cell))
  if @painted.get(home) != id or home_of(spike.stem, @scale) == home { return false }
  for y in home.y * @scale..home.y * @scale + @scale {
    for x in home.x * @scale..home.x * @scale + @scale {
      other = Cell { x, y }
      if other != spike.cell and @ids.get(other) == id { return false }
    }
  }

  true
}

// Gives each cell the caller's own label for its region.
pub fn Canvas.labeled<Label: Equal + Copy + Owned>(self, labels: [Label]) -> Grid<Label> {
  proved require labels.size == @regions.size
  proved require every a, first in @regions {
    every b, second in @regions { labels[a] != labels[b] or first.label == second.label }
  }

  claim result.has_shape_of(@ids) and ids_match_connections(result, @ids)
  claim every cell: Cell {
    if @ids.has(cell) { identical(result.at(cell), labels[@ids.at(cell)]) }
  }

  labeled = grid.look_up(@ids, labels)
  proof whole_and_separate_is_exact(labeled, @ids)
  labeled
}

pub fn Canvas.ring(self, cell: Cell) -> Ring {
  require @ids.has(cell)
  claim is_ring_of(@ids, @regions, cell, result)

  Cell { x, y } = cell
  [
    @label_at(Cell { x, y: y - 1 }),
    @label_at(Cell { x: x + 1, y: y - 1 }),
    @label_at(Cell { x: x + 1, y }),
    @label_at(Cell { x: x + 1, y: y + 1 }),
    @label_at(Cell { x, y: y + 1 }),
    @label_at(Cell { x: x - 1, y: y + 1 }),
    @label_at(Cell { x: x - 1, y }),
    @label_at(Cell { x: x - 1, y: y - 1 }),
  ]
}

pub fn Canvas.label_at(self, cell: Cell) -> Int {
  if cell.y < 0 { return beyond_top }
  if cell.y >= @ids.height { return beyond_bottom }
  if cell.x < 0 { return beyond_left }
  if cell.x >= @ids.width { return beyond_right }
  @regions[@ids.at(cell)].label
}
