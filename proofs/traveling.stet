// Why neither doubling nor adopting a cell changes where a traveler can go.

part of canvas

proof fn painting_suits_traveler(traveler: Traveler, painted: Grid<RegionId>) {
  claim traveler.is_suited_by(painted, painted, 1)

  ways.painting_has_every_way(traveler.ground(painted, painted, 1))
}

proof fn doubling_adds_no_borders(before: Grid<RegionId>, after: Grid<RegionId>) {
  require after.is_double_of(before)
  claim adds_no_borders(before, after)

  prove every a: Cell {
    every b: Cell {
      if a.is_next_to(b)
          and (after.has(a) or after.has(b))
          and owner_of(after, a) != owner_of(after, b) {
        share_border(before, owner_of(after, a), owner_of(after, b))
      }
    }
  } by {
    child_keeps_owner(before, after, halved(a), a)
    child_keeps_owner(before, after, halved(b), b)
  }
}

proof fn doubling_suits_traveler(
  traveler: Traveler,
  painted: Grid<RegionId>,
  before: Grid<RegionId>,
  after: Grid<RegionId>,
  scale: Scale,
) {
  require traveler.is_suited_by(painted, before, scale), after.is_double_of(before)
  claim traveler.is_suited_by(painted, after, 2 * scale)

  doubling_adds_no_borders(before, after)
  doubling_keeps_contacts(before, after)
  contacts_keep_barriers(before, after, traveler.usable)
  ways.doubling_keeps_ways(
    traveler.ground(painted, before, scale),
    traveler.ground(painted, after, 2 * scale),
  )
}

proof fn adopting_suits_traveler(
  traveler: Traveler,
  painted: Grid<RegionId>,
  before: Grid<RegionId>,
  after: Grid<RegionId>,
  scale: Scale,
  center: Cell,
  neighbor: Cell,
) {
  require traveler.is_suited_by(painted, before, scale)
  require differs_only_at(before, after, center), after.links(center, neighbor)
  require keeps_borders(before, after)
  require traveler.can_accept(painted, before, scale, center, after.at(center))
  claim traveler.is_suited_by(painted, after, scale)

  adopting_keeps_barriers(before, after, traveler.usable, center, neighbor)
  barriers_carry_over(painted, before, after, traveler.usable)
  ways.sparing_keeps_ways(
    traveler.ground(painted, before, scale),
    traveler.ground(painted, after, scale),
    center,
  )
}
