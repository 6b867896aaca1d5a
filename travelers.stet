// Decides whether a cell can change its region without changing where a traveler can go.

import ./grid { Cell, Grid }
import ./regions { RegionId }

pub type Percent = Int where 1 <= it <= 100

// The square that uses a passage. `usable` says of each region whether its label is in the passage.
pub data Traveler { usable: List<Bool>, width_percent: Percent }

pub fn Traveler.can_use(self, id: RegionId) -> Bool { id < @usable.size and @usable[id] }

// Whether giving the cell to `winner` would open a border between two of the traveler's regions.
pub fn Traveler.gains_way(self, ids: Grid<RegionId>, cell: Cell, winner: RegionId) -> Bool {
  require ids.has(cell)

  if not @can_use(winner) { return false }
  for neighbor in cell.neighbors() {
    other = ids.get(neighbor) else continue
    if other != winner and @can_use(other) and not border_near(ids, cell, winner, other) {
      return true
    }
  }

  false
}

// Whether two regions share an edge within the three by three cells around `center`.
fn border_near(ids: Grid<RegionId>, center: Cell, first: RegionId, second: RegionId) -> Bool {
  require ids.has(center)

  for y in center.y - 1..=center.y + 1 {
    for x in center.x - 1..=center.x + 1 {
      cell = Cell { x, y }
      if ids.get(cell) != first { continue }
      for other in cell.neighbors() {
        is_near = (other.x - center.x).abs() <= 1 and (other.y - center.y).abs() <= 1
        if is_near and ids.get(other) == second { return true }
      }
    }
  }

  false
}
