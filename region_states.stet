// What the canvas records of each region: its label, and an area that's always within its range.

must only panic explicitly

import ./area { AreaRange, is_within }
import ./grid { Cell, Grid }
import ./regions { RegionId, area_of, areas_are_bounded, max_cells }

// The caller's labels are numbered from 0.
pub type LabelId = Size

pub type RegionState {
  pub readonly label: LabelId,
  pub readonly area: Size,
  pub readonly nominal_area: Size,
  pub readonly range: AreaRange,
}
  claim @area > 0 and is_within(@range, @area, @nominal_area)

pub fn RegionState.new(label: LabelId, area: Size, range: AreaRange) -> RegionState {
  require area > 0, range.is_valid()

  RegionState { label, area, nominal_area: area, range }
}

pub fn RegionState.doubled(self) -> RegionState {
  proved require @area <= max_cells, @nominal_area <= max_cells

  RegionState { ..self, area: 4 * @area, nominal_area: 4 * @nominal_area }
}

// False if the region would vanish, or its area would leave its range.
fn RegionState.can_grow_by(self, cells: Int) -> Bool {
  require -1 <= cells <= 1

  area = @area + cells
  area > 0 and @range.allows(area, @nominal_area)
}

// Whether their areas let one region give a cell to the other.
pub fn areas_allow_move(regions: [RegionState], loser: RegionId, winner: RegionId) -> Bool {
  require loser < regions.size, winner < regions.size

  regions[loser].can_grow_by(-1) and regions[winner].can_grow_by(1)
}

// Gives a cell to `winner`, and keeps both regions' areas true. Every other rule is the caller's.
pub fn move_cell(
  edit ids: Grid<RegionId>,
  edit regions: List<RegionState>,
  cell: Cell,
  winner: RegionId,
) {
  require ids.has(cell)
  proved require ids.width * ids.height <= max_cells, has_true_areas(ids, regions)
  proved require ids.at(cell) < regions.size, winner < regions.size, ids.at(cell) != winner
  proved require areas_allow_move(regions, ids.at(cell), winner)
  claim has_true_areas(ids, regions)

  proof areas_are_bounded(ids)
  regions[ids.at(cell)].area -= 1
  regions[winner].area += 1
  ids.set(cell, winner)
}

pub spec fn label_of(regions: [RegionState], id: RegionId) -> Int {
  if id < regions.size { regions[id].label } else { -1 }
}

pub spec fn has_no_joined_regions(ids: Grid<RegionId>, regions: [RegionState]) -> Bool {
  opaque

  every a: Cell {
    every b: Cell {
      if ids.has(a) and ids.has(b) and a.is_next_to(b) and ids.at(a) != ids.at(b) {
        label_of(regions, ids.at(a)) != label_of(regions, ids.at(b))
      }
    }
  }
}

pub spec fn has_true_areas(ids: Grid<RegionId>, regions: [RegionState]) -> Bool {
  every id, region in regions { region.area == area_of(ids, id) }
}
