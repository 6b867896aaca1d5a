// What the canvas records of each region: its label, and an area that's always within its range.

must only panic explicitly

import ./area { AreaRange, is_within }
import ./grid { Cell, Grid }
import ./regions { RegionId, area_of, max_cells }

// The caller's labels are numbered from 0.
pub type LabelId = Size

pub type RegionState {
  pub readonly label: LabelId,
  pub readonly area: Size,
  pub readonly nominal_area: Size,
  pub readonly range: AreaRange,
}
  claim @area > 0 and is_within(@range, @area, @nominal_area)

pub fn RegionState.new(label: LabelId, area: Size, range: AreaRange) -> RegionState {
  require area > 0, range.is_valid()

  RegionState { label, area, nominal_area: area, range }
}

pub fn RegionState.doubled(self) -> RegionState {
  proved require @area <= max_cells, @nominal_area <= max_cells

  RegionState { ..self, area: 4 * @area, nominal_area: 4 * @nominal_area }
}

// Returns none if the region would vanish, or its area would leave its range.
pub fn RegionState.grown_by(self, cells: Int) -> RegionState? {
  require -1 <= cells <= 1
  proved require @area <= max_cells

  area = @area + cells
  if area > 0 and @range.allows(area, @nominal_area) { RegionState { ..self, area } } else { none }
}

pub spec fn label_of(regions: [RegionState], id: RegionId) -> Int {
  if id < regions.size { regions[id].label } else { -1 }
}

pub spec fn has_no_joined_regions(ids: Grid<RegionId>, regions: [RegionState]) -> Bool {
  opaque

  every a: Cell {
    every b: Cell {
      if ids.has(a) and ids.has(b) and a.is_next_to(b) and ids.at(a) != ids.at(b) {
        label_of(regions, ids.at(a)) != label_of(regions, ids.at(b))
      }
    }
  }
}

pub spec fn has_true_areas(ids: Grid<RegionId>, regions: [RegionState]) -> Bool {
  every id, region in regions { region.area == area_of(ids, id) }
}
