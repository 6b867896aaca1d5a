// Limits how many cells weightless regions lose at one stage. Such cells never go back, so if one
// stage used up an area range, borders would stay square from then on.

must only panic explicitly

import ./canvas { Canvas }
import ./regions { RegionId }
import ./style { Style }

// Each list has an item for each region.
pub type Quotas {
  is_weightless: List<Bool>,
  // How many more cells a weightless region may lose, or any other may take from weightless ones.
  pub readonly cells_left: List<i128>,
} where cells_left.size == is_weightless.size

// The stages get 1/2, 1/6, 1/12 and so on of each range, which never add up to 1.
pub fn Quotas.new(canvas: Canvas, style: Style, stage: Int) -> Quotas {
  require stage > 0
  proved require style.weighs_labels_of(canvas)
  claim result.cells_left.size == canvas.regions.size

  count = canvas.regions.size
  is_weightless = List.filled_by(count, id => style.is_weightless(canvas.regions[id].label))
  cells_left = List.filled_by(count, id => {
    region = canvas.regions[id]
    spare_percent = if is_weightless[id] {
      100 - i128(region.range.min_percent)
    } else {
      i128(region.range.max_percent) - 100
    }

    region.nominal_area * spare_percent / 100 / (stage * (i128(stage) + 1))
  })

  Quotas { is_weightless, cells_left }
}

// Whether `loser` may still give a cell to `winner`.
pub fn Quotas.allow_move(self, loser: RegionId, winner: RegionId) -> Bool {
  require loser < @cells_left.size, winner < @cells_left.size

  not @is_weightless[loser] or (@cells_left[loser] > 0 and @cells_left[winner] > 0)
}

pub fn Quotas.count_move(edit self, loser: RegionId, winner: RegionId) {
  require loser < @cells_left.size, winner < @cells_left.size, @allow_move(loser, winner)
  claim @cells_left.size == old @cells_left.size

  if not @is_weightless[loser] { return }
  @cells_left[loser] -= 1
  @cells_left[winner] -= 1
}
