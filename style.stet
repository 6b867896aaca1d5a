// The roughness and the weights, by numbered label. A label is weightless if its weight is 0, and
// then it never gains a cell.

must only panic explicitly

import ./canvas { Canvas }
import ./grid { Grid }
import ./places { only_shrinks }
import ./regions { RegionId }

// `weights` has an item for each LabelId.
pub data Style { roughness: F64, weights: List<F64> }

pub fn Style.is_weightless(self, label: Int) -> Bool {
  require 0 <= label < @weights.size
  claim result == @has_zero_weight(label)

  @weights[label] == 0.0
}

pub spec fn Style.has_zero_weight(self, label: Int) -> Bool {
  0 <= label < @weights.size and @weights[label] == 0.0
}

pub spec fn Style.weighs_labels_of(self, canvas: Canvas) -> Bool {
  every region in canvas.regions { region.label < @weights.size }
}

// No region whose label has a weight of 0 has gained a cell.
pub spec fn Style.holds_back_weightless(self, before: Canvas, after: Grid<RegionId>) -> Bool {
  every id, region in before.regions {
    if @has_zero_weight(region.label) { only_shrinks(before.ids, after, id) }
  }
}
