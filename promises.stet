// What the claims on `enlarge` mean. These speak only of its arguments and its result.

part of labelmap

// The areas that are reported are the true counts of cells, and each is in its label's range.
// `growth` is how many fine cells there are for each painted one.
pub spec fn Enlarged.keeps_areas<Label: Key + Copy + Owned>(
  self,
  options: Options<Label>,
  growth: Int,
) -> Bool {
  every id, region in @regions {
    region.area == area_of(@region_ids, id)
      and region.painted_area == area_of(@painted_region_ids, id)
      and is_within(
        options.area_by_label.get(region.label) else options.area,
        region.area,
        region.painted_area * growth,
      )
  }
}

// No two cells that share an edge have labels that make one of the pairs.
pub spec fn are_kept_apart<Label: Key + Copy + Owned>(
  labels: Grid<Label>,
  pairs: [(Label, Label)],
) -> Bool {
  every a: Cell {
    every b: Cell {
      if labels.has(a) and labels.has(b) and (a.x - b.x).abs() + (a.y - b.y).abs() == 1 {
        not pairs.has((labels.at(a), labels.at(b)))
      }
    }
  }
}

// Each cell has the label of the region that `ids` gives it, and no two regions have run together.
pub spec fn are_regions_of<Label: Key + Copy + Owned>(
  labels: Grid<Label>,
  ids: Grid<RegionId>,
  list: [Region<Label>],
) -> Bool {
  has_separate_regions(labels, ids) and every cell: Cell {
    if ids.has(cell) {
      ids.at(cell) < list.size and list[ids.at(cell)].label == labels.at(cell)
    }
  }
}
