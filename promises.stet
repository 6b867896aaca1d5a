// What the claims on `enlarge` mean. These speak only of its arguments and its result.

part of labelmap

// `list` has exactly one entry for each connected region of `labels`, and `ids` gives each cell's.
// Two maps of which this holds with the same list have the same number of regions of each label.
pub spec fn are_regions_of<Label: Key + Copy + Owned>(
  labels: Grid<Label>,
  ids: Grid<RegionId>,
  list: [Region<Label>],
) -> Bool {
  ids_match_connections(labels, ids)
    and (every id in 0..list.size { area_of(ids, id) > 0 })
    and every cell: Cell {
      if ids.has(cell) {
        ids.at(cell) < list.size and list[ids.at(cell)].label == labels.at(cell)
      }
    }
}

// The areas that are reported are the true counts of cells, and each is in its label's range.
// `growth` is how many fine cells there are for each painted one.
pub spec fn Enlarged.keeps_areas<Label: Key + Copy + Owned>(
  self,
  options: Options<Label>,
  growth: Int,
) -> Bool {
  every id, region in @regions {
    region.area == area_of(@region_ids, id)
      and region.painted_area == area_of(@painted_region_ids, id)
      and is_within(
        options.area_by_label.get(region.label) else options.area,
        region.area,
        region.painted_area * growth,
      )
  }
}

// No two cells that share an edge have labels that make one of the pairs.
pub spec fn are_kept_apart<Label: Key + Copy + Owned>(
  labels: Grid<Label>,
  pairs: [(Label, Label)],
) -> Bool {
  every a: Cell {
    every b: Cell {
      if labels.has(a) and labels.has(b) and (a.x - b.x).abs() + (a.y - b.y).abs() == 1 {
        not pairs.has((labels.at(a), labels.at(b)))
      }
    }
  }
}
