// What the claims on `enlarge` mean. These speak only of its arguments and its result.

part of labelmap

// The calls that `enlarge` accepts.
pub spec fn can_enlarge<Label: Key + Copy + Owned>(
  painted: Grid<Label>,
  doublings: Int,
  options: Options<Label>,
) -> Bool {
  doublings >= 0
    and painted.width * painted.height * 4.power(doublings) < 1 << 32
    and options.are_valid()
    and are_kept_apart(painted, options.keep_apart)
}

pub spec fn Options.are_valid(self) -> Bool {
  (every _, weight in @weights { is_weight(weight) })
    and (every (a, b) in @keep_apart { a != b })
    and 0.0 <= @roughness <= 1.0
    and is_area_range(@area)
    and (every _, range in @area_by_label { is_area_range(range) })
    and every passage in @passages {
      passage.labels.size > 0 and 1 <= passage.width_percent <= 100
    }
}

pub spec fn is_weight(weight: F64) -> Bool { weight.is_finite() and weight >= 0.0 }

pub spec fn is_area_range(range: AreaRange) -> Bool {
  0 <= range.min_percent <= 100 and range.max_percent >= 100
}

// The call really has the fault that this error names.
pub spec fn EnlargeError.is_true_of<Label: Key + Copy + Owned>(
  self,
  painted: Grid<Label>,
  doublings: Int,
  options: Options<Label>,
) -> Bool {
  match self {
    :negative_doublings => doublings < 0
    :too_large => painted.width * painted.height * 4.power(doublings) >= 1 << 32
    :already_touching(a, b) => painted.has(a)
      and painted.has(b)
      and a.is_next_to(b)
      and (options.keep_apart.has((painted.at(a), painted.at(b)))
        or options.keep_apart.has((painted.at(b), painted.at(a))))
    else => options.have_fault(self)
  }
}

pub spec fn Options.have_fault(self, error: EnlargeError) -> Bool {
  match error {
    :bad_weight(bad) => not is_weight(bad) and any _, weight in @weights { identical(weight, bad) }
    :bad_roughness(bad) => not (0.0 <= bad <= 1.0) and identical(@roughness, bad)
    :bad_area_range(bad) =>
      not is_area_range(bad) and (@area == bad or any _, range in @area_by_label { range == bad })
    :kept_apart_from_itself => any (a, b) in @keep_apart { a == b }
    :bad_passage_width(bad) => not (1 <= bad <= 100)
      and any passage in @passages { passage.width_percent == bad }
    :passage_without_labels => any passage in @passages { passage.labels.size == 0 }
    else => false
  }
}

// `list` has exactly one entry for each connected region of `labels`, and `ids` gives each cell's.
// Two maps of which this holds with the same list have the same number of regions of each label.
pub spec fn are_regions_of<Label: Key + Copy + Owned>(
  labels: Grid<Label>,
  ids: Grid<RegionId>,
  list: [Region<Label>],
) -> Bool {
  ids_match_connections(labels, ids)
    and (every id in 0..list.size { area_of(ids, id) > 0 })
    and every cell: Cell {
      if ids.has(cell) {
        ids.at(cell) < list.size and list[ids.at(cell)].label == labels.at(cell)
      }
    }
}

// The areas that are reported are the true counts of cells, and each is in its label's range.
// `growth` is how many fine cells there are for each painted one.
pub spec fn Enlarged.keeps_areas<Label: Key + Copy + Owned>(
  self,
  options: Options<Label>,
  growth: Int,
) -> Bool {
  every id, region in @regions {
    region.area == area_of(@region_ids, id)
      and region.painted_area == area_of(@painted_region_ids, id)
      and is_within(
        options.area_by_label.get(region.label) else options.area,
        region.area,
        region.painted_area * growth,
      )
  }
}

// No two cells that share an edge have labels that make one of the pairs.
pub spec fn are_kept_apart<Label: Key + Copy + Owned>(
  labels: Grid<Label>,
  pairs: [(Label, Label)],
) -> Bool {
  opaque

  every a: Cell {
    every b: Cell {
      if labels.has(a) and labels.has(b) and (a.x - b.x).abs() + (a.y - b.y).abs() == 1 {
        not pairs.has((labels.at(a), labels.at(b)))
      }
    }
  }
}

pub spec fn Options.is_weightless(self, label: Label) -> Bool {
  @weights.get(label) is some(weight) and weight == 0.0
}

// A region whose label has a weight of 0 lies wholly within the ground where it was painted.
pub spec fn Enlarged.holds_back_weightless<Label: Key + Copy + Owned>(
  self,
  options: Options<Label>,
  scale: Int,
) -> Bool {
  every id, region in @regions {
    if options.is_weightless(region.label) {
      never_gains(@painted_region_ids, @region_ids, scale, id)
    }
  }
}

// Two regions of one label meet at a corner exactly if they did in the painting. So each label
// keeps its number of regions even for someone who counts a corner as a connection.
pub spec fn Enlarged.keeps_corner_links<Label: Key + Copy + Owned>(self) -> Bool {
  every a, first in @regions {
    every b, second in @regions {
      if a != b and first.label == second.label {
        meet(@region_ids, a, b) == meet(@painted_region_ids, a, b)
      }
    }
  }
}

// The passage's traveler has every way that was painted, and no other. Its barriers are still
// joined.
pub spec fn Enlarged.keeps_passage<Label: Key + Copy + Owned>(
  self,
  passage: Passage<Label>,
  scale: Int,
) -> Bool {
  opaque

  ground = Ground {
    painted: @painted_region_ids,
    ids: @region_ids,
    usable: @regions.map(region => passage.labels.has(region.label)),
    scale,
    side: (scale * passage.width_percent + 99) / 100,
  }

  ground.has_every_way()
    and opens_no_way(ground.painted, ground.ids, ground.usable)
    and keeps_barriers(ground.painted, ground.ids, ground.usable)
}
