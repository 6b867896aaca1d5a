// How a legend and a canvas stand for the caller's painting and options.

part of labelmap

// The legend has an entry for each region of the painting `ids`, and a number for each label.
spec fn Legend.describes(self, ids: Grid<RegionId>) -> Bool {
  ids.width * ids.height <= max_cells
    and has_only_ids_below(ids, @labels.size)
    and has_whole_regions(ids)
    and @has_no_joined_regions(ids)
    and (every id, area in @areas {
      area == area_of(ids, id) and 0 < area <= ids.width * ids.height
    })
    and (every label in @labels { @label_ids.has(label) })
    and are_distinct(@label_ids)
    and are_positions(@label_ids)
}

spec fn Legend.has_no_joined_regions(self, ids: Grid<RegionId>) -> Bool {
  opaque

  every a: Cell {
    every b: Cell {
      if ids.has(a) and ids.has(b) and a.is_next_to(b) and ids.at(a) != ids.at(b) {
        @labels.get(ids.at(a)) != @labels.get(ids.at(b))
      }
    }
  }
}

// Each painted cell has the label that the legend gives its region.
spec fn Legend.has_labels_of(self, painted: Grid<Label>, ids: Grid<RegionId>) -> Bool {
  ids.has_shape_of(painted) and every cell: Cell {
    if ids.has(cell) {
      ids.at(cell) < @labels.size and @labels[ids.at(cell)] == painted.at(cell)
    }
  }
}

// The contact's two cells share an edge, and their labels make one of the pairs.
spec fn Legend.has_contact(
  self,
  ids: Grid<RegionId>,
  contact: ForbiddenContact,
  pairs: [(Label, Label)],
) -> Bool {
  if not ids.has(contact.cell) or not ids.has(contact.neighbor) { return false }
  (a, b) = (ids.at(contact.cell), ids.at(contact.neighbor))
  contact.cell.is_next_to(contact.neighbor)
    and a < @labels.size
    and b < @labels.size
    and (pairs.has((@labels[a], @labels[b])) or pairs.has((@labels[b], @labels[a])))
}

// The canvas has the labels, ranges, forbidden pairs and travelers that the call asked for.
spec fn follows_options<Label: Key + Copy + Owned>(
  canvas: Canvas,
  legend: Legend<Label>,
  options: Options<Label>,
) -> Bool {
  numbers = legend.label_ids
  canvas.regions.size == legend.labels.size
    and (every id, region in canvas.regions {
      numbers.has(legend.labels[id])
        and region.label == numbers[legend.labels[id]]
        and region.range == (options.area_by_label.get(legend.labels[id]) else options.area)
    })
    and (every (a, b) in options.keep_apart {
      if numbers.has(a) and numbers.has(b) { canvas.forbidden.has((numbers[a], numbers[b])) }
    })
    and canvas.travelers.size == options.passages.size
    and every at, passage in options.passages {
      passage.has_traveler(canvas.travelers[at], legend.labels)
    }
}

spec fn Passage.has_traveler(self, traveler: Traveler, labels: [Label]) -> Bool {
  opaque

  traveler.width_percent == @width_percent
    and traveler.usable == labels.map(label => @labels.has(label))
}

proof fn travelers_keep_passages<Label: Key + Copy + Owned>(
  map: Enlarged<Label>,
  labels: [Label],
  passages: [Passage<Label>],
  travelers: [Traveler],
  scale: Int,
) {
  require map.regions.size == labels.size,
    every id, region in map.regions { identical(region.label, labels[id]) }
  require travelers.size == passages.size
  require every at, passage in passages { passage.has_traveler(travelers[at], labels) }
  require every traveler in travelers {
    traveler.is_suited_by(map.painted_region_ids, map.region_ids, scale)
  }

  claim every at, passage in passages { map.keeps_passage(passage, scale) } by {
    prove travelers[at].usable == map.regions.map(region => passage.labels.has(region.label))
  }
}
