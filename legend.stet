// Turns the caller's painting and options into a canvas, and the finished canvas into the result.

part of labelmap

// What a painting's region ids stand for. Each list has an item for each region.
type Legend<Label: Key + Copy + Owned> {
  labels: List<Label>,
  first_cells: List<Cell>,
  areas: List<Size>,
  label_ids: Map<Label, LabelId>,
} where first_cells.size == labels.size and areas.size == labels.size

// Returns each painted cell's region, and the legend for those.
fn read_painting<Label: Key + Copy + Owned>(
  painted: Grid<Label>,
) -> (Grid<RegionId>, Legend<Label>) {
  proved require painted.width * painted.height <= max_cells
  claim result.1.describes(result.0) and result.1.has_labels_of(painted, result.0)
  claim ids_match_connections(painted, result.0)

  found = regions.find(painted)
  proof regions.areas_are_bounded(found.ids)
  labels = found.first_cells.map(cell => painted.at(cell))
  (areas, label_ids) = (found.areas(), number_labels(labels))
  (found.ids, Legend { labels, first_cells: found.first_cells, areas, label_ids })
}

fn start_canvas<Label: Key + Copy + Owned>(
  take ids: Grid<RegionId>,
  legend: Legend<Label>,
  options: Options<Label>,
) -> Canvas fails ForbiddenContact {
  proved require legend.describes(ids), options.are_valid()
  claim if succeeds {
    identical(result.painted, old ids) and identical(result.ids, old ids)
  }

  claim if succeeds { follows_options(result, legend, options) }
  claim if succeeds {
    every id, region in result.regions { region.nominal_area == legend.areas[id] }
  }

  claim if fails contact { legend.has_contact(old ids, contact, options.keep_apart) }

  Legend { labels, areas, label_ids, .. } = legend
  states = List.filled_by(labels.size, id => {
    RegionState(label_ids[labels[id]], areas[id], options.area_range(labels[id]))
  })

  forbidden = number_pairs(options.keep_apart, label_ids)
  travelers = options.passages.map(passage => passage.traveler(labels))
  Canvas(ids, states, forbidden, travelers)
}

fn Options.area_range(self, label: Label) -> AreaRange { @area_by_label.get(label) else @area }

fn Options.style(self, label_ids: Map<Label, LabelId>) -> Style {
  proved require are_positions(label_ids)
  claim every label, id in label_ids {
    id < result.weights.size and result.has_zero_weight(id) == @is_weightless(label)
  }

  weights = label_ids.keys().map(label => @weights.get(label) else 1.0)
  Style { roughness: @roughness, weights }
}

// `labels` has each region's label.
fn Passage.traveler(self, labels: [Label]) -> Traveler {
  require 1 <= @width_percent <= 100
  claim @has_traveler(result, labels)

  Traveler { usable: labels.map(label => @labels.has(label)), width_percent: @width_percent }
}

// Its claims restate what the canvas has kept, in terms of the caller's own labels and options.
fn assemble<Label: Key + Copy + Owned>(
  take canvas: Canvas,
  legend: Legend<Label>,
  options: ProofOnly<Options<Label>>,
) -> Enlarged<Label> {
  proved require legend.describes(canvas.painted), options.are_valid()
  proved require follows_options(canvas, legend, options)
  proved require keeps_borders_and_gaps(canvas.painted, canvas.ids)
  claim are_regions_of(result.labels, result.region_ids, result.regions)
  claim are_kept_apart(result.labels, options.keep_apart)
  claim keeps_sides(result.painted_region_ids, result.region_ids)
  claim keeps_enclosures(result.painted_region_ids, result.region_ids)
  claim every passage in options.passages { result.keeps_passage(passage, old canvas.scale) }

  labels = canvas.labeled(legend.labels)
  proof numbers_keep_labels_apart(labels, canvas, legend.label_ids, options.keep_apart)
  map = Enlarged {
    labels,
    regions: List.filled_by(legend.labels.size, id => Region {
      label: legend.labels[id],
      painted_cell: legend.first_cells[id],
      painted_area: legend.areas[id],
      area: canvas.regions[id].area,
    }),
    painted_region_ids: canvas.painted,
    region_ids: canvas.ids,
  }

  proof contacts.sides_are_kept(map.painted_region_ids, map.region_ids)
  proof contacts.enclosures_are_kept(map.painted_region_ids, map.region_ids)
  proof travelers_keep_passages(
    map,
    legend.labels,
    options.passages,
    old canvas.travelers,
    old canvas.scale,
  )
  map
}
