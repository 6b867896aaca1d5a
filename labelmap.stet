// Enlarges a small grid of labels into a large, organic one with the same layout.
//
//     painted = labelmap.parse("~~~~\n~.T~\n~~~~")
//     var rng = random.new(7)
//     map = labelmap.enlarge(painted, 5, edit rng)  // 128 by 96 cells

pub module

// There's no `must not panic` here, since an importer's release would then reject each guard in
// generic code whose proof needs a claim. The functions claim `never panics` instead.
must terminate

part arguments, legend, numbering, promises, proofs/translating

import random

import ./area { is_within }
import ./canvas { Canvas }
import ./contacts { keeps_borders_and_gaps, keeps_enclosures, keeps_sides, meet }
import ./forbidden_pairs { ForbiddenContact, LabelPairs }
import ./grid
import ./growing { grow }
import ./places { never_gains, stays_in_place }
import ./region_states { LabelId, RegionState, label_of }
import ./regions {
  area_of, has_only_ids_below, has_whole_regions, ids_match_connections, max_cells,
}
import ./style { Style }
import ./travelers { Traveler }
import ./trimming { trim }
import ./ways { Ground, keeps_barriers, opens_no_way }

pub type AreaRange = area.AreaRange
pub type Cell = grid.Cell
pub type Grid<T: Copy + Owned> = grid.Grid<T>
pub type GridError = grid.GridError
pub type RegionId = regions.RegionId

// An option may name a label that the map doesn't have, so that one Options can serve many maps.
pub data Options<Label: Key + Copy + Owned> {
  // How hard each label pushes into its neighbors. Only ratios matter, and one above 4 counts as 4.
  // A label that's left out has a weight of 1, and one with a weight of 0 never gains a cell.
  weights: Map<Label, F64> = Map(),
  // Pairs of labels that may not share an edge. The order within a pair doesn't matter.
  keep_apart: List<(Label, Label)> = [],
  // From 0 for rounded borders to 1 for ragged ones.
  roughness: F64 = 0.5,
  // The range for each region whose label isn't in `area_by_label`.
  area: AreaRange = AreaRange { min_percent: 75, max_percent: 125 },
  area_by_label: Map<Label, AreaRange> = Map(),
  // The ways that have to stay wide enough to travel. Their order doesn't matter.
  passages: List<Passage<Label>> = [],
  // After the last doubling, each cell with one other label across three or four of its edges takes
  // that label, until none is left. One stays only if trimming it would break another rule.
  trim_spikes: Bool = false,
}

// The ground that one kind of traveler can use. The traveler is a square, which fits through every
// way that was painted on these labels, and gets no new way between their regions. Other labels are
// its barriers, which stay shut even where they only meet at a corner.
pub data Passage<Label: Key + Copy + Owned> {
  labels: List<Label>,
  // The square's side, from 1 to 100 percent of a painted cell's. It's rounded up to fine cells.
  width_percent: Int,
}

// A region of the painting, and what became of it.
pub data Region<Label: Copy + Owned> {
  label: Label,
  painted_cell: Cell,  // Its first cell in the painting, in reading order.
  painted_area: Int,   // In cells of the painting.
  area: Int,           // In cells of the enlarged map.
}

// A RegionId is a position in `regions`.
pub data Enlarged<Label: Copy + Owned> {
  labels: Grid<Label>,
  region_ids: Grid<RegionId>,
  painted_region_ids: Grid<RegionId>,
  regions: List<Region<Label>>,
}

pub type EnlargeError =
  | negative_doublings
  | too_large
  | bad_weight(F64)
  | bad_roughness(F64)
  | bad_area_range(AreaRange)
  | kept_apart_from_itself
  | already_touching(Cell, Cell)
  | bad_passage_width(Int)
  | passage_without_labels

EnlargeError is Shown {
  fn text(self) -> Text {
    match self {
      :negative_doublings => "the number of doublings is negative"
      :too_large => "the enlarged map would have more than {max_cells.with_commas()} cells"
      :bad_weight(weight) => "a weight of {weight} is negative or isn't finite"
      :bad_roughness(roughness) => "a roughness of {roughness} isn't between 0 and 1"
      :bad_area_range(range) => "an area range of {range.min_percent}% to {range.max_percent}% "
        + "is negative or leaves out 100%"
      :kept_apart_from_itself => "a label can't be kept apart from itself"
      :already_touching(a, b) =>
        "the painted cells ({a.x}, {a.y}) and ({b.x}, {b.y}) share an edge, "
          + "but their labels are to be kept apart"
      :bad_passage_width(percent) => "a passage's width of {percent}% isn't between 1% and 100%"
      :passage_without_labels => "a passage has no labels"
    }
  }
}

// Reads a grid that has a line for each row, and a character for each cell.
pub fn parse(text: Str) -> Grid<Char> fails GridError {
  claim never panics

  grid.parse(text)
}

// Writes a grid as `parse` reads it, with no line break after the last row. Nothing is escaped, so
// a label that's a CR, an LF or a byte order mark may not read back.
pub fn to_text(labels: Grid<Char>) -> Text {
  claim never panics

  grid.to_text(labels)
}

// Doubles a map's width and height `doublings` times, and reshapes its borders each time. From the
// same random numbers, fewer doublings give an earlier stage of the same map, before any trimming.
pub fn enlarge<Label: Key + Copy + Owned>(
  painted: Grid<Label>,
  doublings: Int,
  edit rng: random.Rng,
  options: Options<Label> = Options {},
) -> Enlarged<Label> fails EnlargeError {
  claim never panics
  claim terminates

  // A valid call is accepted. Any other is told why, and draws no random numbers.
  claim succeeds == can_enlarge(painted, doublings, options)
  claim if fails error { error.is_true_of(painted, doublings, options) }
  claim if fails { identical(rng, old rng) }

  // One list of regions describes both maps, so each label has the same number in both.
  claim if succeeds {
    are_regions_of(painted, result.painted_region_ids, result.regions)
  }

  claim if succeeds {
    are_regions_of(result.labels, result.region_ids, result.regions)
  }

  claim if succeeds { are_kept_apart(result.labels, options.keep_apart) }
  claim if succeeds { result.keeps_areas(options, 4.power(doublings)) }

  // Each region stays where it was painted, among the same neighbors.
  claim if succeeds {
    result.labels.width == painted.width * 2.power(doublings)
      and result.labels.height == painted.height * 2.power(doublings)
      and stays_in_place(result.painted_region_ids, result.region_ids, 2.power(doublings))
  }

  claim if succeeds {
    keeps_borders_and_gaps(result.painted_region_ids, result.region_ids)
  }

  claim if succeeds { keeps_sides(result.painted_region_ids, result.region_ids) }
  claim if succeeds {
    keeps_enclosures(result.painted_region_ids, result.region_ids)
  }

  claim if succeeds { result.keeps_corner_links() }
  claim if succeeds { result.holds_back_weightless(options, 2.power(doublings)) }

  // Each traveler fits through every way that was painted for it, and gets no other. Its barriers
  // stay joined, even where they only meet at a corner.
  claim if succeeds {
    every passage in options.passages { result.keeps_passage(passage, 2.power(doublings)) }
  }

  check_size(i128(painted.width) * painted.height, doublings)
  options.check()

  (ids, legend) = read_painting(painted)
  style = options.style(legend.label_ids)
  var canvas = start_canvas(ids, legend, options) catch contact {
    fail :already_touching(contact.cell, contact.neighbor)
  }

  grow(edit canvas, doublings, style, edit rng)
  if options.trim_spikes { trim(edit canvas, style) }
  assemble(canvas, legend, proof_only(options))
}
