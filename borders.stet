// Makes the borders of a freshly doubled map look natural. This module only proposes changes. The
// Canvas decides which are safe, so the look can be tuned here without risk to the layout.

must only panic explicitly

part proofs/loosening

import random

import ./canvas { Canvas, layout_carries_over }
import ./grid { Cell, Grid }
import ./quads { is_freshly_doubled, is_in_reach, is_nudged, keeps_anchors, quad_at, starts_quad }
import ./quotas { Quotas }
import ./regions { RegionId }
import ./style { Style }

// A label that outweighed its neighbor by much more would win every cell, and advance in a straight
// line. At this ratio it already goes most of the way that a border can move.
const max_weight_ratio = 4.0

// How much each surrounding cell multiplies the odds of its own label. It runs from 8 for the
// smoothest map to about 1.1 for the roughest, on a curve that was chosen by eye.
fn cohesion_of(style: Style) -> F64 { 8.0 / (1.0 + 6.0 * style.roughness) }

// A cell that may change at this scale. It may only join one of the regions that were beside it
// just after the doubling, so that a region can't creep along a border and stray from its place.
type LooseCell { cell: Cell, candidates: [RegionId; 3] }

// `stage` counts the doublings so far, including this one.
pub fn reshape(edit canvas: Canvas, style: Style, stage: Int, edit rng: random.Rng) {
  require stage > 0
  proved require is_freshly_doubled(canvas.ids), style.weighs_labels_of(canvas)
  claim canvas.has_rules_of(old canvas, 1)
  claim canvas.has_layout_of(old canvas)
  claim is_nudged(old canvas.ids, canvas.ids) and keeps_anchors(old canvas.ids, canvas.ids)
  claim style.holds_back_weightless(old canvas, canvas.ids)

  var cells = loose_cells(canvas.ids, edit rng)
  var quotas = Quotas(canvas, style, stage)

  // The first pass is pure noise, which breaks up straight lines, and the others smooth it.
  for cohesion in [1.0, cohesion_of(style), cohesion_of(style)] {
    invariant are_loose_in(old canvas.ids, cells) and leave_anchors(old canvas.ids, cells)
    invariant differs_only_in(old canvas.ids, canvas.ids, cells)

    // In a fixed order, the top of a region would use up all the area that it may gain or lose.
    rng.shuffle(edit cells)
    for loose in cells {
      invariant is_nudged(old canvas.ids, canvas.ids)
      invariant differs_only_in(old canvas.ids, canvas.ids, cells)
      invariant style.holds_back_weightless(old canvas, canvas.ids)

      rival = loose.pick_rival(canvas.ids, edit rng) else continue
      (loser, winner) = (canvas.ids.at(loose.cell), canvas.ids.at(rival))
      if not quotas.allow_move(loser, winner) { continue }

      if happens(chance_to_adopt(canvas, style, loose.cell, rival, cohesion), edit rng) {
        spec before = canvas
        if canvas.try_adopt(loose.cell, rival) { quotas.count_move(loser, winner) }
        proof layout_carries_over(old canvas, before, canvas)
      }
    }
  }
}

// Finds the cells on borders. At least one cell of each quad is left out, or smoothing
// would wear peninsulas away and fill in bays.
fn loose_cells(ids: Grid<RegionId>, edit rng: random.Rng) -> List<LooseCell> {
  proved require is_freshly_doubled(ids)
  claim are_loose_in(ids, result) and leave_anchors(ids, result)

  var cells = List<LooseCell>()
  for top in 0..ids.height by 2 {
    for left in 0..ids.width by 2 {
      // Each quad is visited once, so it can't lose its anchor later.
      invariant are_found_before(ids, cells, left, top)

      spec before = cells
      loosen_quad(edit cells, ids, left, top, edit rng)
      proof quad_keeps_an_anchor(ids, before, cells, left, top)
    }
  }

  cells
}

// Adds the loose cells of one quad.
inline fn loosen_quad(
  edit cells: List<LooseCell>,
  ids: Grid<RegionId>,
  left: Size,
  top: Size,
  edit rng: random.Rng,
) {
  proved require is_freshly_doubled(ids), starts_quad(ids, Cell { x: left, y: top })
  claim adds_to_quad(ids, old cells, cells, left, top) and cells.size <= old cells.size + 3

  start = cells.size
  own = ids.at(Cell { x: left, y: top })
  for (y, outer_y) in [(top, top - 1), (top + 1, top + 2)] {
    invariant adds_to_quad(ids, old cells, cells, left, top)

    for (x, outer_x) in [(left, left - 1), (left + 1, left + 2)] {
      horizontal = ids.get(Cell { x: outer_x, y }) else own
      vertical = ids.get(Cell { x, y: outer_y }) else own
      if horizontal != own or vertical != own {
        cells.push(LooseCell { cell: Cell { x, y }, candidates: [own, horizontal, vertical] })
      }
    }
  }

  if cells.size == start + 4 { _ = cells.swap_remove(start + rng.below(4)) }
}

// Picks a neighbor whose region the cell could move to, if there is one.
fn LooseCell.pick_rival(self, ids: Grid<RegionId>, edit rng: random.Rng) -> Cell? {
  require ids.has(@cell)
  claim if result is some(rival) { @can_join(ids, rival) }

  var rivals = [@cell; 4], count = 0
  for neighbor in @cell.neighbors() {
    invariant every at in 0..count { @can_join(ids, rivals[at]) }

    if ids.get(neighbor) is some(id) and id != ids.at(@cell) and @candidates.has(id) {
      rivals[count] = neighbor
      count += 1
    }
  }

  rng.choice(rivals[..count])
}

fn chance_to_adopt(canvas: Canvas, style: Style, cell: Cell, rival: Cell, cohesion: F64) -> F64 {
  require canvas.ids.has(cell), canvas.ids.has(rival)
  proved require style.weighs_labels_of(canvas)
  claim if style.has_zero_weight(canvas.label_at(rival)) { result == 0.0 }

  (current, proposed) = (canvas.label_at(cell), canvas.label_at(rival))
  if style.is_weightless(proposed) { return 0.0 }

  ring = canvas.ring(cell)
  lead = ring.count(label => label == current) - ring.count(label => label == proposed)

  // A weightless label can't win a cell back, so noise would never be smoothed away, and a push
  // would take its whole edge. Only its surroundings count.
  if style.is_weightless(current) { return 1.0 / (1.0 + cohesion_of(style).powi(lead)) }

  ratio = (style.weights[current] / style.weights[proposed]).clamp(
    1.0 / max_weight_ratio,
    max_weight_ratio,
  )
  odds_against = ratio * cohesion.powi(lead)
  1.0 / (1.0 + odds_against)
}

// The same as `rng.chance`, with the claim that the rule for a weight of 0 rests on.
fn happens(chance: F64, edit rng: random.Rng) -> Bool {
  claim if chance == 0.0 { not result }

  rng.chance(chance)
}
