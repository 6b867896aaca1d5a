// Takes a fresh canvas through its stages. Each one doubles it, and then reshapes its borders.

import random

import ./borders
import ./canvas { Canvas, layout_carries_over }
import ./places { never_gains, stays_in_place }
import ./style { Style }

pub fn grow(edit canvas: Canvas, doublings: Int, style: Style, edit rng: random.Rng) {
  proved require doublings >= 0, identical(canvas.ids, canvas.painted)
  proved require style.weighs_labels_of(canvas), canvas.can_grow_by(4.power(doublings))
  claim canvas.regions.size == old canvas.regions.size
  claim canvas.has_rules_of(old canvas, 4.power(doublings))
  claim canvas.scale == 2.power(doublings)
  claim canvas.has_layout_of(old canvas)
  claim stays_in_place(old canvas.ids, canvas.ids, 2.power(doublings))
  claim every id, region in old canvas.regions {
    if style.has_zero_weight(region.label) {
      never_gains(old canvas.ids, canvas.ids, 2.power(doublings), id)
    }
  }

  proof places.painting_is_in_place(canvas.ids)
  for done in 0..doublings {
    invariant canvas.has_rules_of(old canvas, 4.power(done))
    invariant canvas.can_grow_by(4.power(doublings - done))

    // Each claim is true of the painting itself, and each stage keeps it true.
    invariant canvas.has_layout_of(old canvas)
    invariant stays_in_place(old canvas.ids, canvas.ids, 2.power(done))
    invariant every id, region in old canvas.regions {
      if style.has_zero_weight(region.label) {
        never_gains(old canvas.ids, canvas.ids, 2.power(done), id)
      }
    }

    spec before = canvas
    canvas.double()
    spec doubled = canvas
    borders.reshape(edit canvas, style, done + 1, edit rng)

    // The layout outlasts the doubling, and then the reshaping.
    proof layout_carries_over(old canvas, before, doubled)
    proof layout_carries_over(old canvas, doubled, canvas)
    proof places.shrinking_never_gains(
      old canvas.ids,
      before.ids,
      doubled.ids,
      canvas.ids,
      2.power(done),
    )
    proof places.nudging_stays_in_place(
      old canvas.ids,
      before.ids,
      doubled.ids,
      canvas.ids,
      2.power(done),
    )
  }
}
