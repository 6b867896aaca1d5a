// Trims the spikes off a finished map. The Canvas decides which of them can go.

must only panic explicitly

import ./canvas { Canvas, layout_carries_over }
import ./contacts { keeps_contacts }
import ./grid { Cell }
import ./places { stays_in_place }
import ./regions { max_cells }
import ./spikes { differs_by_trims, spike_at }
import ./style { Style }

pub fn trim(edit canvas: Canvas, style: Style) {
  proved require style.weighs_labels_of(canvas)
  proved require stays_in_place(canvas.painted, canvas.ids, canvas.scale)
  claim canvas.has_rules_of(old canvas, 1)
  claim canvas.has_layout_of(old canvas)
  claim keeps_contacts(old canvas.ids, canvas.ids)
  claim canvas.scale == old canvas.scale
    and stays_in_place(canvas.painted, canvas.ids, canvas.scale)
  claim style.holds_back_weightless(old canvas, canvas.ids)
  claim differs_by_trims(old canvas.ids, canvas.ids)

  var pending = spikes.find_cells(canvas.ids)

  // Each trim shortens the borders by two edges, so the count can't run out. Unlike a `loop`, this
  // is seen to end by an importer who doesn't prove the package's claims.
  for _ in 0..max_cells {
    invariant every each in pending { (old canvas.ids).has(each) }

    var next = List<Cell>(), has_trimmed = false
    for cell in pending {
      invariant differs_by_trims(old canvas.ids, canvas.ids)

      spike = spike_at(canvas.ids, cell) else continue
      if style.is_weightless(canvas.regions[spike.winner].label) { continue }

      spec before = canvas
      if canvas.try_trim(spike) {
        proof spikes.trims_go_on(old canvas.ids, before.ids, canvas.ids, spike)
        has_trimmed = true
        next.push(spike.stem)  // No other cell can have become a spike.
      } else {
        next.push(cell)  // A trim somewhere else may make room for it in an area range.
      }

      proof layout_carries_over(old canvas, before, canvas)
    }

    if not has_trimmed { return }
    pending = next
  }
}
