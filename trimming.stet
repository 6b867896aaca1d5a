// Trims the spikes off a finished map. The Canvas decides which of them can go.

must only panic explicitly

import ./borders { Style }
import ./canvas { Canvas }
import ./grid { Cell }
import ./regions { max_cells }
import ./spikes { spike_at }

pub fn trim(edit canvas: Canvas, style: Style) {
  proved require style.weighs_labels_of(canvas)

  var pending = spikes.find_cells(canvas.ids)

  // Each trim shortens the borders by two edges, so the count can't run out. Unlike a `loop`, this
  // is seen to end by an importer who doesn't prove the package's claims.
  for _ in 0..max_cells {
    var next = List<Cell>(), has_trimmed = false
    for cell in pending {
      spike = spike_at(canvas.ids, cell) else continue
      if style.weights[canvas.regions[spike.winner].label] == 0.0 { continue }

      if canvas.try_trim(spike) {
        has_trimmed = true
        next.push(spike.stem)  // No other cell can have become a spike.
      } else {
        next.push(cell)  // A trim somewhere else may make room for it in an area range.
      }
    }

    if not has_trimmed { return }
    pending = next
  }
}
