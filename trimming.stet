// Trims the spikes off a finished map. The Canvas decides which of them can go.

must only panic explicitly

import ./borders { Style }
import ./canvas { Canvas }
import ./grid { Cell }
import ./spikes { spike_at }

pub fn trim(edit canvas: Canvas, style: Style) {
  proved require style.weighs_labels_of(canvas)

  // A trim can make room in an area range for a spike that was refused anywhere on the map, so the
  // sweeps go on until one changes nothing. Each trim shortens the borders, so the count can't run
  // out first. As in `regions.flood`, it's there so that an importer sees that the loop ends.
  for _ in 0..canvas.ids.width * canvas.ids.height + 1 {
    if not sweep(edit canvas, style) { return }
  }
}

// Tries each cell in reading order. Returns whether any was trimmed.
fn sweep(edit canvas: Canvas, style: Style) -> Bool {
  proved require style.weighs_labels_of(canvas)

  var has_trimmed = false
  for y in 0..canvas.ids.height {
    for x in 0..canvas.ids.width {
      if trim_whisker(edit canvas, style, Cell { x, y }) { has_trimmed = true }
    }
  }

  has_trimmed
}

// Trims a spike, then its stem if that has become one, and so on, or a long whisker could take a
// sweep for each cell. Returns whether the tip was trimmed.
inline fn trim_whisker(edit canvas: Canvas, style: Style, tip: Cell) -> Bool {
  require canvas.ids.has(tip)
  proved require style.weighs_labels_of(canvas)

  var cell = tip
  for trimmed in 0..canvas.ids.width * canvas.ids.height {
    spike = spike_at(canvas.ids, cell) else return trimmed > 0
    can_gain = style.weights[canvas.regions[spike.winner].label] != 0.0
    if not (can_gain and canvas.try_trim(spike)) { return trimmed > 0 }
    cell = spike.stem
  }

  true
}
