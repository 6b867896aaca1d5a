// Refuses the sizes and options that `enlarge` can't take.

part of labelmap

fn check_size(painted_cells: i128, doublings: Int) fails EnlargeError {
  require painted_cells > 0
  claim succeeds == (doublings >= 0 and painted_cells * 4.power(doublings) <= max_cells)
  claim if fails error {
    error == if doublings < 0 { :negative_doublings } else { :too_large }
  }

  if doublings < 0 { fail :negative_doublings }
  growth = 4.checked_pow(doublings) else fail :too_large
  if painted_cells > max_cells or painted_cells * growth > max_cells { fail :too_large }
}

fn Options.check(self) fails EnlargeError {
  claim succeeds == @are_valid()
  claim if fails error { @have_fault(error) }

  for _, weight in @weights {
    if not weight.is_finite() or weight < 0.0 { fail :bad_weight(weight) }
  }

  if @keep_apart.any(((a, b)) => a == b) { fail :kept_apart_from_itself }
  if not (0.0 <= @roughness <= 1.0) { fail :bad_roughness(@roughness) }
  for range in @area_by_label.values() + [@area] {
    if not range.is_valid() { fail :bad_area_range(range) }
  }

  // The order of the passages mustn't decide which fault is reported.
  if @passages.any(passage => passage.labels.is_empty()) { fail :passage_without_labels }
  for percent in @passages.map(passage => passage.width_percent).sorted() {
    if not (1 <= percent <= 100) { fail :bad_passage_width(percent) }
  }
}
