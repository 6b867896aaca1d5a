// Why what the canvas keeps of numbered labels holds of the caller's own.

part of labelmap

proof fn numbers_keep_labels_apart<Label: Key + Copy + Owned>(
  labels: Grid<Label>,
  canvas: Canvas,
  numbers: Map<Label, LabelId>,
  pairs: [(Label, Label)],
) {
  require are_distinct(numbers)
  require canvas.ids.has_shape_of(labels),
    every cell: Cell {
      if canvas.ids.has(cell) {
        numbers.has(labels.at(cell))
          and numbers[labels.at(cell)] == label_of(canvas.regions, canvas.ids.at(cell))
      }
    }

  require every (a, b) in pairs {
    a != b
      and (not numbers.has(a)
        or not numbers.has(b)
        or canvas.forbidden.has((numbers[a], numbers[b])))
  }

  claim are_kept_apart(labels, pairs)
}
