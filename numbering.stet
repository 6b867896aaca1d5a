// Numbers the caller's labels, so that the canvas needn't know their type.

part of labelmap

// Numbers the different labels in the order that they first appear.
fn number_labels<Label: Key + Copy + Owned>(labels: [Label]) -> Map<Label, LabelId> {
  claim every label in labels { result.has(label) }
  claim are_distinct(result) and are_positions(result)

  var ids = Map<Label, LabelId>()
  for label in labels {
    invariant are_positions(ids)

    if not ids.has(label) { ids[label] = ids.size }
  }

  ids
}

// Each label's number is its position in the Map.
spec fn are_positions<Label: Key + Copy + Owned>(ids: Map<Label, LabelId>) -> Bool {
  opaque

  every label, id in ids { id < ids.size and ids.keys()[id] == label }
}

spec fn are_distinct<Label: Key + Copy + Owned>(ids: Map<Label, LabelId>) -> Bool {
  every a, a_id in ids {
    every b, b_id in ids { a == b or a_id != b_id }
  }
}

// A pair is left out if the map lacks one of its labels, since it can never come to touch.
fn number_pairs<Label: Key + Copy + Owned>(
  pairs: [(Label, Label)],
  ids: Map<Label, LabelId>,
) -> LabelPairs {
  claim every (a, b) in pairs {
    if ids.has(a) and ids.has(b) { result.has((ids[a], ids[b])) }
  }

  claim every numbers in result {
    any (a, b) in pairs { ids.has(a) and ids.has(b) and numbers == (ids[a], ids[b]) }
  }

  var numbered: LabelPairs = Set()
  for (a, b) in pairs {
    if ids.has(a) and ids.has(b) { numbered.add((ids[a], ids[b])) }
  }

  numbered
}

// What the canvas keeps of numbered labels holds of the caller's own.
proof fn numbers_keep_labels_apart<Label: Key + Copy + Owned>(
  labels: Grid<Label>,
  canvas: Canvas,
  numbers: Map<Label, LabelId>,
  pairs: [(Label, Label)],
) {
  require are_distinct(numbers)
  require canvas.ids.has_shape_of(labels),
    every cell: Cell {
      if canvas.ids.has(cell) {
        numbers.has(labels.at(cell))
          and numbers[labels.at(cell)] == label_of(canvas.regions, canvas.ids.at(cell))
      }
    }

  require every (a, b) in pairs {
    a != b
      and (not numbers.has(a)
        or not numbers.has(b)
        or canvas.forbidden.has((numbers[a], numbers[b])))
  }

  claim are_kept_apart(labels, pairs)
}
