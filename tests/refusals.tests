// The calls that `enlarge` refuses. Faulty passages are in passages.tests.

import labelmap { AreaRange, Cell, Grid, Options }
import random

import ./helpers { coast, enlarge_text, island, painting, passage, weighted }

fn refusal(text: Str, doublings: Int, options: Options<Char>) -> Text? {
  _ = enlarge_text(text, doublings, options) catch error { return "{error}" }
  none
}

test "an impossible size is refused" {
  expect enlarge_text("~", -1) fails :negative_doublings
  expect enlarge_text("~", each(16, 31, 32, Int.max_value())) fails :too_large

  // This would be just one cell too many.
  var rng = random.new(1)
  expect labelmap.enlarge(Grid<Int>.of_rows([[0, 0], [0, 0]]), 15, edit rng) fails :too_large
}

test "a roughness outside 0 to 1 is refused" {
  roughness = each(-0.1, 1.1, 0.0 / 0.0)
  expect enlarge_text("~", 1, Options { roughness }) fails :bad_roughness(_)
}

test "an area range that's negative or leaves out the painted size is refused" {
  (min_percent, max_percent) = each((-1, 100), (101, 200), (0, 99))
  area = AreaRange { min_percent, max_percent }
  expect enlarge_text("~", 1, Options { area }) fails :bad_area_range(_)
  area_by_label = Map.of_pairs([('~', area)])
  expect enlarge_text("~", 1, Options { area_by_label }) fails :bad_area_range(_)
}

test "a weight that's negative or isn't finite is refused" {
  weight = each(-1.0, F64.infinity(), 0.0 / 0.0)
  expect enlarge_text(coast, 1, weighted(1.0, weight)) fails :bad_weight(_)
}

test "a painting in which forbidden labels share an edge is refused" {
  options = Options<Char> { keep_apart: [each(('~', '^'), ('^', '~'))] }
  expect enlarge_text("..~/..^", each(0, 2), options) fails :already_touching(
    Cell { x: 2, y: 0 },
    Cell { x: 2, y: 1 },
  )
}

test "a label can't be kept apart from itself" {
  expect enlarge_text("~.", 1, Options { keep_apart: [('~', '~')] }) fails :kept_apart_from_itself
}

test "a call that fails draws no random numbers" {
  (doublings, options) = each(
    (-1, Options<Char> {}),
    (16, Options<Char> {}),
    (1, weighted(-1.0, 1.0)),
    (1, Options<Char> { roughness: 2.0 }),
    (1, Options<Char> { area: AreaRange { min_percent: 0, max_percent: 99 } }),
    (1, Options<Char> { keep_apart: [('~', '~')] }),
    (1, Options<Char> { keep_apart: [('~', '.')] }),
  )

  var rng = random.new(1), untouched = random.new(1)
  expect labelmap.enlarge(painting(island), doublings, edit rng, options) fails _
  expect rng.next() == untouched.next()
}

test "a refusal says what's wrong" {
  expect refusal("..~/..^", 1, Options { keep_apart: [('~', '^')] })
    == "the painted cells (2, 0) and (2, 1) share an edge, but their labels are to be kept apart"
  expect refusal("~", 16, Options {}) == "the enlarged map would have more than 4,294,967,295 cells"
  expect refusal("~", 1, Options { area: AreaRange { min_percent: 0, max_percent: 99 } })
    == "an area range of 0% to 99% is negative or leaves out 100%"
  expect refusal("~", 1, Options { passages: [passage("~", 0)] })
    == "a passage's width of 0% isn't between 1% and 100%"
}
