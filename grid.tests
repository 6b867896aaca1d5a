import random

import ./survey

test "a cell is found by its column and row" {
  var grid = parse("abc\nd≈f\n")
  expect (grid.width, grid.height) == (3, 2)
  expect grid.at(Cell { x: 2, y: 0 }) == 'c' and grid.get(Cell { x: 1, y: 1 }) == '≈'

  grid.set(Cell { x: 0, y: 1 }, 'x')
  expect grid == parse("abc\r\nx≈f")
}

test "there is nothing outside the grid" {
  (x, y) = each((-1, 0), (3, 0), (0, -1), (0, 2))
  expect parse("abc\ndef").get(Cell { x, y }) is none
}

test "a grid is a rectangle with at least one cell" {
  expect parse(each("", "\n\n")) fails :empty
  expect parse("ab\nab\nabc") fails :uneven_row(2)
  expect parse("\nab") fails :uneven_row(1)
}

expect parse("ab\ncd").doubled() == parse("aabb\naabb\nccdd\nccdd")
expect parse("AB\nCD").map(letter => letter.lower_ascii()) == parse("ab\ncd")
expect to_text(parse("a≈\ncd\n")) == "a≈\ncd"

test "a space is a label, but a byte order mark at the start isn't" {
  expect parse("\u{feff} a \n   ").rows == [[' ', 'a', ' '], [' ', ' ', ' ']]
}

test "a grid reads back as it was written" (seed: u64) {
  var rng = random.new(seed)
  labels = " \t~≈🌲".char_list()
  grid = Grid.of_rows(survey.random_map(edit rng)).map(number => labels[number])
  expect parse(to_text(grid)) == grid
}

test "each code point is a cell, even a lone CR or a part of an emoji" {
  expect parse("ab\rcd").rows == [['a', 'b', '\r', 'c', 'd']]
  expect parse("\u{26f0}\u{fe0f}").rows == [['\u{26f0}', '\u{fe0f}']]
}

fn refusal(text: Str) -> Text? {
  _ = parse(text) catch error { return "{error}" }
  none
}

test "a blank line is a row of the wrong length" {
  expect refusal("ab\n\ncd") == "the row at y = 1 isn't the same length as the top row"
}
