import ./grid { parse }

test "a lake is a different region from the sea" {
  found = find(parse("~###\n~#~#\n~###"))
  expect found.ids.rows == [[0, 1, 1, 1], [0, 1, 2, 1], [0, 1, 1, 1]]
  expect found.first_cells == [Cell { x: 0, y: 0 }, Cell { x: 1, y: 0 }, Cell { x: 2, y: 1 }]
  expect found.areas() == [3, 8, 1]
}

test "a corner doesn't connect" { expect find(parse("#~\n~#")).ids.rows == [[0, 1], [2, 3]] }

test "a region is followed in every direction" {
  expect find(parse("~#~#\n####")).ids.rows == [[0, 1, 2, 1], [1, 1, 1, 1]]
}
