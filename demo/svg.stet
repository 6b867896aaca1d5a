// Draws a map as an SVG picture.

import labelmap { Grid }

table color(label: Char) -> Str {
  '~'  => "#3c6eaa"
  '.'  => "#dccd96"
  'T'  => "#327846"
  '^'  => "#827878"
  else => "#b4503c"
}

// Each run of one label along a row is a rectangle.
pub fn draw(labels: Grid<Char>) -> Text {
  var out = "<svg xmlns='http://www.w3.org/2000/svg' shape-rendering='crispEdges' "
  out.add("viewBox='0 0 {labels.width} {labels.height}'>\n")
  for y, row in labels.rows {
    var x = 0
    for run in row.chunks_by(label => label) {
      out.add("<rect x='{x}' y='{y}' width='{run.size}' height='1' fill='{color(run[0])}'/>\n")
      x += run.size
    }
  }

  out + "</svg>"
}

test "a run of cells is one rectangle" {
  expect draw(labelmap.parse("~~T")).lines()[1..] == [
    "<rect x='0' y='0' width='2' height='1' fill='#3c6eaa'/>",
    "<rect x='2' y='0' width='1' height='1' fill='#327846'/>",
    "</svg>",
  ]
}
