// A rectangle of values, and positions in it.

// A position, counted from 0 at the top left.
pub data Cell { x: Int, y: Int }

// The four cells that share an edge with this one. Some may be outside the grid.
pub fn Cell.neighbors(self) -> [Cell; 4] {
  require Int.min_value() < @x < Int.max_value(), Int.min_value() < @y < Int.max_value()

  [
    Cell { x: @x, y: @y - 1 },
    Cell { x: @x + 1, y: @y },
    Cell { x: @x, y: @y + 1 },
    Cell { x: @x - 1, y: @y },
  ]
}

// The four cells that share only a corner with this one. Some may be outside the grid.
pub fn corners_of(cell: Cell) -> [Cell; 4] {
  require Int.min_value() < cell.x < Int.max_value(), Int.min_value() < cell.y < Int.max_value()

  Cell { x, y } = cell
  [
    Cell { x: x - 1, y: y - 1 },
    Cell { x: x + 1, y: y - 1 },
    Cell { x: x + 1, y: y + 1 },
    Cell { x: x - 1, y: y + 1 },
  ]
}

// Whether two cells share an edge.
pub fn Cell.is_next_to(self, other: Cell) -> Bool {
  claim result
    == ((@x == other.x and (@y - other.y).abs() == 1)
      or (@y == other.y and (@x - other.x).abs() == 1))

  (i128(@x) - other.x).abs() + (i128(@y) - other.y).abs() == 1
}

// A spec function that builds a Cell from another has to show that its x and y fit in Ints, so it
// requires this. A grid's sides are Sizes, which are at most 2^56. So this holds of each cell
// that's on a grid or beside it, and leaves room to double it.
pub spec fn is_bounded(cell: Cell) -> Bool { cell.x.abs() <= 1 << 56 and cell.y.abs() <= 1 << 56 }

// The cell that this one came from when the grid was doubled.
pub spec fn Cell.parent(self) -> Cell { Cell { x: @x / 2, y: @y / 2 } }

// Whether this cell is earlier than (x, y) in reading order.
pub spec fn Cell.comes_before(self, x: Int, y: Int) -> Bool { @y < y or (@y == y and @x < x) }

// A rectangle of at least one cell. Its rows run from top to bottom.
pub type Grid<T: Copy + Owned> {
  pub readonly width: Size,
  pub readonly height: Size,
  pub readonly rows: List<List<T>>,
} where width > 0 and height > 0 and rows.size == height and rows.all(row => row.size == width)

Grid is Equal

// `uneven_row` holds the y of the first row that isn't as long as the top one.
pub type GridError = empty | uneven_row(Int)

GridError is Shown {
  fn text(self) -> Text {
    match self {
      :empty => "the grid has no cells"
      :uneven_row(y) => "the row at y = {y} isn't the same length as the top row"
    }
  }
}

pub fn Grid.of_rows(take rows: List<List<T>>) -> Grid<T> fails GridError {
  claim never panics
  claim succeeds
    == old (rows.size > 0 and every row in rows { 0 < row.size and row.size == rows[0].size })
  claim if succeeds { identical(result.rows, old rows) }

  if rows.all(row => row.is_empty()) { fail :empty }
  width = rows[0].size
  if rows.find_where(row => row.size != width) is some(y) { fail :uneven_row(y) }
  Grid { width, height: rows.size, rows }
}

// Reads a grid that has a line for each row, and a character for each cell.
pub fn parse(text: Str) -> Grid<Char> fails GridError {
  Grid.of_rows(text.lines().map(line => line.char_list()))
}

// Writes a grid as `parse` reads it, with no line break after the last row.
pub fn to_text(grid: Grid<Char>) -> Text {
  var text = ""
  for y, row in grid.rows {
    if y > 0 { text.push('\n') }
    for label in row { text.push_char(label) }
  }

  text
}

pub fn Grid.has(self, cell: Cell) -> Bool {
  claim result == (0 <= cell.y < @rows.size and 0 <= cell.x < @rows[cell.y].size)

  0 <= cell.x < @width and 0 <= cell.y < @height
}

pub fn Grid.at(self, cell: Cell) -> T {
  require @has(cell)
  claim identical(result, @rows[cell.y][cell.x])

  @rows[cell.y][cell.x]
}

// Returns none for a cell outside the grid.
pub fn Grid.get(self, cell: Cell) -> T? {
  if @has(cell) { @at(cell) } else { none }
}

pub fn Grid.set(edit self, cell: Cell, take value: T) {
  require @has(cell)

  @rows[cell.y][cell.x] = value
}

pub fn Grid.map<T: Copy + Owned, U: Copy + Owned>(self, convert: fn(T) -> U) -> Grid<U> {
  claim result.width == @width and result.height == @height

  Grid { width: @width, height: @height, rows: @rows.map(row => row.map(convert)) }
}

// Replaces each position with the value that's there. With `map`, the closure's index couldn't be
// proved to be in range.
pub fn look_up<T: Copy + Owned>(positions: Grid<u32>, values: [T]) -> Grid<T> {
  proved require every cell: Cell {
    if positions.has(cell) { positions.at(cell) < values.size }
  }

  (width, height) = (positions.width, positions.height)
  rows =
    List.filled_by(height, y => List.filled_by(width, x => values[positions.at(Cell { x, y })]))
  Grid { width, height, rows }
}

// Whether two cells of the grid share an edge, and hold the same value.
pub spec fn Grid.links<T: Equal + Copy + Owned>(self, a: Cell, b: Cell) -> Bool {
  @has(a) and @has(b) and (a.x - b.x).abs() + (a.y - b.y).abs() == 1 and @at(a) == @at(b)
}

pub spec fn Grid.has_shape_of<T: Copy + Owned, U: Copy + Owned>(self, other: Grid<U>) -> Bool {
  @width == other.width and @height == other.height
}

pub spec fn Grid.is_double_of(self, half: Grid<T>) -> Bool {
  @width == 2 * half.width and @height == 2 * half.height and every y in 0..@height {
    every x in 0..@width { identical(@rows[y][x], half.rows[y / 2][x / 2]) }
  }
}

// Returns a grid in which each cell has become two by two cells.
pub fn Grid.doubled(self) -> Grid<T> {
  claim result.is_double_of(self)

  (width, height) = (2 * @width, 2 * @height)
  rows = List.filled_by(height, y => List.filled_by(width, x => @rows[y / 2][x / 2]))
  Grid { width, height, rows }
}
