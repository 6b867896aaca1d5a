// A slow and plain model of where a square can travel. It calls nothing in the package, so it can't
// share its mistakes.

// `fits[y][x]` says whether the square can have its top left cell there.
pub data Square { side: Int, fits: List<List<Bool>> }

// A rectangle of cells, which leaves out `right` and `bottom`.
pub data Window { left: Int, top: Int, right: Int, bottom: Int }

type Place = (Int, Int)

pub fn Square.on<T: Equal + Plain>(rows: [List<T>], labels: [T], side: Int) -> Square {
  (width, height) = (rows[0].size, rows.size)
  starts_run = rows.map(row => List.filled_by(width, x => {
    x + side <= width and row[x..x + side].all(label => labels.has(label))
  }))

  fits = List.filled_by(height, y => List.filled_by(width, x => {
    y + side <= height and starts_run[y..y + side].all(row => row[x])
  }))

  Square { side, fits }
}

pub fn Square.whole_map(self) -> Window {
  Window { left: 0, top: 0, right: @fits[0].size, bottom: @fits.size }
}

// Whether the square can get from the window's left side to its right, without leaving it.
pub fn Square.can_cross(self, window: Window) -> Bool {
  zones = @zones(window)
  @zones_at_side(zones, -1, 0).has_any(@zones_at_side(zones, 1, 0))
}

pub fn Square.can_cross_straight(self) -> Bool {
  @fits.any(row => not row[..row.size - @side + 1].has(false))
}

// Numbers the square's places in a window. Two have the same number if it can move between them.
fn Square.zones(self, window: Window) -> Map<Place, Int> {
  var zones = Map<Place, Int>()
  for start_y in window.top..window.bottom {
    for start_x in window.left..window.right {
      if not @fits_in(window, start_x, start_y) { continue }
      zone = zones.size
      var pending: List<Place> = [(start_x, start_y)]
      while pending.pop() is some((x, y)) {
        if not @fits_in(window, x, y) or zones.has((x, y)) { continue }
        zones[(x, y)] = zone
        pending.extend([(x - 1, y), (x + 1, y), (x, y - 1), (x, y + 1)])
      }
    }
  }

  zones
}

fn Square.fits_in(self, window: Window, x: Int, y: Int) -> Bool {
  window.left <= x <= window.right - @side
    and window.top <= y <= window.bottom - @side
    and @fits.get(y)?.get(x) == true
}

// The zones that reach the side of the map that lies in this direction.
fn Square.zones_at_side(self, zones: Map<Place, Int>, dx: Int, dy: Int) -> Set<Int> {
  Window { right, bottom, .. } = @whole_map()
  var found = Set<Int>()
  for (x, y), zone in zones {
    if not (0 <= x + dx <= right - @side and 0 <= y + dy <= bottom - @side) { found.add(zone) }
  }

  found
}

// A place for a stop, as its zone in the window of each way from it: left, up, right and down.
type Stop = List<Int>

const no_way = -1

// The places that overlap a painted cell's block, and lead to each side of the map that it's on.
fn Square.stops(self, ground: [List<Bool>], x: Int, y: Int) -> Set<Stop> {
  scale = @fits.size / ground.size
  var stops = Map<Place, Stop>()
  for top in y * scale - @side + 1..(y + 1) * scale {
    for left in x * scale - @side + 1..(x + 1) * scale {
      if @fits_in(@whole_map(), left, top) { stops[(left, top)] = [] }
    }
  }

  for (dx, dy) in [(-1, 0), (0, -1), (1, 0), (0, 1)] {
    // Anywhere in this window, the square overlaps one of the way's two blocks.
    zones = @zones(Window {
      left: min(x, x + dx) * scale - @side + 1,
      top: min(y, y + dy) * scale - @side + 1,
      right: (max(x, x + dx) + 1) * scale + @side - 1,
      bottom: (max(y, y + dy) + 1) * scale + @side - 1,
    })

    beyond = ground.get(y + dy)?.get(x + dx)
    if beyond is none {
      at_side = @zones_at_side(zones, dx, dy)
      stops.retain((place, _) => at_side.has(zones[place]))
    }

    for place, edit stop in stops {
      stop.push(if beyond == true { zones[place] } else { no_way })
    }
  }

  Set.of(stops.values())
}

// Whether one stop can be chosen for each painted cell of these labels, so that all ways are open.
pub fn has_every_way<T: Equal + Plain>(
  painted: [List<T>],
  fine: [List<T>],
  labels: [T],
  side: Int,
) -> Bool {
  square = Square.on(fine, labels, side)
  ground = painted.map(row => row.map(label => labels.has(label)))
  width = painted[0].size

  // Each choice of the stops so far is kept as the zones that it asks of the stops to come: one for
  // the next cell in each column, and then one for the next cell in this row.
  var choices = Set.of([List.filled(width + 1, no_way)])
  for y, row in ground {
    for x, is_ground in row {
      if not is_ground { continue }
      var next = Set<List<Int>>()
      for stop in square.stops(ground, x, y) {
        for asked in choices {
          if asked[width] != stop[0] or asked[x] != stop[1] { continue }
          var asks = copy asked
          asks[width] = stop[2]
          asks[x] = stop[3]
          next.add(asks)
        }
      }

      choices = next
    }
  }

  not choices.is_empty()
}

fn has_ways(painted: Str, fine: Str, side: Int) -> Bool {
  has_every_way(rows_of(painted), rows_of(fine), ['.'], side)
}

fn rows_of(text: Str) -> List<List<Char>> { text.split('/').map(row => row.char_list()) }

test has_ways {
  "..", "..../....", 2              => true
  "..", ".~../....", 1              => true
  "..", "..~.../....../...~..", 2   => false  // The way is pinched.
  ".", "~.../~.../..../~...", 2     => false  // The left side can't be reached.
  "~~~/~.~/~~~", "~~~~~~/~..~~~/~..~~~/~~~~~~/~~~~~~/~~~~~~", 2 => true
  "~~~/~.~/~~~", "..~~~~/...~~~/~~.~~~/~~~~~~/~~~~~~/~~~~~~", 2 => false  // There's no stop.
  "...", "..~.../...~..", 1         => false  // Each way is open, but not from one stop.
  "../~~", ".~../.~../..../~~~~", 1 => false  // The way goes round by other blocks.
}
