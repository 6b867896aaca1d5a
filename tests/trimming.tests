// These tests see trimming as a user does.

import labelmap { AreaRange, Cell, Enlarged, Options, Passage }

import ../survey
import ./helpers { Maps, off_and_on, painting }

const roomy = Options<Char> { area: AreaRange { min_percent: 10, max_percent: 400 } }
const rough = Options { ..roomy, roughness: 1.0 }

// The cells whose labels differ, in reading order.
fn changes(maps: Maps<Char>) -> List<(Int, Int)> {
  var cells = List<(Int, Int)>()
  for y, row in maps.on.labels.rows {
    for x, label in row {
      if label != maps.off.labels.rows[y][x] { cells.push((x, y)) }
    }
  }

  cells
}

fn spikes(map: Enlarged<Char>) -> List<(Int, Int)> { survey.spikes(map.labels.rows).keys() }

fn areas(map: Enlarged<Char>) -> List<Int> { map.regions.map(region => region.area) }

test "a spike takes the label around it, and there's no label beyond a side" {
  Maps { off, on } = off_and_on(painting("~~../~~.."), 2, rough, 0)
  expect spikes(off) == [(8, 4), (7, 5)]
  expect areas(off) == [61, 67] and areas(on) == [61, 67]
  expect labelmap.to_text(off.labels) == """
    ~~~~~~..........
    ~~~~~~..........
    ~~~~~~~~........
    ~~~~~~~~........
    ~~~~~~~~~.......
    ~~~~~~~.........
    ~~~~~~~~........
    ~~~~~~~~~.......
    """
  expect labelmap.to_text(on.labels) == """
    ~~~~~~..........
    ~~~~~~..........
    ~~~~~~~~........
    ~~~~~~~~........
    ~~~~~~~~........
    ~~~~~~~~........
    ~~~~~~~~........
    ~~~~~~~~~.......
    """
}

test "the region ids and the areas describe the trimmed map" {
  maps = off_and_on(painting("~~../~~.."), 2, rough, 1)
  expect changes(maps) == [(7, 2), (8, 5)]
  for (x, y) in changes(maps) {
    expect maps.on.labels.at(Cell { x, y }) == '~' and maps.on.region_ids.at(Cell { x, y }) == 0
  }

  expect areas(maps.off) == [68, 60] and areas(maps.on) == [70, 58]
}

test "a map with no spike is left as it is" {
  Maps { off, on } = off_and_on(painting("~~../~~.."), 2, rough, 3)
  expect spikes(off).is_empty() and on == off
}

test "cells that become spikes are trimmed too" {
  maps = off_and_on(painting("~~../~~../~~.."), 4, rough, each(0..40))
  at_first = spikes(maps.off)
  expect 22 <= at_first.size <= 67
  expect spikes(maps.on).is_empty()
  expect changes(maps).any(cell => not at_first.has(cell))
}

test "the borders of three labels are all trimmed" {
  Maps { off, on } = off_and_on(painting("~~..TT/~~..TT/~~..TT"), 4, roomy, each(0..40))
  expect 8 <= spikes(off).size <= 22
  expect spikes(on).is_empty()
}

test "a label of weight 0 loses its spikes, and gains none" {
  weights = Map.of_pairs([('.', 0.0)])
  maps = off_and_on(painting("~~../~~../~~.."), 4, Options { ..rough, weights }, each(0..40))
  expect spikes(maps.on).all(((x, y)) => maps.on.labels.rows[y][x] == '~')
  expect changes(maps).all(((x, y)) => maps.off.labels.rows[y][x] == '.')
}

test "a spike stays if it's the only stop for a traveler of one cell" {
  passages: List<Passage<Char>> = [Passage { labels: ['.'], width_percent: 1 }]
  options = Options { ..rough, weights: Map.of_pairs([('~', 2.0)]), passages }
  map = off_and_on(painting("~..~/~.~~/~~~~"), 2, options, 12670).on

  // The other land in the block of (4, 4) can only be reached through a block of water.
  expect spikes(map).has((4, 4))
  expect labelmap.to_text(map.labels).lines()[2..8] == [
    "~~~~.......~~~~~",
    "~~~~..~~.~~~~~~~",
    "~~~~.~~~.~~~~~~~",
    "~~~~~~~~.~~~~~~~",
    "~~~~~~~..~~~~~~~",
    "~~~~~~~..~~~~~~~",
  ]
}

test "with no doublings, each painted cell stays" {
  Maps { off, on } =
    off_and_on(painting(each("~~~/~.~/~~~", "~~~/~.~/...", "T~T/~.~/...", "~")), 0, roomy, 0)
  expect on == off
}

test "an island of one painted cell keeps some of that ground, however far it may shrink" {
  area = AreaRange { min_percent: 0, max_percent: 400 }
  options = Options { ..rough, area, weights: Map.of_pairs([('~', 4.0)]) }
  rows = off_and_on(painting("~~~/~.~/~~~"), 1, options, each(0..40)).on.labels.rows
  expect rows[2..4].any(row => row[2..4].has('.'))
}

test "a spike only stays for an area range if there's still no room for it at the end" {
  area = AreaRange { min_percent: 99, max_percent: 101 }
  var held = 0
  for seed in 0..40 {
    map = off_and_on(painting("~~../~~../~~.."), 3, Options { ..rough, area }, seed).on
    expect areas(map).all(cells => 381 <= cells <= 387)
    for (x, y) in spikes(map) {
      expect map.regions[map.region_ids.rows[y][x]].area == 381
      held += 1
    }
  }

  expect held > 0
}

test "islands stay linked at a corner, whether they have one label or two" {
  rows = each("~~~~/~.~~/~~.~/~~~~", "~~~~/~.~~/~~T~/~~~~")
  maps = List.filled_by(20, seed => off_and_on(painting(rows), 3, rough, seed).on)
  expect maps.all(map => survey.contacts(map.region_ids.rows).has((1, 2)))
  expect maps.any(map => not spikes(map).is_empty())
}

test "the lightest weight above 0 still wins its spikes" {
  weights = Map.of_pairs([('.', 5e-324)])
  expect spikes(off_and_on(painting("~~../~~.."), 3, Options { ..rough, weights }, each(0..10)).on)
    .is_empty()
}
