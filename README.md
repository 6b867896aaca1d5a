# labelmap

A Stet package that enlarges a small painted grid of labels into a large, natural-looking one with
the same islands, lakes and narrow connections.

It doubles the grid several times. After each doubling, cells along the borders may adopt a
neighbor's label, according to your weights and random numbers. A change is refused if it would cut
or join anything, bring forbidden labels together, take a region's area out of its range, make a
passage too narrow or open one of its barriers.

## Using it

Add it with `stet add PATH_TO_THIS_FOLDER local/labelmap`.

```stet
import local/labelmap { AreaRange, Cell, Options, Passage }
import random

const painting = """
  ~~~~~~~~~
  ~...~TTT~
  ~.~..T^T~
  ~...~TTT~
  ~~~~~~~~~
  """

fn main() {
  options = Options {
    weights: Map.of_pairs([('T', 1.5)]),
    keep_apart: [('~', '^')],
    area: AreaRange { min_percent: 80, max_percent: 120 },
    passages: [Passage { labels: ['.', 'T'], width_percent: 25 }],  // Room for a cart.
  }

  var rng = random.new(7)
  map = labelmap.enlarge(labelmap.parse(painting), 3, edit rng, options)  // 72 by 40 cells
  Console.print(labelmap.to_text(map.labels))

  region = map.regions[map.region_ids.at(Cell { x: 20, y: 20 })]
  Console.print("{region.label} grew from an area of {region.painted_area} to {region.area}")
}
```

A label can be anything that can be a Map's key, such as a number or a variant of your own. Build
such a grid with `Grid.of_rows(rows)`. A *region* is all the cells of one label that are connected
across edges, so paint a river or a bridge with cells that share edges, and not as a diagonal.

| Option | Default | Meaning |
|-|-|-|
| `weights` | 1 each | How hard a label pushes into its neighbors, up to a ratio of 4 to 1. At 0 it never gains a cell. |
| `keep_apart` | none | Pairs of labels that may not share an edge. |
| `roughness` | 0.5 | From 0 for rounded borders to 1 for ragged ones. |
| `area` | 75% to 125% | How far each region may shrink or grow from its painted share of the map. |
| `area_by_label` | none | A different range for the regions of some labels. |
| `passages` | none | Labels that a traveler can use, and how wide their ways have to stay. See below. |
| `trim_spikes` | off | Whether to trim the single cells that poke out of a border. See below. |

A border only moves if one side may shrink and the other may grow, so leave room on both sides of
100%. A weight of 0 is for a label that must never gain a cell, and it has two limits:

- **Regions can stay square.** Small ones do, and with a narrow range so do large ones. With water
  at weight 0 and areas of 95% to 105%, a 10 by 6 island keeps 72% to 76% of its painted outline
  after 4 doublings. Give the water a weight of 0.25, and it keeps 4% to 15%. If the weight has to
  be 0, widen the range.
- **It isn't the weakest weight.** At 4 doublings, an island of one cell in a sea of 3 by 3 averages
  97% of its area at weight 0, 75% at 0.25, and 84% at 1. For a label to give way, use a small
  weight above 0.

| In the result | Meaning |
|-|-|
| `labels` | The fine grid. Read it with `at(cell)`, `get(cell)` or `rows[y][x]`. |
| `region_ids` | The painted region behind each fine cell, as a position in `regions`. |
| `painted_region_ids` | The same for each painted cell. |
| `regions` | Each region's label, its first painted cell, and its area before and after. |

`enlarge` fails with an `EnlargeError` if an argument is out of range, if a passage has no labels,
if labels that are to be kept apart already share an edge, or if the result would have 2^32 cells or
more, since ids have 32 bits. It doesn't check that the result fits in memory, so limit any
`doublings` that come from outside. With the same seed, fewer doublings give an earlier stage of the
same map, before any trimming.

## Passages

Without a passage, a bridge may thin to a single fine cell. A `Passage` has the `labels` that one
kind of traveler can use, and a `width_percent` from 1 to 100. The fine cells that a painted cell
grows into are its *block*. The traveler is a square whose side is that percentage of a block's,
rounded up, so 25% at 5 doublings is 8 by 8. It moves a cell at a time, up, down, left or right, and
always lies wholly on the map and on those labels, in any mix.

- **Every painted way stays open.** Each painted cell of those labels has a *stop*, a place for the
  square that overlaps its block. From there it can move to the stop of each such cell that shares
  an edge, and to each side of the map that the cell is on, always overlapping the block that it's
  leaving or the one that it's going to. So two parallel bridges both stay open. Stops aren't
  returned, and small nooks may be narrower.
- **No new way opens.** Two regions whose labels are in one passage never come to share an edge
  unless they did in the painting. So a lake doesn't open to the sea if a passage has both.
- **Every barrier stays shut.** A *barrier* is a whole group of painted cells whose labels aren't in
  the passage, joined across edges or corners, in any mix of labels. Its regions stay joined in that
  way, with no gap even of one fine cell.

A label may be in several passages, as a ford is for carts and boats, and all of them hold. Repeated
labels, those that the painting lacks, and the order of labels or passages have no effect.

Open coasts stay natural at any width, and so do the borders between a passage's own labels. What
changes is the look of things that are painted one cell wide:

| Width | What to expect |
|-|-|
| Up to 25% | A bridge winds between ragged shores. |
| Up to 50% | It bends more gently. |
| Above 50% | It's nearly straight, and an island of one cell is squarish. |
| 100% | Its shores can hardly move inward, so they look ruled where the other side is heavier, or is a narrow way at 100% too. |

## Keeping a corner shut

Without a passage, a corner where four regions meet may open. On the left, the land and the forest
push between the wall and the river in 44% of seeds, at the first doubling alone.

    May open      Stays shut
    ..........    ..........
    ##........    ###.......
    TT~~~~~~~.    TT~~~~~~~.
    ..........    ..........

To keep it shut, paint the wall and the river so that they share an edge, as on the right. Or add a
passage that has the labels on both sides of the barrier, here `.` and `T`, and neither of its own.
Any width will do, and 1% changes the look least.

## Trimming spikes

A simple tile set has no piece for a *spike*, a fine cell that has one and the same other label
across at least three of its edges. Corners don't count, and there's no label beyond a side of the
map. With `trim_spikes: true`, each spike takes that label. That can make its neighbor a spike, so a
whisker one cell wide goes altogether.

    Off         On
    ~~~~....    ~~~~....
    ~~~~~~..    ~~~~....
    ~~~~....    ~~~~....
    ~~~.....    ~~~~....
    ~~~~....    ~~~~....

It happens once, after the last doubling, to the map that you'd get with the option off. The region
ids and areas describe the trimmed map. It draws no random numbers, never causes a refusal, and
doesn't look at roughness or at weights other than 0.

Every other promise still holds, so **a few spikes may be left**. The result doesn't list them.

| A spike stays if | To have fewer of those |
|-|-|
| It would take a label of weight 0. | Give that label a small weight. |
| Either region's area would leave its range. Spikes aren't swapped in pairs. | Widen the range. A heavy label tends to use all of its own. |
| Two regions would be joined. | Don't paint two regions of one label corner to corner. |
| Its region would no longer meet another, of any label, that it touches at a corner. | Paint the two so that they share an edge, or don't meet. |
| It's the last cell that a painted cell's region has in that block. | Double more often. With no doublings, nothing is trimmed. |
| It may be the only stop in its block for a traveler of one fine cell. This is rare. | Widen the passage. |

At 4 doublings the demo's island goes from over 200 spikes to a handful, for a typical seed.

## The demo

    stet build demo/main.stet -o tmp/demo
    tmp/demo
    tmp/demo demo/island.txt --doublings 5 --seed 3 --svg > tmp/island.svg
    tmp/demo --doublings 5 --passage 25 --svg > tmp/passable.svg
    tmp/demo --doublings 4 --trim-spikes --svg > tmp/trimmed.svg

Its 16 by 10 island grows to 4,096 by 2,560 cells in about 0.2 s, with about 10 bytes of memory for
each cell. Borders cost the most, so a painting of pure noise takes some 40 times as long, and
4 times the memory, for a result of the same size. With a passage of 25% for its dry labels, or
with its spikes trimmed, the island takes only a little longer.

## What's proved

These hold for every call of `enlarge`, whatever the painting, the options, the number of doublings
and the random numbers. Its claims in labelmap.stet have their exact wording.

- A call always ends, and never panics. Running out of memory isn't covered, and an importer still
  can't say `must not panic` (see below).
- It's refused exactly if an argument is out of range, a passage has no labels, a label is kept
  apart from itself, labels that are kept apart already share an edge, or the result would have 2^32
  cells or more. The error names a fault that the call really has, and no random numbers were drawn.

And for every map that it returns:

- Its width and height are the painting's, times 2 for each doubling.
- Each label has the same number of regions as in the painting. In both grids, two cells have the
  same region id exactly when one can walk between them on one label, every cell has its region's
  label, and no region is empty.
- Each region stays where it was painted. A painted cell's region keeps at least one cell of the
  block that it grows into, and no region spreads past the blocks around its own.
- Regions that shared a border still do, and those that didn't meet, even at a corner, still don't.
  Each region reaches exactly the same sides of the map.
- Regions that others walled in, with no gap even at a corner, are still walled in by them. So a
  lake stays inside its island, unless it already met the sea at a corner.
- Two regions of one label meet at a corner exactly if they did in the painting.
- Labels that are kept apart never share an edge.
- The reported areas are the true counts of cells, and each region's is within its range.
- A label of weight 0 has no cell outside the blocks where it was painted.
- For each passage, every painted way is open. Each painted cell of its labels has one stop, from
  which the traveler can reach its neighbors' stops and its sides of the map. All the way, the
  traveler overlaps the block that it's leaving or the one that it's going to.
- Two regions of one passage share an edge only if they did in the painting.
- The regions of each barrier of each passage are still joined, across edges or corners.

A way through a barrier would cut it in two, take it off a side of the map, or let the inside of a
ring share an edge with its outside. Those three are ruled out above. That there's no other way
through is a step of geometry which isn't proved.

The trimming step is proved to change a cell only when it's a spike, and only to the label that
makes it one. Two regions that meet before it, even only at a corner, still meet after it
(trimming.stet and `Canvas.try_trim`). That it trims anything, and that it runs only when you ask
for it, are only tested.

The proofs are checked here for labels that are Chars or Ints. Your own release proves some of them
again for your type of label, which can take half a minute the first time.

`stet add` warns of 14 guards, or checks at run time, that could panic. It doesn't read the claims,
which prove that none can fail in a call of `enlarge`, `parse`, `to_text` or `Grid.of_rows`. Your
own calls of a Grid's or a Cell's methods aren't covered: `at` panics for a cell off the grid.

**An importer that says `must not panic` can't be released** if it enlarges a map. The release
reports that `enlarge` may panic, because of guards that only the claims rule out. Say
`must only panic explicitly` instead, which proves your own code's guards and can be released.

## What's only tested

- That borders do move, and what roughness and weights do to them. A map that was only scaled up
  would meet every claim. Apart from the 10 by 6 island above, the tests of outlines use ranges that
  are at least as wide as the default.
- That the trip around a barrier stays long, on two paintings.
- How passages look, and that their order, repeated labels and absent labels have no effect.
- That trimming starts from the map that the option off gives, and leaves the generator the same.
- That trimming leaves no spike but those that a rule needs. For a traveler of one fine cell the
  check is a little cautious, and it kept one spike needlessly out of some 600,000 in a trial.
- That a seed's map without passages or trimming hasn't changed, for three runs of the demo.
- The options' defaults, and that a call advances the generator.
- That a seed repeats its map, that fewer doublings give an earlier stage, and that a label of
  weight 0 doesn't win back at one stage what it lost at another.
- That a new border only opens between regions that met at a corner of four.
- The number of each label's regions if corners count as connections. What's proved is that the same
  regions meet at corners.
- That `painted_cell` is a region's first cell.
- What `parse`, `to_text` and `Grid.get` return, and the demo.
- That a program with its own type of label can import the package and be released, under
  `must only panic explicitly`.

Generated paintings are up to 6 by 6. The layout and the stages are also tried on ten fixed ones,
which are up to 200 cells long or are doubled up to six times. Passages are also checked by a slow
search for their stops, on generated paintings and on sixteen larger maps. Their barriers are
counted on generated paintings, and after thousands of changes that are proposed blindly.
Trimming is checked on generated paintings by a slow model, which replays each trim and tries each
spike that's left. With passages, it tries those spikes on eight fixed paintings.
