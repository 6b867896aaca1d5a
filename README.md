# labelmap

This Stet package turns a small painted map into a large one that looks natural. You paint a tiny
grid of labels, such as water, land and forest. You get back a fine grid with winding borders and
the same islands, lakes and narrow connections.

The package doubles the grid several times. After each doubling, cells along the borders may adopt a
neighbor's label, according to your weights and random numbers. It refuses any change that would cut
or join anything, or break a limit that you set.

## Enlarging a map

Add the package to your project with `stet add PATH_TO_THIS_FOLDER local/labelmap`. Then give
`enlarge` a painting, a number of doublings, a random number generator and any options.

```stet
import local/labelmap { Cell, Options }
import random

const painting = """
  ~~~~~~~~~
  ~...~TTT~
  ~.~..T^T~
  ~...~TTT~
  ~~~~~~~~~
  """

fn main() {
  // The forest pushes a little harder than the rest, and the mountain never borders water.
  options = Options { weights: Map.of_pairs([('T', 1.5)]), keep_apart: [('~', '^')] }

  var rng = random.new(7)
  map = labelmap.enlarge(labelmap.parse(painting), 2, edit rng, options)
  Console.print(labelmap.to_text(map.labels))

  region = map.regions[map.region_ids.at(Cell { x: 6, y: 6 })]
  Console.print("'{region.label}' grew from {region.painted_area} cells to {region.area}")
}
```

Two doublings make a map of 36 by 20 cells, so the program prints this:

```text
~~~~~~~~~~~~~~~~~~~~~~~~~~~~~~~~~~~~
~~~~~~~~~~~~~~~~~~~~~~~~~T~~~~~~~~~~
~~~~~~..~~~~~~~~~~~~~~~~TTT~~~T~~~~~
~~~~.........~~~~~~~~~~TTTTTTTTT~~~~
~~~~..........~~~~~~~~~~TTTTTTTT~~~~
~~~~.............~.~~TTTTTTTTTT~~~~~
~~~~.................TTTTTTTTTTTT~~~
~~~~................TTTT^^^^^^TT~~~~
~~~~........~......TTTT^^^^^^^T~~~~~
~~~~......~~~~~.....TTTTTT^TTTTT~~~~
~~~~......~~~~.......TTTTTTTTTTTT~~~
~~~~~~....~~~......TTTTTTTTTTTTTT~~~
~~~~~~...........~~TTTTTTTTTTTTTTT~~
~~~~~~...........~~TTTTTTTTTTTTT~~~~
~~~~~~~.....~...~~~~TTTTTTTTTTTT~~~~
~~~~~~....~~~~~~~~~~~~~TTTTTTTTT~~~~
~~~~~~..~~~~~~~~~~~~~~~~TTTTTTTT~~~~
~~~~~~.~~~~~~~~~~~~~~~~~~TTTTTTT~~~~
~~~~~~~~~~~~~~~~~~~~~~~~~~~~TTTT~~~~
~~~~~~~~~~~~~~~~~~~~~~~~~~~~~~~~~~~~
'.' grew from 9 cells to 153
```

`parse` reads a line for each row and a character for each cell. A label can also be anything else
that can be a Map's key, such as a number or a variant of your own. Build such a grid with
`Grid.of_rows(rows)`.

A *region* is all the cells of one label that are connected across edges. So paint a river or a
bridge with cells that share edges, since a diagonal line of water is a chain of ponds. The fine
cells that a painted cell grows into are its *block*.

### The result

| Field | Meaning |
|-|-|
| `labels` | The fine grid. Read it with `at(cell)`, `get(cell)` or `rows[y][x]`. |
| `region_ids` | The painted region behind each fine cell, as a position in `regions`. |
| `painted_region_ids` | The same for each painted cell. |
| `regions` | Each region's label, its first painted cell, and its area before and after. |

The same seed gives the same map. With fewer doublings, it gives an earlier stage of that map,
before any trimming.

### The options

| Option | Default | Meaning |
|-|-|-|
| `weights` | 1 each | How hard a label pushes into its neighbors, up to a ratio of 4 to 1. At [a weight of 0](#a-weight-of-0) it never gains a cell. |
| `keep_apart` | none | Pairs of labels that may not share an edge. |
| `roughness` | 0.5 | From 0 for rounded borders to 1 for ragged ones. |
| `area` | 75% to 125% | How far each region may shrink or grow from its painted share of the map. |
| `area_by_label` | none | A different range for the regions of some labels. |
| `passages` | none | Labels that a traveler can use, and how wide their ways have to stay. See [Passages](#passages). |
| `trim_spikes` | off | Whether to trim the single cells that poke out of a border. See [Trimming spikes](#trimming-spikes). |

A border only moves if one side may shrink and the other may grow, so leave room on both sides of
100% in an area range.

### Errors

`enlarge` fails with an `EnlargeError`, and draws no random numbers, in these cases:

- The number of doublings is negative, or the roughness isn't from 0 to 1.
- A weight is negative or isn't finite, or an area range is negative or leaves out 100%.
- A passage has no labels, or its width isn't from 1% to 100%.
- A label is kept apart from itself, or labels that are kept apart already share an edge.
- The result would have 2^32 cells or more, since region ids have 32 bits.

### Time and memory

`enlarge` doesn't check that the result fits in memory, so limit any `doublings` that come from
outside your program.

The demo's 16 by 10 island grows to 4,096 by 2,560 cells in about 0.2 s, with about 10 bytes of
memory for each cell. Borders cost the most, so a painting of pure noise takes some 40 times as
long, and 4 times the memory, for a result of the same size. With a passage of 25% for its dry
labels, or with its spikes trimmed, the island takes only a little longer.

## Trying the demo

The demo enlarges its own island or a painting of yours, and prints it as text or as a picture.

    stet build demo/main.stet -o tmp/demo
    tmp/demo
    tmp/demo demo/island.txt --doublings 5 --seed 3 --svg > tmp/island.svg
    tmp/demo --doublings 5 --passage 25 --svg > tmp/passable.svg
    tmp/demo --doublings 4 --trim-spikes --svg > tmp/trimmed.svg

## Passages

Without a passage, a bridge may thin to a single fine cell. To leave room for a cart on land and in
the forest, import `Passage` and add this option:

    passages: [Passage { labels: ['.', 'T'], width_percent: 25 }]

A passage has the `labels` that one kind of traveler can use, and a `width_percent` from 1 to 100.
The traveler is a square whose side is that percentage of a block's, rounded up, so 25% at 5
doublings is 8 by 8. It moves a cell at a time, up, down, left or right, and always lies wholly on
the map and on those labels, in any mix.

- **Every painted way stays open.** Each painted cell of those labels has a *stop*, a place for the
  square that overlaps its block. From there it can move to the stop of each such cell that shares
  an edge, and to each side of the map that the cell is on, always overlapping the block that it's
  leaving or the one that it's going to. So two parallel bridges both stay open. Stops aren't
  returned, and small nooks may be narrower.
- **No new way opens.** Two regions whose labels are in one passage never come to share an edge
  unless they did in the painting. So a lake doesn't open to the sea if a passage has both.
- **Every barrier stays shut.** A *barrier* is a whole group of painted cells whose labels aren't in
  the passage, joined across edges or corners, in any mix of labels. Its regions stay joined in that
  way, with no gap even of one fine cell.

A label may be in several passages, as a ford is for carts and boats, and all of them hold. Repeated
labels, those that the painting lacks, and the order of labels or passages have no effect.

Open coasts stay natural at any width, and so do the borders between a passage's own labels. What
changes is the look of things that are painted one cell wide:

| Width | What to expect |
|-|-|
| Up to 25% | A bridge winds between ragged shores. |
| Up to 50% | It bends more gently. |
| Above 50% | It's nearly straight, and an island of one cell is squarish. |
| 100% | Its shores can hardly move inward, so they look ruled where the other side is heavier, or is a narrow way at 100% too. |

## Keeping a corner shut

Without a passage, a corner where four regions meet may open. On the left, the land and the forest
push between the wall and the river in 44% of seeds, at the first doubling alone.

    May open      Stays shut
    ..........    ..........
    ##........    ###.......
    TT~~~~~~~.    TT~~~~~~~.
    ..........    ..........

To keep it shut, paint the wall and the river so that they share an edge, as on the right. Or add a
passage that has the labels on both sides of the barrier, here `.` and `T`, and neither of its own.
Any width will do, and 1% changes the look least.

## Trimming spikes

A simple tile set has no piece for a *spike*, a fine cell that has one and the same other label
across at least three of its edges. Corners don't count, and there's no label beyond a side of the
map. With `trim_spikes: true`, each spike takes that label. That can make its neighbor a spike, so a
whisker one cell wide goes altogether.

    Off         On
    ~~~~....    ~~~~....
    ~~~~~~..    ~~~~....
    ~~~~....    ~~~~....
    ~~~.....    ~~~~....
    ~~~~....    ~~~~....

It happens once, after the last doubling, to the map that you'd get with the option off. The region
ids and areas describe the trimmed map. It draws no random numbers, never causes a refusal, and
doesn't look at roughness or at weights other than 0.

Every other promise still holds, so **a few spikes may be left**. The result doesn't list them.

| A spike stays if | To have fewer of those |
|-|-|
| It would take a label of weight 0. | Give that label a small weight. |
| Either region's area would leave its range. Spikes aren't swapped in pairs. | Widen the range. A heavy label tends to use all of its own. |
| Two regions would be joined. | Don't paint two regions of one label corner to corner. |
| Its region would no longer meet another, of any label, that it touches at a corner. | Paint the two so that they share an edge, or don't meet. |
| It's the last cell that a painted cell's region has in that block. | Double more often. With no doublings, nothing is trimmed. |
| It may be the only stop in its block for a traveler of one fine cell. This is rare. | Widen the passage. |

At 4 doublings the demo's island goes from over 200 spikes to a handful, for a typical seed.

## A weight of 0

A weight of 0 is for a label that must never gain a cell. It has two limits:

- **Regions can stay square.** Small ones do, and with a narrow range so do large ones. With water
  at weight 0 and areas of 95% to 105%, a 10 by 6 island keeps 72% to 76% of its painted outline
  after 4 doublings. Give the water a weight of 0.25, and it keeps 4% to 15%. If the weight has to
  be 0, widen the range.
- **It isn't the weakest weight.** At 4 doublings, an island of one cell in a sea of 3 by 3 averages
  97% of its area at weight 0, 75% at 0.25, and 84% at 1. For a label to give way, use a small
  weight above 0.

## Releasing your program

**A program that says `must not panic` can't be released** if it enlarges a map. The release reports
that `enlarge` may panic, because of guards, or checks at run time, that only the package's claims
rule out. Say `must only panic explicitly` instead, which proves your own code's guards and can be
released.

`stet add` warns of 15 such guards. It doesn't read the claims, which prove that none can fail in a
call of `enlarge`, `parse`, `to_text` or `Grid.of_rows`. Your own calls of a Grid's or a Cell's
methods aren't covered: `at` panics for a cell off the grid, where `get` returns none.

The proofs are checked here for labels that are Chars or Ints. Your own release proves some of them
again for your type of label, which can take half a minute the first time.

## What's proved

These hold for every call of `enlarge`, whatever the painting, the options, the number of doublings
and the random numbers. Its claims in labelmap.stet have their exact wording.

- A call always ends, and never panics. Running out of memory isn't covered.
- It's refused in exactly the cases under [Errors](#errors). The error names a fault that the call
  really has, and no random numbers were drawn.

These hold for every map that it returns:

- Its width and height are the painting's, times 2 for each doubling.
- Each label has the same number of regions as in the painting. In both grids, two cells have the
  same region id exactly when one can walk between them on one label, every cell has its region's
  label, and no region is empty.
- Each region stays where it was painted. A painted cell's region keeps at least one cell of the
  block that it grows into, and no region spreads past the blocks around its own.
- Regions that shared a border still do, and those that didn't meet, even at a corner, still don't.
  Each region reaches exactly the same sides of the map.
- Regions that others walled in, with no gap even at a corner, are still walled in by them. So a
  lake stays inside its island, unless it already met the sea at a corner.
- Two regions of one label meet at a corner exactly if they did in the painting.
- Labels that are kept apart never share an edge.
- The reported areas are the true counts of cells, and each region's is within its range.
- A label of weight 0 has no cell outside the blocks where it was painted.
- For each passage, every painted way is open. Each painted cell of its labels has one stop, from
  which the traveler can reach its neighbors' stops and its sides of the map. All the way, the
  traveler overlaps the block that it's leaving or the one that it's going to.
- Two regions of one passage share an edge only if they did in the painting.
- The regions of each barrier of each passage are still joined, across edges or corners.

The trimming step is proved to change a cell only when it's a spike, and only to the label that
makes it one. Two regions that meet before it, even only at a corner, still meet after it. Those
claims are in trimming.stet and on `Canvas.try_trim`.

## What's only tested

- **The look of a map** isn't proved, since one that was only scaled up would meet every claim.
  Tests show that borders do move, and what roughness, weights and passages do to them. Apart from
  the 10 by 6 island above, the tests of how ragged an outline is use ranges that are at least as
  wide as the default.
- **Barriers** are proved to stay joined, but the last step to "there's no way through" isn't. A way
  through would cut a barrier in two, take it off a side of the map, or let the inside of a ring
  share an edge with its outside. The proofs rule out those three, but don't show that there's no
  fourth. Tests check on three paintings that the trip around a barrier stays long.
- **Trimming** is tested to run only when you ask for it, to start from the map that the option off
  gives, and to leave the generator the same. Only tests show that it trims anything, and that it
  leaves no spike but those that a rule needs. For a traveler of one fine cell it's a little
  cautious, and it kept one spike needlessly out of some 600,000 in a trial.
- **Seeds** are tested to repeat their maps, and to give an earlier stage with fewer doublings.
  Tests also show that a call advances the generator, and that a label of weight 0 doesn't win back
  at one stage what it lost at another. Seven runs of the demo check that a seed's map hasn't
  changed since earlier versions.
- **Corners** have two rules that are only tested. A new border only opens between regions that met
  at a corner of four. Each label also keeps its number of regions if corners count as connections,
  though it's proved that the same regions of a label meet at corners.
- **Options** are tested to have the defaults above. Tests also show that the order of passages,
  their repeated labels and their absent labels have no effect.
- **The rest of the interface** is covered by tests of what `parse`, `to_text`, `Grid.get` and the
  demo return, and that `painted_cell` is a region's first cell. One script runs the example above.
  Another releases a program with its own type of label, under `must only panic explicitly`.

Generated paintings are up to 6 by 6. The layout and the stages are also tried on ten fixed ones,
which are up to 200 cells long or are doubled up to six times. Passages are also checked by a slow
search for their stops, on generated paintings and on sixteen larger maps. Their barriers are
counted on generated paintings, and after thousands of changes that are proposed blindly.
Trimming is checked on generated paintings by a slow model, which replays each trim and tries each
spike that's left. With passages, it tries those spikes on eight fixed paintings.
