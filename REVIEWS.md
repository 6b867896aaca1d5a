# Reviews

## 2027-01-08, at 6af41fa

Rows are separated by `/`, and a cell is (x, y), counted from 0. Counts are for seeds 0 to 39.

### Bug: trimming opens a way through a painted barrier

**Input.** In wall.txt, a wall `#` and a river `~` meet at a corner. The only painted way from one
forest to the other goes around the river's east end.

    .T........
    ..........
    ##........
    ..~~~~~~~.
    ..........
    .T........

    stet build demo/main.stet -o tmp/demo
    tmp/demo wall.txt --doublings 2 --seed 1 --passage 25 --trim-spikes

**The right answer.** The traveler still has to go around, as it does without `--trim-spikes`.
NOTES.md's rule 8 is "My traveler gets no way between two regions that I didn't paint". README.md
says "No new way opens", and that with trimming "every other promise still holds".

**What it did.** It trimmed the wall's tip at (7, 11), and the traveler walks straight through. The
shortest trip between the forests goes from 76 steps to 22. These are x = 0 to 11 of y = 10 to 14:

    Off             On
    #######.....    #######.....
    ########....    #######.....
    .####.#.~~..    .######.~~..
    .#......~~~~    ........~~~~
    ........~~~~    ........~~~~

| Doublings | Passage | Traveler's side | Seeds with the shortcut, off | On |
|-|-|-|-|-|
| 2 | 25% | 1 | 0 | 28 |
| 2 | 50% | 2 | 0 | 5 |
| 3 | 25% | 2 | 0 | 8 |
| 4 | 5% | 1 | 0 | 26 |

With no passage, the gap opens in 25 seeds at 4 doublings. No claim is false, and nor is README.md's
narrower sentence that two regions never come to share an edge, since the land is all one region.

### For the owner to decide

README.md or NOTES.md names each of these gaps. I tried them, and each could hurt a user.

- **Should a caller be told which spikes are left?** A tile set has no piece for them, and the
  result doesn't mention them. At 4 doublings the island keeps up to 9 with the default options, 3
  to 30 with water at weight 2, and 28 to 48 with land at weight 0. The demo at 8 doublings keeps 73.

The passages ticket settled the rest as they are. None gives an error or a warning.

- A lake with its own label opens to the sea: `~~~~~/~~TT~/~.rT~/~...~/~~~~~` at 4 doublings, in 19
  seeds.
- Labels that are kept apart still meet at a corner: `~` and `^` in `~./.^`, in every seed.
- An area range of 100% to 200% only scales the map up.
- `parse` makes two columns of the emoji ⛰️, and one row of a file whose lines end in a lone CR.
- Nothing checks that a result fits in memory. The island took 1.5 GB at 10 doublings, so 12, which
  is allowed, would need about 24 GB. I didn't run that.

### Tried, with no other bug found

- 40,000 random paintings of up to 7 by 7 and six labels, at up to 3 doublings, with trimming off
  and on, extreme weights and ranges, `keep_apart` and passages. A separate checker compared region
  counts (also by corners), first cells, reported areas, new borders, new loops, the generator, and
  the reason for each spike that was left. It only found new loops, as above, in trimmed maps.
- Times for noise, stripes, a comb, a checkerboard, 300,000 cells in one row or column, and some
  20,000 labels, under seven sets of options. None took over 3.4 s.
- Every refusal, and text that's empty, ragged or not UTF-8, or has CR LF or a byte order mark. The
  demo also read its own output.
- Pictures of the island under twelve sets of options.
- Releasing README.md's example, and importers whose labels are Texts, u8s, Bools, records, tuples,
  optionals and lists.

## 2027-01-08, a second review, at c046897

### Bug: a way opens through a painted barrier without trimming too

**Input.** In bank.txt, a wall `#` and a river `~` meet at a corner of four regions, whose other two
are the forest and the land. The only painted way from the north bank to the forest goes around the
river's east end.

    ..........
    ##........
    TT~~~~~~~.
    ..........

    stet build demo/main.stet -o tmp/demo
    tmp/demo bank.txt --doublings 1 --seed 2 --passage 25

**The right answer.** That corner stays shut, since `.` and `T` share the demo's passage. NOTES.md
has the owner's rule that "A new border may open at a corner of four regions, unless their labels
are kept apart or share a passage", and rule 8, "My traveler gets no way between two regions that I
didn't paint".

**What it did.** The forest and the north bank share edges at (3, 4) and (4, 4), and the traveler
walks between the wall and the river. The shortest trip from the top left to the bottom left is 13
steps, where it's 43 on the painting scaled up.

    ....................
    ##..................
    ###.................
    #T#...~.............
    TTTTT~~~~~~~~.......
    TTTT~~~~~~..~~~~~...
    .....~~.........~...
    ....................

| Doublings | Passage | Traveler's side | Seeds from 0 to 999 with the shortcut | Steps in those | In the rest |
|-|-|-|-|-|-|
| 1 | 25% | 1 | 21, such as 2, 56 and 101 | 13 to 17 | 41 to 45 |
| 2 | 50% | 2 | 22 | 26 to 34 | 80 to 90 |
| 4 | 25% | 4 | 21 | 108 to 140 | 320 to 372 |

The passage hardly helps: with no passage and default options, the gap opens in 24 of those seeds.
Trimming is off, so this isn't the first review's bug, and README.md only warns of trimming. No
claim is false, since the forest and the land also share an edge south of the river. It's rare in
random paintings, where I saw it once in 45,000.

### For the owner to decide

- **A weight of 0 with a narrow range leaves even large regions square, with no warning.** README.md
  says that of small regions, and that narrow ranges aren't tested. With water at weight 0 and areas
  of 95% to 105%, a 10 by 6 island keeps 72% to 76% of its painted outline after 4 doublings, over
  40 seeds. With either option alone, it keeps 3% to 17%. An island of one cell doesn't change.
- **A label can keep more ground at weight 0 than at weight 1.** The island in `~~~/~.~/~~~` averages
  97% of its area at weight 0, 75% at 0.25 and 84% at 1, over 200 seeds at 4 doublings. That follows
  from NOTES.md's shares of a range, but a designer who lowers a weight wouldn't expect it.
- **An importer that says `must not panic` can't be released** if it calls `enlarge`. The release
  says that it "may panic". README.md says that it never does, and only mentions `stet add`'s warning.

### Tried, with no other bug found

- 45,000 random paintings of up to ten labels at 4 to 6 doublings, with passages, comparing the
  pieces and loops of each label and each passage. The only differences were new loops: this bug's,
  and 11 in trimmed maps, as in the first review.
- 20,000 more without passages, for random mixes of labels. None gained a piece or lost a loop.
- Areas as one weight goes from 0 to 4, on five paintings. Drift in any direction, over 2,000 seeds.
  Pictures of an open coast under passages of 50% and 100%.
- Times at 9 to 13 doublings with wide passages, and for trimming thousands of regions with tight
  ranges or strong weights. None took 5 s.
- The same seeds in a development build, a plain build and JavaScript, which gave the same maps.
- `stet release` of the package, `stet prove deps` in an importer, and releasing one that has two
  label types and a grid.stet of its own, and enlarges its own result.
