# Reviews

## 2027-01-08, at 6af41fa

Rows are separated by `/`, and a cell is (x, y), counted from 0. Counts are for seeds 0 to 39.

### Bug: trimming opens a way through a painted barrier

**Input.** In wall.txt, a wall `#` and a river `~` meet at a corner. The only painted way from one
forest to the other goes around the river's east end.

    .T........
    ..........
    ##........
    ..~~~~~~~.
    ..........
    .T........

    stet build demo/main.stet -o tmp/demo
    tmp/demo wall.txt --doublings 2 --seed 1 --passage 25 --trim-spikes

**The right answer.** The traveler still has to go around, as it does without `--trim-spikes`.
NOTES.md's rule 8 is "My traveler gets no way between two regions that I didn't paint". README.md
says "No new way opens", and that with trimming "every other promise still holds".

**What it did.** It trimmed the wall's tip at (7, 11), and the traveler walks straight through. The
shortest trip between the forests goes from 76 steps to 22. These are x = 0 to 11 of y = 10 to 14:

    Off             On
    #######.....    #######.....
    ########....    #######.....
    .####.#.~~..    .######.~~..
    .#......~~~~    ........~~~~
    ........~~~~    ........~~~~

| Doublings | Passage | Traveler's side | Seeds with the shortcut, off | On |
|-|-|-|-|-|
| 2 | 25% | 1 | 0 | 28 |
| 2 | 50% | 2 | 0 | 5 |
| 3 | 25% | 2 | 0 | 8 |
| 4 | 5% | 1 | 0 | 26 |

With no passage, the gap opens in 25 seeds at 4 doublings. No claim is false, and nor is README.md's
narrower sentence that two regions never come to share an edge, since the land is all one region.

### For the owner to decide

README.md or NOTES.md names each of these gaps. I tried them, and each could hurt a user.

- **Should a caller be told which spikes are left?** A tile set has no piece for them, and the
  result doesn't mention them. At 4 doublings the island keeps up to 9 with the default options, 3
  to 30 with water at weight 2, and 28 to 48 with land at weight 0. The demo at 8 doublings keeps 73.

The passages ticket settled the rest as they are. None gives an error or a warning.

- A lake with its own label opens to the sea: `~~~~~/~~TT~/~.rT~/~...~/~~~~~` at 4 doublings, in 19
  seeds.
- Labels that are kept apart still meet at a corner: `~` and `^` in `~./.^`, in every seed.
- An area range of 100% to 200% only scales the map up.
- `parse` makes two columns of the emoji ⛰️, and one row of a file whose lines end in a lone CR.
- Nothing checks that a result fits in memory. The island took 1.5 GB at 10 doublings, so 12, which
  is allowed, would need about 24 GB. I didn't run that.

### Tried, with no other bug found

- 40,000 random paintings of up to 7 by 7 and six labels, at up to 3 doublings, with trimming off
  and on, extreme weights and ranges, `keep_apart` and passages. A separate checker compared region
  counts (also by corners), first cells, reported areas, new borders, new loops, the generator, and
  the reason for each spike that was left. It only found new loops, as above, in trimmed maps.
- Times for noise, stripes, a comb, a checkerboard, 300,000 cells in one row or column, and some
  20,000 labels, under seven sets of options. None took over 3.4 s.
- Every refusal, and text that's empty, ragged or not UTF-8, or has CR LF or a byte order mark. The
  demo also read its own output.
- Pictures of the island under twelve sets of options.
- Releasing README.md's example, and importers whose labels are Texts, u8s, Bools, records, tuples,
  optionals and lists.
