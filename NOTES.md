# Notes

## Rules that always hold
1. No island, lake or narrow connection is cut, joined to another or lost: each label has the same
   number of regions at every scale, whether or not corners count as connections.
2. Labels that I forbid from touching never become neighbors.
3. No region's area leaves the range that I allowed.
4. Every fine cell names the painted region that it grew from, and has that region's label.
5. The layout stays mine: regions that shared a border still do, those that didn't meet even at a
   corner never meet, and each region reaches the same sides of the map.
6. The same map, options and random numbers give the same result.
7. Wherever I painted a way, my traveler fits through it on the enlarged map.
8. My traveler gets no way that I didn't paint, either between two regions or through a barrier,
   even one whose parts only meet at a corner.
9. Trimming changes a cell only when it's a spike, and only to the label that makes it one. It never
   opens a gap between two regions that meet, or changes which random numbers are drawn.

## Other rules
- Two regions that only meet at a corner may go on meeting there, even if their labels are kept
  apart. At a corner of four regions they may come to share an edge, unless their labels are kept
  apart or share a passage. They may also part, if the rules above allow it: it's a barrier as a
  whole that stays joined, so two of its regions may part where a third joins them.
- If a painting is refused because forbidden labels share an edge, the failure names the two cells.
- Cells aren't swapped in pairs, so a range of exactly 100% keeps a region's square outline. If no
  region may shrink, or none may grow, or every label has a weight of 0, the map is only scaled up,
  with no error.
- A region of weight 0 loses at most 1/2 of what its range allows at the first doubling, then 1/6,
  1/12 and so on, so each scale gets some detail. Its neighbors gain from it by the same shares.
- Trimming goes in a fixed order, and isn't limited by those shares.
- Each code point of a text is a cell, so a CR with no LF after it is a label, and an emoji of two
  code points is two cells. `parse` drops only line endings (LF or CR LF) and a byte order mark at
  the start. A space is a label, and a blank line is a row of the wrong length.
