# Notes

## Rules that always hold
1. No island, lake or narrow connection is cut, joined to another or lost: each label has the same
   number of regions at every scale.
2. Labels that I forbid from touching never become neighbors.
3. No region's area leaves the range that I allowed.
4. Every fine cell names the painted region that it grew from, and has that region's label.
5. The layout stays mine: regions that shared a border still do, and each region reaches the same
   sides of the map.
6. The same map, options and random numbers give the same result.
7. Wherever I painted a way, my traveler fits through it on the enlarged map.
8. My traveler gets no way between two regions that I didn't paint.
9. Every rule that holds without passages holds with them.
10. Trimming changes a cell only when it's a spike, and only to the label that makes it one.
11. Trimming doesn't change which random numbers are drawn.
12. Trimming never opens a gap between two regions that meet.
13. My traveler never gets through a barrier that I painted, even one whose parts only meet at a
    corner.

## Other rules
- Only edges connect, so a river that's painted as a diagonal line is a chain of ponds. Each label's
  number of regions is also kept for those who count corners too.
- A painting whose forbidden labels share an edge is refused, and the failure names the two cells.
  If they only meet at a corner, it's accepted, and they may still meet at that corner afterward.
- Regions that didn't meet in the painting, even at a corner, never meet. A new border may open at a
  corner of four regions, unless their labels are kept apart or share a passage.
- It's a barrier as a whole that stays joined. Two of its regions may part at a corner where a third
  of its regions joins them.
- A narrow connection is never closed, but it may thin to one fine cell unless it's in a passage.
- Each painted cell keeps at least one fine cell of its own region, and a region spreads no further
  than the painted cells around it.
- Area ranges are percentages of what was painted, and cells aren't swapped in pairs. So a range of
  exactly 100% keeps a region's square outline, and if no region may shrink, or none may grow, the
  map is only scaled up, with no error.
- Each label has one weight, and a ratio above 4 counts as 4. A border between two labels of weight
  0 can't move.
- A region of weight 0 loses at most 1/2 of what its range allows at the first doubling, then 1/6,
  1/12 and so on, so each scale gets some detail. Its neighbors gain from it by the same shares.
- A label that's kept apart from itself is refused, since a doubled cell touches its own label.
- A passage's traveler is a square whose side is its percentage of a block's, rounded up. Each
  painted cell of its labels has a stop that overlaps its block. The square can move between the
  stops of cells that share an edge, and from a stop to its cell's sides of the map. All along a
  way, it overlaps one of the way's two blocks, or the cell's own block on a way to a side.
- Every passage holds, at any weights, roughness and doublings, even where several share a label.
- A passage is refused only if its width is outside 1 to 100, or it has no labels. Repeated labels,
  those that the painting lacks, and the order of labels or passages have no effect.
- A spike is a fine cell with one and the same other label across at least three of its edges.
  There's no label beyond a side of the map.
- Trimming is off by default. It happens once, after the last doubling, to the map that the call
  gives without it, and never causes a refusal. It goes on, in a fixed order, until each spike
  that's left would give a cell to a label of weight 0 or break another rule here.
- Every other rule outranks trimming, including those for a painted cell's last fine cell, a link at
  a corner and a traveler's only stop. The result doesn't list the spikes that are left.
- Other weights, roughness and each doubling's share of a range play no part in trimming.
- With no doublings nothing is trimmed, since each painted cell keeps its one fine cell.
- A call that fails draws no random numbers.
- Callers limit the result's size themselves. Only one of 2^32 cells or more is refused.
- Each code point of a text is a cell, so a CR with no LF after it is a label, and an emoji of two
  code points is two cells.
- `parse` drops only line endings (LF or CR LF) and a byte order mark at the start. A space is a
  label, and a blank line is a row of the wrong length.
