# Notes

## Open questions
- **Does a corner connect?** SPEC.md doesn't say. Here cells are neighbors when they share an edge,
  so a river that's painted as a diagonal line is a chain of ponds. To be safe for those who count
  corners too, each label's number of regions is kept by both ways of counting.
- **What if forbidden labels already touch in the painting?** If they share an edge, the map is
  refused, and the failure names the two cells. If they only meet at a corner, it's accepted, and
  they may still meet at that corner afterward.
- **May a lake open to the sea at a corner?** Here it may, if the two have different labels and meet
  where two more labels do, such as land and forest. `keep_apart` prevents it. The alternative is to
  open no new border at all, which would leave `keep_apart` nothing to refuse.
- **What is the allowed range of an area?** Here it's a percentage of what was painted, scaled to
  the grid, so one range suits regions of all sizes. It can be set for each label.
- **Should cells be swapped in pairs?** Here they change one at a time, so a range of exactly 100%
  keeps a region's square outline. If no region may shrink, as with 100% to 200%, or none may grow,
  the whole map is only scaled up, with no error. Swaps would let such borders move.
- **What do the weights weigh?** Here each label has one, which says how hard it pushes into its
  neighbors. A ratio above 4 counts as 4, since a harder push makes straight borders. It could be
  refused instead. A label of weight 0 can only be nibbled, so its small regions stay squarish
  unless their range is wide, and a border between two such labels can't move at all.
- **Should `parse` refuse invisible characters?** Here each code point is a cell. So a CR with no LF
  after it is a label, and an emoji of two code points is two cells. If the rows still have the same
  length, there's no error.

## Rules that always hold
1. No island, lake or narrow connection is cut, joined to another or lost: each label has the same
   number of regions at every scale.
2. Labels that I forbid from touching never become neighbors.
3. No region's area leaves the range that I allowed.
4. Every fine cell names the painted region that it grew from, and has that region's label.
5. The layout stays mine: regions that shared a border still do, and each region reaches the same
   sides of the map.
6. The same map, options and random numbers give the same result.

## Other rules
- Regions that didn't meet in the painting, even at a corner, never meet. So a new border can only
  open at a corner where four regions meet, and that's where `keep_apart` refuses changes.
- A narrow connection is never closed, but it may thin to one fine cell.
- Each painted cell keeps at least one fine cell of its own region, and a region spreads no further
  than the painted cells around it.
- A region of weight 0 loses at most 1/2 of what its range allows at the first doubling, then 1/6,
  1/12 and so on, so each scale gets some detail. Its neighbors gain from it by the same shares.
- A label that's kept apart from itself is refused, since a doubled cell touches its own label.
- A call that fails draws no random numbers.
- `parse` drops only line endings (LF or CR LF) and a byte order mark at the start. A space is a
  label, and a blank line is a row of the wrong length.
