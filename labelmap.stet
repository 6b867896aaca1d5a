// Enlarges a small grid of labels into a large, organic one with the same layout.

pub module

import ./grid

pub type Cell = grid.Cell
pub type Grid<T: Copy + Owned> = grid.Grid<T>
pub type GridError = grid.GridError

// Reads a grid that has a line for each row, and a character for each cell.
pub fn parse(text: Str) -> Grid<Char> fails GridError { grid.parse(text) }
