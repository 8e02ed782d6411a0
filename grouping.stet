// Finds the triples for which an operation isn't associative.

// grid[left][right] is the kind that the operation gives, or none if it refuses that pair.
pub type Grid = List<List<Size?>>

// The result of (a + b) + c.
pub fn left_first(grid: Grid, a: Size, b: Size, c: Size) -> Size? {
  proved require is_closed(grid) and a < grid.size and b < grid.size and c < grid.size

  grid[try grid[a][b]][c]
}

// The result of a + (b + c).
pub fn right_first(grid: Grid, a: Size, b: Size, c: Size) -> Size? {
  proved require is_closed(grid) and a < grid.size and b < grid.size and c < grid.size

  grid[a][try grid[b][c]]
}

pub fn changed_triples(grid: Grid) -> List<(Size, Size, Size)> {
  proved require is_closed(grid)
  claim are_changed(grid, result, (grid.size, 0, 0))

  var found = List<(Size, Size, Size)>()
  for a in 0..grid.size {
    for b in 0..grid.size {
      for c in 0..grid.size {
        invariant are_changed(grid, found, (a, b, c))

        if left_first(grid, a, b, c) != right_first(grid, a, b, c) { found.push((a, b, c)) }
      }
    }
  }

  found
}

// The grid is square, and each result is one of its kinds.
pub spec fn is_closed(grid: Grid) -> Bool {
  every row in grid {
    row.size == grid.size and every cell in row {
      if cell is some(kind) { kind < grid.size }
    }
  }
}

pub spec fn is_changed(grid: Grid, a: Size, b: Size, c: Size) -> Bool {
  is_closed(grid)
    and a < grid.size
    and b < grid.size
    and c < grid.size
    and left_first(grid, a, b, c) != right_first(grid, a, b, c)
}

// `found` has only changed triples, and has all of those that come before `end`.
pub spec fn are_changed(grid: Grid, found: [(Size, Size, Size)], end: (Int, Int, Int)) -> Bool {
  (every triple in found { is_changed(grid, triple.0, triple.1, triple.2) })
    and every a in 0..grid.size {
      every b in 0..grid.size {
        every c in 0..grid.size {
          if (a, b, c) < end and is_changed(grid, a, b, c) { found.has((a, b, c)) }
        }
      }
    }
}
