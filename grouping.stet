// Finds the triples for which an operation isn't associative.

// grid[left][right] is the kind that the operation gives, or none if it refuses that pair.
pub type Grid = List<List<Size?>>

// The result of (a + b) + c.
pub fn left_first(grid: Grid, a: Size, b: Size, c: Size) -> Size? { grid[try grid[a][b]][c] }

// The result of a + (b + c).
pub fn right_first(grid: Grid, a: Size, b: Size, c: Size) -> Size? { grid[a][try grid[b][c]] }

pub fn changed_triples(grid: Grid) -> List<(Size, Size, Size)> {
  var found = List<(Size, Size, Size)>()
  for a in 0..grid.size {
    for b in 0..grid.size {
      for c in 0..grid.size {
        if left_first(grid, a, b, c) != right_first(grid, a, b, c) { found.push((a, b, c)) }
      }
    }
  }

  found
}
