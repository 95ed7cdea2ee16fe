// Why rounding a line's position picks the one row that the definition gives.
part of line

// In column x, the line is `past / whole` of the way from the center of `row` to the next one.
proof fn rounds_to_the_one_row(
  start: Vertex,
  end: Vertex,
  rounding: Rounding,
  x: Int,
  row: Int,
  past: Int,
) {
  spec left = if start.x <= end.x { start } else { end }
  spec right = if start.x <= end.x { end } else { start }
  spec run = max(right.x - left.x, 1)
  spec whole = run * 16
  spec descent = end.y - start.y

  require 0 <= past < whole, row.abs() <= 4096 * max_step
  require row * whole + past == left.y * run + (x * 16 - left.x) * (right.y - left.y)

  claim every y: Int {
    has_row(start, end, rounding, x, y) == (y == round(row, past, whole, rounding, descent))
  } by {
    gap = (row - y) * whole + past
    prove has_row(start, end, rounding, x, y) == is_rounded_here(gap, 8 * run, rounding, descent, y)
  }
}
