// Draws lines in exact integers. A line gets one pixel in each column whose center lies between its
// endpoints, or in each row if it's taller than it's wide. With `is_by_columns`, which is a slip, a
// steep line goes by columns too.
part proofs/line

import ./convention { Ends, Rounding }
import ./grid { Vertex }
import ./picture { Picture, Side }
import ./scene { max_pixels, subpixels }

// No line moves by more rows than this from one column to the next.
const max_step = 4 * max_pixels * subpixels

// Whether the line has pixel (x, y). This is the definition that `draw` has to meet.
pub spec fn covers(
  start: Vertex,
  end: Vertex,
  rounding: Rounding,
  ends: Ends,
  is_by_columns: Bool,
  x: Int,
  y: Int,
) -> Bool {
  if is_shallow(start, end) {
    has_column(start, end, ends, x) and has_row(start, end, rounding, x, y)
  } else if is_by_columns {
    start.x != end.x and has_column(start, end, ends, x) and has_row(start, end, rounding, x, y)
  } else {
    (from, to) = (Vertex { x: start.y, y: start.x }, Vertex { x: end.y, y: end.x })
    has_column(from, to, ends, y) and has_row(from, to, rounding, y, x)
  }
}

spec fn is_shallow(start: Vertex, end: Vertex) -> Bool {
  (end.y - start.y).abs() <= (end.x - start.x).abs()
}

// Whether the center of column x is between a line's endpoints, or at one that's included.
spec fn has_column(start: Vertex, end: Vertex, ends: Ends, x: Int) -> Bool {
  min(start.x, end.x) <= 16 * x <= max(start.x, end.x)
    and (16 * x != start.x or ends is :both | :start)
    and (16 * x != end.x or ends is :both | :end)
}

// Whether a line's position in column x is rounded to row y.
spec fn has_row(start: Vertex, end: Vertex, rounding: Rounding, x: Int, y: Int) -> Bool {
  opaque

  // The line passes below this pixel's center by `gap`, in units of which `half` make half a pixel.
  run = if start.x == end.x { 1 } else { end.x - start.x }
  signed_gap = (start.y - 16 * y) * run + (16 * x - start.x) * (end.y - start.y)
  (gap, half) = if run > 0 { (signed_gap, 8 * run) } else { (-signed_gap, -8 * run) }
  is_rounded_here(gap, half, rounding, end.y - start.y, y)
}

spec fn is_rounded_here(gap: Int, half: Int, rounding: Rounding, descent: Int, y: Int) -> Bool {
  (with_high_ties, with_low_ties) = (-half <= gap < half, -half < gap <= half)
  match rounding {
    :high => with_high_ties
    :low => with_low_ties
    :start => if descent > 0 { with_low_ties } else { with_high_ties }
    :end => if descent < 0 { with_low_ties } else { with_high_ties }
    :even => if y % 2 == 0 { -half <= gap <= half } else { -half < gap < half }
    :floor => 0 <= gap < 2 * half
    :cast => y >= 0 and with_high_ties or y <= 0 and -3 * half < gap <= -half
  }
}

pub fn draw(
  edit canvas: Picture,
  start: Vertex,
  end: Vertex,
  rounding: Rounding,
  ends: Ends,
  is_by_columns: Bool,
) {
  claim never panics
  claim canvas.has_size_of(old canvas)
  claim every y in 0..canvas.height {
    every x in 0..canvas.width {
      canvas.has(x, y)
        == ((old canvas).has(x, y) or covers(start, end, rounding, ends, is_by_columns, x, y))
    }
  }

  is_steep = (end.y - start.y).abs() > (end.x - start.x).abs()
  if is_steep and is_by_columns and start.x == end.x { return }

  (width, height) = (canvas.width, canvas.height)
  if is_by_columns or not is_steep {
    walk(start, end, rounding, ends, width, (x, y) => {
      invariant every row in 0..height {
        every column in 0..width {
          canvas.has(column, row)
            == ((old canvas).has(column, row)
              or column < x and covers(start, end, rounding, ends, is_by_columns, column, row))
        }
      }

      if 0 <= y < height { canvas.set(x, y) }
    })
  } else {
    walk(transposed(start), transposed(end), rounding, ends, height, (y, x) => {
      invariant every row in 0..height {
        every column in 0..width {
          canvas.has(column, row)
            == ((old canvas).has(column, row)
              or row < y and covers(start, end, rounding, ends, is_by_columns, column, row))
        }
      }

      if 0 <= x < width { canvas.set(x, y) }
    })
  }
}

fn transposed(vertex: Vertex) -> Vertex { Vertex { x: vertex.y, y: vertex.x } }

// Calls `plot` with the pixel in each of a line's columns, from 0 up to `columns`. Its row
// may be off the canvas.
inline fn walk(
  start: Vertex,
  end: Vertex,
  rounding: Rounding,
  ends: Ends,
  columns: Side,
  plot: fn(Int, Int),
) {
  proved require is_shallow(start, end) or start.x != end.x

  (left, has_left, right, has_right) = if start.x <= end.x {
    (start, ends.has_start, end, ends.has_end)
  } else {
    (end, ends.has_end, start, ends.has_start)
  }

  first = max((left.x + Int(not has_left)).ceil_div(subpixels), 0)
  last = min((right.x - Int(not has_right)).floor_div(subpixels), columns - 1)
  if first > last { return }

  // In each column, the line is `past / whole` of the way from the center of `row` to the next one.
  // A line of no length counts as level.
  (run, rise) = (max(right.x - left.x, 1), right.y - left.y)
  whole = run * subpixels
  depth = left.y * run + (first * subpixels - left.x) * rise
  var row = depth.floor_div(whole), past = depth.floor_mod(whole)
  for column in first..=last {
    // Stepping never drifts: this is the line's exact position in the column.
    invariant row * whole + past == left.y * run + (column * subpixels - left.x) * rise
    invariant 0 <= past < whole
    invariant -(column + 1) * max_step <= row <= (column + 1) * max_step

    proof rounds_to_the_one_row(start, end, rounding, column, row, past)
    plot(column, round(row, past, whole, rounding, end.y - start.y))

    // A shallow line's step crosses at most one center, so it needs no division.
    past += rise * subpixels
    carry = if rise.abs() <= run {
      Int(past >= whole) - Int(past < 0)
    } else {
      past.floor_div(whole)
    }

    row += carry
    past -= carry * whole
  }
}

// Chooses between `row` and the next. `descent` is how far the line's end is below its start. A
// level line has no side that's toward either, so its ties go to the higher row.
inline fn round(row: Int, past: Int, whole: Int, rule: Rounding, descent: Int) -> Int {
  tie_goes_high = match rule {
    :high | :cast => true
    :low => false
    :start => descent <= 0
    :end => descent >= 0
    :even => row % 2 != 0
    :floor => return row
  }

  nearest = row + Int(2 * past + Int(tie_goes_high) > whole)

  // Casting the position plus a half rounds a negative one up, unless it's whole, as it is in a
  // tie.
  if rule is :cast and nearest < 0 and 2 * past != whole { nearest + 1 } else { nearest }
}
