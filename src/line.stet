// Draws lines in exact integers. A line gets one pixel in each column whose center lies between its
// endpoints, or in each row if it's taller than it's wide.
import ./convention { Ends, Rounding }
import ./grid { Vertex }
import ./picture { Picture, Side }
import ./scene { subpixels }

pub fn draw(edit canvas: Picture, start: Vertex, end: Vertex, rounding: Rounding, ends: Ends) {
  (width, height) = (canvas.width, canvas.height)
  if (end.x - start.x).abs() >= (end.y - start.y).abs() {
    walk(start, end, rounding, ends, width, (x, y) => if 0 <= y < height { canvas.set(x, y) })
  } else {
    walk(transposed(start), transposed(end), rounding, ends, height, (y, x) => {
      if 0 <= x < width { canvas.set(x, y) }
    })
  }
}

fn transposed(vertex: Vertex) -> Vertex { Vertex { x: vertex.y, y: vertex.x } }

// Calls `plot` with the pixel in each of a shallow line's columns, from 0 up to `columns`. Its row
// may be off the canvas.
inline fn walk(
  start: Vertex,
  end: Vertex,
  rounding: Rounding,
  ends: Ends,
  columns: Side,
  plot: fn(Int, Int),
) {
  (left, has_left, right, has_right) = if start.x <= end.x {
    (start, ends.has_start, end, ends.has_end)
  } else {
    (end, ends.has_end, start, ends.has_start)
  }

  first = max((left.x + Int(not has_left)).ceil_div(subpixels), 0)
  last = min((right.x - Int(not has_right)).floor_div(subpixels), columns - 1)
  if first > last { return }

  // In each column, the line is `past / whole` of the way from the center of `row` to the next one.
  // A line of no length counts as level.
  (run, rise) = (max(right.x - left.x, 1), right.y - left.y)
  whole = run * subpixels
  depth = left.y * run + (first * subpixels - left.x) * rise
  var row = depth.floor_div(whole), past = depth.floor_mod(whole)
  for column in first..=last {
    plot(column, round(row, past, whole, rounding, end.y - start.y))

    // The slope is at most 1, so a step crosses at most one center.
    past += rise * subpixels
    carry = Int(past >= whole) - Int(past < 0)
    row += carry
    past -= carry * whole
  }
}

// Chooses between `row` and the next. `descent` is how far the line's end is below its start. A
// level line has no side that's toward either, so its ties go to the higher row.
inline fn round(row: Int, past: Int, whole: Int, rule: Rounding, descent: Int) -> Int {
  tie_goes_high = match rule {
    :high | :cast => true
    :low => false
    :start => descent <= 0
    :end => descent >= 0
    :even => row % 2 != 0
    :floor => return row
  }

  nearest = row + Int(2 * past + Int(tie_goes_high) > whole)

  // Casting the position plus a half rounds a negative one up, unless it's whole, as it is in a
  // tie.
  if rule is :cast and nearest < 0 and 2 * past != whole { nearest + 1 } else { nearest }
}
