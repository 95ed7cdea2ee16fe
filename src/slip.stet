// Bugs that an entrant can have on top of any convention.
must not panic

import ./convention { hyphenated }
import ./grid { Grid }
import ./picture { Picture, word_bit }
import ./scene { Point, Scene, Shape, subpixels }

pub table Slip | meaning: Str {
  flipped      | "the rows are in reverse order"
  inverted     | "0 and 1 are swapped"
  blank        | "nothing is drawn"
  short        | "the last row and column are blank"
  no_lines     | "lines are left out"
  no_triangles | "triangles are left out"
  cull_cw      | "clockwise triangles are left out"
  cull_ccw     | "counterclockwise triangles are left out"
  no_backward  | "lines that run left, or up if steep, are left out"
  no_clipped   | "shapes with a vertex off the canvas are left out"
  by_columns   | "steep lines are drawn by columns too"
  line_floor   | "a line's endpoints are rounded down to pixels"
  line_nearest | "a line's endpoints are rounded to the nearest pixels"
}

pub fn Slip.label(self) -> Text { hyphenated(@name) }

// This goes by the coordinates as they're written, before any rounding.
pub fn is_left_out(shape: Shape, scene: Scene, slip: Slip?) -> Bool {
  some(made) = slip else return false
  match shape {
    :line(start, end) => match made {
      :blank | :no_lines => true
      :no_backward => runs_backward(start, end)
      :no_clipped => is_off(start, scene) or is_off(end, scene)
      else => false
    }
    :triangle(a, b, c) => match made {
      :blank | :no_triangles => true
      :cull_cw => is_clockwise(a, b, c)
      :cull_ccw => is_clockwise(a, c, b)
      :no_clipped => is_off(a, scene) or is_off(b, scene) or is_off(c, scene)
      else => false
    }
  }
}

fn runs_backward(start: Point, end: Point) -> Bool {
  is_steep = (end.y - start.y).abs() > (end.x - start.x).abs()
  if is_steep { end.y < start.y } else { end.x < start.x }
}

// That's as it's seen, with y growing downward. A triangle with no area has no winding.
fn is_clockwise(a: Point, b: Point, c: Point) -> Bool {
  (b.x - a.x) * (c.y - a.y) > (b.y - a.y) * (c.x - a.x)
}

fn is_off(point: Point, scene: Scene) -> Bool {
  not (0 <= point.x <= scene.width * subpixels and 0 <= point.y <= scene.height * subpixels)
}

// Returns the grid that lines are placed on. Triangles always take the convention's.
pub fn line_grid(grid: Grid, slip: Slip?) -> Grid {
  match slip {
    some(:line_floor) => Grid { centers: :integer, vertices: :floor }
    some(:line_nearest) => Grid { centers: :integer, vertices: :nearest }
    else => grid
  }
}

// Whether pixel (x, y) is set under a slip, given which pixels the shapes cover.
pub spec fn is_shown(
  canvas: Picture,
  slip: Slip?,
  x: Int,
  y: Int,
  is_covered: fn(Int, Int) -> Bool,
) -> Bool {
  match slip {
    some(:flipped) => is_covered(x, canvas.height - 1 - y)
    some(:inverted) => not is_covered(x, y)
    some(:short) => x != canvas.width - 1 and y != canvas.height - 1 and is_covered(x, y)
    else => is_covered(x, y)
  }
}

// Applies a slip that changes the picture after its shapes are drawn. The others leave it alone.
pub fn spoil(edit canvas: Picture, slip: Slip?) {
  claim canvas.has_size_of(old canvas)
  claim every y in 0..canvas.height {
    every x in 0..canvas.width {
      canvas.has(x, y)
        == is_shown(old canvas, slip, x, y, (column, row) => (old canvas).has(column, row))
    }
  }

  if slip is not some(:flipped | :inverted | :short) { return }

  var spoiled = Picture(canvas.width, canvas.height)
  for y in 0..canvas.height {
    invariant is_spoiled_up_to(spoiled, canvas, slip, 0, y)

    for x in 0..canvas.width by 64 {
      invariant is_spoiled_up_to(spoiled, canvas, slip, x, y)

      spoiled.store(x, y, shown_word(canvas, slip, x, y))
    }
  }

  canvas = spoiled
}

// Whether the pixels before (x, y), in reading order, are what the slip makes of `drawn`.
spec fn is_spoiled_up_to(spoiled: Picture, drawn: Picture, slip: Slip?, x: Int, y: Int) -> Bool {
  spoiled.has_size_of(drawn) and every row in 0..drawn.height {
    every column in 0..drawn.width {
      if row < y or row == y and column < x {
        spoiled.has(column, row) == is_shown(drawn, slip, column, row, (a, b) => drawn.has(a, b))
      }
    }
  }
}

// Returns what the slip makes of the 64 pixels that start at (x, y).
inline fn shown_word(canvas: Picture, slip: Slip?, x: Int, y: Int) -> u64 {
  require 0 <= x < canvas.width, x % 64 == 0, 0 <= y < canvas.height

  claim every column in x..min(x + 64, canvas.width) {
    word_bit(result, column - x) == is_shown(canvas, slip, column, y, (a, b) => canvas.has(a, b))
  }

  (last_column, last_row) = (canvas.width - 1, canvas.height - 1)
  match slip {
    some(:flipped) => canvas.load(x, last_row - y)
    some(:inverted) => ~canvas.load(x, y)
    some(:short) if y == last_row => 0
    some(:short) if last_column < x + 64 =>
      canvas.load(x, y) & ~(u64(1) << (63 - (last_column - x)))
    else => canvas.load(x, y)
  }
}
