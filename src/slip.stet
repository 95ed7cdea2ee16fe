// Bugs that an entrant can have on top of any convention.
must not panic

import ./scene { Point, Scene, Shape, subpixels }

pub table Slip | meaning: Str {
  blank        | "nothing is drawn"
  no_lines     | "lines are left out"
  no_triangles | "triangles are left out"
  cull_cw      | "clockwise triangles are left out"
  cull_ccw     | "counterclockwise triangles are left out"
  no_backward  | "lines that run left, or up if steep, are left out"
  no_clipped   | "shapes with a vertex off the canvas are left out"
}

// This goes by the coordinates as they're written, before any rounding.
pub fn is_left_out(shape: Shape, scene: Scene, slip: Slip?) -> Bool {
  some(made) = slip else return false
  match shape {
    :line(start, end) => match made {
      :blank | :no_lines => true
      :no_backward => runs_backward(start, end)
      :no_clipped => is_off(start, scene) or is_off(end, scene)
      else => false
    }
    :triangle(a, b, c) => match made {
      :blank | :no_triangles => true
      :cull_cw => is_clockwise(a, b, c)
      :cull_ccw => is_clockwise(a, c, b)
      :no_clipped => is_off(a, scene) or is_off(b, scene) or is_off(c, scene)
      else => false
    }
  }
}

fn runs_backward(start: Point, end: Point) -> Bool {
  is_steep = (end.y - start.y).abs() > (end.x - start.x).abs()
  if is_steep { end.y < start.y } else { end.x < start.x }
}

// That's as it's seen, with y growing downward. A triangle with no area has no winding.
fn is_clockwise(a: Point, b: Point, c: Point) -> Bool {
  (b.x - a.x) * (c.y - a.y) > (b.y - a.y) * (c.x - a.x)
}

fn is_off(point: Point, scene: Scene) -> Bool {
  not (0 <= point.x <= scene.width * subpixels and 0 <= point.y <= scene.height * subpixels)
}
