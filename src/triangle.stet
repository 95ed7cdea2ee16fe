// Fills triangles a row at a time. Each edge is solved for the columns that it lets in, in exact
// integers, so the cost doesn't depend on how wide the triangle is or how far it leaves the canvas.
part proofs/triangle

import ./convention { Edges }
import ./grid { Vertex }
import ./picture { Picture, max_side }
import ./scene { subpixels }

// Which side of the line through `from` and `to` the point (x, y) is on, by its sign. It's 0 on the
// line.
spec fn side_of(from: Vertex, to: Vertex, x: Int, y: Int) -> Int {
  (to.x - from.x) * (y - from.y) - (to.y - from.y) * (x - from.x)
}

// Whether (x, y) is strictly on the same side of an edge as the third corner.
spec fn is_inward(from: Vertex, to: Vertex, third: Vertex, x: Int, y: Int) -> Bool {
  (point, corner) = (side_of(from, to, x, y), side_of(from, to, third.x, third.y))
  point > 0 and corner > 0 or point < 0 and corner < 0
}

// Whether an edge lets in the point (x, y). One that's right on a left edge would be inside if it
// moved to the right, and one on a flat top would be if it moved down.
spec fn lets_in(from: Vertex, to: Vertex, third: Vertex, rule: Edges, x: Int, y: Int) -> Bool {
  if side_of(from, to, x, y) != 0 { return is_inward(from, to, third, x, y) }

  is_left = is_inward(from, to, third, x + 1, y)
  is_right = is_inward(from, to, third, x - 1, y)
  is_top = from.y == to.y and is_inward(from, to, third, x, y + 1)
  is_bottom = from.y == to.y and is_inward(from, to, third, x, y - 1)
  match rule {
    :top_left => is_top or is_left
    :top_right => is_top or is_right
    :bottom_left => is_bottom or is_left
    :bottom_right => is_bottom or is_right
    :inclusive => true
    :exclusive => false
  }
}

// Whether the triangle has pixel (x, y). This is the definition that `draw` has to meet.
pub spec fn covers(a: Vertex, b: Vertex, c: Vertex, rule: Edges, x: Int, y: Int) -> Bool {
  opaque
  side_of(a, b, c.x, c.y) != 0
    and lets_in(a, b, c, rule, 16 * x, 16 * y)
    and lets_in(b, c, a, rule, 16 * x, 16 * y)
    and lets_in(c, a, b, rule, 16 * x, 16 * y)
}

// Either winding is filled. A triangle with no area draws nothing.
pub fn draw(edit canvas: Picture, a: Vertex, b: Vertex, c: Vertex, rule: Edges) {
  claim never panics
  claim canvas.has_size_of(old canvas)
  claim every y in 0..canvas.height {
    every x in 0..canvas.width {
      canvas.has(x, y) == ((old canvas).has(x, y) or covers(a, b, c, rule, x, y))
    }
  }

  area = (b.x - a.x) * (c.y - a.y) - (b.y - a.y) * (c.x - a.x)
  if area == 0 { return }

  (second, third) = if area > 0 { (b, c) } else { (c, b) }
  sides = [half_plane(a, second, rule), half_plane(second, third, rule), half_plane(third, a, rule)]
  top = max(min(a.y, min(b.y, c.y)).ceil_div(subpixels), 0)
  bottom = min(max(a.y, max(b.y, c.y)).floor_div(subpixels), canvas.height - 1)
  prove every y in 0..canvas.height {
    every x in 0..canvas.width {
      covers(a, b, c, rule, x, y)
        == (top <= y <= bottom and sides[0].has(x, y) and sides[1].has(x, y) and sides[2].has(x, y))
    }
  } by {
    stays_between_corners(a, b, c, rule, x, y)
  }

  for y in top..=bottom {
    invariant every row in 0..canvas.height {
      every x in 0..canvas.width {
        canvas.has(x, row)
          == ((old canvas).has(x, row) or row < y and covers(a, b, c, rule, x, row))
      }
    }

    var span = Span { left: 0, right: canvas.width - 1 }
    for side in sides { span = side.clip(span, y) }
    prove every x in 0..canvas.width {
      (span.left <= x <= span.right) == covers(a, b, c, rule, x, y)
    }

    if span.left <= span.right { canvas.fill_span(y, span.left, span.right) }
  }
}

// Whether a triangle gets the centers that lie exactly on an edge. The direction (inward_x,
// inward_y) points from that edge into the triangle, and y grows downward.
fn owns_edge(rule: Edges, inward_x: Int, inward_y: Int) -> Bool {
  (is_left, is_right) = (inward_x > 0, inward_x < 0)
  (is_top, is_bottom) = (inward_x == 0 and inward_y > 0, inward_x == 0 and inward_y < 0)
  match rule {
    :top_left => is_top or is_left
    :top_right => is_top or is_right
    :bottom_left => is_bottom or is_left
    :bottom_right => is_bottom or is_right
    :inclusive => true
    :exclusive => false
  }
}

// Two triangles that share an edge neither overlap nor leave a crack along it.
pub proof fn shared_edge_has_one_owner(from: Vertex, to: Vertex, rule: Edges, x: Int, y: Int) {
  require from != to, rule is not :inclusive | :exclusive

  claim half_plane(from, to, rule).has(x, y) != half_plane(to, from, rule).has(x, y)
}

// Whole triangles on the two sides of an edge never have the same pixel.
pub proof fn neighbors_never_overlap(
  a: Vertex,
  b: Vertex,
  c: Vertex,
  d: Vertex,
  rule: Edges,
  x: Int,
  y: Int,
) {
  require side_of(a, b, c.x, c.y) > 0, side_of(a, b, d.x, d.y) < 0, rule is not :inclusive

  claim not (covers(a, b, c, rule, x, y) and covers(a, b, d, rule, x, y))
}

// A triangle has the same pixels, whichever order its corners are given in.
pub proof fn corner_order_is_ignored(a: Vertex, b: Vertex, c: Vertex, rule: Edges, x: Int, y: Int) {
  claim covers(a, b, c, rule, x, y) == covers(b, c, a, rule, x, y)
  claim covers(a, b, c, rule, x, y) == covers(b, a, c, rule, x, y)
}

// These ranges hold what any two vertices can give, and keep a row's sums inside an Int.
type Step = Int where -(1 << 30) <= it <= 1 << 30
type Level = Int where -(1 << 52) <= it <= 1 << 52

// The pixels for which `per_column * x + per_row * y + at_origin >= 0`.
data HalfPlane { per_column: Step, per_row: Step, at_origin: Level }

spec fn HalfPlane.has(self, x: Int, y: Int) -> Bool {
  @per_column * x + @per_row * y + @at_origin >= 0
}

// The columns from left to right, inclusive. It's empty if right is less than left.
data Span { left: Int, right: Int }

// The inside of an edge that runs clockwise on the screen.
fn half_plane(from: Vertex, to: Vertex, rule: Edges) -> HalfPlane {
  (inward_x, inward_y) = (from.y - to.y, to.x - from.x)

  // The sum is a whole number, so taking 1 from it shuts out just the centers on the edge.
  bias = if owns_edge(rule, inward_x, inward_y) { 0 } else { 1 }
  HalfPlane {
    per_column: inward_x * subpixels,
    per_row: inward_y * subpixels,
    at_origin: -inward_x * from.x - inward_y * from.y - bias,
  }
}

inline fn HalfPlane.clip(self, span: Span, y: Int) -> Span {
  require 0 <= y < max_side

  claim every x: Int {
    (result.left <= x <= result.right) == (span.left <= x <= span.right and @has(x, y))
  }

  level = @per_row * y + @at_origin
  if @per_column > 0 {
    Span { ..span, left: max(span.left, (-level).ceil_div(@per_column)) }
  } else if @per_column < 0 {
    Span { ..span, right: min(span.right, level.floor_div(-@per_column)) }
  } else if level >= 0 {
    span
  } else {
    Span { left: 0, right: -1 }
  }
}
