// Fills triangles a row at a time. Each edge is solved for the columns that it lets in, in exact
// integers, so the cost doesn't depend on how wide the triangle is or how far it leaves the canvas.
import ./convention { Edges }
import ./grid { Vertex }
import ./picture { Picture, max_side }
import ./scene { subpixels }

// Either winding is filled. A triangle with no area draws nothing.
pub fn draw(edit canvas: Picture, a: Vertex, b: Vertex, c: Vertex, rule: Edges) {
  area = (b.x - a.x) * (c.y - a.y) - (b.y - a.y) * (c.x - a.x)
  if area == 0 { return }

  (second, third) = if area > 0 { (b, c) } else { (c, b) }
  sides = [half_plane(a, second, rule), half_plane(second, third, rule), half_plane(third, a, rule)]
  top = max(min(a.y, min(b.y, c.y)).ceil_div(subpixels), 0)
  bottom = min(max(a.y, max(b.y, c.y)).floor_div(subpixels), canvas.height - 1)
  for y in top..=bottom {
    var span = Span { left: 0, right: canvas.width - 1 }
    for side in sides { span = side.clip(span, y) }
    if span.left <= span.right { canvas.fill_span(y, span.left, span.right) }
  }
}

// Whether a triangle gets the centers that lie exactly on an edge. The direction (inward_x,
// inward_y) points from that edge into the triangle, and y grows downward.
fn owns_edge(rule: Edges, inward_x: Int, inward_y: Int) -> Bool {
  (is_left, is_right) = (inward_x > 0, inward_x < 0)
  (is_top, is_bottom) = (inward_x == 0 and inward_y > 0, inward_x == 0 and inward_y < 0)
  match rule {
    :top_left => is_top or is_left
    :top_right => is_top or is_right
    :bottom_left => is_bottom or is_left
    :bottom_right => is_bottom or is_right
    :inclusive => true
    :exclusive => false
  }
}

// Two triangles that share an edge neither overlap nor leave a crack along it.
pub proof fn shared_edge_has_one_owner(from: Vertex, to: Vertex, rule: Edges, x: Int, y: Int) {
  require from != to, rule is not :inclusive | :exclusive

  claim half_plane(from, to, rule).has(x, y) != half_plane(to, from, rule).has(x, y)
}

// These ranges hold what any two vertices can give, and keep a row's sums inside an Int.
type Step = Int where -(1 << 30) <= it <= 1 << 30
type Level = Int where -(1 << 52) <= it <= 1 << 52

// The pixels for which `per_column * x + per_row * y + at_origin >= 0`.
data HalfPlane { per_column: Step, per_row: Step, at_origin: Level }

spec fn HalfPlane.has(self, x: Int, y: Int) -> Bool {
  @per_column * x + @per_row * y + @at_origin >= 0
}

// The columns from left to right, inclusive. It's empty if right is less than left.
data Span { left: Int, right: Int }

// The inside of an edge that runs clockwise on the screen.
fn half_plane(from: Vertex, to: Vertex, rule: Edges) -> HalfPlane {
  (inward_x, inward_y) = (from.y - to.y, to.x - from.x)

  // The sum is a whole number, so taking 1 from it shuts out just the centers on the edge.
  bias = if owns_edge(rule, inward_x, inward_y) { 0 } else { 1 }
  HalfPlane {
    per_column: inward_x * subpixels,
    per_row: inward_y * subpixels,
    at_origin: -inward_x * from.x - inward_y * from.y - bias,
  }
}

inline fn HalfPlane.clip(self, span: Span, y: Int) -> Span {
  require 0 <= y < max_side

  claim every x: Int {
    (result.left <= x <= result.right) == (span.left <= x <= span.right and @has(x, y))
  }

  level = @per_row * y + @at_origin
  if @per_column > 0 {
    Span { ..span, left: max(span.left, (-level).ceil_div(@per_column)) }
  } else if @per_column < 0 {
    Span { ..span, right: min(span.right, level.floor_div(-@per_column)) }
  } else if level >= 0 {
    span
  } else {
    Span { left: 0, right: -1 }
  }
}
