// Why the rows above and below a triangle's corners can be left out.
part of triangle

proof fn stays_between_corners(a: Vertex, b: Vertex, c: Vertex, rule: Edges, x: Int, y: Int) {
  claim if covers(a, b, c, rule, x, y) {
    min(a.y, min(b.y, c.y)) <= 16 * y <= max(a.y, max(b.y, c.y))
  }

  area = side_of(a, b, c.x, c.y)
  prove side_of(b, c, a.x, a.y) == area and side_of(c, a, b.x, b.y) == area

  // These are the center's barycentric weights, times the area.
  (u, v, w) =
    (side_of(b, c, 16 * x, 16 * y), side_of(c, a, 16 * x, 16 * y), side_of(a, b, 16 * x, 16 * y))
  prove u * (a.y - 16 * y) + v * (b.y - 16 * y) + w * (c.y - 16 * y) == 0
}
