// Why three half planes, on the rows between the corners, give just the pixels that a triangle
// covers.
part of triangle

proof fn half_planes_cover(a: Vertex, b: Vertex, c: Vertex, rule: Edges, x: Int, y: Int) {
  spec area = side_of(a, b, c.x, c.y)
  spec second = if area > 0 { b } else { c }
  spec third = if area > 0 { c } else { b }
  claim covers(a, b, c, rule, x, y)
    == (area != 0
      and half_plane(a, second, rule).has(x, y)
      and half_plane(second, third, rule).has(x, y)
      and half_plane(third, a, rule).has(x, y))

  unfold covers(a, b, c, rule, x, y)
  prove side_of(b, c, a.x, a.y) == area and side_of(c, a, b.x, b.y) == area
  half_plane_lets_in(a, b, c, rule, x, y)
  half_plane_lets_in(b, c, a, rule, x, y)
  half_plane_lets_in(c, a, b, rule, x, y)
}

proof fn half_plane_lets_in(from: Vertex, to: Vertex, third: Vertex, rule: Edges, x: Int, y: Int) {
  spec area = side_of(from, to, third.x, third.y)
  spec is_in = lets_in(from, to, third, rule, 16 * x, 16 * y)
  claim if area > 0 { is_in == half_plane(from, to, rule).has(x, y) }
  claim if area < 0 { is_in == half_plane(to, from, rule).has(x, y) }
}

proof fn stays_between_corners(a: Vertex, b: Vertex, c: Vertex, rule: Edges, x: Int, y: Int) {
  claim if covers(a, b, c, rule, x, y) {
    min(a.y, min(b.y, c.y)) <= 16 * y <= max(a.y, max(b.y, c.y))
  }

  unfold covers(a, b, c, rule, x, y)
  area = side_of(a, b, c.x, c.y)
  prove side_of(b, c, a.x, a.y) == area and side_of(c, a, b.x, b.y) == area

  // These are the center's barycentric weights, times the area.
  (u, v, w) =
    (side_of(b, c, 16 * x, 16 * y), side_of(c, a, 16 * x, 16 * y), side_of(a, b, 16 * x, 16 * y))
  prove u + v + w == area
  prove u * (a.y - 16 * y) + v * (b.y - 16 * y) + w * (c.y - 16 * y) == 0
  balance(u, v, w, a.y - 16 * y, b.y - 16 * y, c.y - 16 * y)
  balance(-u, -v, -w, a.y - 16 * y, b.y - 16 * y, c.y - 16 * y)
}

// Weights can't balance if they're all on one side.
proof fn balance(u: Int, v: Int, w: Int, p: Int, q: Int, r: Int) {
  claim if u >= 0 and v >= 0 and w >= 0 and u + v + w > 0 and u * p + v * q + w * r == 0 {
    (p <= 0 or q <= 0 or r <= 0) and (p >= 0 or q >= 0 or r >= 0)
  }
}
