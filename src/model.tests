// A slow, plain rasterizer that asks about one pixel at a time. It shares no arithmetic with the
// real one, and has to stay that way.
import ./convention { Convention, Edges, Vertices }
import ./picture { Picture }
import ./scene { Point, Scene, Shape }
import ./slip { Slip }

data Spot { x: i128, y: i128 }

pub fn draw(scene: Scene, convention: Convention, slip: Slip? = none) -> Picture {
  shapes = scene.shapes.filter(shape => not is_dropped(shape, scene, slip))
  var canvas = Picture(scene.width, scene.height)
  for y in 0..scene.height {
    for x in 0..scene.width {
      is_covered = shapes.any(shape => covers(shape, x, y, convention, slip))
      if slip is some(:short) and (x + 1 == scene.width or y + 1 == scene.height) { continue }
      if is_covered != (slip is some(:inverted)) {
        canvas.set(x, if slip is some(:flipped) { scene.height - 1 - y } else { y })
      }
    }
  }

  canvas
}

fn is_dropped(shape: Shape, scene: Scene, slip: Slip?) -> Bool {
  points: List<Point> = match shape {
    :line(start, end) => [start, end]
    :triangle(a, b, c) => [a, b, c]
  }

  // The shoelace sum is positive for a path that goes right and then down, as a clock's hand does.
  var turn = 0
  for i, from in points {
    to = points[(i + 1) % points.size]
    turn += from.x * to.y - to.x * from.y
  }

  (across, down) = (points[1].x - points[0].x, points[1].y - points[0].y)
  match slip {
    some(:blank) => true
    some(:no_lines) => points.size == 2
    some(:no_triangles) => points.size == 3
    some(:cull_cw) => turn > 0
    some(:cull_ccw) => turn < 0
    some(:no_backward) =>
      points.size == 2 and (if down * down > across * across { down } else { across }) < 0
    some(:no_clipped) => points.any(
      point => min(point.x, point.y) < 0
        or point.x > 16 * scene.width
        or point.y > 16 * scene.height
    )
    else => false
  }
}

fn covers(shape: Shape, x: Int, y: Int, convention: Convention, slip: Slip?) -> Bool {
  (shift, rule) = if shape is :line(_, _) and slip is some(:line_floor) {
    (0, Vertices.floor)
  } else if shape is :line(_, _) and slip is some(:line_nearest) {
    (0, Vertices.nearest)
  } else {
    (if convention.centers is :half { 8 } else { 0 }, convention.vertices)
  }

  center = Spot { x: 16 * x + shift, y: 16 * y + shift }
  match shape {
    :triangle(a, b, c) => {
      in_triangle(rounded(a, rule), rounded(b, rule), rounded(c, rule), center, convention.edges)
    }
    :line(start, end) => {
      on_line(rounded(start, rule), rounded(end, rule), center, convention, slip)
    }
  }
}

fn rounded(point: Point, rule: Vertices) -> Spot {
  Spot { x: round_coordinate(point.x, rule), y: round_coordinate(point.y, rule) }
}

// Sixteenths are exact in a float.
fn round_coordinate(sixteenths: Int, rule: Vertices) -> Int {
  value = F64(sixteenths) / 16.0
  is_tie = value - value.floor() == 0.5
  whole = match rule {
    :exact => value
    :floor => value.floor()
    :truncate => if value < 0.0 { value.ceil() } else { value.floor() }
    :nearest => (value + 0.5).floor()
    :even => if is_tie { 2.0 * (value / 2.0).round() } else { value.round() }
  }

  (whole * 16.0).to_int() else panic("a coordinate is finite")
}

fn cross(a: Spot, b: Spot, c: Spot) -> i128 {
  (b.x - a.x) * (c.y - a.y) - (b.y - a.y) * (c.x - a.x)
}

// A center is inside if, for each edge, it's on the same side as the third corner.
fn in_triangle(a: Spot, b: Spot, c: Spot, center: Spot, rule: Edges) -> Bool {
  cross(a, b, c) != 0 and [(a, b, c), (b, c, a), (c, a, b)].all(((from, to, third)) => {
    side = cross(from, to, center)
    if side == 0 {
      owns(from, to, third, center, rule)
    } else {
      (side > 0) == (cross(from, to, third) > 0)
    }
  })
}

// Top-left owns a center on an edge if a nudge to the right takes it inside, or failing that, down.
fn owns(from: Spot, to: Spot, third: Spot, center: Spot, rule: Edges) -> Bool {
  (right, down) = match rule {
    :top_left => (1, 1)
    :top_right => (-1, 1)
    :bottom_left => (1, -1)
    :bottom_right => (-1, -1)
    :inclusive => return true
    :exclusive => return false
  }

  sideways = cross(from, to, Spot { ..center, x: center.x + right })
  side = if sideways != 0 {
    sideways
  } else {
    cross(from, to, Spot { ..center, y: center.y + down })
  }

  (side > 0) == (cross(from, to, third) > 0)
}

fn on_line(start: Spot, end: Spot, center: Spot, convention: Convention, slip: Slip?) -> Bool {
  (across, down) = (end.x - start.x, end.y - start.y)
  if slip is some(:by_columns) {
    if across == 0 and down != 0 { return false }
  } else if down * down > across * across {
    return on_line(flipped(start), flipped(end), flipped(center), convention, slip)
  }

  if center.x < min(start.x, end.x) or center.x > max(start.x, end.x) { return false }
  if center.x == start.x and convention.ends is :end | :neither { return false }
  if center.x == end.x and convention.ends is :start | :neither { return false }

  // The line passes `gap / (2 * half)` pixels below this center.
  scale = if across == 0 { 1 } else { across }
  sign = if scale < 0 { -1 } else { 1 }
  gap = sign * ((start.y - center.y) * scale + (center.x - start.x) * down)
  half = 8 * sign * scale
  row = center.y / 16
  is_near = -half < gap < half
  (wins_as_high, wins_as_low) = (gap == -half, gap == half)
  match convention.rounding {
    :high => is_near or wins_as_high
    :low => is_near or wins_as_low
    :start => is_near or if start.y < end.y { wins_as_low } else { wins_as_high }
    :end => is_near or if end.y < start.y { wins_as_low } else { wins_as_high }
    :even => is_near or (wins_as_high or wins_as_low) and row % 2 == 0
    :floor => 0 <= gap < 2 * half
    :cast => (row * 2 * half + gap + half) / (2 * half) == row
  }
}

fn flipped(spot: Spot) -> Spot { Spot { x: spot.y, y: spot.x } }
