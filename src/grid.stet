// Applies the choices that lines and triangles share: how a vertex is rounded, and where the pixel
// centers are. After that, the center of pixel (x, y) is always at (x, y) times `subpixels`.
must not panic

import ./convention { Centers, Vertices }
import ./scene { Coordinate, Point, max_pixels, subpixels }

const half_pixel = subpixels / 2
const reach = (max_pixels + 1) * subpixels

pub type Offset = Int where -reach <= it <= reach

pub data Vertex { x: Offset, y: Offset }
pub data Grid { centers: Centers, vertices: Vertices }

// Whether `rounded` is what the rule makes of `value`. Both count sixteenths of a pixel.
spec fn is_rounded(value: Int, rule: Vertices, rounded: Int) -> Bool {
  is_whole = rounded % 16 == 0
  moved = rounded - value
  match rule {
    :exact => moved == 0
    :floor => is_whole and -16 < moved <= 0
    :truncate => is_whole and if value >= 0 { -16 < moved <= 0 } else { 0 <= moved < 16 }
    :nearest => is_whole and -8 < moved <= 8
    :even => is_whole and (-8 < moved < 8 or (moved == 8 or moved == -8) and rounded % 32 == 0)
  }
}

pub fn Grid.place(self, point: Point) -> Vertex {
  // The vertex is the rounded point, measured from the center of pixel (0, 0).
  spec center = if @centers is :half { 8 } else { 0 }
  claim is_rounded(point.x, @vertices, center + result.x)
  claim is_rounded(point.y, @vertices, center + result.y)

  origin = match @centers {
    :half => half_pixel
    :integer => 0
  }

  Vertex { x: snap(point.x, @vertices) - origin, y: snap(point.y, @vertices) - origin }
}

fn snap(value: Coordinate, rule: Vertices) -> Coordinate {
  past = value.floor_mod(subpixels)
  below = value - past
  goes_up = match rule {
    :exact => return value
    :floor => false
    :truncate => value < 0 and past > 0
    :nearest => past >= half_pixel
    :even => past > half_pixel or past == half_pixel and (below / subpixels) % 2 != 0
  }

  if goes_up { below + subpixels } else { below }
}

test snap {
  -8, :exact     => -8
  -8, :floor     => -16
  -15, :truncate => 0
  -16, :truncate => -16
  -8, :nearest   => 0
  -24, :even     => -32
  24, :even      => 32
  40, :even      => 32
}
