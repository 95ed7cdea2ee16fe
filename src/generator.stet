// Makes scenes that lean on the cases where rasterizers disagree: ties, slivers and clipped edges.
import random
import ./picture { Side }
import ./scene { Point, Scene, Shape, subpixels }

const fixed_text: [u8] = embed "fixed_scenes.txt"

// These alone tell apart any two conventions that can differ, and catch every slip, so no seed lets
// a mistake through.
pub const fixed_scenes: List<Scene> = scene.parse(fixed_text) catch e {
  panic("fixed_scenes.txt: {e}")
}

type Theme = ties | fractions | sliver | clipped | tiny

const half_pixel = subpixels / 2

// How many pixels a clipped shape may reach past the canvas. That's enough to overflow an edge test
// that's done in 32 bits.
const far = 5000

// Returns the random scene at `index` of a seed's series. Most have one shape, so that a mismatch
// is easy to explain.
pub fn random_scene(seed: u64, index: Size, longest_side: Side) -> Scene {
  var rng = random.stream(seed, index)
  shortest_side = min(longest_side, 3)
  var made = Scene {
    width: rng.between(shortest_side, longest_side),
    height: rng.between(shortest_side, longest_side),
    shapes: [],
  }

  count = if index % 7 == 6 { rng.between(2, 4) } else { 1 }
  for turn in index..index + count {
    theme = Theme.all[turn / 2 % Theme.all.size]
    (a, b, c) = corners(edit rng, theme, made)
    made.shapes.push(if turn % 2 == 0 { Shape.triangle(a, b, c) } else { Shape.line(a, b) })
  }

  made
}

// A line uses just the first two.
fn corners(edit rng: random.Rng, theme: Theme, canvas: Scene) -> (Point, Point, Point) {
  match theme {
    :ties => {
      // Whole steps from a center put more centers on the edges, and often level or upright ones.
      a = anywhere(edit rng, canvas, half_pixel)
      steps = max(max(canvas.width, canvas.height) / 2, 1)
      (a, near(edit rng, a, steps, subpixels), near(edit rng, a, steps, subpixels))
    }
    :fractions => {
      (anywhere(edit rng, canvas, 1), anywhere(edit rng, canvas, 1), anywhere(edit rng, canvas, 1))
    }
    :sliver => {
      a = anywhere(edit rng, canvas, half_pixel)
      b = anywhere(edit rng, canvas, half_pixel)
      (a, b, near(edit rng, b, 4, 1))
    }
    :clipped => {
      // The first edge runs through `middle`, and out of the canvas on at least one side.
      middle = anywhere(edit rng, canvas, half_pixel)
      reach = if rng.below(4) == 0 { far } else { 2 }
      a = outside(edit rng, canvas, reach)
      (a, Point { x: 2 * middle.x - a.x, y: 2 * middle.y - a.y }, outside(edit rng, canvas, reach))
    }
    :tiny => {
      a = anywhere(edit rng, canvas, half_pixel)
      (a, near(edit rng, a, 2, half_pixel), near(edit rng, a, 2, half_pixel))
    }
  }
}

// Returns a point of the canvas whose coordinates are multiples of `step`.
fn anywhere(edit rng: random.Rng, canvas: Scene, step: Int) -> Point {
  Point {
    x: step * rng.below(canvas.width * subpixels / step),
    y: step * rng.below(canvas.height * subpixels / step),
  }
}

// Moves a point by up to `steps` steps along each axis.
fn near(edit rng: random.Rng, point: Point, steps: Int, step: Int) -> Point {
  Point {
    x: point.x + step * rng.between(-steps, steps),
    y: point.y + step * rng.between(-steps, steps),
  }
}

// Returns a point that's up to `reach` pixels past one of the canvas's sides.
fn outside(edit rng: random.Rng, canvas: Scene, reach: Int) -> Point {
  point = near(edit rng, anywhere(edit rng, canvas, half_pixel), reach, subpixels)
  gap = rng.between(1, 4 * reach) * (subpixels / 4)
  match rng.below(4) {
    0 => Point { ..point, x: -gap }
    1 => Point { ..point, y: -gap }
    2 => Point { ..point, x: canvas.width * subpixels + gap }
    else => Point { ..point, y: canvas.height * subpixels + gap }
  }
}
