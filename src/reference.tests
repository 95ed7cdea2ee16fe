import random
import ./art { to_art }
import ./convention { Edges, conventions }
import ./model
import ./scene { Point, Shape, parse }

fn art_of(text: Str, convention: Convention, slip: Slip? = none) -> Text {
  to_art(draw(parse(text)[0], convention, slip))
}

test "each edge rule, on a triangle whose corners are pixel centers" {
  corner = "scene 3 3\ntriangle 0.5 0.5 2.5 0.5 0.5 2.5"
  expect art_of(corner, Convention { edges: :top_left }) == "##. #.. ..."
  expect art_of(corner, Convention { edges: :top_right }) == ".## .#. ..."
  expect art_of(corner, Convention { edges: :bottom_left }) == "... #.. ..."
  expect art_of(corner, Convention { edges: :bottom_right }) == "... .#. ..."
  expect art_of(corner, Convention { edges: :inclusive }) == "### ##. #.."
  expect art_of(corner, Convention { edges: :exclusive }) == "... ... ..."
  expect art_of(corner, Convention { centers: :integer }) == "... .#. ..."
}

test "a triangle with no area draws nothing" {
  flat = "scene 3 1\ntriangle 0.5 0.5 1.5 0.5 2.5 0.5"
  expect art_of(flat, Convention { edges: each(Edges.all) }) == "..."
}

test "each rounding rule, on a line with a tie in every other column" {
  (down, up) = ("scene 5 3\nline 0.5 0.5 4.5 2.5", "scene 5 3\nline 4.5 2.5 0.5 0.5")
  (high, low) = ("#.... .##.. ...##", "##... ..##. ....#")
  for either in [down, up] {
    expect art_of(either, Convention { rounding: :high }) == high
    expect art_of(either, Convention { rounding: :low }) == low
    expect art_of(either, Convention { rounding: :floor }) == low
  }

  expect art_of(down, Convention { rounding: :start }) == low
  expect art_of(up, Convention { rounding: :start }) == high
  expect art_of(down, Convention { rounding: :end }) == high
  expect art_of(up, Convention { rounding: :end }) == low
  expect art_of(down, Convention { rounding: :even }) == "##... ..#.. ...##"
}

test "a cast draws what's less than a pixel off the canvas" {
  leaving = "scene 4 1\nline 0.5 0.5 4.5 -1.5"
  expect art_of(leaving, Convention { rounding: :high }) == "##.."
  expect art_of(leaving, Convention { rounding: :cast }) == "###."
}

test "each endpoint rule, on a steep line and on one of no length" {
  lines = "scene 2 3\nline 0.5 2.5 0.5 0.5\nline 1.5 1.5 1.5 1.5"
  expect art_of(lines, Convention { ends: :both }) == "#. ## #."
  expect art_of(lines, Convention { ends: :start }) == ".. #. #."
  expect art_of(lines, Convention { ends: :end }) == "#. #. .."
  expect art_of(lines, Convention { ends: :neither }) == ".. #. .."
}

fn slipped(slip: Slip, shapes: Str) -> Text { art_of("scene 3 2\n{shapes}", Convention {}, slip) }

test slipped {
  :flipped, "triangle 0 0 3 0 0 2"                        => "#.. ##."
  :inverted, "triangle 0 0 3 0 0 2"                       => "..# .##"
  :short, "triangle 0 0 9 0 0 9"                          => "##. ..."
  :blank, "line 0 0.5 3 0.5\ntriangle 0 1 2 1 0 3"        => "... ..."
  :no_lines, "line 0 0.5 3 0.5\ntriangle 0 1 2 1 0 3"     => "... #.."
  :no_triangles, "line 0 0.5 3 0.5\ntriangle 0 1 2 1 0 3" => "### ..."
  :cull_cw, "triangle 0 0 3 0 0 2"                        => "... ..."
  :cull_cw, "triangle 0 0 0 2 3 0"                        => "##. #.."
  :cull_ccw, "triangle 0 0 3 0 0 2"                       => "##. #.."
  :cull_ccw, "triangle 0 0 0 2 3 0"                       => "... ..."
  :no_backward, "line 3 0.5 0 0.5"                        => "... ..."
  :no_backward, "line 0.5 2 0.5 0"                        => "... ..."
  :no_backward, "line 0.75 0 0.25 2"                      => "#.. #.."
  :no_backward, "line 0.5 1.5 1.5 0.5"                    => ".#. #.."
  :no_backward, "line 1.5 0.5 0.5 1.5"                    => "... ..."
  :no_backward, "line 0.5 0.5 0.5 0.5"                    => "#.. ..."
  :no_clipped, "triangle 0 0 3 0 0 2"                     => "##. #.."
  :no_clipped, "triangle 0 0 3 0 0 2.0625"                => "... ..."
  :no_clipped, "line -0.0625 0.5 3 0.5"                   => "... ..."
  :by_columns, "line 0.5 0 1.5 4"                         => "#.. ..."
  :by_columns, "line 0.5 0.5 0.5 1.5"                     => "... ..."
  :by_columns, "line 1.5 1.5 1.5 1.5"                     => "... .#."
  :line_floor, "line 0.75 0.75 1.75 0.75"                 => "##. ..."
  :line_nearest, "line 0.75 0.75 1.75 0.75"               => "... .##"
  :line_nearest, "triangle 0 0 3 0 0 2"                   => "##. #.."
}

test "by columns, a line is upright or of no length after its vertices are rounded" {
  floored = Convention { centers: :integer, vertices: :floor }
  expect art_of("scene 1 2\nline 0 0 0.75 1", floored, :by_columns) == ". ."
  expect art_of("scene 1 2\nline 0 0 0 0.75", floored, :by_columns) == "# ."
}

test "the steepest lines match the plain rasterizer by columns" {
  scene = parse("scene 3 3\nline 1.4375 -1000000 1.5625 1000000\nline 2 1000000 0 -999998")[0]
  for convention in conventions {
    expect draw(scene, convention, :by_columns) == model.draw(scene, convention, :by_columns)
  }
}

test "a slip that changes the whole picture is right wherever a row ends in a word" {
  scene = parse("scene {each(1, 63, 64, 65, 128, 129)} {each(1, 3)}\ntriangle -1 0 400 0 -1 2.5")[0]
  slip = each(Slip.flipped, :inverted, :short)
  expect draw(scene, Convention {}, slip) == model.draw(scene, Convention {}, slip)
}

test "what's left out goes by the coordinates as written, and not as they're rounded" {
  floored = Convention { centers: :integer, vertices: :floor, edges: :inclusive }
  flat = "scene 3 2\ntriangle 0 0 1 0.5 2 1"
  expect art_of(flat, floored, each(Slip.cull_cw, :cull_ccw)) == "##. ..#"
  expect art_of("scene 1 1\nline 0.75 0 0.25 0", floored, :no_backward) == "."
  expect art_of("scene 1 1\nline 0 0 1.5 0", floored, :no_clipped) == "."
}

// Mostly on half pixels near the canvas, so that ties are common, but sometimes as far as can be.
fn any_coordinate(edit rng: random.Rng, side: Int) -> Int {
  match rng.below(12) {
    0 => 16_000_000 * (2 * rng.below(2) - 1)
    1 => rng.between(-16_000_000, 16_000_000)
    2..=4 => rng.between(-32, 16 * side + 32)
    else => 8 * rng.between(-4, 2 * side + 4)
  }
}

fn any_point(edit rng: random.Rng, canvas: Scene) -> Point {
  Point { x: any_coordinate(edit rng, canvas.width), y: any_coordinate(edit rng, canvas.height) }
}

fn any_canvas(edit rng: random.Rng) -> Scene {
  width = if rng.chance(0.05) { 130 } else { rng.between(1, 6) }
  Scene { width, height: rng.between(1, 6), shapes: [] }
}

test "triangles match the plain rasterizer" (seed: u32) {
  var rng = random.new(seed)
  for _ in 0..50 {
    var scene = any_canvas(edit rng)
    corners = List.filled_by(3, _ => any_point(edit rng, scene))
    scene.shapes.push(:triangle(corners[0], corners[1], corners[2]))
    convention = conventions[rng.below(conventions.size)]
    expect to_art(draw(scene, convention)) == to_art(model.draw(scene, convention))
  }
}

test "lines match the plain rasterizer" (seed: u32) {
  var rng = random.new(seed)
  for _ in 0..50 {
    var scene = any_canvas(edit rng)
    ends = List.filled_by(2, _ => any_point(edit rng, scene))
    scene.shapes.push(:line(ends[0], ends[1]))
    convention = conventions[rng.below(conventions.size)]
    expect to_art(draw(scene, convention)) == to_art(model.draw(scene, convention))
  }
}

test "each slip matches the plain rasterizer" (seed: u32) {
  var rng = random.new(seed)
  for _ in 0..5 {
    var scene = any_canvas(edit rng)
    points = List.filled_by(5, _ => any_point(edit rng, scene))
    scene.shapes = [:triangle(points[0], points[1], points[2]), :line(points[3], points[4])]
    convention = conventions[rng.below(conventions.size)]
    for slip in Slip.all {
      expect to_art(draw(scene, convention, slip)) == to_art(model.draw(scene, convention, slip))
    }
  }
}

test "shapes that span the whole range of coordinates match the plain rasterizer" {
  scenes = parse("""
    scene 3 3
    line -1000000 -999999.5 1000000 1000000
    scene 3 3
    line 999999.9375 1000000 -999999.9375 -1000000
    scene 3 3
    triangle -1000000 -1000000 1000000 1000000 -1000000 1000000
    """)
  for scene in scenes {
    for convention in conventions {
      expect draw(scene, convention) == model.draw(scene, convention)
    }
  }
}

test "a fan that covers the canvas draws each pixel exactly once" (x: u8, y: u8) {
  convention = Convention { edges: each(Edges.top_left, :top_right, :bottom_left, :bottom_right) }
  hub = Point { x: 8 * Int(x % 13), y: 8 * Int(y % 13) }
  rim = [(-8, -8), (56, -8), (104, -8), (104, 56), (104, 104), (-8, 104)].map(
    ((across, down)) => Point { x: across, y: down }
  )
  pieces = List.filled_by(rim.size, i => {
    slice = Shape.triangle(hub, rim[i], rim[(i + 1) % rim.size])
    draw(Scene { width: 6, height: 6, shapes: [slice] }, convention)
  })

  for i in 0..36 { expect pieces.count(piece => piece.at(i % 6, i / 6)) == 1 }
}
