import ./convention { Convention, conventions }
import ./family { Family }
import ./reference
import ./slip { Slip }

// With whole-number vertices and centers at halves, no center is ever on an endpoint or on a level
// edge. Some choices then make no difference to any scene.
fn without_idle_choices(convention: Convention) -> Convention {
  if convention.centers is :integer or convention.vertices is :exact { return convention }

  edges = match convention.edges {
    :bottom_left => :top_left
    :bottom_right => :top_right
    else => convention.edges
  }

  Convention { ..convention, edges, ends: :both }
}

fn fixed_pixels(convention: Convention, slip: Slip? = none) -> List<u64> {
  fixed_scenes.flat_map(fixed => reference.draw(fixed, convention, slip).words)
}

test "the fixed scenes tell apart any two conventions that can differ" {
  var drawn_by = Map<List<u64>, Convention>()
  for convention in conventions {
    plain = without_idle_choices(convention)
    expect drawn_by.get_or_insert(fixed_pixels(convention), plain) == plain
  }

  expect drawn_by.size == Set.of(conventions.map(each => without_idle_choices(each))).size
}

test "no permitted convention passes the fixed scenes once it has a slip" {
  permitted = Family.standard().members()
  passing = Set.of(permitted.map(convention => fixed_pixels(convention)))
  unnoticed = Slip.all.filter(slip => permitted.any(each => passing.has(fixed_pixels(each, slip))))
  expect unnoticed == []
}

test "a random scene has shapes, and is no larger than was asked" (
  seed: u64,
  index: u32,
  side: Side,
) {
  made = random_scene(seed, index, side)
  expect made.width <= side and made.height <= side and 1 <= made.shapes.size <= 4
}

// Counts the scenes, out of 200, in which a change of convention changes the picture.
fn count_sensitive(seed: u64, changed: Convention) -> Int {
  List
    .filled_by(200, i => random_scene(seed, i, 16))
    .count(made => reference.draw(made, changed) != reference.draw(made, Convention {}))
}

test "random scenes are full of ties and clipped edges" {
  seed: u64 = each(1, 2, 3)
  expect count_sensitive(seed, Convention { edges: :bottom_right }) >= 25
  expect count_sensitive(seed, Convention { rounding: :low }) >= 15
  expect count_sensitive(seed, Convention { ends: :neither }) >= 25

  // A cast shows only where a line leaves by the top or the left, and a tenth of the scenes are
  // clipped lines.
  expect count_sensitive(seed, Convention { rounding: :cast }) >= 5
}

// Counts the shapes of the kind that `is_wanted` picks, in the 200 scenes that a contest gets by
// default. Each is given a scene of its own.
fn count_shapes(seed: u64, is_wanted: fn(Shape, Scene) -> Bool) -> Int {
  List
    .filled_by(200, i => random_scene(seed, i, 16))
    .sum(made => made.shapes.count(shape => is_wanted(shape, Scene { ..made, shapes: [shape] })))
}

// Twice the area of a triangle, with a sign for its winding. It's also the usual edge test for c.
fn cross(a: Point, b: Point, c: Point) -> Int {
  (b.x - a.x) * (c.y - a.y) - (b.y - a.y) * (c.x - a.x)
}

fn distance(a: Point, b: Point) -> F64 { F64((b.x - a.x).pow(2) + (b.y - a.y).pow(2)).sqrt() }

// A sliver has some area, is at least 3 pixels long, and is less than a third of a pixel thick.
fn is_sliver(shape: Shape) -> Bool {
  :triangle(a, b, c) = shape else return false
  length = max(distance(a, b), max(distance(b, c), distance(c, a)))
  thickness = F64(cross(a, b, c).abs()) / length
  length >= 3.0 * 16.0 and 0.0 < thickness < 16.0 / 3.0
}

// Whether a shape touches a pixel's center, even if only with an edge that it might not own.
fn draws_something(alone: Scene) -> Bool {
  reference.draw(alone, Convention { edges: :inclusive }).words.any(word => word != 0)
}

test "random scenes are full of slivers, and some of those touch a pixel's center" {
  seed: u64 = each(1, 2, 3)
  expect count_shapes(seed, (shape, _) => is_sliver(shape)) >= 15
  expect count_shapes(seed, (shape, alone) => is_sliver(shape) and draws_something(alone)) >= 5
}

fn vertices(shape: Shape) -> List<Point> {
  match shape {
    :line(start, end) => [start, end]
    :triangle(a, b, c) => [a, b, c]
  }
}

type Border = left | top | right | bottom

// How many whole pixels a shape reaches past one side of its canvas.
fn overhang(shape: Shape, canvas: Scene, border: Border) -> Int {
  reaches = vertices(shape).map(point => match border {
    :left => -point.x
    :top => -point.y
    :right => point.x - 16 * canvas.width
    :bottom => point.y - 16 * canvas.height
  })

  (reaches.max() else 0) / 16
}

test "each side of the canvas clips visible shapes, some of them from 1,000 pixels away" {
  seed: u64 = each(1, 2, 3)
  border = each(Border.all)
  for (pixels, at_least) in [(1, 20), (1000, 3)] {
    clipped = count_shapes(seed, (shape, alone) => {
      overhang(shape, alone, border) >= pixels and draws_something(alone)
    })

    expect clipped >= at_least
  }
}

test "some triangles are large enough to overflow an edge test that's done in 32 bits" {
  seed: u64 = each(1, 2, 3)
  expect count_shapes(seed, (shape, _) => {
    shape is :triangle(a, b, c) and i32.of(cross(a, b, c)) is none
  }) >= 1
}
