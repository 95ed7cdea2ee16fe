import ./convention { Convention, conventions }
import ./reference

// With whole-number vertices and centers at halves, no center is ever on an endpoint or on a level
// edge. Some choices then make no difference to any scene.
fn without_idle_choices(convention: Convention) -> Convention {
  if convention.centers is :integer or convention.vertices is :exact { return convention }

  edges = match convention.edges {
    :bottom_left => :top_left
    :bottom_right => :top_right
    else => convention.edges
  }

  Convention { ..convention, edges, ends: :both }
}

test "the probes tell apart any two conventions that can differ" {
  var drawn_by = Map<List<u64>, Convention>()
  for convention in conventions {
    pixels = probes.flat_map(probe => reference.draw(probe, convention).words)
    plain = without_idle_choices(convention)
    expect drawn_by.get_or_insert(pixels, plain) == plain
  }

  expect drawn_by.size == Set.of(conventions.map(each => without_idle_choices(each))).size
}

test "a random scene has shapes, and is no larger than was asked" (
  seed: u64,
  index: u32,
  side: Side,
) {
  made = random_scene(seed, index, side)
  expect made.width <= side and made.height <= side and 1 <= made.shapes.size <= 4
}

// Counts the scenes, out of 200, in which a change of convention changes the picture.
fn count_sensitive(seed: u64, changed: Convention) -> Int {
  List
    .filled_by(200, i => random_scene(seed, i, 16))
    .count(made => reference.draw(made, changed) != reference.draw(made, Convention {}))
}

test "random scenes are full of ties and clipped edges" {
  seed: u64 = each(1, 2, 3)
  expect count_sensitive(seed, Convention { edges: :bottom_right }) >= 25
  expect count_sensitive(seed, Convention { rounding: :low }) >= 15
  expect count_sensitive(seed, Convention { ends: :neither }) >= 25

  // A cast shows only where a line leaves by the top or the left, and a tenth of the scenes are
  // clipped lines.
  expect count_sensitive(seed, Convention { rounding: :cast }) >= 5
}
