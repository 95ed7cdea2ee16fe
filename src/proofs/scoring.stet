// Why tallying layers a word at a time gives each convention's true score.
part of scoring

spec fn is_on(convention: Convention, grid: Grid) -> Bool {
  convention.centers == grid.centers and convention.vertices == grid.vertices
}

// Whether the list has true scores for just the first `count` slips.
spec fn has_first_slips(
  by_slip: [Scores],
  count: Int,
  scenes: [Scene],
  pictures: [Picture],
) -> Bool {
  by_slip.size == count and every slip: Slip {
    if Int(slip) < count { are_scores(by_slip[Int(slip)], scenes, pictures, slip) }
  }
}

spec fn Tally.count(self, edges: Int, line: Int) -> Int {
  require 0 <= edges < edge_rules, 0 <= line < line_rules

  @common + @by_edges[edges] + @by_line[line] + @by_both[edges][line]
}

// Whether each dump's tally has the wrong pixels of its pictures for the first `count` scenes, for
// the grid's conventions.
spec fn are_tallies(
  tallies: [Tally],
  grid: Grid,
  slip: Slip?,
  scenes: [Scene],
  dumps: [[Picture]],
  count: Int,
) -> Bool {
  tallies.size == dumps.size and count <= scenes.size and every entrant, pictures in dumps {
    every convention: Convention {
      if is_on(convention, grid) {
        tallies[entrant].count(
          Int(convention.edges),
          line_rule(convention.rounding, convention.ends),
        ) == wrong_in_scenes(scenes, pictures, convention, slip, min(count, pictures.size))
      }
    }
  }
}

// A layer that hasn't been drawn yet is blank.
spec fn is_triangle_layer(
  layer: Picture,
  scene: Scene,
  grid: Grid,
  slip: Slip?,
  edges: Edges,
  is_drawn: Bool,
) -> Bool {
  layer.width == scene.width and layer.height == scene.height and every y in 0..scene.height {
    every x in 0..scene.width {
      layer.has(x, y)
        == (is_drawn and is_shown(layer, slip, x, y, (column, row) => {
          reference.in_triangles(scene.shapes, scene, grid, edges, slip, column, row)
        }))
    }
  }
}

spec fn has_triangle_layers(layers: [Picture], scene: Scene, grid: Grid, slip: Slip?) -> Bool {
  if layers.size == 0 {
    return every shape in scene.shapes { shape is :line(_, _) or is_left_out(shape, scene, slip) }
  }

  layers.size == edge_rules and every edges: Edges {
    is_triangle_layer(layers[Int(edges)], scene, grid, slip, edges, true)
  }
}

spec fn is_line_layer(
  layer: Picture,
  scene: Scene,
  grid: Grid,
  slip: Slip?,
  rounding: Rounding,
  ends: Ends,
  is_drawn: Bool,
) -> Bool {
  layer.width == scene.width and layer.height == scene.height and every y in 0..scene.height {
    every x in 0..scene.width {
      layer.has(x, y)
        == (is_drawn and is_shown(layer, slip, x, y, (column, row) => {
          reference.on_lines(scene.shapes, scene, grid, rounding, ends, slip, column, row)
        }))
    }
  }
}

spec fn has_first_line_layers(
  layers: [Picture],
  scene: Scene,
  grid: Grid,
  slip: Slip?,
  count: Int,
) -> Bool {
  layers.size == line_rules and every rounding: Rounding {
    every ends: Ends {
      is_line_layer(
        layers[line_rule(rounding, ends)],
        scene,
        grid,
        slip,
        rounding,
        ends,
        line_rule(rounding, ends) < count,
      )
    }
  }
}

spec fn has_line_layers(layers: [Picture], scene: Scene, grid: Grid, slip: Slip?) -> Bool {
  if layers.size == 0 {
    return every shape in scene.shapes {
      shape is :triangle(_, _, _) or is_left_out(shape, scene, slip)
    }
  }

  has_first_line_layers(layers, scene, grid, slip, line_rules)
}

// A layer that's missing is blank.
spec fn layer_word(layers: [Picture], k: Int, at: Int) -> u64 {
  if 0 <= k < layers.size { layers[k].words.get(at) else 0 } else { 0 }
}

spec fn wrong_in_word(triangles: u64, lines: u64, submitted: u64) -> Int {
  ((triangles | lines) ^ submitted).count_ones()
}

// How many bits of the first `count` submitted words differ from two layers that are drawn
// together.
spec fn Layers.wrong_bits(self, edges: Int, line: Int, submitted: [u64], count: Int) -> Int {
  if count <= 0 { return 0 }
  at = count - 1
  @wrong_bits(edges, line, submitted, at) + wrong_in_word(
    layer_word(@triangles, edges, at),
    layer_word(@lines, line, at),
    submitted.get(at) else 0,
  )
}

// An entrant with no picture for the scene gains nothing.
spec fn has_added(before: Tally, now: Tally, layers: Layers, submitted: [u64], count: Int) -> Bool {
  compared = if submitted.size == 0 { 0 } else { count }
  every edges in 0..edge_rules {
    every line in 0..line_rules {
      now.count(edges, line)
        == before.count(edges, line) + layers.wrong_bits(edges, line, submitted, compared)
    }
  }
}

proof fn layers_make_the_picture(
  layers: Layers,
  scene: Scene,
  grid: Grid,
  slip: Slip?,
  convention: Convention,
  submitted: Picture,
) {
  require has_triangle_layers(layers.triangles, scene, grid, slip),
    has_line_layers(layers.lines, scene, grid, slip)
  require slip is not some(:inverted)
  require is_on(convention, grid), submitted.width == scene.width, submitted.height == scene.height

  spec edges = Int(convention.edges)
  spec line = line_rule(convention.rounding, convention.ends)
  spec whole = reference.draw(scene, convention, slip)
  claim layers.wrong_bits(edges, line, submitted.words, submitted.words.size)
    == wrong_pixels(whole, submitted)

  blank = Picture(scene.width, scene.height)
  triangles = if layers.triangles.size == 0 { blank } else { layers.triangles[edges] }
  lines = if layers.lines.size == 0 { blank } else { layers.lines[line] }
  prove is_triangle_layer(triangles, scene, grid, slip, convention.edges, true)
  prove is_line_layer(lines, scene, grid, slip, convention.rounding, convention.ends, true)
  picture.union_of_words(whole, triangles, lines)
  prove every at in 0..whole.words.size {
    whole.words[at] == layer_word(layers.triangles, edges, at) | layer_word(layers.lines, line, at)
  }

  prove every count in 0..whole.words.size + 1 {
    layers.wrong_bits(edges, line, submitted.words, count)
      == picture.wrong_bits(whole.words, submitted.words, count)
  }

  picture.words_count_pixels(whole, submitted)
}

proof fn no_wrong_scenes(
  scenes: [Scene],
  pictures: [Picture],
  convention: Convention,
  slip: Slip?,
  count: Int,
) {
  require fits(pictures, scenes), 0 <= count <= scenes.size

  claim (wrong_in_scenes(scenes, pictures, convention, slip, count) == 0)
    == every i in 0..count { reference.draw(scenes[i], convention, slip) == pictures[i] }

  if count > 0 {
    no_wrong_scenes(scenes, pictures, convention, slip, count - 1)
    picture.equal_means_no_wrong_pixels(
      reference.draw(scenes[count - 1], convention, slip),
      pictures[count - 1],
    )
  }
}

proof fn inverting_swaps_right_and_wrong(
  scenes: [Scene],
  pictures: [Picture],
  convention: Convention,
  count: Int,
) {
  require fits_first(pictures, scenes), 0 <= count <= pictures.size

  claim wrong_in_scenes(scenes, pictures, convention, :inverted, count)
      + wrong_in_scenes(scenes, pictures, convention, none, count)
    == scenes[..count].sum(scene => scene.width * scene.height)

  if count > 0 {
    last = count - 1
    inverting_swaps_right_and_wrong(scenes, pictures, convention, last)
    picture.opposites_share_the_pixels(
      reference.draw(scenes[last], convention, :inverted),
      reference.draw(scenes[last], convention, none),
      pictures[last],
      scenes[last].height,
    )
  }
}
