// Counts how many pixels each dump gets wrong under each convention, without drawing each one.
//
// On one grid, triangles depend only on the edge rule, and lines only on the rounding and endpoint
// rules. So 6 layers of triangles and 28 of lines stand for 168 pictures, and they're drawn once
// for all the entrants. In most words the layers of one kind agree, and then a count is shared by
// many conventions.
import parallel
import ./convention { Centers, Convention, Edges, Ends, Rounding, Vertices, conventions }
import ./grid { Grid }
import ./picture { Picture }
import ./reference
import ./scene { Scene }

pub data Score { convention: Convention, mismatches: Int }

const edge_rules = Edges.all.size
const line_rules = Rounding.all.size * Ends.all.size

fn line_rule(rounding: Rounding, ends: Ends) -> Int { Int(rounding) * Ends.all.size + Int(ends) }

// Returns a score for every convention, for each dump. A dump has a picture for each scene.
pub fn score_all(scenes: [Scene], dumps: [List<Picture>]) -> List<List<Score>> {
  var grids = List<Grid>()
  for centers in Centers.all {
    for vertices in Vertices.all { grids.push(Grid { centers, vertices }) }
  }

  tallies = parallel.map(grids, grid => tally_grid(grid, scenes, dumps))
  List.filled_by(dumps.size, entrant => conventions.map(convention => {
    grid = Int(convention.centers) * Vertices.all.size + Int(convention.vertices)
    Score { convention, mismatches: tallies[grid][entrant].total(convention) }
  }))
}

// One dump's mismatches on one grid, split by which rules they depend on.
data Tally {
  common: Int = 0,
  by_edges: [Int; edge_rules] = [0; edge_rules],
  by_line: [Int; line_rules] = [0; line_rules],
  by_both: [[Int; line_rules]; edge_rules] = [[0; line_rules]; edge_rules],
}

fn Tally.total(self, convention: Convention) -> Int {
  (edges, line) = (Int(convention.edges), line_rule(convention.rounding, convention.ends))
  @common + @by_edges[edges] + @by_line[line] + @by_both[edges][line]
}

fn tally_grid(grid: Grid, scenes: [Scene], dumps: [List<Picture>]) -> List<Tally> {
  var tallies = List.filled(dumps.size, Tally {})
  for i, scene in scenes {
    submitted = dumps.map(pictures => pictures[i].words[..])
    compare(draw_layers(scene, grid), submitted, edit tallies)
  }

  tallies
}

// A list is empty if the scene has no shape of its kind.
data Layers { triangles: List<Picture> = [], lines: List<Picture> = [] }

fn draw_layers(scene: Scene, grid: Grid) -> Layers {
  var layers = Layers {}
  if scene.shapes.any(shape => shape is :triangle(_, _, _)) {
    layers.triangles = List.filled(edge_rules, Picture(scene.width, scene.height))
    for edges in Edges.all {
      reference.draw_triangles(edit layers.triangles[Int(edges)], scene, grid, edges)
    }
  }

  if scene.shapes.any(shape => shape is :line(_, _)) {
    layers.lines = List.filled(line_rules, Picture(scene.width, scene.height))
    for rounding in Rounding.all {
      for ends in Ends.all {
        reference.draw_lines(
          edit layers.lines[line_rule(rounding, ends)],
          scene,
          grid,
          rounding,
          ends,
        )
      }
    }
  }

  layers
}

// `submitted` has each entrant's words for the scene.
simd fn compare(layers: Layers, submitted: [[u64]], edit tallies: [Tally]) {
  require submitted.size == tallies.size

  first = submitted.first() else return
  var triangles = [u64(0); edge_rules], lines = [u64(0); line_rules]
  for at in 0..first.size {
    for k, layer in layers.triangles { triangles[k] = layer.words[at] }
    for k, layer in layers.lines { lines[k] = layer.words[at] }
    (edges_matter, lines_matter) = (varies(triangles), varies(lines))
    for entrant, words in submitted {
      edit tally = tallies[entrant]
      word = words[at]
      if edges_matter and lines_matter {
        for k in 0..edge_rules { add_counts(edit tally.by_both[k], lines, triangles[k], word) }
      } else if edges_matter {
        add_counts(edit tally.by_edges, triangles, lines[0], word)
      } else if lines_matter {
        add_counts(edit tally.by_line, lines, triangles[0], word)
      } else {
        tally.common += ((triangles[0] | lines[0]) ^ word).count_ones()
      }
    }
  }
}

inline fn varies<n>(words: [u64; n]) -> Bool {
  var differences = u64(0)
  for word in words { differences |= word ^ words[0] }
  differences != 0
}

// Counts the pixels in which `submitted` differs from each variant, once `others` is drawn over it.
inline fn add_counts<n>(edit counts: [Int; n], variants: [u64; n], others: u64, submitted: u64) {
  for k in 0..n {
    counts[k] += ((variants[k] | others) ^ submitted).count_ones()
  }
}
