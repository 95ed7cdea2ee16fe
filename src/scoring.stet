// Counts how many pixels each dump gets wrong under each convention, without drawing each one.
//
// On one grid, triangles depend only on the edge rule, and lines only on the rounding and endpoint
// rules. So 6 layers of triangles and 28 of lines stand for 168 pictures, and they're drawn once
// for many entrants. In most words the layers of one kind agree, and then a count is shared by
// many conventions. A slip is scored in the same way, with layers of its own.
part proofs/scoring

import parallel
import ./convention { Centers, Convention, Edges, Ends, Rounding, Vertices, conventions }
import ./dump { fits, fits_first }
import ./grid { Grid }
import ./picture { Picture, wrong_pixels }
import ./reference
import ./scene { Scene }
import ./slip { Slip, is_left_out, is_shown, spoil }

pub data Score { convention: Convention, mismatches: Int }

// One dump's score for each convention, in the order of `conventions`.
pub type Scores = List<Score>

// One dump's scores with each slip, in the order of `Slip.all`.
pub type ScoresBySlip = List<Scores>

// Slips aren't needed for a dump that some convention explains in every pixel.
pub type SlipScores = not_needed | scored(ScoresBySlip)

// All the scores that it takes to judge one dump.
pub data ScoreSheet { unslipped: Scores, slipped: SlipScores }

const edge_rules = Edges.all.size
const line_rules = Rounding.all.size * Ends.all.size

fn line_rule(rounding: Rounding, ends: Ends) -> Int { Int(rounding) * Ends.all.size + Int(ends) }

// How many pixels of the first `count` scenes differ from the convention's reference pictures.
spec fn wrong_in_scenes(
  scenes: [Scene],
  pictures: [Picture],
  convention: Convention,
  slip: Slip?,
  count: Int,
) -> Int {
  require count <= scenes.size, count <= pictures.size

  claim result >= 0

  if count <= 0 { return 0 }
  last = count - 1
  wrong_in_scenes(scenes, pictures, convention, slip, last)
    + wrong_pixels(reference.draw(scenes[last], convention, slip), pictures[last])
}

// What a score has to be: the wrong pixels of the scenes that have pictures, counted one at a time.
pub spec fn true_score(
  scenes: [Scene],
  pictures: [Picture],
  convention: Convention,
  slip: Slip?,
) -> Int {
  wrong_in_scenes(scenes, pictures, convention, slip, min(scenes.size, pictures.size))
}

pub proof fn zero_means_every_picture_matches(
  scenes: [Scene],
  pictures: [Picture],
  convention: Convention,
  slip: Slip?,
) {
  require fits(pictures, scenes)

  claim (true_score(scenes, pictures, convention, slip) == 0)
    == every i in 0..scenes.size { reference.draw(scenes[i], convention, slip) == pictures[i] }

  no_wrong_scenes(scenes, pictures, convention, slip, scenes.size)
}

// Whether the list has each convention in turn, with its true score.
pub spec fn are_scores(scores: [Score], scenes: [Scene], pictures: [Picture], slip: Slip?) -> Bool {
  scores.size == conventions.size and every i, score in scores {
    score.convention == conventions[i]
      and score.mismatches == true_score(scenes, pictures, score.convention, slip)
  }
}

// Whether there's a list of true scores for each slip in turn.
pub spec fn are_slip_scores(by_slip: [Scores], scenes: [Scene], pictures: [Picture]) -> Bool {
  by_slip.size == Slip.all.size
    and every slip: Slip { are_scores(by_slip[Int(slip)], scenes, pictures, slip) }
}

// Whether all the sheet's scores are true, and it only goes without slips if it may.
pub spec fn is_true_sheet(sheet: ScoreSheet, scenes: [Scene], pictures: [Picture]) -> Bool {
  are_scores(sheet.unslipped, scenes, pictures, none) and match sheet.slipped {
    :not_needed => any convention: Convention {
      true_score(scenes, pictures, convention, none) == 0
    }
    :scored(by_slip) => are_slip_scores(by_slip, scenes, pictures)
  }
}

// A dump that stops early has the scores that it would if its scenes were the only ones.
pub proof fn later_scenes_do_not_count(scenes: [Scene], pictures: [Picture]) {
  require pictures.size <= scenes.size

  spec own = scenes[..pictures.size]
  claim every convention: Convention {
    every slip: Slip? {
      true_score(scenes, pictures, convention, slip) == true_score(own, pictures, convention, slip)
    }
  }
}

// How many bytes the rows of one dump's pictures take.
spec fn packed_bytes(scenes: [Scene]) -> Int {
  scenes.sum(scene => 8 * ((scene.width + 63) / 64) * scene.height)
}

// Whether this many dumps can be held at once. One always can, since it has to be.
pub spec fn can_hold(count: Int, scenes: [Scene]) -> Bool {
  count <= 1 or count * packed_bytes(scenes) <= 256 << 20
}

// How many dumps to score together. The more there are, the less often the layers are drawn.
pub fn batch_size(scenes: [Scene]) -> Size {
  claim result >= 1 and every count in 0..=result { can_hold(count, scenes) }

  // A dump's tallies and scores take about 48 KiB, and a picture about 64 bytes besides its rows.
  var bytes = 48 << 10
  for scene in scenes { bytes += 64 + 8 * scene.width.ceil_div(64) * scene.height }

  max((256 << 20) / bytes, 1)
}

// Returns a score for every convention, for each dump. A dump has pictures for the first scenes,
// and any that it stops short of don't count.
pub fn score_all(scenes: [Scene], dumps: [[Picture]]) -> List<Scores> {
  proved require every pictures in dumps { fits_first(pictures, scenes) }
  proved require can_hold(dumps.size, scenes)

  // Each entrant's scores depend on nothing but the scenes and that entrant's own pictures.
  claim result.size == dumps.size
  claim every entrant in 0..dumps.size { are_scores(result[entrant], scenes, dumps[entrant], none) }

  score_under(none, scenes, dumps)
}

// A dump's scores for all the slips take about 350 KB, so only this many are worked out together.
pub const slip_batch_size = 64

// Returns each dump's scores with each slip, given its scores without one.
pub fn score_slips(
  scenes: [Scene],
  dumps: [[Picture]],
  unslipped: [[Score]],
) -> List<ScoresBySlip> {
  proved require are_all_scores(unslipped, scenes, dumps)
  proved require dumps.size <= 64

  claim result.size == dumps.size
  claim every i in 0..dumps.size { are_slip_scores(result[i], scenes, dumps[i]) }

  var by_dump = List.filled(dumps.size, ScoresBySlip())
  for done, slip in Slip.all {
    invariant by_dump.size == dumps.size
      and every k in 0..dumps.size { has_first_slips(by_dump[k], done, scenes, dumps[k]) }

    for i, scores in take score_slip(slip, scenes, dumps, unslipped) {
      invariant by_dump.size == dumps.size and every k in 0..dumps.size {
        has_first_slips(by_dump[k], done + Int(k < i), scenes, dumps[k])
      }

      by_dump[i].push(scores)
    }
  }

  by_dump
}

// Whether each dump fits the scenes, and has its true scores without a slip.
spec fn are_all_scores(unslipped: [[Score]], scenes: [Scene], dumps: [[Picture]]) -> Bool {
  unslipped.size == dumps.size and every i, pictures in dumps {
    fits_first(pictures, scenes) and are_scores(unslipped[i], scenes, pictures, none)
  }
}

// Returns each dump's scores with one slip.
fn score_slip(
  slip: Slip,
  scenes: [Scene],
  dumps: [[Picture]],
  unslipped: [[Score]],
) -> List<Scores> {
  proved require are_all_scores(unslipped, scenes, dumps)

  claim result.size == dumps.size
  claim every i in 0..dumps.size { are_scores(result[i], scenes, dumps[i], slip) }

  if slip is not :inverted { return score_under(slip, scenes, dumps) }
  List.filled_by(dumps.size, i => invert_scores(unslipped[i], scenes, dumps[i]))
}

// Inverting doesn't work a layer at a time. But it gets wrong just the pixels that were right.
fn invert_scores(scores: [Score], scenes: [Scene], pictures: [Picture]) -> Scores {
  proved require fits_first(pictures, scenes) and are_scores(scores, scenes, pictures, none)

  claim are_scores(result, scenes, pictures, :inverted)

  area = scenes[..pictures.size].sum(scene => scene.width * scene.height)
  prove every convention: Convention {
    true_score(scenes, pictures, convention, :inverted)
      == area - true_score(scenes, pictures, convention, none)
  } by {
    inverting_swaps_right_and_wrong(scenes, pictures, convention, pictures.size)
  }

  scores.map(score => Score { ..score, mismatches: area - score.mismatches })
}

fn score_under(slip: Slip?, scenes: [Scene], dumps: [[Picture]]) -> List<Scores> {
  proved require slip is not some(:inverted)
    and every pictures in dumps { fits_first(pictures, scenes) }

  claim result.size == dumps.size
  claim every entrant in 0..dumps.size { are_scores(result[entrant], scenes, dumps[entrant], slip) }

  // These are in the order of `Convention.grid_position`.
  var grids = List<Grid>()
  for centers in Centers.all {
    for vertices in Vertices.all { grids.push(Grid { centers, vertices }) }
  }

  tallies = parallel.map(grids, grid => tally_grid(grid, slip, scenes, dumps))
  List.filled_by(dumps.size, entrant => conventions.map(convention => {
    Score { convention, mismatches: tallies[convention.grid_position()][entrant].total(convention) }
  }))
}

// One dump's mismatches on one grid, split by which rules they depend on.
data Tally {
  common: Int = 0,
  by_edges: [Int; edge_rules] = [0; edge_rules],
  by_line: [Int; line_rules] = [0; line_rules],
  by_both: [[Int; line_rules]; edge_rules] = [[0; line_rules]; edge_rules],
}

fn Tally.total(self, convention: Convention) -> Int {
  (edges, line) = (Int(convention.edges), line_rule(convention.rounding, convention.ends))
  @common + @by_edges[edges] + @by_line[line] + @by_both[edges][line]
}

fn tally_grid(grid: Grid, slip: Slip?, scenes: [Scene], dumps: [[Picture]]) -> List<Tally> {
  proved require slip is not some(:inverted)
    and every pictures in dumps { fits_first(pictures, scenes) }

  claim are_tallies(result, grid, slip, scenes, dumps, scenes.size)

  var tallies = List.filled(dumps.size, Tally {})
  for i, scene in scenes {
    invariant are_tallies(tallies, grid, slip, scenes, dumps, i)

    submitted = dumps.map(pictures => if i < pictures.size { pictures[i].words[..] } else { [] })
    present = submitted.first_where(words => not words.is_empty()) else break
    layers = draw_layers(scene, grid, slip)
    prove every entrant in 0..dumps.size {
      every convention: Convention {
        if i < dumps[entrant].size and is_on(convention, grid) {
          layers.wrong_bits(
            Int(convention.edges),
            line_rule(convention.rounding, convention.ends),
            submitted[entrant],
            present.size,
          ) == wrong_pixels(reference.draw(scene, convention, slip), dumps[entrant][i])
        }
      }
    } by {
      layers_make_the_picture(layers, scene, grid, slip, convention, dumps[entrant][i])
    }

    compare(layers, submitted, present.size, edit tallies)
  }

  tallies
}

// A list is empty if no shape of its kind is drawn.
data Layers { triangles: List<Picture> = [], lines: List<Picture> = [] }

fn draw_layers(scene: Scene, grid: Grid, slip: Slip?) -> Layers {
  proved require slip is not some(:inverted)

  claim has_triangle_layers(result.triangles, scene, grid, slip)
  claim has_line_layers(result.lines, scene, grid, slip)

  var layers = Layers {}
  if scene.shapes.any(
    shape => shape is :triangle(_, _, _) and not is_left_out(shape, scene, slip)
  ) {
    layers.triangles = List.filled(edge_rules, Picture(scene.width, scene.height))
    for done, edges in Edges.all {
      invariant every rule: Edges {
        is_triangle_layer(layers.triangles[Int(rule)], scene, grid, slip, rule, Int(rule) < done)
      }

      edit layer = layers.triangles[Int(edges)]
      reference.draw_triangles(edit layer, scene, grid, edges, slip)
      spoil(edit layer, slip)
    }
  }

  if scene.shapes.any(shape => shape is :line(_, _) and not is_left_out(shape, scene, slip)) {
    layers.lines = List.filled(line_rules, Picture(scene.width, scene.height))
    for done, rounding in Rounding.all {
      // Each rounding rule has a layer for every endpoint rule.
      invariant has_first_line_layers(layers.lines, scene, grid, slip, done * Ends.all.size)

      for ends_done, ends in Ends.all {
        invariant has_first_line_layers(
          layers.lines,
          scene,
          grid,
          slip,
          done * Ends.all.size + ends_done,
        )

        edit layer = layers.lines[line_rule(rounding, ends)]
        reference.draw_lines(edit layer, scene, grid, rounding, ends, slip)
        spoil(edit layer, slip)
      }
    }
  }

  layers
}

// `submitted` has each entrant's `size` words for the scene, or none if their dump stops before it.
simd fn compare(layers: Layers, submitted: [[u64]], size: Size, edit tallies: [Tally]) {
  require submitted.size == tallies.size

  proved require layers.triangles.size <= edge_rules and layers.lines.size <= line_rules

  claim tallies.size == old tallies.size
  claim every entrant in 0..tallies.size {
    has_added(old tallies[entrant], tallies[entrant], layers, submitted[entrant], size)
  }

  var triangles = [u64(0); edge_rules], lines = [u64(0); line_rules]
  for at in 0..size {
    // Under each pair of rules, a tally has gained the wrong bits of the words so far.
    invariant every entrant in 0..tallies.size {
      has_added(old tallies[entrant], tallies[entrant], layers, submitted[entrant], at)
    }

    for k, layer in layers.triangles { triangles[k] = layer.words[at] }
    for k, layer in layers.lines { lines[k] = layer.words[at] }
    prove every k in 0..edge_rules { triangles[k] == layer_word(layers.triangles, k, at) }
    prove every k in 0..line_rules { lines[k] == layer_word(layers.lines, k, at) }

    (edges_matter, lines_matter) = (varies(triangles), varies(lines))
    for entrant, words in submitted {
      invariant every other in 0..tallies.size {
        has_added(
          old tallies[other],
          tallies[other],
          layers,
          submitted[other],
          at + Int(other < entrant),
        )
      }

      if words.is_empty() { continue }
      tallies[entrant].add_word(triangles, edges_matter, lines, lines_matter, words[at])
    }
  }
}

// Counts one submitted word's mismatches under every pair of rules, given the layers' words there.
inline fn Tally.add_word(
  edit self,
  triangles: [u64; edge_rules],
  edges_matter: Bool,
  lines: [u64; line_rules],
  lines_matter: Bool,
  word: u64,
) {
  proved require edges_matter or every each in triangles { each == triangles[0] }
  proved require lines_matter or every each in lines { each == lines[0] }

  claim every edges in 0..edge_rules {
    every line in 0..line_rules {
      @count(edges, line)
        == (old self).count(edges, line) + wrong_in_word(triangles[edges], lines[line], word)
    }
  }

  if edges_matter and lines_matter {
    for k in 0..edge_rules { add_counts(edit @by_both[k], lines, triangles[k], word) }
  } else if edges_matter {
    add_counts(edit @by_edges, triangles, lines[0], word)
  } else if lines_matter {
    add_counts(edit @by_line, lines, triangles[0], word)
  } else {
    @common += ((triangles[0] | lines[0]) ^ word).count_ones()
  }
}

inline fn varies<n>(words: [u64; n]) -> Bool {
  claim result or every word in words { word == words[0] }

  var differences = u64(0)
  for word in words { differences |= word ^ words[0] }
  differences != 0
}

// Counts the pixels in which `submitted` differs from each variant, once `others` is drawn over it.
inline fn add_counts<n>(edit counts: [Int; n], variants: [u64; n], others: u64, submitted: u64) {
  claim every k in 0..n {
    counts[k] == old counts[k] + wrong_in_word(variants[k], others, submitted)
  }

  for k in 0..n {
    counts[k] += ((variants[k] | others) ^ submitted).count_ones()
  }
}
