// Decides which of a batch's dumps are scored together, and when. Scoring many at once is quicker,
// but the scores with slips take too much room to hold for a whole batch.
import ./dump { fits_first }
import ./picture { Picture }
import ./scene { Scene }
import ./scoring {
  ScoreSheet, Scores, ScoresBySlip, are_scores, are_slip_scores, can_hold, is_true_sheet,
  slip_batch_size,
}

// The maps go by a dump's position in `dumps`.
pub type Scorer {
  pub readonly scenes: [Scene],
  pub readonly dumps: List<[Picture]>,
  unslipped: Map<Size, Scores>,      // for every dump that has a picture
  slipped: Map<Size, ScoresBySlip>,  // for the next few dumps that need them
}
  claim every pictures in @dumps { fits_first(pictures, @scenes) }
  claim every at, scores in @unslipped {
    at < @dumps.size and are_scores(scores, @scenes, @dumps[at], none)
  }
  claim every at, by_slip in @slipped {
    at < @dumps.size and are_slip_scores(by_slip, @scenes, @dumps[at])
  }

// A dump with no pictures only keeps its place, and costs nothing.
pub fn Scorer.new(scenes: [Scene], take dumps: List<[Picture]>) -> Scorer {
  proved require every pictures in dumps { fits_first(pictures, scenes) }
  proved require can_hold(dumps.size, scenes)

  claim identical(result.scenes, scenes) and identical(result.dumps, old dumps)

  positions = List.filled_by(dumps.size, at => at).filter(at => not dumps[at].is_empty())
  var unslipped = Map<Size, Scores>()
  for i, scores in take scoring.score_all(scenes, positions.map(at => dumps[at])) {
    unslipped[positions[i]] = scores
  }

  Scorer { scenes, dumps, unslipped, slipped: Map() }
}

// Returns the scores of a dump that has a picture, against its own scenes alone. It's quickest to
// ask for each dump once, in order.
pub fn Scorer.sheet(edit self, at: Size) -> ScoreSheet {
  require at < @dumps.size and @dumps[at].size > 0

  claim identical(@scenes, old @scenes) and identical(@dumps, old @dumps)
  claim is_true_sheet(result, @scenes[..@dumps[at].size], @dumps[at])

  proof scoring.later_scenes_do_not_count(@scenes, @dumps[at])
  if not @needs_slips(at) {
    return ScoreSheet { unslipped: @unslipped[at], slipped: :not_needed }
  }

  if not @slipped.has(at) { @score_slips_from(at) }
  by_slip = @slipped.swap_remove(at) else panic("its slips were just scored")
  ScoreSheet { unslipped: @unslipped[at], slipped: :scored(by_slip) }
}

// No slip can do better than a convention that explains every pixel.
fn Scorer.needs_slips(self, at: Size) -> Bool {
  @unslipped.get(at) is some(scores) and scores.all(score => score.mismatches > 0)
}

// Scores the slips of the next dumps that need them, in place of any that were held.
fn Scorer.score_slips_from(edit self, first: Size) {
  proved require @needs_slips(first)

  claim @slipped.has(first)

  var positions: List<Size> = [first]
  for at in first + 1..@dumps.size {
    invariant 1 <= positions.size <= slip_batch_size and positions[0] == first

    if positions.size == slip_batch_size { break }
    if @needs_slips(at) { positions.push(at) }
  }

  scored = scoring.score_slips(
    @scenes,
    positions.map(at => @dumps[at]),
    positions.map(at => @unslipped[at][..]),
  )
  @slipped.clear()
  for i, by_slip in take scored { @slipped[positions[i]] = by_slip }
}
