// Turns one dump's scores into a verdict. The scores only propose a convention: a pass or a
// disagreement always comes from drawing the scenes under it.
part proofs/verdict

import ./convention { Convention, conventions, is_listed }
import ./dump { Dump }
import ./explanation { Explanation }
import ./family { Family }
import ./picture {
  Mismatch, Picture, count_mismatches, first_mismatches, lists_first, wrong_pixels,
}
import ./reference
import ./scene { Scene }
import ./scoring { Score, ScoreSheet, are_scores, is_true_sheet, true_score }
import ./slip { Slip }

const listed_mismatches = 10

// Conventions that tie, and how many pixels each of them gets wrong.
pub data Fit { mismatches: Int, conventions: List<Convention> }

pub fn Fit.is_exact(self) -> Bool { @mismatches == 0 }

// Whether this fit gets fewer than half as many pixels wrong as the other. It takes that to name a
// slip or to blame a mistake.
pub fn Fit.is_far_better_than(self, other: Fit) -> Bool { 2 * i128(@mismatches) < other.mismatches }

// The best conventions and the best of the permitted ones, all with the same slip or with none.
pub data Fits { best: Fit, closest_permitted: Fit }

// Whether every permitted convention does worse than the best.
pub fn Fits.is_mistake(self) -> Bool { @best.mismatches < @closest_permitted.mismatches }

// Whether they do so much worse that the best fit's mistakes are to blame.
pub fn Fits.is_clear_mistake(self) -> Bool { @best.is_far_better_than(@closest_permitted) }

pub data SlipFits { slip: Slip, fits: Fits }

pub data Disagreement {
  scene: Size,
  against: Explanation,
  expected: Picture,
  count: Int,
  first: List<Mismatch>,
}

pub type Outcome = passed(Convention) | failed(Disagreement)

// `slipped` has the slips that tie. It's empty unless they're far better than `unslipped`.
pub data Verdict { unslipped: Fits, slipped: List<SlipFits>, outcome: Outcome }

// Whether the dump that this verdict is on passes. A damaged one never does, however right its
// whole pictures are.
pub fn Verdict.passes(self, parsed: Dump) -> Bool {
  parsed.damage is none and @outcome is :passed(_)
}

// Whether a convention's reference pictures are the entrant's, in every scene.
pub spec fn matches(convention: Convention, scenes: [Scene], pictures: [Picture]) -> Bool {
  pictures.size == scenes.size
    and every i in 0..scenes.size { reference.draw(scenes[i], convention, none) == pictures[i] }
}

pub fn decide(
  scenes: [Scene],
  pictures: [Picture],
  sheet: ScoreSheet,
  permitted: Family,
) -> Verdict {
  require pictures.size == scenes.size
  proved require dump.fits(pictures, scenes) and is_true_sheet(sheet, scenes, pictures)

  claim never panics
  claim terminates

  // I only pass if one permitted convention matches, and if any does, I pass.
  claim if result.outcome is :passed(convention) {
    permitted.has(convention) and matches(convention, scenes, pictures)
  }

  claim every convention: Convention {
    if permitted.has(convention) and matches(convention, scenes, pictures) {
      result.outcome is :passed(_)
    }
  }

  // Each fit has all the conventions that get the fewest pixels wrong, and no other.
  claim are_closest(result.unslipped, scenes, pictures, none, permitted)

  // I'm told of a slip exactly when one gets fewer than half as many pixels wrong as every
  // convention without. Then all the best are listed, and no others. I'm never told if I pass.
  claim (result.slipped.size == 0) == every slip: Slip {
    every convention: Convention {
      2 * true_score(scenes, pictures, convention, slip) >= result.unslipped.best.mismatches
    }
  }

  claim result.slipped.size == 0
    or are_best_slips(result.slipped, Slip.all.size, scenes, pictures, permitted)
  claim if result.outcome is :passed(_) { result.slipped.size == 0 }

  // A failure with a slip is shown against the first tie, without its slip if that explains it all.
  claim if result.outcome is :failed(shown) and result.slipped.size > 0 {
    any slip: Slip {
      is_first_tie(shown.against.convention, slip, result.slipped, permitted)
        and shown.against.slip
          == if result.slipped[0].fits.best.mismatches == 0 { none } else { some(slip) }
    }
  }

  // Any other is shown against the best fit. If that leaves nothing to show, or a permitted
  // convention is as good, it's shown against the closest permitted one.
  claim if result.outcome is :failed(shown) and result.slipped.size == 0 {
    shown.against.slip is none
      and shown.against.convention
        == if result.unslipped.best.mismatches == 0
            or result.unslipped.best.conventions.any(each => permitted.has(each)) {
              result.unslipped.closest_permitted.conventions[0]
            } else {
              result.unslipped.best.conventions[0]
            }
  }

  // The scene really disagrees.
  claim if result.outcome is :failed(shown) {
    shown.scene < scenes.size
      and shown.expected
        == reference.draw(scenes[shown.scene], shown.against.convention, shown.against.slip)
      and shown.expected != pictures[shown.scene]
  }

  // Its mismatches are all counted, and the first ten are listed with the pictures' real values.
  claim if result.outcome is :failed(shown) {
    shown.count == wrong_pixels(shown.expected, pictures[shown.scene])
      and shown.first.size > 0
      and lists_first(shown.first, shown.expected, pictures[shown.scene], 10)
  }

  // No scene that's simpler disagrees, and nor does an earlier one that's as simple.
  claim if result.outcome is :failed(shown) {
    every i in 0..scenes.size {
      if is_preferred(scenes, i, shown.scene) {
        reference.draw(scenes[i], shown.against.convention, shown.against.slip) == pictures[i]
      }
    }
  }

  unslipped = closest_fits(scenes, pictures, none, sheet.unslipped, permitted)
  slipped = best_slips(scenes, pictures, sheet, unslipped.best, permitted)
  prove every each: Convention {
    matches(each, scenes, pictures) == (true_score(scenes, pictures, each, none) == 0)
  } by {
    scoring.zero_means_every_picture_matches(scenes, pictures, each, none)
  }

  against = shown_against(unslipped, slipped, permitted)

  // So the panic below can't happen.
  prove against.is_permitted(permitted)
    or true_score(scenes, pictures, against.convention, against.slip) > 0
  proof scoring.zero_means_every_picture_matches(scenes, pictures, against.convention, against.slip)
  outcome: Outcome = match simplest_disagreement(scenes, pictures, against) {
    some(i) => :failed(compare(i, scenes[i], against, pictures[i]))
    none if against.is_permitted(permitted) => :passed(against.convention)
    none => panic("an explanation that scored mismatches has none")
  }

  Verdict { unslipped, slipped, outcome }
}

// Chooses the explanation that the pictures are compared with. That's the best fit, so long as it
// leaves some pixels wrong. If it doesn't, what's left to show is the slip or the mistake itself.
fn shown_against(unslipped: Fits, slipped: [SlipFits], permitted: Family) -> Explanation {
  proved require every named in slipped { named.fits.best.conventions.size > 0 }

  if slipped.size > 0 {
    tie = first_tie(slipped, permitted)
    return if slipped[0].fits.best.is_exact() { Explanation { ..tie, slip: none } } else { tie }
  }

  // Permitted conventions come first in a tie.
  is_inexact_mistake = unslipped.is_mistake() and not unslipped.best.is_exact()
  fit = if is_inexact_mistake { unslipped.best } else { unslipped.closest_permitted }
  Explanation { convention: fit.conventions[0] }
}

fn closest_fits(
  scenes: [Scene],
  pictures: [Picture],
  slip: Slip?,
  scores: [Score],
  permitted: Family,
) -> Fits {
  proved require are_scores(scores, scenes, pictures, slip)

  claim are_closest(result, scenes, pictures, slip, permitted)

  proof some_score_is_permitted(scores, scenes, pictures, slip, permitted)
  best = best_fit(scores)
  closest_permitted = best_fit(scores.filter(score => permitted.has(score.convention)))
  proof {
    lowest_score_is_closest(best, scores, scenes, pictures, slip, _ => true)
    lowest_score_is_closest(
      closest_permitted,
      scores,
      scenes,
      pictures,
      slip,
      each => permitted.has(each),
    )
  }

  Fits { best, closest_permitted }
}

// Whether these are, in order and each with its fits, just those of the first `count` slips that
// get the fewest pixels wrong.
spec fn are_best_slips(
  slipped: [SlipFits],
  count: Int,
  scenes: [Scene],
  pictures: [Picture],
  permitted: Family,
) -> Bool {
  require slipped.size > 0

  fewest = slipped[0].fits.best.mismatches
  (every i in 1..slipped.size { Int(slipped[i - 1].slip) < Int(slipped[i].slip) })
    and (every named in slipped {
      Int(named.slip) < count
        and named.fits.best.mismatches == fewest
        and are_closest(named.fits, scenes, pictures, named.slip, permitted)
    })
    and every slip: Slip {
      Int(slip) >= count
        or (any named in slipped { named.slip == slip })
        or every convention: Convention { true_score(scenes, pictures, convention, slip) > fewest }
    }
}

// Returns the slips that tie for the best fit, or nothing unless they're far better than
// `unslipped`.
fn best_slips(
  scenes: [Scene],
  pictures: [Picture],
  sheet: ScoreSheet,
  unslipped: Fit,
  permitted: Family,
) -> List<SlipFits> {
  proved require is_true_sheet(sheet, scenes, pictures)
  proved require is_closest(unslipped, scenes, pictures, none, _ => true)

  claim (result.size == 0) == every slip: Slip {
    every convention: Convention {
      2 * true_score(scenes, pictures, convention, slip) >= unslipped.mismatches
    }
  }

  claim result.size == 0 or are_best_slips(result, Slip.all.size, scenes, pictures, permitted)

  :scored(by_slip) = sheet.slipped else return []

  var tied = List<SlipFits>()
  for done, slip in Slip.all {
    invariant if done == 0 {
      tied.size == 0
    } else {
      tied.size > 0 and are_best_slips(tied, done, scenes, pictures, permitted)
    }

    fits = closest_fits(scenes, pictures, slip, by_slip[Int(slip)], permitted)
    if tied.size > 0 and fits.best.mismatches < tied[0].fits.best.mismatches { tied.clear() }
    if tied.is_empty() or fits.best.mismatches == tied[0].fits.best.mismatches {
      tied.push(SlipFits { slip, fits })
    }
  }

  prove true_score(scenes, pictures, tied[0].fits.best.conventions[0], tied[0].slip)
    == tied[0].fits.best.mismatches
  if tied[0].fits.best.is_far_better_than(unslipped) { tied } else { [] }
}

// Whether this is one of the ties, and none comes before it. Those with permitted conventions come
// first, and then it's the order of `rules`, which lists slips last.
spec fn is_first_tie(
  convention: Convention,
  slip: Slip,
  slipped: [SlipFits],
  permitted: Family,
) -> Bool {
  (any named in slipped {
    named.slip == slip and named.fits.best.conventions.has(convention)
  })
    and every named in slipped {
      every other in named.fits.best.conventions {
        if permitted.has(other) != permitted.has(convention) {
          permitted.has(convention)
        } else if other != convention {
          convention.position() < other.position()
        } else {
          Int(slip) <= Int(named.slip)
        }
      }
    }
}

fn first_tie(slipped: [SlipFits], permitted: Family) -> Explanation {
  proved require slipped.size > 0 and slipped[0].fits.best.conventions.size > 0

  claim result.slip is some(slip) and is_first_tie(result.convention, slip, slipped, permitted)

  var first = Explanation { convention: slipped[0].fits.best.conventions[0], slip: slipped[0].slip }
  for named in slipped {
    for convention in named.fits.best.conventions {
      tie = Explanation { convention, slip: named.slip }
      if rank(tie, permitted) < rank(first, permitted) { first = tie }
    }
  }

  first
}

// Of explanations that tie, the one with the lowest rank comes first.
fn rank(tie: Explanation, permitted: Family) -> (Bool, Int, Int) {
  slip_position = if tie.slip is some(slip) { Int(slip) } else { -1 }
  (not permitted.has(tie.convention), tie.convention.position(), slip_position)
}

// Whether one fit is the closest of all the conventions, and the other of the permitted ones.
spec fn are_closest(
  fits: Fits,
  scenes: [Scene],
  pictures: [Picture],
  slip: Slip?,
  permitted: Family,
) -> Bool {
  is_closest(fits.best, scenes, pictures, slip, _ => true)
    and is_closest(fits.closest_permitted, scenes, pictures, slip, each => permitted.has(each))
}

// Whether no candidate gets fewer pixels wrong than the fit says, and the fit lists just those that
// get that many, in the order of `conventions`.
pub spec fn is_closest(
  fit: Fit,
  scenes: [Scene],
  pictures: [Picture],
  slip: Slip?,
  is_candidate: fn(Convention) -> Bool,
) -> Bool {
  fit.conventions.size > 0
    and fit.conventions == conventions.filter(
      each => is_candidate(each) and true_score(scenes, pictures, each, slip) == fit.mismatches
    )
    and every convention: Convention {
      score = true_score(scenes, pictures, convention, slip)
      (not is_candidate(convention) or score >= fit.mismatches)
        and fit.conventions.has(convention)
          == (is_candidate(convention) and score == fit.mismatches)
    }
}

// Whether scene a is to be shown before scene b: it has fewer shapes, or else a smaller canvas, or
// else comes first.
spec fn is_preferred(scenes: [Scene], a: Int, b: Int) -> Bool {
  require 0 <= a < scenes.size, 0 <= b < scenes.size

  (first, second) = (scenes[a], scenes[b])
  if first.shapes.size != second.shapes.size { return first.shapes.size < second.shapes.size }
  (area, other_area) = (first.width * first.height, second.width * second.height)
  if area != other_area { area < other_area } else { a < b }
}

// Whether the fit has every convention with the lowest score, and no other.
spec fn is_best_fit(fit: Fit, scores: [Score]) -> Bool {
  fit.conventions.size > 0
    and every convention in fit.conventions {
      scores.has(Score { convention, mismatches: fit.mismatches })
    }
    and every score in scores {
      score.mismatches > fit.mismatches
        or score.mismatches == fit.mismatches and fit.conventions.has(score.convention)
    }
}

fn best_fit(scores: [Score]) -> Fit {
  claim is_best_fit(result, scores)
  claim result.conventions == tied_at(scores, result.mismatches)

  lowest = scores.min_by(score => score.mismatches) else panic("a family is never empty")
  tied = scores.filter(score => score.mismatches == lowest.mismatches)
  Fit { mismatches: lowest.mismatches, conventions: tied.map(score => score.convention) }
}

// Fewer shapes are simpler, and then a smaller canvas is.
fn is_simpler(a: Scene, b: Scene) -> Bool {
  (a.shapes.size, a.width * a.height) < (b.shapes.size, b.width * b.height)
}

// Of scenes that are equally simple, this returns the first.
fn simplest_disagreement(scenes: [Scene], pictures: [Picture], against: Explanation) -> Size? {
  require pictures.size == scenes.size

  claim if result is some(found) {
    found < scenes.size and against.draw(scenes[found]) != pictures[found]
  }

  claim every i in 0..scenes.size {
    against.draw(scenes[i]) == pictures[i]
      or result is some(found) and not is_preferred(scenes, i, found)
  }

  var simplest: Size? = none
  for i, scene in scenes {
    if simplest is some(found) and not is_simpler(scene, scenes[found]) { continue }
    if against.draw(scene) != pictures[i] { simplest = i }
  }

  simplest
}

fn compare(index: Size, scene: Scene, against: Explanation, submitted: Picture) -> Disagreement {
  proved require submitted.width == scene.width and submitted.height == scene.height

  claim result.scene == index and result.against == against
  claim result.expected == against.draw(scene)
  claim result.count == wrong_pixels(result.expected, submitted)
  claim lists_first(result.first, result.expected, submitted, listed_mismatches)
  claim if result.expected != submitted { result.first.size > 0 }

  expected = against.draw(scene)
  count = count_mismatches(expected, submitted)
  first = first_mismatches(expected, submitted, listed_mismatches)
  proof picture.equal_means_no_wrong_pixels(expected, submitted)
  Disagreement { scene: index, against, expected, count, first }
}
