// Turns one dump's scores into a verdict. The scores only propose a convention: a pass or a
// disagreement always comes from drawing the scenes under it.
part proofs/verdict

import ./convention { Convention, conventions, is_listed }
import ./dump { fits }
import ./family { Family }
import ./picture {
  Mismatch, Picture, count_mismatches, first_mismatches, is_real, lists_first, wrong_pixels,
}
import ./reference
import ./scene { Scene }
import ./scoring { Score, are_scores, true_score }

const listed_mismatches = 10

// Conventions that tie, and how many pixels each of them gets wrong.
pub data Fit { mismatches: Int, conventions: List<Convention> }

// Whether this fit gets fewer than half as many pixels wrong as the other. It takes that to name a
// slip or to blame a mistake.
pub fn Fit.is_far_better_than(self, other: Fit) -> Bool { 2 * i128(@mismatches) < other.mismatches }

pub data Disagreement {
  scene: Size,
  convention: Convention,
  expected: Picture,
  count: Int,
  first: List<Mismatch>,
}

pub type Outcome = passed(Convention) | failed(Disagreement)

pub data Verdict { best: Fit, closest_permitted: Fit, outcome: Outcome }

// Whether a convention's reference pictures are the entrant's, in every scene.
pub spec fn matches(convention: Convention, scenes: [Scene], pictures: [Picture]) -> Bool {
  pictures.size == scenes.size
    and every i in 0..scenes.size { reference.draw(scenes[i], convention) == pictures[i] }
}

pub fn decide(scenes: [Scene], pictures: [Picture], scores: [Score], permitted: Family) -> Verdict {
  require pictures.size == scenes.size
  proved require fits(pictures, scenes) and are_scores(scores, scenes, pictures, none)

  claim never panics
  claim terminates

  // I only pass if one permitted convention matches, and if any does, I pass.
  claim if result.outcome is :passed(convention) {
    permitted.has(convention) and matches(convention, scenes, pictures)
  }

  claim every convention: Convention {
    if permitted.has(convention) and matches(convention, scenes, pictures) {
      result.outcome is :passed(_)
    }
  }

  // Each fit has all the conventions that get the fewest pixels wrong, and no other.
  claim is_closest(result.best, scenes, pictures, _ => true)
  claim is_closest(result.closest_permitted, scenes, pictures, each => permitted.has(each))

  // A failure is shown against the best fit. If that leaves nothing to show, or a permitted
  // convention is as good, it's shown against the closest permitted one.
  claim if result.outcome is :failed(shown) {
    shown.convention
      == if result.best.mismatches == 0
          or result.best.conventions.any(each => permitted.has(each)) {
            result.closest_permitted.conventions[0]
          } else {
            result.best.conventions[0]
          }
  }

  // The scene really disagrees, and its count and its first ten mismatches are right.
  claim if result.outcome is :failed(shown) {
    shown.scene < scenes.size
      and shown.expected == reference.draw(scenes[shown.scene], shown.convention)
      and shown.expected != pictures[shown.scene]
      and every mismatch in shown.first { is_real(mismatch, shown.expected, pictures[shown.scene]) }
  }

  claim if result.outcome is :failed(shown) {
    shown.count == wrong_pixels(shown.expected, pictures[shown.scene])
      and shown.first.size > 0
      and lists_first(shown.first, shown.expected, pictures[shown.scene], 10)
  }

  // No scene that's simpler disagrees, and nor does an earlier one that's as simple.
  claim if result.outcome is :failed(shown) {
    every i in 0..scenes.size {
      if is_preferred(scenes, i, shown.scene) {
        reference.draw(scenes[i], shown.convention) == pictures[i]
      }
    }
  }

  proof some_score_is_permitted(scores, scenes, pictures, permitted)
  best = best_fit(scores)
  closest_permitted = best_fit(scores.filter(score => permitted.has(score.convention)))
  proof {
    lowest_score_is_closest(best, scores, scenes, pictures, _ => true)
    lowest_score_is_closest(
      closest_permitted,
      scores,
      scenes,
      pictures,
      each => permitted.has(each),
    )
    prove every each: Convention {
      matches(each, scenes, pictures) == (true_score(scenes, pictures, each, none) == 0)
    } by {
      scoring.zero_means_every_picture_matches(scenes, pictures, each)
    }
  }

  // If a mistake explains every pixel, what's left to show is how it differs from what's permitted.
  shown = if 0 < best.mismatches < closest_permitted.mismatches { best } else { closest_permitted }
  convention = shown.conventions[0]
  prove shown.conventions.has(convention)
  prove true_score(scenes, pictures, convention, none) == shown.mismatches
  prove permitted.has(convention) or not matches(convention, scenes, pictures)
  outcome: Outcome = match simplest_disagreement(scenes, pictures, convention) {
    some(i) => :failed(compare(i, scenes[i], convention, pictures[i]))
    none if permitted.has(convention) => :passed(convention)
    none => panic("a convention that scored mismatches has none")
  }

  Verdict { best, closest_permitted, outcome }
}

// Whether no candidate gets fewer pixels wrong than the fit says, and the fit lists just those that
// get that many, in the order of `conventions`.
pub spec fn is_closest(
  fit: Fit,
  scenes: [Scene],
  pictures: [Picture],
  is_candidate: fn(Convention) -> Bool,
) -> Bool {
  fit.conventions.size > 0
    and fit.conventions == conventions.filter(
      each => is_candidate(each) and true_score(scenes, pictures, each, none) == fit.mismatches
    )
    and every convention: Convention {
      score = true_score(scenes, pictures, convention, none)
      (not is_candidate(convention) or score >= fit.mismatches)
        and fit.conventions.has(convention)
          == (is_candidate(convention) and score == fit.mismatches)
    }
}

// Whether scene a is to be shown before scene b: it has fewer shapes, or else a smaller canvas, or
// else comes first.
spec fn is_preferred(scenes: [Scene], a: Int, b: Int) -> Bool {
  require 0 <= a < scenes.size, 0 <= b < scenes.size

  (first, second) = (scenes[a], scenes[b])
  if first.shapes.size != second.shapes.size { return first.shapes.size < second.shapes.size }
  (area, other_area) = (first.width * first.height, second.width * second.height)
  if area != other_area { area < other_area } else { a < b }
}

// Whether the fit has every convention with the lowest score, and no other.
spec fn is_best_fit(fit: Fit, scores: [Score]) -> Bool {
  fit.conventions.size > 0
    and every convention in fit.conventions {
      scores.has(Score { convention, mismatches: fit.mismatches })
    }
    and every score in scores {
      score.mismatches > fit.mismatches
        or score.mismatches == fit.mismatches and fit.conventions.has(score.convention)
    }
}

fn best_fit(scores: [Score]) -> Fit {
  claim is_best_fit(result, scores)
  claim result.conventions == tied_at(scores, result.mismatches)

  lowest = scores.min_by(score => score.mismatches) else panic("a family is never empty")
  tied = scores.filter(score => score.mismatches == lowest.mismatches)
  Fit { mismatches: lowest.mismatches, conventions: tied.map(score => score.convention) }
}

// Fewer shapes are simpler, and then a smaller canvas is.
fn is_simpler(a: Scene, b: Scene) -> Bool {
  (a.shapes.size, a.width * a.height) < (b.shapes.size, b.width * b.height)
}

// Of scenes that are equally simple, this returns the first.
fn simplest_disagreement(scenes: [Scene], pictures: [Picture], convention: Convention) -> Size? {
  require pictures.size == scenes.size

  claim if result is some(found) {
    found < scenes.size and reference.draw(scenes[found], convention) != pictures[found]
  }

  claim every i in 0..scenes.size {
    reference.draw(scenes[i], convention) == pictures[i]
      or result is some(found) and not is_preferred(scenes, i, found)
  }

  var simplest: Size? = none
  for i, scene in scenes {
    if simplest is some(found) and not is_simpler(scene, scenes[found]) { continue }
    if reference.draw(scene, convention) != pictures[i] { simplest = i }
  }

  simplest
}

fn compare(index: Size, scene: Scene, convention: Convention, submitted: Picture) -> Disagreement {
  proved require submitted.width == scene.width and submitted.height == scene.height

  claim result.scene == index and result.convention == convention
  claim result.expected == reference.draw(scene, convention)
  claim result.count == wrong_pixels(result.expected, submitted)
  claim lists_first(result.first, result.expected, submitted, listed_mismatches)
  claim if result.expected != submitted { result.first.size > 0 }

  expected = reference.draw(scene, convention)
  count = count_mismatches(expected, submitted)
  first = first_mismatches(expected, submitted, listed_mismatches)
  proof picture.equal_means_no_wrong_pixels(expected, submitted)
  Disagreement { scene: index, convention, expected, count, first }
}
