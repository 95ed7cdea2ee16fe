// Turns one dump's scores into a verdict. The scores only propose a convention: a pass or a
// disagreement always comes from drawing the scenes under it.
import ./convention { Convention }
import ./family { Family }
import ./picture { Mismatch, Picture, count_mismatches, first_mismatches, is_real }
import ./reference
import ./scene { Scene }
import ./scoring { Score }

const listed_mismatches = 10

// Conventions that tie, and how many pixels each of them gets wrong.
pub data Fit { mismatches: Int, conventions: List<Convention> }

pub data Disagreement {
  scene: Size,
  convention: Convention,
  expected: Picture,
  count: Int,
  first: List<Mismatch>,
}

pub type Outcome = passed(Convention) | failed(Disagreement)

pub data Verdict { best: Fit, closest_permitted: Fit, outcome: Outcome }

pub fn decide(scenes: [Scene], pictures: [Picture], scores: [Score], permitted: Family) -> Verdict {
  require pictures.size == scenes.size

  claim is_best_fit(result.best, scores)
  claim if result.outcome is :passed(convention) {
    permitted.has(convention)
      and every i in 0..scenes.size { reference.draw(scenes[i], convention) == pictures[i] }
  }

  claim if result.outcome is :failed(shown) {
    shown.scene < scenes.size
      and shown.expected == reference.draw(scenes[shown.scene], shown.convention)
      and shown.expected != pictures[shown.scene]
      and every mismatch in shown.first { is_real(mismatch, shown.expected, pictures[shown.scene]) }
  }

  claim if result.outcome is :failed(shown) {
    every i in 0..scenes.size {
      if is_simpler(scenes[i], scenes[shown.scene]) {
        reference.draw(scenes[i], shown.convention) == pictures[i]
      }
    }
  }

  best = best_fit(scores)
  closest_permitted = best_fit(scores.filter(score => permitted.has(score.convention)))

  // If a mistake explains every pixel, what's left to show is how it differs from what's permitted.
  shown = if 0 < best.mismatches < closest_permitted.mismatches { best } else { closest_permitted }
  convention = shown.conventions[0]
  outcome: Outcome = match simplest_disagreement(scenes, pictures, convention) {
    some(i) => :failed(compare(i, scenes[i], convention, pictures[i]))
    none if permitted.has(convention) => :passed(convention)
    none => panic("a convention that scored mismatches has none")
  }

  Verdict { best, closest_permitted, outcome }
}

// Whether the fit has every convention with the lowest score, and no other.
spec fn is_best_fit(fit: Fit, scores: [Score]) -> Bool {
  fit.conventions.size > 0
    and every convention in fit.conventions {
      scores.has(Score { convention, mismatches: fit.mismatches })
    }
    and every score in scores {
      score.mismatches > fit.mismatches
        or score.mismatches == fit.mismatches and fit.conventions.has(score.convention)
    }
}

fn best_fit(scores: [Score]) -> Fit {
  claim is_best_fit(result, scores)

  lowest = scores.min_by(score => score.mismatches) else panic("a family is never empty")
  tied = scores.filter(score => score.mismatches == lowest.mismatches)
  Fit { mismatches: lowest.mismatches, conventions: tied.map(score => score.convention) }
}

// Fewer shapes are simpler, and then a smaller canvas is.
fn is_simpler(a: Scene, b: Scene) -> Bool {
  (a.shapes.size, a.width * a.height) < (b.shapes.size, b.width * b.height)
}

// Of scenes that are equally simple, this returns the first.
fn simplest_disagreement(scenes: [Scene], pictures: [Picture], convention: Convention) -> Size? {
  require pictures.size == scenes.size

  claim if result is some(found) {
    found < scenes.size and reference.draw(scenes[found], convention) != pictures[found]
  }

  claim every i in 0..scenes.size {
    reference.draw(scenes[i], convention) == pictures[i]
      or result is some(found) and not is_simpler(scenes[i], scenes[found])
  }

  var simplest: Size? = none
  for i, scene in scenes {
    if simplest is some(found) and not is_simpler(scene, scenes[found]) { continue }
    if reference.draw(scene, convention) != pictures[i] { simplest = i }
  }

  simplest
}

fn compare(index: Size, scene: Scene, convention: Convention, submitted: Picture) -> Disagreement {
  expected = reference.draw(scene, convention)
  count = count_mismatches(expected, submitted)
  first = first_mismatches(expected, submitted, listed_mismatches)
  Disagreement { scene: index, convention, expected, count, first }
}
