// Why the lowest scores in the list belong to the conventions that are really closest.
part of verdict

spec fn tied_at(scores: [Score], mismatches: Int) -> [Convention] {
  scores.filter(score => score.mismatches == mismatches).map(score => score.convention)
}

proof fn lowest_score_is_closest(
  fit: Fit,
  scores: [Score],
  scenes: [Scene],
  pictures: [Picture],
  slip: Slip?,
  is_candidate: fn(Convention) -> Bool,
) {
  spec candidates = scores.filter(score => is_candidate(score.convention))

  require are_scores(scores, scenes, pictures, slip)
  require is_best_fit(fit, candidates), fit.conventions == tied_at(candidates, fit.mismatches)

  claim is_closest(fit, scenes, pictures, slip, is_candidate)

  ties_keep_their_order(scores, conventions, scenes, pictures, slip, is_candidate, fit.mismatches)
  prove every convention: Convention {
    score = true_score(scenes, pictures, convention, slip)
    (not is_candidate(convention) or score >= fit.mismatches)
      and fit.conventions.has(convention) == (is_candidate(convention) and score == fit.mismatches)
  } by {
    is_listed(convention)
  }
}

proof fn ties_keep_their_order(
  scores: [Score],
  listed: [Convention],
  scenes: [Scene],
  pictures: [Picture],
  slip: Slip?,
  is_candidate: fn(Convention) -> Bool,
  mismatches: Int,
) {
  require scores.size == listed.size,
    every i, score in scores {
      score.convention == listed[i]
        and score.mismatches == true_score(scenes, pictures, score.convention, slip)
    }

  claim tied_at(scores.filter(score => is_candidate(score.convention)), mismatches)
    == listed.filter(
      each => is_candidate(each) and true_score(scenes, pictures, each, slip) == mismatches
    )

  if scores.size > 0 {
    last = scores.size - 1
    ties_keep_their_order(
      scores[..last],
      listed[..last],
      scenes,
      pictures,
      slip,
      is_candidate,
      mismatches,
    )
  }
}

proof fn some_score_is_permitted(
  scores: [Score],
  scenes: [Scene],
  pictures: [Picture],
  slip: Slip?,
  permitted: Family,
) {
  require are_scores(scores, scenes, pictures, slip)

  claim any score in scores { permitted.has(score.convention) }

  family.is_never_empty(permitted)
  prove every convention: Convention {
    any score in scores { score.convention == convention }
  } by {
    is_listed(convention)
  }
}
