// Words a verdict for the entrant.
import ./convention { Axis }
import ./enlarge
import ./family { Family, group }
import ./picture { Picture }
import ./scene { Scene }
import ./verdict { Disagreement, Fit, Verdict }

// Returns what follows the line that says PASS or FAIL.
pub fn explain(verdict: Verdict, scenes: [Scene], pictures: [Picture], permitted: Family) -> Text {
  best = verdict.best
  var text = if best.mismatches == 0 {
    "  Every pixel of {scenes.size.with_noun("scene", "scenes")} is explained by:\n"
  } else {
    "  No convention explains every pixel. The best fit, with {pixels(best.mismatches)} wrong, is:\n"
  }

  text.add(
    list_fit(best, permitted, is_to_blame: best.is_far_better_than(verdict.closest_permitted))
  )
  if verdict.closest_permitted.mismatches > best.mismatches {
    wrong = pixels(verdict.closest_permitted.mismatches)
    text.add("  The closest permitted convention, with {wrong} wrong, is:\n")
    text.add(list_fit(verdict.closest_permitted, permitted, is_to_blame: false))
  }

  if verdict.outcome is :failed(shown) {
    text.add(show_disagreement(shown, scenes[shown.scene], pictures[shown.scene]))
  }

  text
}

fn pixels(count: Int) -> Text { count.with_noun("pixel", "pixels") }

// Lists every convention of the fit, with the permitted ones first.
fn list_fit(fit: Fit, permitted: Family, is_to_blame: Bool) -> Text {
  allowed = group(fit.conventions.filter(each => permitted.has(each)))
  mistaken = group(fit.conventions.filter(each => not permitted.has(each)))
  var text = ""
  for family in allowed { text.add("    {family}\n") }
  for family in mistaken {
    text.add("    {family} (not permitted)\n")
    if is_to_blame {
      for axis in Axis.all { text.add(list_mistakes(family, axis, permitted)) }
    }
  }

  if fit.conventions.size > 1 {
    text.add("    ({fit.conventions.size} combinations fit equally well.)\n")
  }

  text
}

// An axis is only to blame if none of the choices that fit is permitted.
fn list_mistakes(family: Family, axis: Axis, permitted: Family) -> Text {
  var text = ""
  for i, choice in axis.choices() {
    if not family.allows(axis, i) { continue }
    if permitted.allows(axis, i) { return "" }
    text.add("      {axis.name}={choice.name}: {choice.meaning}\n")
  }

  text
}

fn show_disagreement(shown: Disagreement, scene: Scene, submitted: Picture) -> Text {
  var text = "\n  Compared with {Family.of(shown.convention)},\n"
  text.add("  the simplest scene that disagrees is number {shown.scene + 1}:\n")
  for line in scene.text().lines() { text.add("    {line}\n") }

  text.add("\n")
  focus = shown.first[0]
  for line in enlarge.overlay(shown.expected, submitted, focus.x, focus.y) {
    text.add(if line.is_empty() { "\n" } else { "    {line}\n" })
  }

  text.add("\n")
  for mismatch in shown.first {
    values = "expected {Int(mismatch.expected)}, submitted {Int(mismatch.submitted)}"
    text.add("    ({mismatch.x}, {mismatch.y}): {values}\n")
  }

  if shown.count > shown.first.size { text.add("    and {shown.count - shown.first.size} more\n") }
  text
}
