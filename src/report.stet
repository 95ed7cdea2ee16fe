// Words the report that each entrant gets.
import printf
import ./convention { Axis, Convention }
import ./dump { Damage, Dump }
import ./enlarge
import ./explanation { Explanation, slip_word, with_slip }
import ./family { Family, group }
import ./picture { Picture }
import ./scene { Scene }
import ./slip { Slip }
import ./verdict { Disagreement, Fit, Fits, SlipFits, Verdict }

// Why a dump fails without being judged. `too_large` has the limit, in bytes.
pub type Rejection = no_pictures(Damage) | too_large(Size)

pub fn rejected(name: Str, rejection: Rejection) -> Text {
  reason = match rejection {
    :no_pictures(damage) => "{damage}"
    :too_large(limit) => "it has more than {limit.with_commas()} bytes"
  }

  headline(name, has_passed: false) + "  The dump can't be judged: {reason}.\n"
}

// `scenes` are all of the contest's, even if the verdict is only on the first few.
pub fn judged(name: Str, dump: Dump, verdict: Verdict, scenes: [Scene], permitted: Family) -> Text {
  count = dump.pictures.size
  var text = headline(name, has_passed: verdict.passes(dump))
  if dump.damage is some(damage) {
    total = scenes.size.with_noun("scene", "scenes")
    text.add("  Judged on {count.with_commas()} of {total}: {damage}.\n")
  }

  text + explain(verdict, scenes[..count], dump.pictures, permitted)
}

// A line break in a name could otherwise forge a line that says PASS.
fn headline(name: Str, has_passed: Bool) -> Text {
  "{printf.replace_control_chars(name)}: {if has_passed { "PASS" } else { "FAIL" }}\n"
}

fn explain(verdict: Verdict, scenes: [Scene], pictures: [Picture], permitted: Family) -> Text {
  var text = if verdict.slipped.first() is some(first) {
    heading(first.fits.best, scenes) + list_slipped(verdict.slipped, permitted)
  } else {
    heading(verdict.unslipped.best, scenes) + list_unslipped(verdict.unslipped, permitted)
  }

  if verdict.outcome is :failed(shown) {
    text.add(show_disagreement(shown, scenes[shown.scene], pictures[shown.scene]))
  }

  text
}

fn pixels(count: Int) -> Text { count.with_noun("pixel", "pixels") }

fn heading(best: Fit, scenes: [Scene]) -> Text {
  if best.is_exact() {
    "  Every pixel of {scenes.size.with_noun("scene", "scenes")} is explained by:\n"
  } else {
    "  No convention explains every pixel. The best fit, with {pixels(best.mismatches)} wrong, is:\n"
  }
}

fn list_slipped(slipped: [SlipFits], permitted: Family) -> Text {
  var text = ""
  for named in slipped {
    is_to_blame = named.fits.is_clear_mistake()
    text.add(list_fit(named.fits.best, named.slip, permitted, is_to_blame))
  }

  text + count_ties(slipped.sum(named => named.fits.best.conventions.size))
}

fn list_unslipped(fits: Fits, permitted: Family) -> Text {
  (best, closest) = (fits.best, fits.closest_permitted)
  var text = list_fit(best, none, permitted, is_to_blame: fits.is_clear_mistake())
  text.add(count_ties(best.conventions.size))
  if fits.is_mistake() {
    text.add("  The closest permitted convention, with {pixels(closest.mismatches)} wrong, is:\n")
    text.add(list_fit(closest, none, permitted, is_to_blame: false))
    text.add(count_ties(closest.conventions.size))
  }

  text
}

// Lists every explanation that the fit's conventions make with the slip, the permitted ones first.
fn list_fit(fit: Fit, slip: Slip?, permitted: Family, is_to_blame: Bool) -> Text {
  var allowed = List<Convention>(), mistaken = List<Convention>()
  for convention in fit.conventions {
    tie = Explanation { convention, slip }
    if tie.is_permitted(permitted) { allowed.push(convention) } else { mistaken.push(convention) }
  }

  var text = ""
  for family in group(allowed) { text.add("    {family}\n") }
  for family in group(mistaken) {
    text.add("    {with_slip(family, slip)} (not permitted)\n")
    if is_to_blame {
      for axis in Axis.all { text.add(list_mistakes(family, axis, permitted)) }
    }

    if slip is some(made) { text.add("      {slip_word(made)}: {made.meaning}\n") }
  }

  text
}

fn count_ties(count: Int) -> Text {
  if count > 1 { "    ({count} combinations fit equally well.)\n" } else { "" }
}

// An axis is only to blame if none of the choices that fit is permitted.
fn list_mistakes(family: Family, axis: Axis, permitted: Family) -> Text {
  var text = ""
  for i, choice in axis.choices() {
    if not family.allows(axis, i) { continue }
    if permitted.allows(axis, i) { return "" }
    text.add("      {axis.name}={choice.name}: {choice.meaning}\n")
  }

  text
}

fn show_disagreement(shown: Disagreement, scene: Scene, submitted: Picture) -> Text {
  var text = "\n  Compared with {shown.against},\n"
  text.add("  the simplest scene that disagrees is number {shown.scene + 1}:\n")
  for line in scene.text().lines() { text.add("    {line}\n") }

  text.add("\n")
  focus = shown.first[0]
  for line in enlarge.overlay(shown.expected, submitted, focus.x, focus.y) {
    text.add(if line.is_empty() { "\n" } else { "    {line}\n" })
  }

  text.add("\n")
  for mismatch in shown.first {
    values = "expected {Int(mismatch.expected)}, submitted {Int(mismatch.submitted)}"
    text.add("    ({mismatch.x}, {mismatch.y}): {values}\n")
  }

  if shown.count > shown.first.size { text.add("    and {shown.count - shown.first.size} more\n") }
  text
}
