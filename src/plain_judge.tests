// A slow, plain judge, which writes the report that an entrant should get. It draws with the model,
// compares a pixel at a time, and gives each tied convention a line of its own.
import ./convention { Convention, conventions }
import ./enlarge
import ./family { Family }
import ./model
import ./picture { Picture }
import ./scene { Scene }
import ./slip { Slip }

const not_permitted = " (not permitted)"
const blamed = " (blamed)"

// Rewrites a real report as this judge would lay it out: each list of ties is spelled out and
// sorted, and a tie is marked in place of the lines that say what its mistakes mean.
pub fn spelled_out(report: Str) -> List<Text> {
  var lines = List<Text>(), ties = List<Text>()
  printed = report.lines()
  for i, line in printed {
    if line.starts_with("    centers=") {
      var mark = ""
      (choices, slip) = line.trim_suffix(not_permitted).cut_text(" slip=")
      if slip is some(label) { mark.add(" slip={label}") }
      if line.ends_with(not_permitted) { mark.add(not_permitted) }
      for note in printed[i + 1..] {
        if not note.starts_with("      ") { break }
        if note.starts_with("      slip=") {
          mark.add(" ({note.trim()})")
        } else if not mark.ends_with(blamed) {
          mark.add(blamed)
        }
      }

      family = Family.standard().amended(choices)
      for member in family.members() { ties.push("{Family.of(member)}{mark}") }
    } else if ties.is_empty() or not line.starts_with("      ") {
      lines += ties.sorted()
      ties.clear()
      if not line.is_blank() { lines.push(line.trim()) }
    }
  }

  lines
}

fn wrong_pixels(expected: Picture, submitted: Picture) -> List<(Int, Int)> {
  var found = List<(Int, Int)>()
  for y in 0..expected.height {
    for x in 0..expected.width {
      if expected.at(x, y) != submitted.at(x, y) { found.push((x, y)) }
    }
  }

  found
}

// Returns the fewest pixels that a candidate gets wrong, and the candidates that get that many.
fn closest(
  candidates: [Convention],
  slip: Slip?,
  scenes: [Scene],
  pictures: [Picture],
) -> (Int, List<Convention>) {
  var fewest = Int.max_value(), tied = List<Convention>()
  for convention in candidates {
    var wrong = 0
    for i, scene in scenes {
      wrong += wrong_pixels(model.draw(scene, convention, slip), pictures[i]).size
    }

    if wrong < fewest { (fewest, tied) = (wrong, []) }
    if wrong == fewest { tied.push(convention) }
  }

  (fewest, tied)
}

fn pixels(count: Int) -> Text {
  if count == 1 { "1 pixel" } else { "{count} pixels" }
}

fn list_ties(tied: [Convention], permitted: [Convention], is_blamed: Bool) -> List<Text> {
  blame = if is_blamed { blamed } else { "" }
  var lines = tied.map(
    each => "{Family.of(each)}{if permitted.has(each) { "" } else { not_permitted }}{blame}"
  )
  lines.sort()
  if tied.size >= 2 { lines.push("({tied.size} combinations fit equally well.)") }
  lines
}

fn heading(fewest: Int, scenes: [Scene]) -> Text {
  if fewest == 0 {
    "Every pixel of {scenes.size} scene{if scenes.size == 1 { "" } else { "s" }} is explained by:"
  } else {
    "No convention explains every pixel. The best fit, with {pixels(fewest)} wrong, is:"
  }
}

fn spelling(slip: Slip) -> Text { "slip={slip.name.split('_').list().join("-")}" }

// `by_slip` has what `closest` returns for each slip.
fn explain_slips(
  by_slip: [(Int, List<Convention>)],
  scenes: [Scene],
  pictures: [Picture],
  permitted: [Convention],
) -> List<Text> {
  fewest = by_slip.map(((wrong, _)) => wrong).sorted()[0]
  var lines = List<Text>(), ties = List<(Bool, Int, Int)>()
  for i, slip in Slip.all {
    (wrong, tied) = by_slip[i]
    if wrong > fewest { continue }

    blame = if wrong + wrong < closest(permitted, slip, scenes, pictures).0 { blamed } else { "" }
    mark = "{spelling(slip)}{not_permitted}{blame} ({spelling(slip)}: {slip.meaning})"
    for convention in tied {
      lines.push("{Family.of(convention)} {mark}")
      ties.push(
        (not permitted.has(convention), conventions.find(convention) else panic("unlisted"), i)
      )
    }
  }

  lines.sort()
  lines.insert(0, heading(fewest, scenes))
  if ties.size >= 2 { lines.push("({ties.size} combinations fit equally well.)") }

  (_, at, slip_at) = ties.sorted()[0]
  lines + show(conventions[at], if fewest > 0 { Slip.all[slip_at] } else { none }, scenes, pictures)
}

// Returns whether the entrant passes, and the lines of the report.
pub fn judge(
  name: Str,
  scenes: [Scene],
  pictures: [Picture],
  permitted: [Convention],
) -> (Bool, List<Text>) {
  (fewest, best) = closest(conventions, none, scenes, pictures)
  (fewest_permitted, best_permitted) = closest(permitted, none, scenes, pictures)
  has_passed = fewest_permitted == 0

  var lines: List<Text> = ["{name}: {if has_passed { "PASS" } else { "FAIL" }}"]
  by_slip = Slip.all.map(slip => closest(conventions, slip, scenes, pictures))
  if by_slip.any(((wrong, _)) => wrong + wrong < fewest) {
    return (has_passed, lines + explain_slips(by_slip, scenes, pictures, permitted))
  }

  lines.push(heading(fewest, scenes))
  lines += list_ties(best, permitted, fewest + fewest < fewest_permitted)

  is_mistake = best.all(each => not permitted.has(each))
  if is_mistake {
    lines.push("The closest permitted convention, with {pixels(fewest_permitted)} wrong, is:")
    lines += list_ties(best_permitted, permitted, false)
  }

  if not has_passed {
    lines += show(
      if is_mistake and fewest > 0 { best[0] } else { best_permitted[0] },
      none,
      scenes,
      pictures,
    )
  }

  (has_passed, lines)
}

// Returns the lines of the report on a damaged dump, in a contest of 2 to 999 scenes. `earlier` are
// the pictures that come before the damage.
pub fn judge_damaged(
  name: Str,
  scenes: [Scene],
  earlier: [Picture],
  message: Str,
  permitted: [Convention],
) -> List<Text> {
  var whole = copy earlier
  if message.contains("doesn't begin with P1 or P4") or message.contains("there's more after") {
    _ = whole.pop()
  }

  if whole.is_empty() {
    return ["{name}: FAIL", "The dump can't be judged: {message}."]
  }

  var (_, lines) = judge(name, scenes[..whole.size], whole, permitted)
  lines[0] = "{name}: FAIL"
  lines.insert(1, "Judged on {whole.size} of {scenes.size} scenes: {message}.")
  lines
}

fn show(convention: Convention, slip: Slip?, scenes: [Scene], pictures: [Picture]) -> List<Text> {
  var disagreeing = List<(Int, Int, Int)>()
  for i, scene in scenes {
    if model.draw(scene, convention, slip) != pictures[i] {
      disagreeing.push((scene.shapes.size, scene.width * scene.height, i))
    }
  }

  (_, _, at) = disagreeing.sorted()[0]
  (expected, submitted) = (model.draw(scenes[at], convention, slip), pictures[at])
  wrong = wrong_pixels(expected, submitted)

  var lines: List<Text> = [
    "Compared with {Family.of(convention)}{if slip is some(made) { " {spelling(made)}" } else { "" }},",
    "the simplest scene that disagrees is number {at + 1}:",
  ]
  for line in scenes[at].text().lines() { lines.push(line) }
  for line in enlarge.overlay(expected, submitted, wrong[0].0, wrong[0].1) {
    if not line.is_blank() { lines.push(line.trim()) }
  }

  for (x, y) in wrong.first_items(10) {
    lines.push("({x}, {y}): expected {Int(expected.at(x, y))}, submitted {Int(submitted.at(x, y))}")
  }

  if wrong.size >= 11 { lines.push("and {wrong.size - 10} more") }
  lines
}
