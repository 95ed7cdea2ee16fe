// Draws two pictures over each other as large text, with their coordinates.
import ./picture { Picture, Side }

// This many pixels fit across an 80-column terminal.
const window_side = 16

const legend = "### in both   +++ only submitted   --- only expected"

// Returns lines of text. A canvas that's too large is cropped to the part around the focus.
pub fn overlay(expected: Picture, submitted: Picture, focus_x: Int, focus_y: Int) -> List<Text> {
  (left, right) = window(focus_x, expected.width)
  (top, bottom) = window(focus_y, expected.height)

  // Numbers of four digits would run together, so only every other one is written.
  var header = "    "
  for x in left..right {
    header.add((if right > 1000 and x % 2 == 1 { "" } else { "{x}" }).pad_start(4))
  }

  var lines: List<Text> = [header.trim_end()]
  for y in top..bottom {
    var upper = "{y}".pad_start(4), lower = "    "
    for x in left..right {
      mark = cell(expected.at(x, y), submitted.at(x, y))
      upper.add(" {mark else "  ."}")
      lower.add(" {mark else "   "}")
    }

    lines.push(upper)
    lines.push(lower.trim_end())
  }

  lines.push(legend)
  if right - left < expected.width or bottom - top < expected.height {
    lines.push("Only columns {left} to {right - 1} and rows {top} to {bottom - 1} are shown.")
  }

  lines
}

table cell(expected: Bool, submitted: Bool) -> Str? {
  true  | true  => "###"
  false | true  => "+++"
  true  | false => "---"
  false | false => none
}

// Returns the first row or column to show, and the one after the last.
fn window(focus: Int, side: Side) -> (Int, Int) {
  require 0 <= focus < side

  claim 0 <= result.0 <= focus < result.1 <= side

  size = min(side, window_side)
  start = (focus - size / 2).clamp(0, side - size)
  (start, start + size)
}
