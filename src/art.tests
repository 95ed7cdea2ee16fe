// Lets tests write a picture as rows of # and ., with a space between rows.
import ./picture { Picture }

pub fn from_art(art: Str) -> Picture {
  rows = art.words().list()
  var drawn = Picture(rows[0].size, rows.size)
  for y, row in rows {
    for x, mark in row.bytes {
      if mark == '#' { drawn.set(x, y) }
    }
  }

  drawn
}

pub fn to_art(drawn: Picture) -> Text {
  var art = ""
  for y in 0..drawn.height {
    if y > 0 { art.push(' ') }
    for x in 0..drawn.width {
      art.push(if drawn.at(x, y) { '#' } else { '.' })
    }
  }

  art
}
