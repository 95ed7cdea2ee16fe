// Scenes, and the text that entrants are given them in:
//
//   scene 8 6                    # a canvas's width and height, and then its shapes
//   line 0.5 0.5 7.5 3
//   triangle -1 2 4.25 2 3 5.0625
must not panic

import ./picture { Side, max_side }

pub const subpixels = 16
pub const max_pixels = 1_000_000

// Counts sixteenths of a pixel. With this range, a product of two differences fits in an Int.
pub type Coordinate = Int where -max_pixels * subpixels <= it <= max_pixels * subpixels

pub data Point { x: Coordinate, y: Coordinate }
pub type Shape = line(Point, Point) | triangle(Point, Point, Point)
pub data Scene { width: Side, height: Side, shapes: List<Shape> }

pub table Problem | message: Str {
  unknown_word    | "expected scene, line or triangle"
  bad_canvas      | "a scene needs a width and a height, each from 1 to 4096"
  bad_line        | "a line needs four coordinates"
  bad_triangle    | "a triangle needs six coordinates"
  bad_coordinate  | "a coordinate has to be a decimal multiple of 1/16, from -1000000 to 1000000"
  stray_shape     | "a shape has to come after a scene"
}

pub type BadScenes = at_line(Int, Problem) | empty

pub BadScenes is Shown {
  fn text(self) -> Text {
    match self {
      :at_line(number, problem) => "line {number}: {problem.message}"
      :empty => "there are no scenes"
    }
  }
}

pub fn parse(text: [u8]) -> List<Scene> fails BadScenes {
  // With no scenes, every entrant would pass.
  claim if succeeds { result.size > 0 }

  // A line can end at LF, CR LF or CR.
  with_lf = text.replace("\r\n", "\n").replace("\r", "\n")
  var scenes = List<Scene>()
  for index, line in with_lf.split('\n').list() {
    (content, _) = line.cut('#')
    parse_line(content.words().list(), edit scenes) catch problem {
      fail :at_line(index + 1, problem)
    }
  }

  if scenes.is_empty() { fail :empty }
  scenes
}

fn parse_line(words: [[u8]], edit scenes: List<Scene>) fails Problem {
  keyword = words.first() else return
  if keyword == "scene" {
    [_, width, height] = words else fail :bad_canvas
    scenes.push(Scene { width: parse_side(width), height: parse_side(height), shapes: [] })
    return
  }

  shape = parse_shape(keyword, words[1..])
  if scenes.is_empty() { fail :stray_shape }
  scenes[scenes.size - 1].shapes.push(shape)
}

fn parse_side(word: [u8]) -> Side fails Problem {
  number = word.parse_digits(10) else fail :bad_canvas
  Side.of(number) else fail :bad_canvas
}

fn parse_shape(keyword: [u8], numbers: [[u8]]) -> Shape fails Problem {
  if keyword == "line" {
    [x0, y0, x1, y1] = numbers else fail :bad_line
    :line(parse_point(x0, y0), parse_point(x1, y1))
  } else if keyword == "triangle" {
    [x0, y0, x1, y1, x2, y2] = numbers else fail :bad_triangle
    :triangle(parse_point(x0, y0), parse_point(x1, y1), parse_point(x2, y2))
  } else {
    fail :unknown_word
  }
}

fn parse_point(x: [u8], y: [u8]) -> Point fails Problem {
  Point {
    x: parse_coordinate(x) else fail :bad_coordinate,
    y: parse_coordinate(y) else fail :bad_coordinate,
  }
}

// The digits after the point, for each number of sixteenths.
const fractions: [Str; subpixels] = [
  "", "0625", "125", "1875", "25", "3125", "375", "4375",
  "5", "5625", "625", "6875", "75", "8125", "875", "9375",
]

fn parse_coordinate(word: [u8]) -> Coordinate? {
  (whole, fraction) = (word.strip_prefix("-") else word).cut('.')
  pixels = try whole.parse_digits(10)
  if pixels > max_pixels { return none }

  var digits = fraction else ""
  while digits.strip_suffix("0") is some(shorter) { digits = shorter }
  sixteenths = try fractions.find_where(each => each.bytes == digits)
  size = Int(pixels) * subpixels + sixteenths
  Coordinate.of(if word.starts_with("-") { -size } else { size })
}

fn coordinate_text(value: Coordinate) -> Text {
  sign = if value < 0 { "-" } else { "" }
  (pixels, sixteenths) = (value.abs() / subpixels, value.abs() % subpixels)
  if sixteenths == 0 { "{sign}{pixels}" } else { "{sign}{pixels}.{fractions[sixteenths]}" }
}

Point is Shown {
  fn text(self) -> Text { "{coordinate_text(@x)} {coordinate_text(@y)}" }
}

pub Shape is Shown {
  fn text(self) -> Text {
    match self {
      :line(start, end) => "line {start} {end}"
      :triangle(a, b, c) => "triangle {a} {b} {c}"
    }
  }
}

pub Scene is Shown {
  fn text(self) -> Text {
    var text = "scene {@width} {@height}\n"
    for shape in @shapes { text.add("{shape}\n") }
    text
  }
}
