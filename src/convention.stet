// The decisions that a rasterizer has to make. A convention is one choice for each of them.

pub table Centers | meaning: Str {
  half            | "pixel (x, y) is sampled at (x + 0.5, y + 0.5)"
  integer         | "pixel (x, y) is sampled at (x, y)"
}

pub table Vertices | meaning: Str {
  exact            | "coordinates keep their fractions"
  floor            | "coordinates are rounded down to whole numbers"
  truncate         | "coordinates are rounded toward zero, as a cast to int does"
  nearest          | "coordinates are rounded to whole numbers, with halves going up"
  even             | "coordinates are rounded to whole numbers, with halves going to the even one"
}

pub table Edges | meaning: Str {
  top_left      | "a triangle owns the centers on its left edges and on a flat top"
  top_right     | "a triangle owns the centers on its right edges and on a flat top"
  bottom_left   | "a triangle owns the centers on its left edges and on a flat bottom"
  bottom_right  | "a triangle owns the centers on its right edges and on a flat bottom"
  inclusive     | "a triangle owns the centers on all its edges, so neighbors overlap"
  exclusive     | "a triangle owns no center on its edges, so neighbors leave cracks"
}

pub table Rounding | meaning: Str {
  high             | "a line takes the nearest pixel, and in a tie the higher coordinate"
  low              | "a line takes the nearest pixel, and in a tie the lower coordinate"
  start            | "a line takes the nearest pixel, and in a tie the one toward its start"
  end              | "a line takes the nearest pixel, and in a tie the one toward its end"
  even             | "a line takes the nearest pixel, and in a tie the even coordinate"
  floor            | "a line's position is rounded down, and not to the nearest pixel"
  cast             | "a line's position is cast to int, so row or column -1 is drawn in 0"
}

pub table Ends | has_start: Bool | has_end: Bool | meaning: Str {
  both         | true            | true          | "a line includes both of its endpoints"
  start        | true            | false         | "a line includes its start, but not its end"
  end          | false           | true          | "a line includes its end, but not its start"
  neither      | false           | false         | "a line leaves out both of its endpoints"
}

pub data Convention {
  centers: Centers = :half,
  vertices: Vertices = :exact,
  edges: Edges = :top_left,
  rounding: Rounding = :high,
  ends: Ends = :both,
}

// Names a field of Convention, for code that treats them all alike.
pub type Axis = centers | vertices | edges | rounding | ends

pub data Choice { name: Text, meaning: Text }

// Returns the name of a choice or a slip as it's typed and printed.
pub fn hyphenated(name: Str) -> Text { name.replace("_", "-") }

fn describe(name: Str, meaning: Str) -> Choice { Choice { name: hyphenated(name), meaning } }

pub spec fn Axis.choice_count(self) -> Int {
  match self {
    :centers => Centers.all.size
    :vertices => Vertices.all.size
    :edges => Edges.all.size
    :rounding => Rounding.all.size
    :ends => Ends.all.size
  }
}

pub fn Axis.choices(self) -> List<Choice> {
  claim result.size == @choice_count()

  match self {
    :centers => Centers.all.map(case => describe(case.name, case.meaning))
    :vertices => Vertices.all.map(case => describe(case.name, case.meaning))
    :edges => Edges.all.map(case => describe(case.name, case.meaning))
    :rounding => Rounding.all.map(case => describe(case.name, case.meaning))
    :ends => Ends.all.map(case => describe(case.name, case.meaning))
  }
}

// Returns a position in `axis.choices()`.
pub fn Convention.choice(self, axis: Axis) -> Int {
  match axis {
    :centers => Int(@centers)
    :vertices => Int(@vertices)
    :edges => Int(@edges)
    :rounding => Int(@rounding)
    :ends => Int(@ends)
  }
}

// Returns the position of its centers and vertices among all the pairs, with the centers first.
pub fn Convention.grid_position(self) -> Int { Int(@centers) * Vertices.all.size + Int(@vertices) }

// Returns a position in `conventions`, which has them in the order that `rules` lists the choices.
pub fn Convention.position(self) -> Int {
  edges = @grid_position() * Edges.all.size + Int(@edges)
  (edges * Rounding.all.size + Int(@rounding)) * Ends.all.size + Int(@ends)
}

pub const conventions: List<Convention> = combine_choices()

// No combination of choices is left out, so a list with a score for each of these has them all.
pub proof fn is_listed(convention: Convention) {
  claim conventions[convention.position()] == convention

  prove conventions[convention.position()] == convention by {
    cases convention.centers,
      convention.vertices,
      convention.edges,
      convention.rounding,
      convention.ends
  }
}

fn combine_choices() -> List<Convention> {
  var combined = List<Convention>()
  for centers in Centers.all {
    for vertices in Vertices.all {
      for edges in Edges.all {
        for rounding in Rounding.all {
          for ends in Ends.all {
            combined.push(Convention { centers, vertices, edges, rounding, ends })
          }
        }
      }
    }
  }

  combined
}

expect conventions.size == 1680 and Set.of(conventions).size == 1680
