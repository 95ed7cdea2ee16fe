// The reference rasterizers.
must not panic

import ./convention { Convention, Edges, Ends, Rounding }
import ./grid { Grid }
import ./line
import ./picture { Picture }
import ./scene { Scene, Shape }
import ./triangle

// Whether one of these shapes is a triangle that has pixel (x, y).
pub spec fn in_triangles(shapes: [Shape], grid: Grid, edges: Edges, x: Int, y: Int) -> Bool {
  any shape in shapes {
    shape is :triangle(a, b, c)
      and triangle.covers(grid.place(a), grid.place(b), grid.place(c), edges, x, y)
  }
}

// Whether one of these shapes is a line that has pixel (x, y).
pub spec fn on_lines(
  shapes: [Shape],
  grid: Grid,
  rounding: Rounding,
  ends: Ends,
  x: Int,
  y: Int,
) -> Bool {
  any shape in shapes {
    shape is :line(start, end)
      and line.covers(grid.place(start), grid.place(end), rounding, ends, x, y)
  }
}

pub fn draw(scene: Scene, convention: Convention) -> Picture {
  spec on = Grid { centers: convention.centers, vertices: convention.vertices }
  claim terminates
  claim result.width == scene.width and result.height == scene.height
  claim every y in 0..scene.height {
    every x in 0..scene.width {
      result.has(x, y)
        == (in_triangles(scene.shapes, on, convention.edges, x, y)
          or on_lines(scene.shapes, on, convention.rounding, convention.ends, x, y))
    }
  }

  grid = Grid { centers: convention.centers, vertices: convention.vertices }
  var canvas = Picture(scene.width, scene.height)
  draw_triangles(edit canvas, scene, grid, convention.edges)
  draw_lines(edit canvas, scene, grid, convention.rounding, convention.ends)
  canvas
}

pub fn draw_triangles(edit canvas: Picture, scene: Scene, grid: Grid, edges: Edges) {
  claim canvas.has_size_of(old canvas)
  claim every y in 0..canvas.height {
    every x in 0..canvas.width {
      canvas.has(x, y) == ((old canvas).has(x, y) or in_triangles(scene.shapes, grid, edges, x, y))
    }
  }

  for done, shape in scene.shapes {
    invariant every y in 0..canvas.height {
      every x in 0..canvas.width {
        canvas.has(x, y)
          == ((old canvas).has(x, y) or in_triangles(scene.shapes[..done], grid, edges, x, y))
      }
    }

    if shape is :triangle(a, b, c) {
      triangle.draw(edit canvas, grid.place(a), grid.place(b), grid.place(c), edges)
    }
  }
}

pub fn draw_lines(edit canvas: Picture, scene: Scene, grid: Grid, rounding: Rounding, ends: Ends) {
  claim canvas.has_size_of(old canvas)
  claim every y in 0..canvas.height {
    every x in 0..canvas.width {
      canvas.has(x, y)
        == ((old canvas).has(x, y) or on_lines(scene.shapes, grid, rounding, ends, x, y))
    }
  }

  for done, shape in scene.shapes {
    invariant every y in 0..canvas.height {
      every x in 0..canvas.width {
        canvas.has(x, y)
          == ((old canvas).has(x, y) or on_lines(scene.shapes[..done], grid, rounding, ends, x, y))
      }
    }

    if shape is :line(start, end) {
      line.draw(edit canvas, grid.place(start), grid.place(end), rounding, ends)
    }
  }
}
