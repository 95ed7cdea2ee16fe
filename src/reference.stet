// The reference rasterizers.
must not panic

import ./convention { Convention, Edges, Ends, Rounding }
import ./grid { Grid }
import ./line
import ./picture { Picture }
import ./scene { Scene, Shape }
import ./slip { Slip, is_left_out, is_shown, line_grid, spoil }
import ./triangle

// Whether one of these shapes of the scene is a triangle that's drawn, and has pixel (x, y).
pub spec fn in_triangles(
  shapes: [Shape],
  scene: Scene,
  grid: Grid,
  edges: Edges,
  slip: Slip?,
  x: Int,
  y: Int,
) -> Bool {
  any shape in shapes {
    shape is :triangle(a, b, c)
      and not is_left_out(shape, scene, slip)
      and triangle.covers(grid.place(a), grid.place(b), grid.place(c), edges, x, y)
  }
}

// Whether one of these shapes of the scene is a line that's drawn, and has pixel (x, y).
pub spec fn on_lines(
  shapes: [Shape],
  scene: Scene,
  grid: Grid,
  rounding: Rounding,
  ends: Ends,
  slip: Slip?,
  x: Int,
  y: Int,
) -> Bool {
  (on, is_by_columns) = (line_grid(grid, slip), slip is some(:by_columns))
  any shape in shapes {
    shape is :line(start, end)
      and not is_left_out(shape, scene, slip)
      and line.covers(on.place(start), on.place(end), rounding, ends, is_by_columns, x, y)
  }
}

pub fn draw(scene: Scene, convention: Convention, slip: Slip? = none) -> Picture {
  spec on = Grid { centers: convention.centers, vertices: convention.vertices }
  claim terminates
  claim result.width == scene.width and result.height == scene.height
  claim every y in 0..scene.height {
    every x in 0..scene.width {
      result.has(x, y) == is_shown(result, slip, x, y, (column, row) => {
        in_triangles(scene.shapes, scene, on, convention.edges, slip, column, row)
          or on_lines(
            scene.shapes, scene, on, convention.rounding, convention.ends, slip, column, row,
          )
      })
    }
  }

  grid = Grid { centers: convention.centers, vertices: convention.vertices }
  var canvas = Picture(scene.width, scene.height)
  draw_triangles(edit canvas, scene, grid, convention.edges, slip)
  draw_lines(edit canvas, scene, grid, convention.rounding, convention.ends, slip)
  spoil(edit canvas, slip)
  canvas
}

pub fn draw_triangles(edit canvas: Picture, scene: Scene, grid: Grid, edges: Edges, slip: Slip?) {
  claim canvas.has_size_of(old canvas)
  claim every y in 0..canvas.height {
    every x in 0..canvas.width {
      canvas.has(x, y)
        == ((old canvas).has(x, y) or in_triangles(scene.shapes, scene, grid, edges, slip, x, y))
    }
  }

  for done, shape in scene.shapes {
    invariant every y in 0..canvas.height {
      every x in 0..canvas.width {
        canvas.has(x, y)
          == ((old canvas).has(x, y)
            or in_triangles(scene.shapes[..done], scene, grid, edges, slip, x, y))
      }
    }

    if shape is :triangle(a, b, c) and not is_left_out(shape, scene, slip) {
      triangle.draw(edit canvas, grid.place(a), grid.place(b), grid.place(c), edges)
    }
  }
}

pub fn draw_lines(
  edit canvas: Picture,
  scene: Scene,
  grid: Grid,
  rounding: Rounding,
  ends: Ends,
  slip: Slip?,
) {
  claim canvas.has_size_of(old canvas)
  claim every y in 0..canvas.height {
    every x in 0..canvas.width {
      canvas.has(x, y)
        == ((old canvas).has(x, y)
          or on_lines(scene.shapes, scene, grid, rounding, ends, slip, x, y))
    }
  }

  (on, is_by_columns) = (line_grid(grid, slip), slip is some(:by_columns))
  for done, shape in scene.shapes {
    invariant every y in 0..canvas.height {
      every x in 0..canvas.width {
        canvas.has(x, y)
          == ((old canvas).has(x, y)
            or on_lines(scene.shapes[..done], scene, grid, rounding, ends, slip, x, y))
      }
    }

    if shape is :line(start, end) and not is_left_out(shape, scene, slip) {
      line.draw(edit canvas, on.place(start), on.place(end), rounding, ends, is_by_columns)
    }
  }
}
