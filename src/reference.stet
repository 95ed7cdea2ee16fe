// The reference rasterizers.
import ./convention { Convention, Edges, Ends, Rounding }
import ./grid { Grid }
import ./line
import ./picture { Picture }
import ./scene { Scene }
import ./triangle

pub fn draw(scene: Scene, convention: Convention) -> Picture {
  grid = Grid { centers: convention.centers, vertices: convention.vertices }
  var canvas = Picture(scene.width, scene.height)
  draw_triangles(edit canvas, scene, grid, convention.edges)
  draw_lines(edit canvas, scene, grid, convention.rounding, convention.ends)
  canvas
}

pub fn draw_triangles(edit canvas: Picture, scene: Scene, grid: Grid, edges: Edges) {
  for shape in scene.shapes {
    if shape is :triangle(a, b, c) {
      triangle.draw(edit canvas, grid.place(a), grid.place(b), grid.place(c), edges)
    }
  }
}

pub fn draw_lines(edit canvas: Picture, scene: Scene, grid: Grid, rounding: Rounding, ends: Ends) {
  for shape in scene.shapes {
    if shape is :line(start, end) {
      line.draw(edit canvas, grid.place(start), grid.place(end), rounding, ends)
    }
  }
}
