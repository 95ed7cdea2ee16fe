// The reference rasterizers.
import ./convention { Convention }
import ./grid { Grid }
import ./line
import ./picture { Picture }
import ./scene { Scene }
import ./triangle

pub fn draw(scene: Scene, convention: Convention) -> Picture {
  grid = Grid { centers: convention.centers, vertices: convention.vertices }
  var canvas = Picture(scene.width, scene.height)
  for shape in scene.shapes {
    match shape {
      :line(start, end) => {
        line.draw(
          edit canvas,
          grid.place(start),
          grid.place(end),
          convention.rounding,
          convention.ends,
        )
      }
      :triangle(a, b, c) => {
        triangle.draw(edit canvas, grid.place(a), grid.place(b), grid.place(c), convention.edges)
      }
    }
  }

  canvas
}
