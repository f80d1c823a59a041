// Paints a field of temperatures, with a faint line at each of the given levels.
import browser
import ../rules/grid { cell_count, columns, rows }
import ../rules/warmth { Warmth }
import ./contours { contour }
import ./pen { Pen, new_layer, stroke }
import ./ramp { color_of }

// The colors go on a layer with a pixel for each cell, which the browser stretches smoothly.
pub type HeatPainter { layer: Pen, image: ImageData }

pub fn HeatPainter.new() -> HeatPainter {
  layer = new_layer(columns, rows)
  HeatPainter { layer, image: layer.create_image_data(columns, rows) }
}

pub fn HeatPainter.paint(self, pen: Pen, cells: [Warmth], levels: [Warmth]) {
  @image.data.update((edit bytes) => {
    for index in 0..cell_count {
      color = color_of(cells[index])
      bytes[index * 4] = color.red
      bytes[index * 4 + 1] = color.green
      bytes[index * 4 + 2] = color.blue
      bytes[index * 4 + 3] = 255
    }
  })

  @layer.put_image_data(@image, 0, 0)
  pen.draw_image(@layer.canvas, 0, 0, grid.width, grid.height)
  pen.begin_path()
  for level in levels {
    for line in contour(cells, level).chunks(2) {
      pen.move_to(line[0].x, line[0].y)
      pen.line_to(line[1].x, line[1].y)
    }
  }

  stroke(pen, "rgb(255 246 224 / 0.2)", 1.0)
}
