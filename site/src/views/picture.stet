// Paints the model's shapes on a canvas.
import browser
import ../drawing/camera { picture_height, picture_width }
import ../drawing/scene { Shape }

// Two pixels to each unit of the picture keep it sharp on a dense screen.
const density = 2.0

pub view Picture(shapes: List<Shape>) {
  task repaint {
    restart on shapes

    await next_draw()
    canvas = document.element("canvas#picture")
    pen = canvas.get_context("2d") else return
    pen.set_transform(density, 0, 0, density, 0, 0)
    pen.clear_rect(0, 0, picture_width, picture_height)
    pen.line_join = :bevel
    for shape in shapes { paint(pen, shape) }
  }

  <canvas
    id="picture"
    width="{picture_width * density}"
    height="{picture_height * density}"
    aria-hidden="true"
  ></canvas>
}

fn paint(pen: CanvasRenderingContext2D, shape: Shape) {
  pen.begin_path()
  for outline in shape.outlines {
    last = outline.last() else continue
    pen.move_to(last.x, last.y)
    for dot in outline { pen.line_to(dot.x, dot.y) }
  }

  if shape.fill is some(fill) {
    pen.fill_style = fill
    pen.fill()
  }

  if shape.edge is some(edge) {
    pen.stroke_style = edge
    pen.line_width = shape.edge_width
    pen.stroke()
  }
}
