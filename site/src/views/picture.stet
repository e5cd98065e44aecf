// Paints the model's shapes on a canvas.
import browser
import ../drawing/camera { picture_height, picture_width }
import ../drawing/scene { Shape }

const most_pixels = 3000.0

pub view Picture(shapes: List<Shape>) {
  // The canvas has a pixel for each of the screen's, so it's sharp and has none to waste.
  var pixels_across = picture_width

  fn follow_size(canvas: HTMLCanvasElement) {
    ResizeObserver(_ => {
      @pixels_across =
        (F64(canvas.client_width) * window.device_pixel_ratio).round().clamp(1.0, most_pixels)
    }).observe(canvas)
  }

  task repaint {
    restart on shapes, @pixels_across

    await next_draw()
    pen = document.element("canvas#picture").get_context("2d") else return
    density = @pixels_across / picture_width
    pen.set_transform(density, 0, 0, density, 0, 0)
    pen.clear_rect(0, 0, picture_width, picture_height)
    pen.line_join = :bevel
    for shape in shapes { paint(pen, shape) }
  }

  <canvas
    id="picture"
    width="{@pixels_across}"
    height="{(@pixels_across * picture_height / picture_width).round()}"
    aria-hidden="true"
    on.mount={follow_size(element)}
  ></canvas>
}

fn paint(pen: CanvasRenderingContext2D, shape: Shape) {
  pen.begin_path()
  for outline in shape.outlines {
    last = outline.last() else continue
    pen.move_to(last.x, last.y)
    for dot in outline { pen.line_to(dot.x, dot.y) }
  }

  if shape.fill is some(fill) {
    pen.fill_style = fill
    pen.fill()
  }

  if shape.edge is some(edge) {
    pen.stroke_style = edge
    pen.line_width = shape.edge_width
    pen.stroke()
  }
}
