// A canvas that fills its parent, and stays sharp at any size.
import browser

// Sizes are in CSS pixels. `pixel_rows` is the height in the canvas's own, which are smaller on a
// sharp screen, and larger if it's taller than browsers let a canvas be.
pub data Surface { pen: CanvasRenderingContext2D, width: F64, height: F64, pixel_rows: Size }

// `on.paint` is given a blank surface whenever the size or `shows` changes.
pub view Canvas<T: Copy + Equal + Owned>(shows: T, on.paint: Surface, ...canvas) {
  var mounted: HTMLCanvasElement? = none
  var size = (0, 0)

  fn watch(canvas: HTMLCanvasElement) {
    @mounted = canvas
    ResizeObserver(_ => @size = (canvas.client_width, canvas.client_height)).observe(canvas)
  }

  task repaint {
    restart on shows, @size

    canvas = @mounted else return
    if blank_surface(canvas, F64(@size.0), F64(@size.1)) is some(surface) { on.paint(surface) }
  }

  <canvas class="fill" on.mount={watch(element)} ...></canvas>
}

fn blank_surface(canvas: HTMLCanvasElement, width: F64, height: F64) -> Surface? {
  if width == 0.0 or height == 0.0 { return none }
  ratio = window.device_pixel_ratio
  canvas.width = (width * ratio).round().to_int_clamped(1, 16_000)
  canvas.height = (height * ratio).round().to_int_clamped(1, 16_000)
  pen = try canvas.get_context("2d")
  pen.scale(F64(canvas.width) / width, F64(canvas.height) / height)
  Surface { pen, width, height, pixel_rows: canvas.height }
}
