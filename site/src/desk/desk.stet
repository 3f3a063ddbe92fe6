// A canvas that shows a scene. Its style sheet gives it a shape, and the desk fills its width.
import browser
import ./layout { desk_width }
import ./paint { paint }
import ./scene { Scene }

pub view Desk(sheet: OffscreenCanvas, scene: Scene, ...canvas) {
  var surface: HTMLCanvasElement? = none
  var pixel_size = (0.0, 0.0)

  fn watch(element: HTMLCanvasElement) {
    @surface = element
    ResizeObserver(_ => @pixel_size = size_in_pixels(element)).observe(element)

    // A canvas is wiped when the browser's graphics restart.
    element.on_contextrestored(_ => show(element, sheet, scene))
  }

  task repaint {
    restart on sheet, scene, @pixel_size

    if @surface is some(surface) { show(surface, sheet, scene) }
  }

  <canvas on.mount={watch(element)} ...></canvas>
}

// Where the pointer is, in the desk's units.
pub fn desk_x(event: PointerEvent) -> F64 { (event.x / event.width - 0.5) * desk_width }

fn size_in_pixels(canvas: HTMLCanvasElement) -> (F64, F64) {
  ratio = window.device_pixel_ratio
  ((F64(canvas.client_width) * ratio).round(), (F64(canvas.client_height) * ratio).round())
}

fn show(canvas: HTMLCanvasElement, sheet: OffscreenCanvas, scene: Scene) {
  pen = canvas.get_context("2d") else return

  // Setting the size also wipes the canvas.
  (width, height) = size_in_pixels(canvas)
  canvas.width = width
  canvas.height = height
  pen.translate(width / 2.0, height / 2.0)
  pen.scale(width / desk_width, width / desk_width)
  pen.image_smoothing_quality = :high
  paint(pen, sheet, scene)
}
