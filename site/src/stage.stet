// The canvas, which is painted afresh in every frame.
import browser
import ./picture/layout { Camera }
import ./picture/picture
import ./rules/campaign { levels }
import ./rules/voyage { Voyage }

pub view Stage() {
  <canvas role="img" aria-label="The sea" on.mount={await animate(element)}></canvas>
}

fn animate(canvas: HTMLCanvasElement) {
  pen = canvas.get_context("2d") else return
  voyage = Voyage.replay(levels[9], levels[9].solution[..5])
  loop {
    now = await Window.next_frame()
    camera = fit(canvas, pen)
    picture.draw(pen, camera, voyage.coast, now / 1000.0)
  }
}

// Gives the canvas a pixel for each of the screen's, and has the pen count in CSS pixels.
fn fit(canvas: HTMLCanvasElement, pen: CanvasRenderingContext2D) -> Camera {
  camera = Camera { width: F64(canvas.client_width), height: F64(canvas.client_height) }
  ratio = min(window.device_pixel_ratio, 2.0)
  (width, height) = ((camera.width * ratio).round(), (camera.height * ratio).round())
  if F64(canvas.width) != width or F64(canvas.height) != height {
    canvas.width = width
    canvas.height = height
  }

  pen.set_transform(ratio, 0, 0, ratio, 0, 0)
  camera
}
