// The picture of the square, which fills whatever room the page gives it.
import browser
import ./art/backdrop { draw_backdrop }
import ./art/camera { Camera }
import ./easel { blank_square }
import ./rules/monument { Monument }

// Fine hatching shimmers at one pixel to the point, so the backdrop always has two.
const backdrop_density = 2.0

var shown = Monument.head

fn camera_for(canvas: HTMLCanvasElement) -> Camera? {
  if canvas.client_width == 0 or canvas.client_height == 0 { return none }
  Camera(@shown.stage(), F64(canvas.client_width), F64(canvas.client_height))
}

fn keep_backdrop(canvas: HTMLCanvasElement) {
  var drawn: (Monument, Camera)? = none
  loop {
    _ = await Window.next_frame()
    camera = camera_for(canvas) else continue
    if drawn == some((@shown, camera)) { continue }
    draw_backdrop(blank_square(canvas, camera, backdrop_density) else return, @shown, camera)
    drawn = (@shown, camera)
  }
}

pub view Square() {
  <div class="square">
    <canvas id="backdrop" aria-hidden="true" on.mount={await keep_backdrop(element)}></canvas>
  </div>
}
