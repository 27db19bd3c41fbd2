// The picture of the square, which fills whatever room the page gives it.
import browser
import ./art/backdrop { draw_backdrop }
import ./art/camera { Camera }
import ./art/paper { Paper }
import ./art/pen { Pen }
import ./art/scene { Purpose, draw_scene }
import ./controls
import ./easel { blank_square }
import ./rules/monument { Monument }
import ./session

// Fine hatching shimmers at one pixel to the point, so the backdrop always has two.
const backdrop_density = 2.0

fn camera_for(canvas: HTMLCanvasElement) -> Camera? {
  if canvas.client_width == 0 or canvas.client_height == 0 { return none }
  Camera(session.current.monument.stage(), F64(canvas.client_width), F64(canvas.client_height))
}

fn keep_backdrop(canvas: HTMLCanvasElement) {
  var drawn: (Monument, Camera)? = none
  loop {
    _ = await Window.next_frame()
    camera = camera_for(canvas) else continue
    if drawn == some((session.current.monument, camera)) { continue }
    paper = blank_square(canvas, camera, backdrop_density) else return
    with Paper = paper { draw_backdrop(Pen {}, session.current.monument, camera) }
    drawn = (session.current.monument, camera)
  }
}

fn animate(canvas: HTMLCanvasElement) {
  loop {
    _ = await Window.next_frame()
    camera = camera_for(canvas) else continue
    paper = blank_square(canvas, camera, window.device_pixel_ratio) else return
    purpose = if session.phase == :title { Purpose.title } else { Purpose.play }
    with Paper = paper {
      draw_scene(Pen {}, session.current, session.figures(), purpose)
    }
  }
}

fn steer(event: PointerEvent) {
  if session.phase == :playing {
    controls.follow_pointer(event, session.current.monument.stage())
  }
}

pub view Square() {
  <div
    class="square"
    class.steerable={session.phase == :playing}
    on.pointerdown={steer(event)}
    on.pointermove={steer(event)}
  >
    <canvas id="backdrop" aria-hidden="true" on.mount={await keep_backdrop(element)}></canvas>
    <canvas
      id="scene"
      role="img"
      aria-label="A tower of tourists before {session.current.monument.title}"
      on.mount={await animate(element)}
    ></canvas>
  </div>
}
