// The picture of the square, which fills whatever room the page gives it.
import browser
import ./art/backdrop { draw_backdrop }
import ./art/camera { Camera }
import ./art/paper { Paper }
import ./art/pen { Pen }
import ./art/scene { Purpose, draw_scene }
import ./controls
import ./easel { blank_square }
import ./rules/monument { Monument }
import ./session

// Fine hatching shimmers at one pixel to the point, so the backdrop always has two.
const backdrop_density = 2.0

fn camera_for(canvas: HTMLCanvasElement) -> Camera? {
  if canvas.client_width == 0 or canvas.client_height == 0 { return none }
  Camera(session.current.monument.stage(), F64(canvas.client_width), F64(canvas.client_height))
}

fn show_scene(canvas: HTMLCanvasElement) {
  loop {
    _ = await Window.next_frame()
    camera = camera_for(canvas) else continue
    paper = blank_square(canvas, camera, window.device_pixel_ratio) else return
    purpose = if session.phase == :title { Purpose.title } else { Purpose.play }
    with Paper = paper {
      draw_scene(Pen {}, session.current, session.figures(), purpose)
    }
  }
}

fn steer(event: PointerEvent) {
  if session.phase == :playing {
    controls.follow_pointer(event, session.current.monument.stage())
  }
}

// A brief touch would otherwise be a tap on whatever the pause has put under it.
fn ignore_lifts_in_pause(square: HTMLElement) {
  square.on_touchend(event => if session.phase == :paused { event.prevent_default() })
}

pub view Square() {
  // What the backdrop now shows.
  var drawn: (Monument, Camera)? = none

  // The ids of the canvases that the browser has wiped, and hasn't yet given back.
  var lost = Set<Text>()

  // The square doesn't just wait for the graphics to return, as `show_engraving` does. A tour has
  // to pause while its picture is lost, and the backdrop also goes stale when the monument or the
  // window changes. So a restart is one more reason for the next frame to draw it again.
  fn track_loss(canvas: HTMLCanvasElement) {
    canvas.on_contextlost(_ => @lost.add(canvas.id))
    canvas.on_contextrestored(_ => {
      @lost.swap_remove(canvas.id)
      @drawn = none
    })
  }

  fn show_backdrop(canvas: HTMLCanvasElement) {
    loop {
      _ = await Window.next_frame()
      camera = camera_for(canvas) else continue
      if @drawn == some((session.current.monument, camera)) { continue }
      paper = blank_square(canvas, camera, backdrop_density) else return
      with Paper = paper { draw_backdrop(Pen {}, session.current.monument, camera) }
      @drawn = (session.current.monument, camera)
    }
  }

  task pause_while_unseen {
    run while session.phase == :playing and not @lost.is_empty()

    session.pause()
  }

  <div
    class="square"
    class.steerable={session.phase == :playing}
    on.mount={ignore_lifts_in_pause(element)}
    on.pointerdown={steer(event)}
    on.pointermove={steer(event)}
  >
    <canvas
      id="backdrop"
      aria-hidden="true"
      on.mount={
        track_loss(element)
        await show_backdrop(element)
      }
    ></canvas>
    <canvas
      id="scene"
      role="img"
      aria-label="A tower of tourists before {session.current.monument.title}"
      on.mount={
        track_loss(element)
        await show_scene(element)
      }
    ></canvas>
  </div>
}
