// The picture on a plate's page, and the button that downloads it.
import browser
import icons { Icon }
import ./art/engraving { Sheet, draw_plate, landscape, portrait }
import ./art/paper { Paper }
import ./art/pen { Pen }
import ./easel { show_engraving, png_of }
import ./rules/legend { Plate }
import ./rules/point { Point }

fn engrave(canvas: HTMLCanvasElement, plate: Plate, sheet: Sheet) {
  await show_engraving(canvas, Point(sheet.width, sheet.height), paper => {
    with Paper = paper.with_tones() { draw_plate(Pen {}, plate, sheet) }
  })
}

fn is_window_tall() -> Bool {
  (width, height) = Window.size()
  height >= width
}

// It's engraved when it appears, and again when the window changes to suit the other sheet.
pub view Engraving(plate: Plate) {
  var is_tall = is_window_tall()

  task follow_window {
    loop {
      await Window.wait_for(["resize"])
      @is_tall = is_window_tall()
    }
  }

  <canvas
    id="plate"
    key={@is_tall}
    role="img"
    aria-label="{plate.heading()}. {plate.tour.monument.title}. {plate.verdict()}"
    on.mount={await engrave(element, plate, if @is_tall { portrait } else { landscape })}
  ></canvas>
}

// Returns false if there was no picture to download.
fn download(number: Int) -> Bool {
  canvas = document.element("canvas#plate")
  picture = await png_of(canvas) else return false
  Files.download(File([picture], "yellow-umbrella-plate-{number}.png", type: "image/png"))
  true
}

// If the plate can't be kept, `notice` says so until the next press, or until the page is turned.
pub view KeepButton(plate: Plate, edit notice: Text?) {
  fn keep() {
    // The page may have been turned by the time that the download fails.
    heading = plate.heading()
    @notice = none
    is_kept = await download(plate.number)
    if not is_kept { @notice = "{heading} couldn’t be kept just now." }
  }

  task forget_notice {
    restart on plate.number

    @notice = none
  }

  <button on.click={await keep()}><Icon name={icons.download}/>"Keep this plate"</button>
}
