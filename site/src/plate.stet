// A plate's page, at the end of its tour or in the album.
import browser
import icons { Icon }
import extra/zoomable { Zoomable }
import ./art/engraving { Sheet, draw_plate, landscape, portrait }
import ./art/paper { Paper }
import ./art/pen { Pen }
import ./easel { blank_print, png_of }
import ./rules/legend { Plate, describe }
import ./rules/point { Point }
import ./session

fn engrave(canvas: HTMLCanvasElement, plate: Plate, sheet: Sheet) {
  paper = blank_print(canvas, Point(sheet.width, sheet.height)) else return
  with Paper = paper.with_tones() { draw_plate(Pen {}, plate, sheet) }
}

fn save(number: Int) {
  canvas = document.element("canvas#plate")
  picture = await png_of(canvas) else return
  Files.download(File([picture], "yellow-umbrella-plate-{number}.png", type: "image/png"))
}

fn is_window_tall() -> Bool {
  (width, height) = Window.size()
  height >= width
}

// Its children are the buttons.
pub view PlatePage(plate: Plate, children: view()) {
  var is_tall = is_window_tall()

  task follow_window {
    loop {
      await Window.wait_for(["resize"])
      @is_tall = is_window_tall()
    }
  }

  <section class="folio" class.unsaved={session.is_unsaved} aria-label={plate.heading()}>
    <div class="print" key={plate.number}>
      <Zoomable label="The engraving">
        <canvas
          id="plate"
          key={@is_tall}
          role="img"
          aria-label="{plate.heading()}. {plate.tour.monument.title}. {plate.verdict()}"
          on.mount={engrave(element, plate, if @is_tall { portrait } else { landscape })}
        ></canvas>
      </Zoomable>
    </div>
    <ol class="sr-only" aria-label="The tower from the bottom up, then the climber and the queue">
      for i, figure in plate.specimens() key i {
        <li>{describe(figure)}</li>
      }
    </ol>
    <nav aria-label="What next">
      if session.is_unsaved {
        <p role="alert">"This tour couldn’t be saved in your browser."</p>
      }
      children()
    </nav>
  </section>
}

pub view KeepButton(plate: Plate) {
  <button on.click={await save(plate.number)}>
    <Icon name={icons.download}/>"Keep this plate"
  </button>
}

pub view FreshPlate(plate: Plate) {
  live next = if plate.tour.ending() == :saw { plate.tour.monument.next() } else { none }

  <PlatePage plate={plate}>
    if @next is some(monument) {
      <button class="primary" autofocus on.click={session.begin(monument)}>"Next monument"</button>
    }
    <button
      class.primary={@next is none}
      autofocus={@next is none}
      on.click={session.begin(plate.tour.monument)}
    >
      "Try again"
    </button>
    <KeepButton plate={plate}/>
    <button on.click={session.show_title()}>"All tours"</button>
  </PlatePage>
}
