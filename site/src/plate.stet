// A plate's page, at the end of its tour or in the album.
import browser
import icons { Icon }
import ./archive
import ./art/engraving { Sheet, draw_plate, landscape, portrait }
import ./art/paper { Paper }
import ./art/pen { Pen }
import ./easel { keep_printed, png_of }
import ./notices { RefusalNotice, UnsavedNotices }
import ./print { Print }
import ./rules/album { PinRefusal }
import ./rules/legend { Plate, describe }
import ./rules/point { Point }
import ./session

fn engrave(canvas: HTMLCanvasElement, plate: Plate, sheet: Sheet) {
  await keep_printed(canvas, Point(sheet.width, sheet.height), paper => {
    with Paper = paper.with_tones() { draw_plate(Pen {}, plate, sheet) }
  })
}

// Returns false if there was no picture to save.
fn save(number: Int) -> Bool {
  canvas = document.element("canvas#plate")
  picture = await png_of(canvas) else return false
  Files.download(File([picture], "yellow-umbrella-plate-{number}.png", type: "image/png"))
  true
}

fn is_window_tall() -> Bool {
  (width, height) = Window.size()
  height >= width
}

// The buttons that lead `onward` come before the plate's own, and those that lead `away` after.
pub view PlatePage(plate: Plate, onward: view(), away: view()) {
  var is_tall = is_window_tall()
  var refusal: PinRefusal? = none

  // The heading of the plate that couldn't be kept, since the page may be turned before that's
  // known.
  var unkept: Text? = none
  live is_pinned = archive.album.is_pinned(plate.number)

  fn set_pinned(is_wanted: Bool) {
    @refusal = none
    archive.set_pinned(plate.number, is_wanted) catch reason { @refusal = reason }
  }

  fn keep() {
    heading = plate.heading()
    @unkept = none
    is_kept = await save(plate.number)
    if not is_kept { @unkept = heading }
  }

  task forget_notices {
    restart on plate.number

    @refusal = none
    @unkept = none
  }

  task follow_window {
    loop {
      await Window.wait_for(["resize"])
      @is_tall = is_window_tall()
    }
  }

  <section class="folio" aria-label={plate.heading()}>
    <Print class="print" key={plate.number}>
      <canvas
        id="plate"
        key={@is_tall}
        role="img"
        aria-label="{plate.heading()}. {plate.tour.monument.title}. {plate.verdict()}"
        on.mount={await engrave(element, plate, if @is_tall { portrait } else { landscape })}
      ></canvas>
    </Print>
    <ol class="sr-only" aria-label="The tower from the bottom up, then the climber and the queue">
      for i, figure in plate.specimens() key i {
        <li>{describe(figure)}</li>
      }
    </ol>
    <div class="margin">
      <div class="notices">
        <UnsavedNotices changes={[:tour(plate.number), :pin(plate.number)]}/>
        <RefusalNotice number={plate.number} refusal={edit @refusal}/>
        if @unkept is some(heading) { <p role="alert">"{heading} couldn’t be kept just now."</p> }
      </div>
      <nav aria-label="What next">
        onward()
        <button on.click={await keep()}>
          <Icon name={icons.download}/>"Keep this plate"
        </button>
        <button class="pin" on.click={set_pinned(not @is_pinned)}>
          if @is_pinned { "Unpin" } else { "Pin" }
        </button>
        away()
      </nav>
    </div>
  </section>
}

pub view FreshPlate(plate: Plate) {
  live next = if plate.tour.ending() == :saw { plate.tour.monument.next() } else { none }

  <PlatePage plate={plate}>
    view onward() {
      if @next is some(monument) {
        <button class="primary" autofocus on.click={session.begin(monument)}>
          "Next monument"
        </button>
      }
      <button
        class.primary={@next is none}
        autofocus={@next is none}
        on.click={session.begin(plate.tour.monument)}
      >
        "Try again"
      </button>
    }
    view away() {
      <button on.click={session.show_title()}>"All tours"</button>
    }
  </PlatePage>
}
