// A plate's page, at the end of its tour or in the album.
import ./archive
import ./engraving { Engraving, KeepButton }
import ./notices { RefusalNotice, UnsavedNotices }
import ./print { Print }
import ./rules/album { PinRefusal }
import ./rules/legend { Plate, describe }
import ./session

// The buttons that lead `onward` come before the plate's own, and those that lead `away` after.
pub view PlatePage(plate: Plate, onward: view(), away: view()) {
  // The buttons set these, and they're shown above the buttons.
  var refusal: PinRefusal? = none
  var keep_notice: Text? = none

  <section class="folio" aria-label={plate.heading()}>
    <Print class="print" key={plate.number}><Engraving plate={plate}/></Print>
    <ol class="sr-only" aria-label="The tower from the bottom up, then the climber and the queue">
      for i, figure in plate.specimens() key i {
        <li>{describe(figure)}</li>
      }
    </ol>
    <div class="margin">
      <div class="notices">
        <UnsavedNotices changes={[:tour(plate.number), :pin(plate.number)]}/>
        <RefusalNotice number={plate.number} refusal={edit @refusal}/>
        if @keep_notice is some(notice) { <p role="alert">{notice}</p> }
      </div>
      <nav aria-label="What next">
        onward()
        <KeepButton plate={plate} notice={edit @keep_notice}/>
        <PinButton number={plate.number} refusal={edit @refusal}/>
        away()
      </nav>
    </div>
  </section>
}

view PinButton(number: Int, edit refusal: PinRefusal?) {
  live is_pinned = archive.album.is_pinned(number)

  fn toggle() {
    @refusal = none
    archive.set_pinned(number, not @is_pinned) catch reason { @refusal = reason }
  }

  task forget_refusal {
    restart on number

    @refusal = none
  }

  <button class="pin" on.click={toggle()}>
    if @is_pinned { "Unpin" } else { "Pin" }
  </button>
}

pub view FreshPlate(plate: Plate) {
  live next = if plate.tour.ending() == :saw { plate.tour.monument.next() } else { none }

  <PlatePage plate={plate}>
    view onward() {
      if @next is some(monument) {
        <button class="primary" autofocus on.click={session.begin(monument)}>
          "Next monument"
        </button>
      }
      <button
        class.primary={@next is none}
        autofocus={@next is none}
        on.click={session.begin(plate.tour.monument)}
      >
        "Try again"
      </button>
    }
    view away() {
      <button on.click={session.show_title()}>"All tours"</button>
    }
  </PlatePage>
}
