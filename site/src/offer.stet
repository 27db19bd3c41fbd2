// The offer to put back the plate that was last removed.
import ./archive
import ./notices { RefusalNotice }
import ./rules/album { NoPlace, PinRefusal }
import ./rules/legend { Plate }

// It sends the plate's number once that's back in the album.
pub view Offer(plate: Plate, on.put_back: Int) {
  var refusal: PinRefusal? = none

  fn put_back() {
    number = plate.number
    archive.put_back() catch failure {
      match failure {
        PinRefusal(reason) => @refusal = reason

        // The offer is about to be withdrawn, so there's nothing to say.
        NoPlace(_) => @refusal = none
      }

      return
    }

    on.put_back(number)
  }

  <div class="offer">
    <p id="removed" role="status">"{plate.heading()} was removed."</p>
    <button aria-describedby="removed" on.click={put_back()}>"Put it back"</button>
    if archive.album.next_to_go() is some(spare) {
      <p class="aside">"The album is full, so {spare.heading()} would go to make room."</p>
    }
    <RefusalNotice class="aside" number={plate.number} refusal={edit @refusal}/>
  </div>
}
