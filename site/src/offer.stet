// The offer to put back the plate that was last removed.
import ./archive
import ./plate { reason_for }
import ./rules/legend { Plate }

// It sends the plate's number once that's back in the album.
pub view Offer(plate: Plate, on.put_back: Int) {
  var lacks_pin = false

  fn put_back() {
    number = plate.number
    archive.put_back() catch refusal {
      @lacks_pin = refusal == :too_many_pins
      return
    }

    on.put_back(number)
  }

  task withdraw_refusal {
    run while @lacks_pin and archive.album.has_pin_for(plate.number)

    @lacks_pin = false
  }

  <div class="offer">
    <p id="removed" role="status">"{plate.heading()} was removed."</p>
    <button aria-describedby="removed" on.click={put_back()}>"Put it back"</button>
    if archive.album.next_to_go() is some(spare) {
      <p class="aside">"The album is full, so {spare.heading()} would go to make room."</p>
    }
    if @lacks_pin { <p class="aside" role="alert">{reason_for(:too_many)}</p> }
  </div>
}
