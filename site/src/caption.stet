// The strip under the picture. It's kept off the picture, where it might hide a distraction.
import icons { Icon }
import widgets/dialog { Dialog }
import ./controls
import ./rules/commentary { commentary }
import ./rules/ticks { clock_text }
import ./session
import ./sound

pub view Caption() {
  live tour = session.current

  <footer>
    <p id="aloft">"{@tour.tower.floors.size} of {@tour.monument.party_size} aloft"</p>
    <p id="time">{clock_text(@tour.ticks)}</p>
    <p id="commentary" role="status">{commentary(@tour)}</p>
    <div>
      <button
        class="ghost icon"
        aria-label={if sound.is_on { "Mute" } else { "Unmute" }}
        on.click={sound.toggle()}
      >
        <Icon name={if sound.is_on { icons.volume_2 } else { icons.volume_x }}/>
      </button>
      <button
        class="ghost icon"
        aria-label="Pause"
        disabled={session.phase == :closing}
        on.click={session.pause()}
      >
        <Icon name={icons.pause}/>
      </button>
    </div>
  </footer>
  if session.phase == :paused { <Pause/> }
}

// The key that paused the tour may still be down, and its repeats mustn't carry on.
fn ignore_repeat(event: KeyEvent) {
  if event.repeat and controls.is_pause_key(event) { event.prevent_default() }
}

view Pause() {
  <Dialog aria-label="Paused" on.close={session.resume()} on.keydown={ignore_repeat(event)}>
    <h2>"A short stop for refreshments"</h2>
    <p>"Nobody will move until you do."</p>
    <div class="row">
      <button class="primary" autofocus on.click={session.resume()}>"Carry on"</button>
      <button on.click={session.call_off()}>"Call off the tour"</button>
    </div>
  </Dialog>
}
