// The strip under the picture. It's kept off the picture, where it might hide a distraction.
import icons { Icon }
import widgets/dialog { Dialog }
import ./controls
import ./rules/commentary { commentary }
import ./rules/ticks { clock_text }
import ./session
import ./sound
import ./tap_button { TapButton }

pub view Caption() {
  live tour = session.current

  <footer>
    <p id="aloft">"{@tour.tower.floors.size} of {@tour.monument.party_size} aloft"</p>
    <p id="time">{clock_text(@tour.ticks)}</p>
    <p id="commentary" role="status">{commentary(@tour)}</p>
    <div>
      <TapButton
        class="ghost icon"
        aria-label={if sound.is_on { "Mute" } else { "Unmute" }}
        on.press={sound.toggle()}
      >
        <Icon name={if sound.is_on { icons.volume_2 } else { icons.volume_x }}/>
      </TapButton>
      <TapButton
        class="ghost icon"
        aria-label="Pause"
        disabled={session.phase == :closing}
        on.press={session.pause()}
      >
        <Icon name={icons.pause}/>
      </TapButton>
    </div>
  </footer>
  if session.phase == :paused { <Pause/> }
}

fn press_key(event: KeyEvent) {
  if event.repeat and controls.is_pause_key(event) {
    // The key that paused the tour may still be down, and its repeats mustn't carry on.
    event.prevent_default()
  } else if event.key == " " and event.target_is_self {
    // No button has the focus, or Space would be left to press it.
    event.prevent_default()
    session.resume()
  }
}

view Pause() {
  <Dialog aria-label="Paused" on.close={session.resume()} on.keydown={press_key(event)}>
    <h2>"A short stop for refreshments"</h2>
    <p>"Nobody will move until you do."</p>
    <div class="row">
      <TapButton class="primary" autofocus on.press={session.resume()}>"Carry on"</TapButton>
      <TapButton on.press={session.call_off()}>"Call off the tour"</TapButton>
    </div>
  </Dialog>
}
