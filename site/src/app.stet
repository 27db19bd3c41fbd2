import widgets/dialog
import ./album { AlbumPage }
import ./archive
import ./art/engraving { draw_plate, draw_species, draw_vignette }
import ./art/scene { draw_scene }
import ./art/yellow { gild }
import ./caption { Caption }
import ./controls
import ./plate { FreshPlate }
import ./session
import ./square { Square }
import ./title { Title }

// No other picture on the page has any yellow.
claim never uses gild except [draw_scene, draw_plate, draw_vignette, draw_species]

// No plate is removed without a yes.
claim before archive.remove_plate(_) { dialog.confirm returned true }

fn press_key(event: KeyEvent) {
  if session.phase != :playing { return }
  if controls.is_pause_key(event) {
    event.prevent_default()
    if not event.repeat { session.pause() }
  } else {
    controls.hold_key(event)
  }
}

view Page() {
  <main
    class="light"
    class.has-title={session.phase == :title}
    on.keydown={press_key(event)}
    on.keyup={controls.release_key(event)}
  >
    if session.phase == :engraved and session.plate is some(plate) {
      <FreshPlate plate={plate}/>
    } else if session.phase == :album {
      <AlbumPage/>
    } else {
      if session.phase == :title { <Title/> }
      <Square/>
      if session.phase != :title { <Caption/> }
    }
  </main>
}
