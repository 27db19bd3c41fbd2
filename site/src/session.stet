// The tour that's on the screen, and how far the player has got with it.
import storage
import ./controls
import ./rules/album { Leaf }
import ./rules/figure { Figure, all_figures }
import ./rules/journal { Journal }
import ./rules/legend { Plate }
import ./rules/monument { Monument }
import ./rules/ticks { tick_seconds }
import ./rules/tour { Ending, Tour }
import ./rules/tumble { Tumble }
import ./rules/veteran { Veteran, showpiece }
import ./sound

// A tour that has ended is `closing` for a few seconds, so that the player sees how it did.
pub type Phase = title | playing | paused | closing | engraved | album

// A tour and a pin have their plate's number.
pub type Change = tour(Int) | pin(Int) | removal | putting_back

// Each attempt has a new party, and the very first has the Lesser Straggler on top.
const first_seed = 3

pub var phase = Phase.title
pub var current = showpiece()
var guide = Veteran { is_ambitious: false }
var fall: Tumble? = none
pub var plate: Plate? = none

// Stet's notice of a failed save would float over the game, so the plate's page has its own.
live saved = storage.slot("journal", Journal(), from_text: Journal.from_saved, shows_notice: false)
pub live notes = @saved.value
pub live album = @notes.album

// What has been done since the last save that worked, which had everything before it.
pub var unsaved: List<Change> = []

// The last plate that the player removed in this tab. It's never saved.
pub var offer: Leaf? = none

// The player can leave as soon as a tour is over, and lose nothing from the journal.
tested claim if @phase is :closing | :engraved { @notes.remembers(@current) }

pub fn figures() -> List<Figure> { @fall?.figures() else all_figures(@current) }

pub fn begin(monument: Monument) {
  sound.wake()
  controls.release_all()
  @current = Tour(monument, first_seed + @notes.plates)
  @phase = :playing
}

pub fn pause() {
  controls.release_all()
  if @phase == :playing { @phase = :paused }
}

pub fn resume() {
  if @phase == :paused { @phase = :playing }
}

pub fn call_off() {
  if @phase != :paused { return }
  record_tour()
  @phase = :engraved
}

fn record_tour() {
  finished = @current
  newest = @saved.change(journal => journal.record(finished))
  @plate = newest
  note_save(:tour(newest.number))
}

pub fn set_pinned(number: Int, is_pinned: Bool) {
  @saved.change(journal => journal.set_pinned(number, is_pinned))
  note_save(:pin(number))
}

pub fn remove_plate(number: Int) {
  removed = @saved.change(journal => journal.remove_plate(number))
  if removed is not none { @offer = removed }
  note_save(:removal)
}

// If it's refused, the offer stays.
pub fn put_back() {
  leaf = @offer else return
  @saved.change(journal => journal.put_back(leaf))
  @offer = none
  note_save(:putting_back)
}

task withdraw_offer {
  run while @offer is some(leaf) and not @notes.has_place_for(leaf.plate)

  @offer = none
}

fn note_save(change: Change) {
  if @saved.has_failed { @unsaved.push(change) } else { @unsaved.clear() }
}

pub fn show_title() {
  @current = showpiece()
  @phase = :title
}

pub fn open_album() { @phase = :album }

fn tick() {
  match @phase {
    :title => {
      @guide.lead(edit @current)
      if @current.ending() is not none { show_title() }
    }
    :playing => play_tick()
    :closing => if edit @fall is some(fall) { fall.advance() }
    :paused | :engraved | :album => {}
  }
}

fn play_tick() {
  floors = @current.tower.floors.size
  @current.advance(controls.next_aim(@current.sights.umbrella))
  if @current.tower.floors.size > floors { sound.arrival(floors) }
  if @current.sights.lures.any(lure => lure.ticks_in_view == 1) { sound.warning() }
  if @current.ending() is some(ending) { close(ending) }
}

action close(ending: Ending) {
  skip if running

  record_tour()
  @phase = :closing
  match ending {
    :saw => sound.triumph()
    :fell => {
      sound.fall()
      @fall = Tumble(@current)
    }
  }

  await sleep(3s)
  @fall = none
  @phase = :engraved
}

task keep_time {
  run while @phase is :title | :playing | :closing

  var last_frame = await Window.next_frame(), owed = 0.0
  loop {
    now = await Window.next_frame()

    // A long gap counts as a short one, so that a stutter can't swallow a warning.
    owed += min(now - last_frame, 250.0) / 1000.0
    last_frame = now
    while owed >= tick_seconds {
      owed -= tick_seconds
      tick()
    }
  }
}

task pause_when_away {
  loop {
    await Window.wait_for(["blur", "visibilitychange"])
    pause()
  }
}
