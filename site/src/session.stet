// The tour that's on the screen, and how far the player has got with it.
import ./archive
import ./controls
import ./rules/figure { Figure, all_figures }
import ./rules/legend { Plate }
import ./rules/monument { Monument }
import ./rules/ticks { tick_seconds }
import ./rules/tour { Ending, Tour }
import ./rules/tumble { Tumble }
import ./rules/veteran { Veteran, showpiece }
import ./sound

// A tour that has ended is `closing` for a few seconds, so that the player sees how it did.
pub type Phase = title | playing | paused | closing | engraved | album

// Each attempt has a new party, and the very first has the Lesser Straggler on top.
const first_seed = 3

pub var phase = Phase.title
pub var current = showpiece()
var guide = Veteran { is_ambitious: false }
var fall: Tumble? = none
pub var plate: Plate? = none

// The player can leave as soon as a tour is over, and lose nothing from the journal.
tested claim if @phase is :closing | :engraved { archive.journal.remembers(@current) }

pub fn figures() -> List<Figure> { @fall?.figures() else all_figures(@current) }

pub fn begin(monument: Monument) {
  sound.wake()
  controls.release_all()
  @current = Tour(monument, first_seed + archive.journal.plates)
  @phase = :playing
}

pub fn pause() {
  controls.release_all()
  if @phase == :playing { @phase = :paused }
}

pub fn resume() {
  if @phase == :paused { @phase = :playing }
}

pub fn call_off() {
  if @phase != :paused { return }
  @plate = archive.record(@current)
  @phase = :engraved
}

pub fn show_title() {
  @current = showpiece()
  @phase = :title
}

pub fn open_album() { @phase = :album }

fn tick() {
  match @phase {
    :title => {
      @guide.lead(edit @current)
      if @current.ending() is not none { show_title() }
    }
    :playing => play_tick()
    :closing => if edit @fall is some(fall) { fall.advance() }
    :paused | :engraved | :album => {}
  }
}

fn play_tick() {
  floors = @current.tower.floors.size
  @current.advance(controls.next_aim(@current.sights.umbrella))
  if @current.tower.floors.size > floors { sound.arrival(floors) }
  if @current.sights.lures.any(lure => lure.ticks_in_view == 1) { sound.warning() }
  if @current.ending() is some(ending) { close(ending) }
}

action close(ending: Ending) {
  skip if running

  @plate = archive.record(@current)
  @phase = :closing
  match ending {
    :saw => sound.triumph()
    :fell => {
      sound.fall()
      @fall = Tumble(@current)
    }
  }

  await sleep(3s)
  @fall = none
  @phase = :engraved
}

task keep_time {
  run while @phase is :title | :playing | :closing

  var last_frame = await Window.next_frame(), owed = 0.0
  loop {
    now = await Window.next_frame()

    // A long gap counts as a short one, so that a stutter can't swallow a warning.
    owed += min(now - last_frame, 250.0) / 1000.0
    last_frame = now
    while owed >= tick_seconds {
      owed -= tick_seconds
      tick()
    }
  }
}

task pause_when_away {
  loop {
    await Window.wait_for(["blur", "visibilitychange"])
    pause()
  }
}
