// The journal that's stored in the browser, and all that the player can do to it.
import storage
import ./rules/album { Leaf }
import ./rules/journal { Journal }
import ./rules/legend { Plate }
import ./rules/tour { Tour }

// A change to the journal that couldn't be saved, which a notice has to tell of. A tour and a pin
// have their plate's number.
pub type UnsavedChange = tour(Int) | pin(Int) | removal | putting_back

// Stet's notice of a failed save would float over the game, so the page has its own.
live slot = storage.slot("journal", Journal(), from_text: Journal.from_saved, shows_notice: false)
pub live journal = @slot.value
pub live album = @journal.album

// What has been done since the last save that worked, which had everything before it.
pub var unsaved: List<UnsavedChange> = []

// The last plate that the player removed in this tab. It's never saved.
pub var offer: Leaf? = none

// Returns the tour's plate, which is now in the album.
pub fn record(tour: Tour) -> Plate {
  plate = @slot.change(journal => journal.record(tour))
  note_save(:tour(plate.number))
  plate
}

pub fn set_pinned(number: Int, is_pinned: Bool) {
  @slot.change(journal => journal.set_pinned(number, is_pinned))
  note_save(:pin(number))
}

pub fn remove_plate(number: Int) {
  removed = @slot.change(journal => journal.remove_plate(number))
  if removed is not none { @offer = removed }
  note_save(:removal)
}

// If it's refused, the offer stays.
pub fn put_back() {
  leaf = @offer else return
  @slot.change(journal => journal.put_back(leaf))
  @offer = none
  note_save(:putting_back)
}

task withdraw_offer {
  run while @offer is some(leaf) and not @journal.has_place_for(leaf.plate)

  @offer = none
}

fn note_save(change: UnsavedChange) {
  if @slot.has_failed { @unsaved.push(change) } else { @unsaved.clear() }
}
