// What the page says when a change is refused, or can't be saved.
import ./archive { UnsavedChange }
import ./rules/album { Album, PinRefusal }

table reason_for(refusal: PinRefusal) -> Str {
  :too_many => "Twelve plates are pinned already. Unpin one first."
  :gone     => "This plate is no longer in the album."
}

// Says why the plate with this number was refused a pin, for just as long as that reason holds.
pub view RefusalNotice(number: Int, edit refusal: PinRefusal?, ...p) {
  task withdraw_refusal {
    run while @refusal is some(reason) and not archive.album.still_refuses(number, reason)

    @refusal = none
  }

  if @refusal is some(reason) { <p ... role="alert">{reason_for(reason)}</p> }
}

table subject_of(change: UnsavedChange, album: Album) -> Str {
  :tour(_)      | _ => "This tour"
  :pin(number)  | _ => if album.is_pinned(number) { "This pin" } else { "Unpinning" }
  :removal      | _ => "A plate’s removal"
  :putting_back | _ => "Putting a plate back"
}

// Tells of each of these changes that hasn't been saved, in this order.
pub view UnsavedNotices(changes: List<UnsavedChange>) {
  unsaved = changes.filter(change => archive.unsaved.has(change))

  for subject in unsaved.map(change => subject_of(change, archive.album)) {
    <p role="alert">"{subject} couldn’t be saved in your browser."</p>
  }
}
