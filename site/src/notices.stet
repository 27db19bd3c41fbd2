// What the page says when something is refused.
import ./archive
import ./rules/album { PinRefusal }

table reason_for(refusal: PinRefusal) -> Str {
  :too_many => "Twelve plates are pinned already. Unpin one first."
  :gone     => "This plate is no longer in the album."
}

// Says why the plate with this number was refused a pin, for just as long as that reason holds.
pub view RefusalNotice(number: Int, edit refusal: PinRefusal?, ...p) {
  task withdraw_refusal {
    run while @refusal is some(reason) and not archive.album.still_refuses(number, reason)

    @refusal = none
  }

  if @refusal is some(reason) { <p ... role="alert">{reason_for(reason)}</p> }
}
