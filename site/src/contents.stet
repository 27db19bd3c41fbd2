// The album's list of plates.
import browser
import ./archive
import ./art/engraving { draw_vignette, vignette }
import ./art/paper { Paper }
import ./art/pen { Pen }
import ./easel { show_engraving }
import ./rules/album { Leaf }
import ./rules/legend { Plate }

// The pictures take turns, a frame apart, so that a press never has to wait for them all.
fn engrave_in_turn(canvas: HTMLCanvasElement, plate: Plate, turn: Int) {
  await show_engraving(canvas, vignette, after_frames: turn + 2, draw: paper => {
    with Paper = paper { draw_vignette(Pen {}, plate) }
  })
}

// Those nearest to where the list opens go first, from each side in turn.
fn turn_of(i: Int, place: Int) -> Int {
  if i > place { min(2 * (i - place) - 1, i) } else { 2 * (place - i) }
}

expect [0, 1, 2, 3, 4].map(i => turn_of(i, 1)) == [2, 0, 1, 3, 4]

// The list opens at the bookmark, or next to it if that plate has gone.
pub view Contents(bookmark: Int?, on.choose: Int) {
  place = bookmark.map(number => archive.album.place_of(number))

  if archive.album.leaves.is_empty() {
    <p class="blank">"No plates yet."</p>
  } else {
    <ol class="plates">
      for i, leaf in archive.album.leaves key leaf.plate.number {
        <li>
          <Entry
            leaf={leaf}
            turn={turn_of(i, place else 0)}
            autofocus={place == i}
            on.click={on.choose(leaf.plate.number)}
          />
        </li>
      }
    </ol>
  }
}

view Entry(leaf: Leaf, turn: Int, ...button) {
  live plate = leaf.plate

  <button class="plain entry" ...>
    <canvas aria-hidden="true" on.mount={await engrave_in_turn(element, @plate, turn)}></canvas>
    <span class="caption">
      <span class="heading">{@plate.heading()}</span>
      <strong>{@plate.tour.monument.title}</strong>
      <em>{@plate.verdict()}</em>
      <span class="marks">
        if leaf.is_record { <span class="record">"Record"</span> }
        if leaf.is_pinned { <span class="pinned">"Pinned"</span> }
      </span>
    </span>
  </button>
}
