// The book of plates.
import widgets/dialog
import widgets/tabs
import ./archive
import ./bestiary { Bestiary }
import ./contents { Contents }
import ./notices { UnsavedNotices }
import ./offer { Offer }
import ./plate { PlatePage }
import ./rules/legend { Plate }
import ./session

table Part | title: Str {
  plates   | "Plates"
  species  | "Species"
}

pub view AlbumPage() {
  var part = Part.plates

  // The number of the plate that's open, or that was last open or put back.
  var bookmark: Int? = none
  var is_open = false

  // If the open plate goes, whether from this tab or another, the list shows again.
  live open_leaf = if @is_open and @bookmark is some(number) {
    archive.album.leaf(number)
  } else {
    none
  }

  // Otherwise it would open again when it's put back.
  task close_when_gone {
    run while @is_open and @open_leaf is none

    @is_open = false
  }

  fn turn_to(number: Int) {
    @part = :plates
    @bookmark = number
    @is_open = true
  }

  // Without a bookmark, the list leaves the focus on the tabs.
  fn show_part(chosen: Part) {
    @part = chosen
    @bookmark = none
  }

  if @open_leaf is some(leaf) {
    <BoundPlate plate={leaf.plate} on.turn={turn_to(value)} on.close={@is_open = false}/>
  } else {
    <section class="desk" aria-label="Album">
      <div class="book">
        <header>
          <h1><small>"The Natural History of the Tourist "</small>"Album"</h1>
          <tabs.Tabs
            id="parts"
            aria-label="Parts of the album"
            items={Part.all}
            selected={@part}
            on.select={show_part(value)}
          >
            view label(tab) { {tab.title} }
          </tabs.Tabs>
          <button on.click={session.show_title()}>"All tours"</button>
          <UnsavedNotices changes={[:removal, :putting_back]}/>
        </header>
        if @part == :plates and archive.offer is some(leaf) {
          <Offer plate={leaf.plate} on.put_back={@bookmark = value}/>
        }
        <div class="pages" key={@part}>
          <tabs.Panel id="parts">
            match @part {
              :plates => <Contents bookmark={@bookmark} on.choose={turn_to(value)}/>
              :species => <Bestiary on.choose={turn_to(value)}/>
            }
          </tabs.Panel>
        </div>
      </div>
    </section>
  }
  <dialog.ConfirmDialog/>
}

view BoundPlate(plate: Plate, on.turn: Int, on.close) {
  var is_asking = false
  live newer = archive.album.newer_than(plate.number)
  live older = archive.album.older_than(plate.number)

  // A button that's disabled can't keep the focus, so at either end it passes to the other.
  fn turn(to: Int?) {
    number = to else return
    on.turn(number)
    if archive.album.newer_than(number) is none { Window.focus("older") }
    if archive.album.older_than(number) is none { Window.focus("newer") }
  }

  // As a task, it takes its question away if the plate goes meanwhile.
  task ask_to_remove {
    run while @is_asking

    is_sure = await dialog.confirm(
      "Remove {plate.heading()} from the album?",
      detail: "Your best times and species will stay as they are.",
      accept: "Remove it",
      decline: "Leave it in",
      is_destructive: true,
    )
    if is_sure { archive.remove_plate(plate.number) }
    @is_asking = false
  }

  <PlatePage plate={plate}>
    view onward() {
      <div class="pair">
        <button id="newer" disabled={@newer is none} on.click={turn(@newer)}>"Newer"</button>
        <button id="older" disabled={@older is none} on.click={turn(@older)}>"Older"</button>
      </div>
    }
    view away() {
      <button on.click={@is_asking = true}>"Remove"</button>
      <button class="primary" autofocus on.click={on.close()}>"Back to the album"</button>
    }
  </PlatePage>
}
