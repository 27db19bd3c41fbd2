// How long a refusal shows, while another tab changes the album.
import json
import test_tabs { css, role }
import ./helpers {
  click_each, entry, fully_pinned_journal_of, listed, make_plate, open_game, remove, store, text_of,
  too_many_pins,
}
import ./rules/journal { Journal }
import ./rules/tour { Tour }

with test_tabs

test "the offer's refusal goes when another tab unpins a plate, and the offer stays" {
  set_time_limit(3m)
  (first, second) = (open_game(journal: fully_pinned_journal_of(13)), open_game())
  first.click("Album")
  remove(first, "Plate I")
  click_each(second, ["Album", entry("Plate XIII"), "Pin"])
  first.click("Put it back")
  expect first.texts(role(:alert)) == [too_many_pins]
  second.click("Unpin")
  expect first.count(css(".pinned")) == 11 and not listed(first).has("Plate I")
  expect first.texts(css(".offer > *")) == ["Plate I was removed.", "Put it back"]
  first.click("Put it back")
  expect first.count(css(".pinned")) == 12 and text_of(first, "li:last-child .pinned") == "Pinned"
  expect listed(first).last() == "Plate I"
}

test "a plate's refusal goes when another tab unpins one, and it's pinned only by another press" {
  set_time_limit(3m)
  (first, second) = (open_game(journal: fully_pinned_journal_of(13)), open_game())
  click_each(first, ["Album", entry("Plate XIII"), "Pin"])
  expect first.texts(role(:alert)) == [too_many_pins]
  click_each(second, ["Album", entry("Plate I"), "Unpin"])
  expect first.count(role(:alert)) == 0 and text_of(first, ".pin") == "Pin"
  click_each(first, ["Pin", "Back to the album"])
  expect text_of(first, "li:first-child .pinned") == "Pinned"
}

type Elsewhere = unpinning | removing_a_pinned_plate | ending_a_tour

fn after(take journal: Journal, change: Elsewhere) -> Journal {
  match change {
    :unpinning => journal.set_pinned(5, false)
    :removing_a_pinned_plate => journal.remove_plate(5)
    :ending_a_tour => journal.record(Tour(:cat, 3))
  }

  journal
}

test "a refusal shows from its press for just as long as twelve are pinned, and presses nothing" {
  set_time_limit(3m)
  (button, is_heard) = (each("Put it back", "Pin"), each(true, false))
  tab = open_game(journal: fully_pinned_journal_of(13))
  tab.click("Album")
  remove(tab, "Plate I")
  var journal = fully_pinned_journal_of(13)
  journal.remove_plate(1)
  journal.record(Tour(:head, 3))
  store(tab, journal)
  if button == "Pin" { tab.click(entry("Plate XIV")) }
  journal.set_pinned(13, true)
  for change in Elsewhere.all {
    // Even if there are twelve pins again, nothing has been refused since.
    store(tab, journal, is_heard: is_heard)
    expect tab.count(role(:alert)) == 0
    tab.click(button)
    expect tab.texts(role(:alert)) == [too_many_pins]
    changed = after(journal, change)
    store(tab, changed)
    is_crowded = changed.album.leaves.count(leaf => leaf.is_pinned) == 12
    expect tab.count(role(:alert)) == if is_crowded { 1 } else { 0 }
    expect tab.stored(:local, "journal") == json.encode(changed) and tab.is_visible(button)
  }
}

test "a plate is said to have left the album only until another tab puts it back" {
  set_time_limit(3m)
  (first, second) = (open_game(journal: Journal()), open_game())
  make_plate(first, :head)
  second.click("Album")
  remove(second, "Plate I")
  first.click("Pin")
  expect first.texts(role(:alert)) == ["This plate is no longer in the album."]
  second.click("Put it back")
  expect first.count(role(:alert)) == 0 and text_of(first, ".pin") == "Pin"
}
