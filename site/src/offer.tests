import json
import test_tabs { BoundingBox, BrowserTab, becomes_true, css, role, wait }
import ./helpers {
  begin_first_tour, call_off, call_off_at_once, click_each, entry, expect_same_pixels, focused,
  fully_pinned_journal_of, inscription, journal_of, keep, listed, listed_after_reload, offered,
  open_game, phone, play_a_tour, remove, tab_to, text_of, too_many_pins, topple, words_of_plate,
}
import ./rules/journal { Journal }
import ./rules/monument { Monument }
import ./rules/samples { won_in }
import ./rules/tour { Tour }

with test_tabs

fn offer_of(heading: Str) -> List<Text> { ["{heading} was removed.", "Put it back"] }

test "a plate that's put back is in its place, has the focus, and can be found again" {
  set_time_limit(3m)
  tab = open_game()
  for monument in Monument.all { call_off_at_once(tab, monument) }
  tab.click("Album")
  expect offered(tab) == []
  before = tab.stored(:local, "journal")
  remove(tab, "Plate II")
  expect listed(tab) == ["Plate III", "Plate I"] and offered(tab) == offer_of("Plate II")
  tab.click("Put it back")
  expect listed(tab) == ["Plate III", "Plate II", "Plate I"] and focused(tab) == "Plate II"
  expect offered(tab) == [] and tab.stored(:local, "journal") == before
  for (from, turn) in [("Plate III", "Older"), ("Plate I", "Newer")] {
    click_each(tab, [entry(from), turn])
    expect inscription(tab).starts_with("Plate II. The Cat")
    tab.click("Back to the album")
  }

  tab.click("Species")
  expect tab.texts(css("li h2"))[2..4] == ["Plumed Dowager", "Humpbacked Overpacker"]
  expect tab.texts(css("li button"))[2..4] == ["Plate II", "Plate II"]
  expect listed_after_reload(tab) == ["Plate III", "Plate II", "Plate I"]
  click_each(tab, ["All tours", Monument.head.title])
  call_off(tab)
  expect inscription(tab).starts_with("Plate IV.")
}

test "a toppled tour's plate is the same when it's put back, pixel for pixel" {
  set_time_limit(5m)
  tab = begin_first_tour()
  topple(tab)
  wait(3500ms)
  (picture, words) = (keep(tab, 1), words_of_plate(tab))
  click_each(tab, ["All tours", "Album"])
  remove(tab, "Plate I")
  expect tab.is_visible("No plates yet.") and offered(tab) == offer_of("Plate I")
  tab.click("Put it back")
  expect focused(tab) == "Plate I"
  tab.click(entry("Plate I"))
  expect_same_pixels(keep(tab, 1), picture)
  expect words_of_plate(tab) == words
}

test "a pinned record is put back with its pin and its mark" {
  set_time_limit(3m)
  var journal = Journal()
  for tour in [won_in(:head, 8520), Tour(:cat, 4), Tour(:minerva, 5)] { journal.record(tour) }
  journal.set_pinned(1, true)
  tab = open_game(journal: journal)
  tab.click("Album")
  remove(tab, "Plate I")
  tab.click("All tours")
  expect tab.texts(css(".ticket small"))[0].ends_with("Seen in 1:11")
  click_each(tab, ["Album", "Put it back"])
  expect listed(tab) == ["Plate III", "Plate II", "Plate I"] and focused(tab) == "Plate I"
  expect text_of(tab, "li:last-child .marks > span") == "Record|Pinned"
  expect listed_after_reload(tab) == ["Plate III", "Plate II", "Plate I"]
  expect text_of(tab, "li:last-child .marks > span") == "Record|Pinned"
}

test "the offer outlasts a tour and a look at other plates, and isn't among the species" {
  set_time_limit(3m)
  tab = open_game(journal: journal_of(3))
  tab.click("Album")
  remove(tab, "Plate II")
  play_a_tour(tab)
  expect offered(tab) == offer_of("Plate II")
  tab.click("Species")
  expect offered(tab) == []
  click_each(tab, ["Plates", entry("Plate I"), "Back to the album", "Put it back"])
  expect listed(tab) == ["Plate IV", "Plate III", "Plate II", "Plate I"]
  expect focused(tab) == "Plate II"
}

test "only the last plate that was removed is on offer, and a reload ends that" {
  set_time_limit(3m)
  tab = open_game(journal: journal_of(3))
  tab.click("Album")
  for heading in ["Plate III", "Plate I"] { remove(tab, heading) }
  click_each(tab, [entry("Plate II"), "Remove"])
  expect tab.texts(css("dialog p")) == ["Your best times and species will stay as they are."]
  click_each(tab, ["Leave it in", "Back to the album"])
  expect offered(tab) == offer_of("Plate I")
  tab.click("Put it back")
  expect listed(tab) == ["Plate II", "Plate I"] and offered(tab) == []
  remove(tab, "Plate II")
  expect listed_after_reload(tab) == ["Plate I"] and offered(tab) == []
}

test "a full album says which plate would make room, and a thirteenth pin waits for an unpinning" {
  set_time_limit(5m)
  tab = open_game(journal: fully_pinned_journal_of(24))
  tab.click("Album")

  // Plate I is removed with its pin. Another plate takes that pin, and a new one fills the album.
  remove(tab, "Plate I")
  click_each(tab, [entry("Plate XIII"), "Pin", "Back to the album"])
  play_a_tour(tab)
  warning = offer_of("Plate I") + ["The album is full, so Plate XIV would go to make room."]
  expect offered(tab) == warning
  before = tab.stored(:local, "journal")
  place = tab.bounding_box("Put it back")
  tab.click("Put it back")
  expect tab.texts(role(:alert)) == [too_many_pins]
  expect offered(tab)[..3] == warning and tab.bounding_box("Put it back") == place
  expect not listed(tab).has("Plate I") and tab.stored(:local, "journal") == before
  click_each(tab, [entry("Plate III"), "Unpin", "Back to the album"])
  expect offered(tab)
    == offer_of("Plate I") + ["The album is full, so Plate III would go to make room."]
  tab.click("Put it back")
  expect offered(tab) == [] and focused(tab) == "Plate I"
  expect listed_after_reload(tab).size == 24
    and listed(tab)[21..] == ["Plate IV", "Plate II", "Plate I"]
  expect tab.count(css(".pinned")) == 12 and text_of(tab, "li:last-child .pinned") == "Pinned"
}

test "a plate that left to make room isn't offered" {
  set_time_limit(3m)
  tab = open_game(journal: journal_of(24))
  tab.click("Album")
  play_a_tour(tab)
  expect listed(tab) is ["Plate XXV", .., "Plate II"] and offered(tab) == []
}

test "a plate that's put back is as old as its number, so the next tour may push it out" {
  set_time_limit(3m)
  tab = open_game(journal: journal_of(24))
  tab.click("Album")
  remove(tab, "Plate I")
  play_a_tour(tab)
  tab.click("Put it back")
  expect listed(tab)[21..] == ["Plate IV", "Plate III", "Plate I"]
  play_a_tour(tab)
  expect listed(tab) is ["Plate XXVI", .., "Plate III"] and listed(tab).size == 24
  expect offered(tab) == []
}

test "each tab has its own offer, and putting a plate back undoes nothing that the other did" {
  set_time_limit(5m)
  first = open_game(journal: journal_of(3))
  first.click("Album")
  second = open_game()
  click_each(second, ["Album", entry("Plate II"), "Pin"])
  remove(first, "Plate II")
  expect listed(second) == ["Plate III", "Plate I"] and offered(second) == []
  remove(second, "Plate III")
  expect offered(first) == offer_of("Plate II") and offered(second) == offer_of("Plate III")
  click_each(second, [entry("Plate I"), "Pin", "Back to the album"])
  for tab in [first, second] { tab.click("Put it back") }
  play_a_tour(second)
  expect listed_after_reload(first) == ["Plate IV", "Plate III", "Plate II", "Plate I"]
  expect first.texts(css(".entry:has(.pinned) .heading")) == ["Plate II", "Plate I"]
}

test "the offer ends for good if the plate is back already, or the journal has started afresh" {
  set_time_limit(3m)
  (plates, is_heard) = (each(0, 3), each(true, false))
  tab = open_game(journal: journal_of(3))
  tab.click("Album")
  remove(tab, "Plate II")
  (without, outside) = (tab.stored(:local, "journal"), json.encode(journal_of(plates)))
  tab.store(:local, "journal", outside, is_heard: is_heard)
  if not is_heard { tab.click("Put it back") }
  expect offered(tab) == [] and tab.count(role(:alert)) == 0 and listed(tab).size == plates
  expect tab.stored(:local, "journal") == outside
  tab.store(:local, "journal", without)
  expect listed(tab) == ["Plate III", "Plate I"] and offered(tab) == []
}

fn is_within(inner: BoundingBox, outer: BoundingBox) -> Bool {
  outer.x <= inner.x
    and inner.x + inner.width <= outer.x + outer.width
    and outer.y <= inner.y
    and inner.y + inner.height <= outer.y + outer.height
}

fn is_in_view(tab: BrowserTab, heading: Str) -> Bool {
  place = listed(tab).find(heading) else return false
  is_within(tab.bounding_boxes(css(".entry"))[place], tab.bounding_box(css(".pages")))
}

fn expect_clear_offer(tab: BrowserTab, width: Int, height: Int) {
  offer = tab.bounding_box(css(".offer"))
  expect is_within(offer, BoundingBox { x: 0.0, y: 0.0, width: F64(width), height: F64(height) })
  expect tab.bounding_boxes(css(".offer > *")).all(part => is_within(part, offer))
  expect not tab.bounding_boxes(css("header, .pages")).any(part => part.overlaps(offer))
}

fn press_until(tab: BrowserTab, key: Str, is_there: fn() -> Bool) {
  for _ in 0..30 {
    if not is_there() { tab.press(key) }
  }

  expect is_there()
}

test "the keys alone put a plate back, by an offer that's in view at either end of the list" {
  set_time_limit(5m)
  (width, height) = each((390, 800), (1280, 800))
  tab = open_game(window: (width, height), journal: journal_of(20))
  tab_to(tab, "Album")
  tab.press("enter")
  press_until(tab, "tab", () => focused(tab) == "Plate I")
  tab.press("enter")
  for button in ["Remove", "Remove it"] {
    tab_to(tab, button)
    tab.press("enter")
  }

  expect is_in_view(tab, "Plate II") and not is_in_view(tab, "Plate XX")
  expect_clear_offer(tab, width, height)
  tab.scroll_by(css(".pages"), 0.0, -9000.0)
  expect becomes_true(2s, () => is_in_view(tab, "Plate XX")) and not is_in_view(tab, "Plate II")
  expect_clear_offer(tab, width, height)
  press_until(tab, "shift+tab", () => tab.is_focused("Put it back"))
  tab.press("enter")
  expect focused(tab) == "Plate I" and is_in_view(tab, "Plate I") and offered(tab) == []
}

test "a finger puts a plate back, and the list shows it even if a notice takes some of its room" {
  set_time_limit(5m)
  (width, height) = each((390, 800), (800, 390))
  tab = open_game(window: (width, height), journal: journal_of(24), has_touch_screen: true)
  for button in ["Album", entry("Plate I"), "Remove", "Remove it"] { tab.tap(button) }
  play_a_tour(tab)
  expect offered(tab).size == 3 and is_in_view(tab, "Plate XXV")
  expect_clear_offer(tab, width, height)
  tab.set_storage_full(true)
  tab.tap("Put it back")
  expect tab.count(role(:alert)) == 1 and focused(tab) == "Plate I" and is_in_view(tab, "Plate I")
}

test "the list moves to show all of a plate that would have been partly in view" {
  set_time_limit(3m)
  tab = open_game(window: phone, journal: journal_of(8))
  tab.click("Album")
  remove(tab, "Plate V")
  tab.scroll_by(css(".pages"), 0.0, -9000.0)
  expect becomes_true(2s, () => is_in_view(tab, "Plate VIII"))
  tab.click("Put it back")
  expect is_in_view(tab, "Plate V") and not is_in_view(tab, "Plate VIII")
}
