import test_tabs { BrowserTab, becomes_true, css, role, wait }
import ./art/engraving { vignette }
import ./helpers {
  begin_first_tour, call_off_at_once, click_each, entry, expect_same_pixels, focused,
  fully_pinned_journal_of, inscription, journal_of, keep, listed, make_plate, open_game, phone,
  tab_to, text_of, too_many_pins, topple, tracing_of_vignette, words_of_plate,
}
import ./picture { is_yellowish }
import ./rules/journal { Journal }
import ./rules/legend { Plate }
import ./rules/monument { Monument }
import ./rules/point { Point }
import ./rules/samples { won_in }
import ./rules/tour { Tour }

with test_tabs

test "a first visit has no plates, and three tours that are called off are there on the next" {
  set_time_limit(120s)
  tab = open_game()
  tab.click("Album")
  expect tab.is_visible("No plates yet.")
  tab.click("All tours")
  for monument in Monument.all { call_off_at_once(tab, monument) }
  tab.reload()
  tab.click("Album")
  expect listed(tab) == ["Plate III", "Plate II", "Plate I"]
    and not tab.is_visible("No plates yet.")
  expect tab.texts(css(".entry strong")) == Monument.all.reversed().map(it => Text(it.title))
  expect tab.texts(css(".entry em"))[0]
    == "A column of 2 tourists, abandoned by its guide after 0 seconds."
}

test "a full album lets go of the oldest plate that's neither pinned nor a record" {
  set_time_limit(120s)
  var journal = journal_of(1)
  journal.set_pinned(1, true)
  for _ in 2..=24 { journal.record(won_in(:head, 8520)) }
  tab = open_game(journal: journal)
  call_off_at_once(tab, :cat)
  tab.click("Album")
  expect listed(tab).size == 24 and listed(tab)[0] == "Plate XXV"
  expect listed(tab)[21..] == ["Plate IV", "Plate II", "Plate I"]
  expect tab.texts(css(".marks > span")) == ["Record", "Pinned"]
  expect text_of(tab, ".entry:has(.record) .heading") == "Plate II"
  expect text_of(tab, ".entry:has(.pinned) .heading") == "Plate I"
}

// It's measured from the corner of a small picture's frame, which is 4 pixels wide.
fn umbrella_in_vignette(plate: Plate) -> Point {
  canopy = tracing_of_vignette(plate).last_where(mark => mark.paint == :yellow)
    else panic("there's no umbrella")
  Point(4.0 + canopy.center().x, 4.0 + vignette.y - canopy.center().y)
}

test "each small picture is of its own plate" {
  set_time_limit(120s)
  var journal = Journal()
  for x in [-300.0, 0.0, 300.0] {
    var tour = Tour(:head, 3)
    for _ in 0..120 { tour.advance(Point(x, 600.0)) }
    journal.record(tour)
  }

  spots = journal.album.leaves.map(leaf => umbrella_in_vignette(leaf.plate))
  tab = open_game(journal: journal)
  tab.click("Album")
  wait(1s)
  for i in 0..3 {
    for j, spot in spots {
      color = tab.color_at(css("li:nth-child({i + 1}) canvas"), spot.x, spot.y)
      expect is_yellowish(color) == (i == j)
    }
  }
}

test "a full album is listed at once, and its pictures fill in afterward" {
  set_time_limit(120s)
  tab = open_game(journal: journal_of(24))
  tab.click("Album")

  // A canvas gets its width as it's drawn.
  expect listed(tab).size == 24 and tab.count(css("canvas[width]")) < 4
  wait(7s)
  expect tab.count(css("canvas[width]")) == 24
}

fn is_open_at(tab: BrowserTab, heading: Str) -> Bool { inscription(tab).starts_with("{heading}. ") }

test "the page turns to the newer or the older plate, and stops at the ends" {
  set_time_limit(120s)
  tab = open_game(journal: journal_of(3))
  click_each(tab, ["Album", entry("Plate III")])
  expect is_open_at(tab, "Plate III") and tab.is_disabled("Newer")
  width = tab.bounding_box(css("#plate")).width
  tab.click("Zoom in")
  expect becomes_true(2s, () => tab.bounding_box(css("#plate")).width > 1.9 * width)
  tab.click("Older")
  expect inscription(tab).starts_with("Plate II. The Cat of Nine Dynasties.")
  expect tab.count(css("li")) == 10 and tab.bounding_box(css("#plate")).width == width
  expect tab.is_enabled("Newer") and tab.is_enabled("Older")
  tab.click("Older")
  expect is_open_at(tab, "Plate I") and tab.is_disabled("Older") and tab.is_focused("Newer")
  tab.press("enter")
  tab.press("enter")
  expect is_open_at(tab, "Plate III") and tab.is_focused("Older")
}

test "going back returns to the place of the plate that was showing" {
  set_time_limit(120s)
  tab = open_game(window: each((1280, 800), phone), journal: journal_of(24))
  click_each(tab, ["Album", entry("Plate V"), "Older", "Back to the album"])
  expect focused(tab) == "Plate IV"
  (focused, pages) = (tab.bounding_box(css(".entry:focus")), tab.bounding_box(css(".pages")))
  expect pages.y <= focused.y and focused.y + focused.height <= pages.y + pages.height
  expect tab.count(css(".entry:focus canvas[width]")) == 1
}

test "a toppled tour's plate is the same in the album, pixel for pixel, even if left in mid-air" {
  set_time_limit(5m)
  tab = begin_first_tour()
  topple(tab)
  in_mid_air = tab.stored(:local, "journal")
  wait(3500ms)
  (picture, words) = (keep(tab, 1), words_of_plate(tab))
  expect words[0].contains("about to fall to the right")
  tab.click("All tours")
  call_off_at_once(tab, :cat)
  for journal in [tab.stored(:local, "journal"), in_mid_air] {
    tab.store(:local, "journal", journal, is_heard: false)
    tab.reload()
    click_each(tab, ["Album", entry("Plate I")])
    expect_same_pixels(keep(tab, 1), picture)
    expect words_of_plate(tab) == words
  }
}

test "a plate is removed only on a yes, and takes no species or number with it" {
  set_time_limit(3m)
  tab = open_game(journal: journal_of(3))
  click_each(tab, ["Album", entry("Plate II")])
  before = tab.stored(:local, "journal")
  click_each(tab, ["Remove", "Leave it in"])
  expect is_open_at(tab, "Plate II") and tab.stored(:local, "journal") == before
  click_each(tab, ["Remove", "Remove it"])
  expect listed(tab) == ["Plate III", "Plate I"] and focused(tab) == "Plate I"
  click_each(tab, [entry("Plate III"), "Older"])
  expect is_open_at(tab, "Plate I")
  click_each(tab, ["Newer", "Remove", "Remove it"])
  tab.reload()
  expect text_of(tab, ".subtitle").ends_with("in which 5 of 16 species have stood in a tower")
  make_plate(tab, :head)
  expect is_open_at(tab, "Plate IV") and not tab.is_visible("Remove")
  click_each(tab, ["Pin", "All tours", "Album"])
  expect listed(tab) == ["Plate IV", "Plate I"]
  expect text_of(tab, ".entry:has(.pinned) .heading") == "Plate IV"
}

test "a thirteenth pin is refused until one is unpinned, and that one is the next to go" {
  set_time_limit(3m)
  tab = open_game(journal: fully_pinned_journal_of(24))
  click_each(tab, ["Album", entry("Plate XIII")])
  place = tab.bounding_box("Pin")
  tab.click("Pin")
  expect tab.texts(role(:alert)) == [too_many_pins]
  expect tab.bounding_box("Pin") == place
  tab.click("Older")
  expect tab.count(role(:alert)) == 0 and tab.is_visible("Unpin")
  for (heading, button) in [("Plate V", "Unpin"), ("Plate XIII", "Pin")] {
    click_each(tab, ["Back to the album", entry(heading), button])
    expect tab.count(role(:alert)) == 0 and not tab.is_visible(button)
  }

  tab.reload()
  call_off_at_once(tab, :head)
  tab.click("Album")
  expect listed(tab).size == 24 and not listed(tab).has("Plate V")
  expect tab.texts(css(".entry:has(.pinned) .heading"))[..2] == ["Plate XIII", "Plate XII"]
}

test "the keys alone reach every part of the album" {
  set_time_limit(3m)
  tab = open_game(journal: journal_of(3))
  tab_to(tab, "Album")
  tab.press("enter")
  tab_to(tab, "Plates")
  tab.press("right")
  tab_to(tab, "Plate I")
  tab.press("space")
  expect is_open_at(tab, "Plate I") and tab.is_focused("Back to the album")
  tab.press("shift+tab")
  tab.press("enter")
  tab.press("escape")
  expect is_open_at(tab, "Plate I") and tab.is_focused("Remove")
  tab.press("shift+tab")
  tab.press("space")
  expect tab.is_focused("Unpin")
  for button in ["Remove", "Remove it"] {
    tab_to(tab, button)
    tab.press("enter")
  }

  expect listed(tab) == ["Plate III", "Plate II"]
  expect focused(tab) == "Plate II"
  tab_to(tab, "All tours")
  tab.press("enter")
  expect tab.is_visible("Choose a tour")
}
