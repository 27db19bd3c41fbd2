// What's saved in the browser, and what the page does when saving fails or two tabs save at once.
import json
import test_tabs { becomes_true, css, role, wait }
import ./helpers {
  begin_first_tour, call_off, call_off_at_once, click_each, desk, entry, fully_pinned_journal_of,
  inscription, journal_of, listed, listed_after_reload, make_plate, offered, open_game, phone,
  play_a_tour, remove, store, text_of, too_many_pins, topple, window_shapes,
}
import ./rules/monument { Monument }

with test_tabs

const unsaved_tour = "This tour couldn’t be saved in your browser."

test "a tour that can't be saved lasts for the visit, and only its own plate says so" {
  set_time_limit(3m)
  tab = open_game(journal: journal_of(24), is_storage_full: true)
  make_plate(tab, :head)
  expect inscription(tab).starts_with("Plate XXV.") and tab.texts(role(:alert)) == [unsaved_tour]
  click_each(tab, ["All tours", "Album"])
  expect listed(tab) is ["Plate XXV", .., "Plate II"] and listed(tab).size == 24
  for (heading, notices) in [("Plate II", 0), ("Plate XXV", 1)] {
    tab.click(entry(heading))
    expect tab.count(role(:alert)) == notices
    tab.click("Back to the album")
  }

  expect listed_after_reload(tab) is ["Plate XXIV", .., "Plate I"] and listed(tab).size == 24
}

test "a pin or a removal that can't be saved says so, until a later save takes it along" {
  set_time_limit(3m)
  is_saved_later = each(false, true)
  tab = open_game(window: phone, journal: journal_of(3), is_storage_full: true)
  click_each(tab, ["Album", entry("Plate III"), "Pin"])
  expect tab.texts(role(:alert)) == ["This pin couldn’t be saved in your browser."]
  tab.click("Older")
  expect tab.count(role(:alert)) == 0
  click_each(tab, ["Pin", "Unpin"])
  expect tab.texts(role(:alert)) == ["Unpinning couldn’t be saved in your browser."]
  click_each(tab, ["Remove", "Remove it"])
  expect tab.texts(role(:alert)) == ["A plate’s removal couldn’t be saved in your browser."]
  notice = tab.bounding_box(role(:alert))
  expect not tab.bounding_boxes(css("h1, .pages, header button")).any(part => part.overlaps(notice))
  expect listed(tab) == ["Plate III", "Plate I"] and tab.count(css(".pinned")) == 1
  if is_saved_later {
    tab.set_storage_full(false)
    click_each(tab, [entry("Plate I"), "Pin"])
    for button in ["Newer", "Back to the album"] {
      tab.click(button)
      expect tab.count(role(:alert)) == 0
    }

    expect listed_after_reload(tab) == ["Plate III", "Plate I"] and tab.count(css(".pinned")) == 2
  } else {
    expect listed_after_reload(tab).size == 3 and tab.count(css(".pinned")) == 0
  }
}

test "a damaged plate is left out, and the rest can still be saved" {
  set_time_limit(3m)
  is_damaged_while_open = each(false, true)
  tab = open_game(journal: journal_of(3))
  tab.store(:local, "journal", json.encode(journal_of(3)).replace(`"cat"`, `"sphinx"`))
  if not is_damaged_while_open { tab.reload() }
  make_plate(tab, :head)
  expect tab.count(role(:alert)) == 0
  expect listed_after_reload(tab) == ["Plate IV", "Plate III", "Plate I"]
}

test "tours that were begun in two tabs are both kept, under different numbers" {
  set_time_limit(3m)
  (first, second) = (open_game(), open_game())
  first.click(Monument.head.title)
  second.click(Monument.cat.title)
  for tab in [second, first] { call_off(tab) }
  expect inscription(second).starts_with("Plate I. The Cat")
  expect inscription(first).starts_with("Plate II. The Great")
  second.click("Pin")
  expect listed_after_reload(first) == ["Plate II", "Plate I"]
  expect first.texts(css(".entry:has(.pinned) strong")) == [Monument.cat.title]

  // The second tab is still showing the plate that the first removes.
  remove(first, "Plate I")
  expect becomes_true(1s, () => second.is_visible("Pin"))
  second.click("Pin")
  expect second.texts(role(:alert)) == ["This plate is no longer in the album."]
  expect inscription(second).starts_with("Plate I. The Cat")
  expect listed_after_reload(second) == ["Plate II"]
}

test "a plate that's open in the album gives way to the list if another tab removes it" {
  set_time_limit(3m)
  tab = open_game(journal: journal_of(3))
  click_each(tab, ["Album", entry("Plate II"), "Remove"])
  var journal = journal_of(3)
  journal.remove_plate(2)
  store(tab, journal)
  expect listed(tab) == ["Plate III", "Plate I"] and tab.count(css("dialog")) == 0
}

test "a tab that couldn't save erases nothing that another has saved since" {
  set_time_limit(3m)
  (first, second) = (open_game(), open_game())
  first.set_storage_full(true)
  call_off_at_once(first, :head)
  first.set_storage_full(false)
  call_off_at_once(second, :cat)
  make_plate(first, :minerva)
  expect first.texts(role(:alert)) == [unsaved_tour]
  expect listed_after_reload(first) == ["Plate I"]
  expect first.texts(css(".entry strong")) == [Monument.cat.title]
}

test "towers that fall in two tabs at the same instant are both kept" {
  set_time_limit(5m)
  (first, second) = (open_game(), open_game())
  for tab in [first, second] { tab.click(Monument.head.title) }
  for tab in [first, second] { tab.point_at(css("#scene"), 900.0, 500.0) }
  expect becomes_true(60s, () => [first, second].all(tab => tab.count(css("#plate")) == 1))
  expect [first, second].map(tab => Text(inscription(tab).cut('.').0)).sorted()
    == ["Plate I", "Plate II"]
  expect listed_after_reload(first) == ["Plate II", "Plate I"]
}

test "plates are numbered on after a reload, and their species are counted" {
  set_time_limit(120s)
  tab = begin_first_tour()
  call_off(tab)
  tab.reload()
  make_plate(tab, :head)
  expect inscription(tab).starts_with("Plate II.")
  tab.click("All tours")

  // The Overpacker was in both towers.
  expect text_of(tab, ".subtitle").ends_with("in which 3 of 16 species have stood in a tower")
}

test "a journal that can't be read or saved doesn't stop the plates" {
  set_time_limit(120s)
  tab = open_game()
  tab.store(:local, "journal", "smudged")
  tab.set_storage_full(true)
  tab.reload()
  make_plate(tab, :cat)
  expect inscription(tab).starts_with("Plate I. The Cat of Nine Dynasties.")
}

test "with storage full, a phone says so on the plate's page, and not in the next tour" {
  set_time_limit(120s)
  tab = open_game(window: phone, is_storage_full: true)
  make_plate(tab, :head)
  (said, parts) = (tab.texts(role(:alert)), tab.bounding_boxes(css("#plate, button, [role=alert]")))
  tab.click("Try again")
  expect tab.count(role(:alert)) == 0
  expect said == [unsaved_tour]
  for boxes in [parts, tab.bounding_boxes(css("#commentary, button"))] {
    for i, box in boxes {
      expect 0.0 <= box.x <= 390.0 - box.width and 0.0 <= box.y <= 800.0 - box.height
      expect not boxes[..i].any(other => other.overlaps(box))
    }
  }
}

test "whatever fails to be saved, only a plate's page looks any different" {
  set_time_limit(3m)
  (full, roomy) = (open_game(window: phone, is_storage_full: true), open_game(browser: "roomy"))
  for button in [
    "The Great Disapproving Head", "Mute", "Pause", "Call off the tour", "Try again", "Unmute",
    "Pause", "Call off the tour", "All tours",
  ] {
    for tab in [full, roomy] { tab.click(button) }
    expect roomy.count(role(:alert)) == 0
    if button == "Call off the tour" {
      expect full.count(role(:alert)) == 1
    } else {
      expect full.screen() == roomy.screen()
    }
  }
}

test "a fall that can't be saved is watched in peace, and a later plate that's saved has no notice" {
  set_time_limit(5m)
  tab = begin_first_tour()
  tab.set_storage_full(true)
  topple(tab)
  expect tab.count(role(:alert)) == 0
  wait(3500ms)
  expect tab.count(role(:alert)) == 1
  tab.set_storage_full(false)
  tab.click("Try again")
  call_off(tab)
  expect tab.count(role(:alert)) == 0
}

test "the notice that a tour wasn't saved is in view and covers nothing, in a window of any shape" {
  set_time_limit(3m)
  tab = open_game(window: desk, is_storage_full: true)
  make_plate(tab, :minerva)
  for (width, height) in window_shapes {
    tab.resize(width, height)
    wait(100ms)
    notice = tab.bounding_box(role(:alert))
    expect not tab.bounding_boxes(css("#plate, main button")).any(part => part.overlaps(notice))
    expect 0.0 <= notice.x <= F64(width) - notice.width
    expect 0.0 <= notice.y <= F64(height) - notice.height
  }
}

test "if putting a plate back can't be saved, it lasts for the visit, and the album says so" {
  set_time_limit(3m)
  is_saved_later = each(false, true)
  tab = open_game(journal: journal_of(3))
  tab.click("Album")
  remove(tab, "Plate II")
  tab.set_storage_full(true)
  tab.click("Put it back")
  expect listed(tab) == ["Plate III", "Plate II", "Plate I"] and offered(tab) == []
  expect text_of(tab, "header [role=alert]")
    == "Putting a plate back couldn’t be saved in your browser."
  if is_saved_later {
    tab.set_storage_full(false)
    play_a_tour(tab)
    expect tab.count(role(:alert)) == 0
    expect listed_after_reload(tab) == ["Plate IV", "Plate III", "Plate II", "Plate I"]
  } else {
    expect listed_after_reload(tab) == ["Plate III", "Plate I"]
  }
}

test "the sound stays off after a reload" {
  set_time_limit(120s)
  tab = begin_first_tour()
  tab.click("Mute")
  tab.reload()
  click_each(tab, ["The Cat of Nine Dynasties", "Unmute"])
  expect tab.is_visible("Mute")
}

test "a plate's page tells of a failed save before a refusal, and only the first outlasts the page" {
  set_time_limit(3m)
  tab = open_game(journal: fully_pinned_journal_of(12), is_storage_full: true)
  make_plate(tab, :head)
  tab.click("Pin")
  expect tab.texts(role(:alert)) == [unsaved_tour, too_many_pins]
  click_each(tab, ["All tours", "Album", entry("Plate XIII")])
  expect tab.texts(role(:alert)) == [unsaved_tour]
}

test "the album tells of both a removal and a return that weren't saved, in either of its parts" {
  set_time_limit(3m)
  tab = open_game()

  // The space makes this differ from what the page would write. The next test has no such space.
  tab.store(:local, "journal", json.encode(journal_of(3)) + " ")
  tab.set_storage_full(true)
  tab.click("Album")
  remove(tab, "Plate II")
  tab.click("Put it back")
  expect listed(tab) == ["Plate III", "Plate II", "Plate I"]
  notices: List<Text> = [
    "A plate’s removal couldn’t be saved in your browser.",
    "Putting a plate back couldn’t be saved in your browser.",
  ]
  expect tab.texts(css("header [role=alert]")) == notices
  tab.click("Species")
  expect tab.texts(css("header [role=alert]")) == notices

  // A second failure of the same kind adds nothing, and moves nothing.
  tab.click("Plates")
  remove(tab, "Plate I")
  expect tab.texts(css("header [role=alert]")) == notices
}

test "a return that leaves the very text that was last saved needs no saving, so no notice stays" {
  set_time_limit(3m)
  tab = open_game(journal: journal_of(3), is_storage_full: true)
  tab.click("Album")
  remove(tab, "Plate II")
  expect tab.count(role(:alert)) == 1
  tab.click("Put it back")
  expect tab.count(role(:alert)) == 0
  expect listed_after_reload(tab) == ["Plate III", "Plate II", "Plate I"]
}
