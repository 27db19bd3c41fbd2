// What a plate's page says, and how it's laid out.
import test_tabs { becomes_true, css, role, wait }
import ./helpers {
  begin_first_tour, call_off, desk, expect_all_in_view, inscription, keep, make_plate, open_game,
  tap_each, text_of, window_shapes,
}

with test_tabs

test "a tour that's called off still gets its plate, which can be kept" {
  set_time_limit(120s)
  tab = begin_first_tour()
  wait(6500ms)
  call_off(tab)
  expect inscription(tab)
    == "Plate I. The Great Disapproving Head. A column of 3 tourists, abandoned by its guide after 6 seconds."
  expect tab.texts(css("li")) == [
    "Scarlet Basker, following the umbrella",
    "Humpbacked Overpacker, following the umbrella",
    "Bearded Explainer, following the umbrella",
    "Night-coach Dozer (climbing), following the umbrella",
    "Inverted Map-reader (waiting), following the umbrella",
    "Wandering Dauber (waiting), following the umbrella",
    "Souvenir Magpie (waiting), following the umbrella",
    "Lesser Straggler (waiting), following the umbrella",
  ]
  expect keep(tab, 1).width == 1290
  tab.click("All tours")
  expect text_of(tab, ".subtitle").ends_with("in which 3 of 16 species have stood in a tower")
}

test "Minerva's plate names all twelve, though only three are aloft" {
  set_time_limit(120s)
  tab = open_game(window: desk)
  tab.click("Minerva Awaiting the Omnibus")
  wait(8s)
  call_off(tab)
  names = tab.texts(css("li"))
  expect names.size == 12 and inscription(tab).contains("A column of 3 tourists")
  expect names[3] == "Bearded Explainer (climbing), following the umbrella"
  expect names[11] == "Sticky Fidget (waiting), following the umbrella"
}

test "the zoom buttons are clear of the plate and the choices, in a window of any shape" {
  set_time_limit(3m)
  tab = open_game(window: desk)
  make_plate(tab, :minerva)
  for (width, height) in window_shapes {
    tab.resize(width, height)
    wait(100ms)
    expect not tab.overflows_horizontally(css(".folio"))
    for name in ["Zoom in", "Zoom out", "Show all"] {
      button = tab.bounding_box(name)
      expect not tab.bounding_box(css("#plate")).overlaps(button)
      expect not tab.bounding_box(css("nav")).overlaps(button)
      expect 0.0 <= button.y <= F64(height) - button.height
    }
  }

  whole = tab.bounding_box(css("#plate")).width
  tab.click("Zoom in")
  expect becomes_true(2s, () => tab.bounding_box(css("#plate")).width > 1.99 * whole)
}

test "on a phone, the whole plate and all of its buttons are in view, with or without notices" {
  set_time_limit(3m)
  (width, height) = each((390, 800), (568, 320))
  tab = open_game(window: (width, height), has_touch_screen: true)
  for is_full in [false, true] {
    tab.set_storage_full(is_full)
    tap_each(tab, ["Minerva Awaiting the Omnibus", "Pause", "Call off the tour", "Pin"])
    expect tab.count(role(:alert)) == if is_full { 2 } else { 0 }
    expect_all_in_view(tab, 7, F64(width), F64(height))
    tap_each(tab, ["All tours", "Album", css("li:first-child .entry")])
    expect_all_in_view(tab, 9, F64(width), F64(height))
    tap_each(tab, ["Back to the album", "All tours"])
  }
}
