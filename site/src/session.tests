// Whole tours, played through the page to a fall and to a win.
import test_tabs { css, wait }
import ./helpers { begin_first_tour, expect_all_in_view, inscription, play_until, text_of, topple }

with test_tabs

test "a tower that's led too far falls, can't be paused in the air, and can be tried again" {
  set_time_limit(5m)
  tab = begin_first_tour()
  topple(tab)
  tab.press("escape")
  expect tab.is_disabled("Pause") and not tab.is_visible("Carry on")
  wait(3500ms)
  expect inscription(tab).contains("A column of 7 tourists, about to fall to the right")
  expect tab.texts(css("li"))[7..] == ["Lesser Straggler (climbing), following the marigolds"]
  expect not tab.is_visible("Next monument")
  tab.press("enter")
  expect text_of(tab, "#aloft") == "2 of 8 aloft" and text_of(tab, "#time") == "0:00"
}

test "a good guide gets the Lesser Straggler its look, and goes on to the Cat" {
  set_time_limit(5m)
  tab = begin_first_tour()
  play_until(tab, _ => false)
  wait(500ms)
  expect text_of(tab, "#commentary") == "Eye to eye at last!"
  wait(3500ms)
  expect inscription(tab).ends_with("8 tourists, which looked it in the eye after 71 seconds.")
  names = tab.texts(css("li"))
  expect names.size == 8 and not names.any(name => name.contains("("))
  expect names[0].starts_with("Scarlet Basker, following")
  expect names[7] == "Lesser Straggler, following the umbrella"
  tab.resize(390, 800)
  expect_all_in_view(tab, 8, 390.0, 800.0)
  tab.click("Next monument")
  expect text_of(tab, "#aloft") == "2 of 10 aloft"
  tab.reload()
  expect tab.texts(css(".ticket small")) == [
    "8 tourists, 4 distractions. Seen in 1:11",
    "10 tourists, 5 distractions",
    "12 tourists, 6 distractions",
  ]
}

test "a win is remembered even if the player leaves before its plate appears" {
  set_time_limit(5m)
  tab = begin_first_tour()
  play_until(tab, _ => false)
  wait(500ms)
  expect text_of(tab, "#commentary") == "Eye to eye at last!"
  tab.reload()
  expect tab.texts(css(".ticket small"))[0] == "8 tourists, 4 distractions. Seen in 1:11"
  tab.click("Album")
  expect text_of(tab, ".entry").ends_with("looked it in the eye after 71 seconds. Record")
}
