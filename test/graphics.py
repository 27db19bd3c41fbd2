#!/usr/bin/env python3
"""Restarts the browser's graphics, which wipes its canvases, and looks at what the page does.

Arguments that begin with -- are flags for Chromium. Any others name the tests to run.
"""
import json
import struct
import sys
import time
import traceback

sys.dont_write_bytecode = True
sys.path.insert(0, "site/drivers")
from chromium import Tab, wait_until

HEAD = "The Great Disapproving Head"


def fill_album(tab, plates):
    """Calls off one tour, and saves so many copies of its plate. It leaves the title showing."""
    tab.press(HEAD, "Pause", "Call off the tour")
    tab.wait_for("localStorage.journal")
    journal = json.loads(tab.ask("localStorage.journal"))
    leaf = journal["album"]["leaves"][0]
    leaves = [{**leaf, "plate": {**leaf["plate"], "number": plates - i}} for i in range(plates)]
    journal.update(plates=plates, album={"leaves": leaves})
    tab.ask(f"localStorage.journal = {json.dumps(json.dumps(journal))}")
    tab.visit()


def expect_pictures_back(tab, count, selector="canvas"):
    """They're the same after a restart, pixel for pixel, with nothing pressed."""
    wait_until("all are drawn", lambda: sum(map(bool, tab.pictures(selector))) == count)
    before = tab.pictures(selector)
    tab.restart_graphics()
    wait_until("the pictures are back", lambda: tab.pictures(selector) == before, seconds=20)


def keep(tab):
    """The picture that's saved, or None if the page has a notice instead."""
    earlier = len(tab.downloads)
    tab.press("Keep this plate")
    wait_until("it's kept", lambda: tab.texts("[role=alert]") or tab.downloads[earlier:])
    return tab.downloads[earlier].read_bytes() if tab.downloads[earlier:] else None


def a_tour_pauses_and_gets_its_statue_back(tab):
    tab.press(HEAD)
    tab.wait_for("time.textContent != '0:00'")
    expect_pictures_back(tab, 1, "#backdrop")
    assert tab.texts("dialog h2") == ["A short stop for refreshments"]
    stopped = tab.texts("#time")
    tab.press("Carry on")
    tab.wait_for(f"time.textContent > {stopped[0]!r}")
    assert all(tab.pictures()) and not tab.texts("dialog")


def no_time_passes_in_a_tour_while_either_of_its_pictures_is_lost(tab):
    # A real restart is over too soon to try this in.
    for first_back, last_back in [("backdrop", "scene"), ("scene", "backdrop")]:
        tab.visit()
        for canvas in [first_back, last_back]:
            tab.ask(f"{canvas}.dispatchEvent(new Event('contextlost'))")
        tab.press(HEAD)
        for canvas in [first_back, last_back]:
            tab.press("Carry on")
            time.sleep(1.2)
            tab.ask(f"{canvas}.dispatchEvent(new Event('contextrestored'))")
        assert tab.texts("#time") == ["0:00"]
        tab.press("Carry on")
        tab.wait_for("time.textContent != '0:00'")


def a_plate_comes_back_and_is_kept_the_same(tab):
    tab.press(HEAD, "Pause", "Call off the tour")
    first = keep(tab)
    assert struct.unpack(">II", first[16:24]) == (2400, 1590)
    expect_pictures_back(tab, 1)
    assert keep(tab) == first


def six_small_pictures_come_back(tab):
    fill_album(tab, 6)
    tab.press("Album")
    expect_pictures_back(tab, 6)


def sixteen_species_come_back(tab):
    # With a plate, two of them are studies and the rest are silhouettes.
    fill_album(tab, 1)
    tab.press("Album", "Species")
    expect_pictures_back(tab, 16)


def whenever_a_plate_is_kept_it_is_whole_or_the_page_says_that_it_was_not(tab):
    fill_album(tab, 1)
    tab.press("Album", "Plate I")
    plate = keep(tab)
    tab.ask("plate.getContext('2d').reset()")
    assert keep(tab) is None
    tab.ask("plate.dispatchEvent(new Event('contextrestored'))")

    # The canvas is blank a little before the page is told, and for half a second after.
    for delay in [0, 0.2, 0.5]:
        tab.crash_graphics()
        time.sleep(delay)
        if (kept := keep(tab)) is None:
            assert tab.texts("[role=alert]") == ["Plate I couldn’t be kept just now."]
        else:
            assert kept == plate, f"What was kept after {delay} s isn't the plate"
        tab.wait_for_graphics()
    assert keep(tab) == plate and not tab.texts("[role=alert]")


def the_notice_that_a_plate_was_not_kept_goes_when_the_page_is_turned(tab):
    fill_album(tab, 3)
    tab.press("Album", "Plate III")
    plate = keep(tab)
    tab.ask("plate.getContext('2d').reset()")
    assert keep(tab) is None
    assert tab.texts("[role=alert]") == ["Plate III couldn’t be kept just now."]
    for button, heading in [("Older", "Plate II."), ("Newer", "Plate III.")]:
        tab.press(button)
        tab.wait_for(f"plate.ariaLabel.startsWith({heading!r})")
        assert not tab.texts("[role=alert]")
    assert keep(tab) == plate and len(tab.downloads) == 2


def a_plate_that_was_not_kept_is_named_even_if_the_page_has_been_turned_meanwhile(tab):
    fill_album(tab, 3)
    tab.press("Album", "Plate III")
    tab.wait_for("all('#plate[width]').length")
    tab.ask("plate.getContext('2d').reset(); named('Keep this plate').click(); older.click()")
    tab.wait_for("all('[role=alert]').length")
    assert tab.ask("plate.ariaLabel").startswith("Plate II.")
    assert tab.texts("[role=alert]") == ["Plate III couldn’t be kept just now."]


def pictures_come_back_from_a_restart_that_strikes_as_they_are_drawn(tab):
    fill_album(tab, 6)
    tab.press("Album")
    tab.wait_for("all('canvas[width]').length == 6")
    before = tab.pictures()
    tab.press("Species")
    tab.press("Plates")
    for _ in range(2):
        tab.crash_graphics()
        time.sleep(0.6)
    wait_until("the pictures are back", lambda: tab.pictures() == before, seconds=20)


def the_title_gets_its_statue_back(tab):
    expect_pictures_back(tab, 1, "#backdrop")
    wait_until("its tour is back", lambda: all(tab.pictures()))
    assert not tab.texts("dialog")


# Each begins at the title page, in a browser of its own.
TESTS = [
    the_title_gets_its_statue_back,
    a_tour_pauses_and_gets_its_statue_back,
    no_time_passes_in_a_tour_while_either_of_its_pictures_is_lost,
    a_plate_comes_back_and_is_kept_the_same,
    six_small_pictures_come_back,
    sixteen_species_come_back,
    whenever_a_plate_is_kept_it_is_whole_or_the_page_says_that_it_was_not,
    the_notice_that_a_plate_was_not_kept_goes_when_the_page_is_turned,
    a_plate_that_was_not_kept_is_named_even_if_the_page_has_been_turned_meanwhile,
    pictures_come_back_from_a_restart_that_strikes_as_they_are_drawn,
]

flags = [word for word in sys.argv[1:] if word.startswith("--")]
by_name = {test.__name__: test for test in TESTS}
chosen = [by_name[word] for word in sys.argv[1:] if word not in flags]

has_failed = False
for test in chosen or TESTS:
    with Tab(flags) as tab:
        try:
            test(tab)
        except AssertionError:
            traceback.print_exc()
            has_failed = True
sys.exit(has_failed)
