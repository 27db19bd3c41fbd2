# Reviews

## 2027-01-08, second review, at e29127c

This one looked where the review below didn't. It found two bugs, and saw each more than once in the built page, in Chromium. Neither harms the journal.

### Bugs

1. **After the browser restarts its graphics, "Keep this plate" saves an empty picture, and the statue vanishes from a tour.** A browser may do that at any time, as when a graphics driver is reset. It wipes each canvas and tells the page. I forced it, so I can't say how often a player would meet it.
   - **Input.** Start Chromium with `--use-angle=swiftshader --enable-unsafe-swiftshader --ignore-gpu-blocklist --enable-gpu --enable-gpu-rasterization`, so that its canvases are accelerated, as they are with a real GPU. At 1000 by 640, call off a first tour of the Head. Send the DevTools command `Browser.crashGpuProcess`, wait eight seconds, and press "Keep this plate". Send the same command while a tour is paused, and then carry on. Send it while the album's list is showing.
   - **Right answer.** The pictures come back, and the kept file is the plate. SPEC.md has each attempt end as an engraved plate, and README.md says that it can be kept as a picture.
   - **What it did.** The plate's frame stayed empty. "Keep this plate" saved `yellow-umbrella-plate-1.png`, 2400 by 1590 with every pixel transparent, and gave no warning. The tour went on with no statue, hotel or ground, so that the statue's eye hung in the air and the queue stood on nothing. All 24 small pictures in the list stayed blank. Reopening the plate from the album drew it properly, and resizing the window brought the statue back.
2. **Space doesn't carry on after a click on the pause's words.** This is a small one.
   - **Input.** At 1366 by 768, begin the Head and press Space. Click on "Nobody will move until you do.", as a player might when coming back to the window. Press Space.
   - **Right answer.** The tour carries on. README.md says "Space or Escape pauses, and a second press carries on."
   - **What it did.** It stayed paused through three presses of Space and one of Enter. Escape carried on. Without the click, Space works.

### For the owner to decide

The earlier review's four questions still stand, and there are two more.

1. **Pause ignores a second finger.** At 390 by 800, keep one finger on the square and tap Pause with another. The tour goes on, and the tower can fall meanwhile. It works once the first finger is lifted. Browsers treat most buttons so, but should a game played with two thumbs?
2. **On a small phone held sideways, the album's list has little room.** At 568 by 320 or 667 by 331, the heading and the offer in a full album leave room for about half of one plate's entry. The list still scrolls, and nothing is covered. Should the heading shrink or scroll away?

### What was tried

- **Two tabs, pressed at random,** one by mouse and one by touch, from a full album with three records. In 758 presses there were 39 tours, 53 removals, 33 presses of "Put it back" and 76 of "Pin". No plate changed or left without cause, no best time changed, the lists kept up with storage, and the page threw no error. A tab that was frozen with an offer caught up, and named the right plate to make room.
- **Keeping a plate and leaving at once,** from 0.1 to 3 seconds later, also with the processor slowed fourfold. All 20 downloads began, though some took nine seconds when slowed.
- **Whether the top tourist can lean out of a phone's picture.** In 3,000 erratic finishes with a full tower, its eye got at most 306 units from the middle, and the picture shows at least 426.
- **The keys** after clicking on the square, the commentary, the pause and outside it, and after tabbing out of the page.
- **Other screens.** Turning a phone while zoomed in, 3440 by 1440, high-density screens, and forced colors. In a full album with no GPU, opening a plate took up to 0.9 seconds at 1440 by 900 or less.
- **The sound,** by the notes that it schedules for arrivals and warnings, with Mute on and off. I also read the accessibility tree of the title, the pause and a plate.

Not tried: other browsers, a real phone, a real GPU, a real screen reader, and listening. As the issue asked, I didn't go through what README.md calls proved.

## 2027-01-08, at cb7780b

No bug was found.

### For the owner to decide

Each of these was seen in Chromium. The first three follow from rules in README.md.

1. **A plate that's put back into a full album may go again at once.** With Plates I to XXIV, of which II and III are records, remove Plate I and play a tour. "Put it back" sends Plate IV away for good, as the offer warns. The very next tour then pushes out Plate I, which is the oldest, and nothing warns of that. So the undo lasts for one tour, unless the player also pins the plate. Should the offer say so?
2. **A damaged journal starts afresh without a word.** Cut the last 30 characters off the saved text, or add an unknown name to its species. The next visit has no plates, times or species, and looks like a first one. The old text is copied to the key `journal.unread` at the next save, but the page never mentions it. Should the player be told, and should sound plates outlast damage elsewhere?
3. **After one failed save, a tab may never save again.** With storage full, put a plate back. Free the storage, and pin a plate in a second tab. From then on, each tour in the first tab "couldn’t be saved", though there's room. The notice doesn't say that a reload would cure it, and the reload loses those tours and the plate that was put back.
4. **On a short phone or a tablet, dragging a zoomed plate stops before its foot.** At 390 by 664, open a plate of Minerva, press "Zoom in", and drag it up with a finger. It stops with studies 10 to 12 out of sight. At 820 by 1100, the names of 7 to 9 are hidden too. The rest can be reached by swiping the gray strip beside the plate, or by zooming out first. At 390 by 800 it's all reachable.

### What was tried

- **The built page, with real mouse, key and touch events.** Removing and putting back, repeatedly and by double-click, with Enter held down, with a full album, a thirteenth pin and a beaten record. Pausing by Space and Escape in turn, the keys after each way of starting, reloading during a fall, and keeping a plate while turning the page.
- **Saving.** Storage that's really full or is blocked, two tabs, leaving the page and coming Back, storage cleared in another tab, and damaged plates. A tour whose umbrella has settled at 1.5e-323 is read back exactly, in a plain test.
- **Eight window sizes,** from 320 by 568 to 1366 by 625. The offer and all of a plate's buttons stayed in view and uncovered.
- **The rules, in bulk.** The computer guide won all 180 tours, 60 at each monument, and each was read back exactly. An umbrella parked in or near the ring won none of 1,764 tours, given five minutes each. On both sheets of 9,000 plates, some 1,600 of them falls, no number covered a tourist or left the picture, no faces overlapped, and no pointer crossed another face, number or pointer.
- **Three slips, planted in a copy,** left every claim proved: a new tour that also drops a spare plate from an album with room, a yes that removes a different plate, and a distance that ignores height. Tests caught each one. README.md now calls those jobs only tested.

Not tried: other browsers, a real phone, a screen reader and the sound. The lagging lean, the peeping climber and pointers in a crowd aren't listed above, since the owner has accepted them.
