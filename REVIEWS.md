# Reviews

## 2027-01-08, at cb7780b

No bug was found.

### For the owner to decide

Each of these was seen in Chromium. The first three follow from rules in README.md.

1. **A plate that's put back into a full album may go again at once.** With Plates I to XXIV, of which II and III are records, remove Plate I and play a tour. "Put it back" sends Plate IV away for good, as the offer warns. The very next tour then pushes out Plate I, which is the oldest, and nothing warns of that. So the undo lasts for one tour, unless the player also pins the plate. Should the offer say so?
2. **A damaged journal starts afresh without a word.** Cut the last 30 characters off the saved text, or add an unknown name to its species. The next visit has no plates, times or species, and looks like a first one. The old text is copied to the key `journal.unread` at the next save, but the page never mentions it. Should the player be told, and should sound plates outlast damage elsewhere?
3. **After one failed save, a tab may never save again.** With storage full, put a plate back. Free the storage, and pin a plate in a second tab. From then on, each tour in the first tab "couldn’t be saved", though there's room. The notice doesn't say that a reload would cure it, and the reload loses those tours and the plate that was put back.
4. **On a short phone or a tablet, dragging a zoomed plate stops before its foot.** At 390 by 664, open a plate of Minerva, press "Zoom in", and drag it up with a finger. It stops with studies 10 to 12 out of sight. At 820 by 1100, the names of 7 to 9 are hidden too. The rest can be reached by swiping the gray strip beside the plate, or by zooming out first. At 390 by 800 it's all reachable.

### What was tried

- **The built page, with real mouse, key and touch events.** Removing and putting back, repeatedly and by double-click, with Enter held down, with a full album, a thirteenth pin and a beaten record. Pausing by Space and Escape in turn, the keys after each way of starting, reloading during a fall, and keeping a plate while turning the page.
- **Saving.** Storage that's really full or is blocked, two tabs, leaving the page and coming Back, storage cleared in another tab, and damaged plates. A tour whose umbrella has settled at 1.5e-323 is read back exactly, in a plain test.
- **Eight window sizes,** from 320 by 568 to 1366 by 625. The offer and all of a plate's buttons stayed in view and uncovered.
- **The rules, in bulk.** The computer guide won all 180 tours, 60 at each monument, and each was read back exactly. An umbrella parked in or near the ring won none of 1,764 tours, given five minutes each. On both sheets of 9,000 plates, some 1,600 of them falls, no number covered a tourist or left the picture, no faces overlapped, and no pointer crossed another face, number or pointer.
- **Three slips, planted in a copy,** left every claim proved: a new tour that also drops a spare plate from an album with room, a yes that removes a different plate, and a distance that ignores height. Tests caught each one. README.md now calls those jobs only tested.

Not tried: other browsers, a real phone, a screen reader and the sound. The lagging lean, the peeping climber and pointers in a crowd aren't listed above, since the owner has accepted them.
