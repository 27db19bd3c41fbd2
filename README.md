# Kindly Follow the Yellow Umbrella

This is a game in a web page. Your tour group stands on each other's shoulders to see a colossal statue, and each of them leans toward the nearest yellow thing. You're the yellow umbrella, but other yellow things soon turn up. Every attempt, or *tour*, ends as an engraved naturalist's *plate*, which goes into an album.

It's written in Stet, whose pages are experimental, and it has only been tried in Chromium.

## Play a first tour

Run this in the project's folder, and open http://127.0.0.1:8080.

    stet run

1. Choose "The Great Disapproving Head". Two tourists stand on a trunk, and a third starts to climb.
2. Fly the umbrella with the mouse, and hold it above the tower. After five seconds, the line under the picture says "3 of 8 aloft".
3. Press Space to pause, and choose "Call off the tour". Plate I appears, with all eight tourists numbered and named.
4. Choose "Keep this plate" to download it as `yellow-umbrella-plate-1.png`, or "Try again" to play on.

To win, keep the plumb line over the trunk until everyone is aloft. Leading a low floor moves everyone above it, and a climber who has strayed has to be fetched. Then get the top tourist to follow you, and hold the umbrella in the ring before the statue's eye for three seconds.

## What is proved, and what is only tested

The compiler proves some rules for every possible input. Tests try the rest on examples and on generated tours. Take any rule that this section doesn't call proved as only tested.

- **Following.** It's proved that every tourist follows the nearest yellow thing, that its gaze and its lean choose that thing by the same rule, and that nothing else pulls on its lean. Within generous limits on distance, load and lean, the pull is proved to be toward that thing. It's only tested that tours keep within those limits, and that the tower settles into the shape that you'd expect.
- **Falling and winning.** It's proved that a tower falls exactly when its weight is beyond the trunk, and that a tour is otherwise won exactly when it has had three seconds of a good look. The distances, angles and weights that go into this are only tested, and so is keeping time with the clock.
- **Steering.** It's proved that the keys lose their gathered speed when they're let go, and that the pointer is ignored while one is down. The speeds are only tested. So is whether a monument can be won, for which a computer guide tries a few parties by mouse, and wins at least six of eight by keys.
- **Warnings and yellow.** It's proved that a distraction lures only after three seconds on the stage, that a tour in play is drawn with every distraction and warning ring, and that a distraction's drawing uses yellow exactly while it lures. No ordinary ink is yellow, and only the umbrella and the miniatures on a plate or a study may use yellow besides. Where the color lands is only tested, partly by reading every pixel of screenshots and kept plates.
- **Plates.** It's proved that a plate lists the whole party in order, with one number each, and that no number overlaps another, or the outline of a tourist or a thing. Measuring an overlap, fitting the outlines to the drawings, and where each number points are only tested.
- **The journal and the album.** It's proved that recording a tour adds that very tour, its species and any better time, and that pinning, removing and putting back change no time, species or numbering. The album's limits, which plate makes room, when a pin or a return is refused, and that the very plate comes back are proved too. So is asking before a removal. It's only tested that the page applies these rules at the right moment to the right plate.

Nothing about saving, notices, layout, the pause or a restart of the graphics is proved. Most tests of the pictures read a list of the marks that a drawing makes, and a few compare that list with Chromium's own pixels. Whether a drawing is a good likeness has only been checked by eye, and nobody has listened to the sound.

## The rules

### The controls

- The mouse, a finger, the arrow keys or W, A, S and D fly the umbrella. Tap a key to nudge it, and hold one to gather speed. Every monument can be won by the keys alone, and none by a parked umbrella.
- The keys fly it at 504 units a second for 0.15 seconds, and then gather speed evenly to the mouse's 1,600 at 0.4 seconds. (A tourist's shoulders are 84 units high.) A diagonal is no faster, and the umbrella eases up to the stage's edge as it does with the mouse.
- While any steering key is down, the speed is kept and the pointer is ignored. Letting go of them all, or pausing, stops the umbrella, and the next press starts slowly. A key that's pressed with Ctrl, Alt or Meta doesn't steer.
- Space or Escape pauses, and a second press carries on, except that Space presses "Call off the tour" if that has the focus. Leaving the tab or the window pauses too.
- Mute, Pause and the pause's buttons answer a tap even while another finger is down. Lifting the finger that was steering presses nothing.

### The tower

- There are three monuments and sixteen species. A tour moves in *ticks*, 120 to the second. It ends when it's won, falls or is called off, and then it moves no further.
- Each tourist follows the nearest yellow thing on the *stage*, which is the middle of the picture. That thing is its *leader*. Nothing blocks its view, and the umbrella wins a tie.
- Its gaze turns at once, but its lean lags, which gives the player time. It joins the tower with no lean, and only its own leader pulls on that lean, as a spring would. So whoever isn't yet leaning toward its leader is swinging toward it, or swinging away more and more slowly.
- Each stands on the trunk or the shoulders below, and inherits some of the tilt beneath it. So the tower settles into a bend or an S, and a tourist can be tilted away from its leader for two seconds or more.
- The queue is a single file that runs left along the pavement, up the hotel's winding stair and back along its balcony. It stands the same way on every screen, and moves up smoothly, with something under everyone's feet. Only its head climbs, and only while it's following the umbrella.
- The tower falls exactly when its center of weight is beyond an end of the trunk, so an upright tower stands. From side to side, that center is the mean, by weight, of everyone aloft and as much of the climber as has boarded. The plumb line hangs from it. The tower goes over as a whole, and never snaps.

### Winning

A tour that hasn't fallen is won once three seconds' worth of ticks have counted. Time that's earned is never lost, so you can dart away and come back. A tick counts exactly when all of these hold, as they do at the moment of the win:

- All are aloft, and the umbrella is in the ring.
- The top tourist is to the left of the umbrella, and is following it.
- Its eye is level with the statue's, to within 90 units.
- It sees the umbrella no more than 20 degrees from the statue's eye.

When only the angle is wrong, the commentary says whether to raise or lower the umbrella, unless it has a warning to give.

### What the picture shows

- Yellow appears only on things that can lure, and on their miniatures. That holds on every screen, in light mode and dark, whatever is hovered, focused or selected.
- A distraction is white until it has been on the stage for three seconds without a break, and meanwhile a red ring closes round it. At least half of that ring stays in view, and a stutter can't swallow the warning. Nothing is yellow off the stage, so the rival furls his parasol as he leaves.
- The whole stage shows on any screen, and so does the whole face of everyone who's waiting, touching no other.
- A tourist's pupils, nose, pointing arm and sightline show its leader. A blue halo and a dotted line mean that it's following you, and a red dashed line that it has strayed.
- Except among those who are falling, no two faces overlap and nothing covers a pupil. In play, a thing, a ring or a speech bubble may cover the rest of a face, and the eyes show through it.
- The climber and the queue crane or peep only for show. A climber whose face would be hidden is drawn up to 42 units off its path, but its weight and its leader are found from the path. So where two things are about equally near, it can seem to follow the farther one.

### A plate

- A plate is its tour's last instant. That instant is what's saved, so the plate never changes unless the drawing code does.
- It numbers and names everyone once: the tower from the bottom up, then the climber, and then the queue from front to back. The caption counts only those aloft, and the text alternative agrees with the picture.
- Each has a *study*, with its number, names and face, and a yellow miniature of its leader. The climber is marked "climbing", even if it had stopped, and the queue "waiting". None of the lettering overlaps.
- The picture stands back as far as it must to show everyone and their numbers. Some of each yellow thing shows, but neither the umbrella nor a distraction is in front of a face or a pointer's end.
- No number covers another, a tourist or a thing, though it may cover the backdrop, the statue's eye, a sightline or the plumb line. Its pointer ends at its own tourist's face or coat, and crosses no other face, number or pointer. In a crowd, a pointer may pass over a limb or a yellow thing, and a neighbor's hat, coat or belongings may be in front of its end.
- A plate is engraved on the sheet that suits the window, upright or wide. The upright one has larger numbers. At 390 by 800, all of it and all of its buttons are in view. In a less slender upright window it scrolls, and the buttons stay in view.
- You can zoom in, and dragging with a finger or the mouse reaches all four edges at any zoom. "Keep this plate" downloads the whole picture, and never an empty one.

### The journal and the album

The browser stores a *journal* of your best times, your album, how many plates you've made and which species have stood in a tower. The title page counts those species, and not one that has only climbed or waited. A tour is recorded the moment that it ends, and a win leaves its monument with the better of the two times. Nothing else changes a best time, the species, the next plate's number or a later party. Numbers are never reused.

"Album" on the title page opens the album, and "All tours" leads back. Keys alone work all of it, and so do taps.

- **Plates** lists the plates, newest first, and its small pictures fill in a frame apart. Choose one to zoom in on it, keep it, pin it, remove it or turn the page. "Back to the album" leads to that plate's place in the list, even if it was opened from Species.
- **Species** lists all sixteen, heaviest first and then by name. One that has stood in a tower has its study, and a button for the newest plate that shows it standing there, if there is one. The rest are silhouettes.
- **A record** is the plate that set its monument's present best time. An equal time sets nothing, and a faster plate takes the mark before room is made for it. If a record is removed, no other plate inherits the mark.
- **The album holds 24 plates.** When a plate arrives in a full album, whether it's new or put back, the oldest of the others that's neither pinned nor a record goes. A plate is as old as its number says. So a pinned plate or a record leaves only when it's removed.
- **Twelve plates can be pinned.** A thirteenth pin is refused, whether you're pinning a plate or putting back a pinned one. So is a pin for a plate that has left the album. A refusal changes nothing, and shows only while its reason holds, even if it's another tab that ends that. Nothing is then done until you press the button again.
- **"Remove"** acts only after a yes, and takes just that plate.
- **The last plate that you removed** in this tab is on offer above the list, in view and covering nothing. The offer names any plate that would go to make room. "Put it back" returns the very same plate to its place, with its pin, and the list and the focus go to it. A record keeps its mark if its time is still the best and no other plate has the mark.
- **The offer** outlasts a refusal. It ends when you remove another plate, reload or close the page, when another tab puts that plate back, or when the journal starts afresh. A plate that left to make room is never offered.

### Saving, and when things go wrong

- A journal from before the album keeps its times, species and numbering, and starts with no plates.
- A saved plate that can't be read, or whose numbers no tour could have, is left out and costs nothing else. But if the saved text is cut short, or its times, species or count of plates can't be read, the whole journal starts afresh, with no notice.
- Tours that end in two tabs are both kept, and each is numbered as it ends. Putting a plate back undoes nothing that another tab has done. If another tab takes away a plate that was opened from the album, the list shows again.
- A change that can't be saved lasts for the visit. For a tour or a pin, that plate's page says so above its choices, and in a tall window the plate shrinks so that nothing is covered. For a removal or putting a plate back, the album says so under its heading. No other screen has a notice, even if Mute can't be saved.
- The next save that works takes those changes along, and the notices go. They also go if a change leaves the journal exactly as it was last saved. But if another tab has saved meanwhile, this one saves nothing more until it's reloaded, and goes on saying so, since its plates' numbers may have been taken.
- If the browser restarts its graphics, each picture that it wiped comes back by itself. The engravings stay off the GPU, so they may not be wiped at all. A tour pauses when its picture is lost, and pauses again if you carry on before that's back.
- If "Keep this plate" finds the picture empty, the plate's page says so above its choices, until you press that again or turn the page.

### Two small limits

- Once Tab has taken the focus out of the page, Space waits for a click in the pause.
- If keeping a plate fails just after you've left its page, there's no notice.

## Where things are

These commands check the game. The page tests need Chromium, and the scripts need Python 3.

    stet prove           # proves the claims
    stet test            # runs the tests
    stet test --scripts  # also runs the scripts in test/
    slow/graphics.sh     # restarts the graphics on a GPU that's drawn in software

The code is in `site/src/`.

- `rules/` is the game, with no vars or views. Start at `tour.stet`. `journal.stet` is all that's saved but the sound, and `album.stet` has the album's rules.
- `art/` draws it, with no image files. The pen draws on the port in `paper.stet`, which is `canvas.stet` on the page and `tracing.tests` in a test. `layout.stet` arranges a plate's picture by the sizes in `outline.stet`, whose tests fail if a drawing outgrows them.
- `session.stet` has the tour that's on the screen, and `archive.stet` has the stored journal and the offer. `notices.stet` words refusals and failed saves, and `easel.stet` gets a canvas ready. The compiler lets only that file and `art/canvas.stet` draw on one.
- `app.stet` chooses among the views. A tour is shown by `square.stet` and `caption.stet`, a plate by `plate.stet`, `engraving.stet` and `print.stet`, and the album by `album.stet`, `contents.stet`, `bestiary.stet` and `offer.stet`.

Most tests are beside the file that they test, so whole tours are in `session.tests` and dragging is in `print.tests`. The pause, saving and refusals have `pause.tests`, `saving.tests` and `refusals.tests`, and the page tests' shared steps are in `helpers.tests`. Some checks look like copies of the code, and are independent on purpose: the spec functions, the numbers that claims write out, the album's model, `weight_offset`, `degrees_off`, `due_speed` and the typesetter.

The shell scripts in `test/` run the tests that need a screenshot or a second Chromium, which `site/drivers/darkroom.py` provides. Stet's summary lists those tests as not run even when the scripts have run them. `test/graphics.py` crashes Chromium's graphics under the built site. To run one of its tests alone, give that test's name to `slow/graphics.sh`.

The page uses Stet's look, dialog, tabs, icons and zoomable, whose buttons `plate.css` moves beside the plate. It leaves out widgets/shortcuts, because steering needs keys that are held down, and the only command is Pause. It leaves out toasts too, since one could cover a distraction or the album's list.
