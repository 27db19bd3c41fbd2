# Kindly Follow the Yellow Umbrella

A game in a web page. Your tour group stands on each other's shoulders to see a colossal statue, and each of them leans toward the nearest yellow thing. You're the yellow umbrella. Every attempt ends as an engraved naturalist's plate, which goes into an album, and which you can zoom in on and keep as a picture.

    stet run --watch    # serves it at http://127.0.0.1:8080
    stet test           # the page tests need Chromium
    stet test --scripts # also runs test/, which needs Python 3
    stet prove
    slow/graphics.sh    # restarts the graphics on a GPU that's drawn in software

It's written in Stet, whose pages are experimental. It has only been tried in Chromium.

## How to play

Fly the umbrella with the mouse, a finger, the arrow keys or W, A, S and D. Tap a key to nudge it, and hold one to gather speed. Space or Escape pauses, and a second press carries on, except that Space presses "Call off the tour" if that has the focus. Mute, Pause and the pause's buttons answer a tap even while another finger is down, and lifting the finger that was steering presses nothing.

- Tourists with a blue halo and a dotted line are following you. A red dashed line means that someone has strayed.
- A climber only climbs while it's following you, so go and fetch it.
- Keep the plumb line over the trunk. Leading a low floor moves everyone above it.
- A white thing with a red ring closing round it is about to turn yellow.
- When all are aloft, win the top tourist, and hold the umbrella in the ring, in line with the statue's eye. The commentary says whether to raise or lower it. That takes three seconds in all, so you can dart away and come back.

There are three monuments and sixteen species. The browser keeps a *journal* of your best times, your album, how many plates you've made and which species have stood in a tower. The title page counts only those, and not one that a plate shows climbing or waiting.

## The album

"Album" on the title page opens it, and "All tours" leads back.

- **Plates** has the plate of every tour that was won, fell or was called off, newest first. Choose one to zoom in on it, keep it, pin it, remove it or turn the page.
- It holds 24. When another arrives, the oldest that's neither pinned nor a record goes. Twelve can be pinned.
- A refusal to pin a plate or to put one back shows only while its reason holds, even if it's another tab that ends that. Nothing is then done until you press the button again.
- A record is the plate that set its monument's present best time. An equal time sets nothing, and if a record is removed, no other plate inherits the mark.
- Numbers are never reused, and a plate's going changes no best time, species or later party.
- The last plate that you removed in this tab is on offer above the list, until you remove another, reload or close the page. "Put it back" returns it to its place, with its pin and its mark. One that left to make room is never offered. The album's own rules come first:
  - If the album has filled up meanwhile, the oldest of the other plates that's neither pinned nor a record goes. The offer names it beforehand.
  - If the plate was pinned and twelve others now are, it's refused until you unpin one, and the offer stays.
  - It's as old as its number says, so the next tour may push it out unless it's pinned or a record.
  - If it was a record and its time has been beaten since, it returns without the mark.
  - The offer ends if another tab has put that plate back, or if the journal has started afresh.
- **Species** has all sixteen, heaviest first and then by name. One that has stood in a tower has its study, and a button for the newest plate that shows it standing there. The rest are silhouettes.
- "Back to the album" leads to the place in Plates of the plate that's showing, even if it was opened from Species.
- A plate is engraved on the sheet that suits the window, upright or wide. The upright one has larger numbers. At 390 by 800, all of it and all of its buttons are in view. In a less slender upright window it scrolls, and the buttons stay in view.
- Dragging a plate, with a finger or the mouse, reaches all four of its edges at any zoom. That's only tested, in seven windows.

## The rules that it keeps

A tour moves in *ticks*, 120 to the second. Three things that many of these rules rest on are only tested:
- Measuring. The proofs take each distance, angle and overlap as the code gives it, so "nearest" means nearest by that measure.
- That ticks keep time with the clock.
- What the browser draws. Most tests of the pictures read a *tracing*, which is a list of the marks that a drawing makes. Page tests compare tracings with a sample of Chromium's own pixels, at one instant of each monument's tour: on the backdrop, the scene and the saved plate.

**Each tourist leans toward the nearest yellow thing.**
- Its gaze turns at once, but its lean lags, which is what gives the player time. It also inherits some of the tilt below it, so it can be tilted away from its leader for two seconds or more.
- Proved: what a tourist follows, its *leader*, is the umbrella or a yellow distraction, and no yellow thing is nearer. Everyone joins the tower with no lean, and from then on only its own leader pulls on that lean, as a spring would. Within generous limits on distance, load, lean and swing, whoever isn't yet leaning toward its leader is either swinging toward it, or swinging away more and more slowly.
- Only tested: that tours keep within those limits, and that the tower settles into the bend, or the S, that you'd expect.

**The tower falls through weight and lean alone.**
- Proved: a tour counts as fallen exactly when its center of weight is beyond an end of the trunk, and a tour that has ended doesn't move on. From side to side, that center is the mean, by weight, of everyone aloft and the climber. Each of those aloft stands on the trunk or the shoulders below, tilted only by its own lean and those beneath it.
- Only tested: the sines and cosines that turn a tilt into a place, and how much of a climber's weight is on the trunk, both against a second calculation. So are the two ends of the climber's path, that an upright tower doesn't fall, and that the plumb line hangs from the center.

**A win takes three seconds of looking within 20 degrees of the statue's eye.**
- Proved: a tour that hasn't fallen is won exactly when three seconds' worth of ticks have counted. Time that's earned is never lost. A tick counts exactly when all of these hold, as they do at the moment of the win:
  - All are aloft, and the umbrella is in the ring.
  - The top tourist is to the left of the umbrella, and is following it.
  - Its eye is level with the statue's, to within 90 units. (A tourist's shoulders are 84 units high.)
  - It sees the umbrella no more than 20 degrees from the statue's eye.
- Only tested: that the advice to raise or lower the umbrella comes just when the angle alone is wrong, and after any warning. Tests also show that the ring and the eye are drawn where the rules put them, and that a computer guide can win each monument, with the four parties that the tests try.

**Every monument can be won by the keys alone, and none by a parked umbrella.**
- The keys fly the umbrella at 504 units a second for 0.15 seconds, and gather speed evenly to the mouse's 1,600 at 0.4 seconds. A diagonal is no faster, and the speed is kept for as long as any steering key is down. Letting go of them all, or pausing, stops the umbrella. The pointer is ignored while one is down, and the umbrella eases up to the stage's edge as it does with the mouse.
- Proved: the steering forgets its gathered speed once the keys are let go, and forgets the pointer while one is down.
- Only tested: the speed on every tick of generated presses, and three presses on the page. Tests also show that a computer guide who presses keys wins at least six of eight parties at each monument, and that an umbrella parked at generated places wins none in two minutes.

**Every distraction is visible before it takes hold.**
- Proved: none is yellow at the start, or off the stage, or until it has been on the stage for three seconds without a break. No distraction is left out when a scene is drawn. Nor, while a tour goes on, is the ring of one that's about to turn yellow.
- Only tested: that each distraction of each monument then looks white, ringed and yellow in turn, that at least half of a ring stays in view, that the whole stage shows on any screen, and that a stutter can't swallow a warning.

**Yellow appears only on things that can lure.**
- Proved: no ordinary ink is yellow, and a distraction's drawing uses yellow exactly while it lures. The compiler checks that nothing else uses it but the umbrella and the studies' miniatures, and that only `art/canvas.stet` and `easel.stet` draw on a canvas.
- Only tested: that the yellow lands on the thing itself, and that those two files add none, for which every pixel of three saved plates is read. A test also reads the colors in the project's own style sheets, and refuses any that's yellow or that it doesn't understand.
- test/screens.sh reads every pixel of screenshots of the whole window, which include the colors that Stet's look adds. It covers the title, a tour, the pause and a plate's page, in light mode and dark, on a desk and a phone, with controls hovered and focused and with everything selected. It also follows one tour to a fall. test/album.sh does the same for both parts of the album, a plate that's opened from it, the question before a removal and the offer after it. Any yellow has to be where a tracing has a thing that lures, or a miniature.

**Everyone's gaze shows what they're following.**
- Proved: the drawing and the leaning choose a tourist's leader by the same rule.
- Only tested: everyone's pupils, nose, pointing arm, sightline and halo, in generated tours and during a fall, and each species' face and arm in 24 directions. Except among those who are falling, no two faces overlap and nothing in the scene covers a pupil. In play, a thing, a ring or a speech bubble may cover the rest of a face, and the eyes show through it.

**Everyone who's waiting has a gaze that can be read, on any screen.**
- The queue is a single file that runs left along the pavement, up the hotel's winding stair and back along its balcony. It stands the same way on every screen.
- Proved: each follows the yellow thing that's nearest to where it stands.
- Only tested: that each face, nose and all, is in the picture and touches no other, in generated tours and windows. Tests also show that the queue moves up smoothly, with something under everyone's feet.

**A plate numbers and names the whole party, and each study shows what its tourist was following.**
- Proved: the plate's list has everyone once: the tower from the bottom up, then the climber, and then the queue from front to back. Only the head of the queue ever joins the tower. Each has the leader that the tour gives it. The climber and the queue crane or peep only for show, and that never changes their leaders.
- Only tested: that each digit in the picture points at the right tourist, that each study has the right number, names, face, mark and miniature, that the lettering round the picture doesn't overlap, and that the text alternative agrees. The climber is marked "climbing", even if it had stopped, and the queue "waiting". The caption's column counts only those aloft.
- The picture that "Keep this plate" saves is opened and compared with a tracing. test/lettering.sh has Chromium set the tracing's words afresh, without the page, and compares every pixel of every number and line. It does so on one plate of each monument, which between them have every species. The signs in the town aren't read.

**Each number plainly belongs to its own tourist.**
- Proved: the picture is laid out with the tourists of the studies, in the same order, with one number each. The search for places never lets a number overlap another, or the outline of a tourist or a thing.
- Only tested: that the outlines cover the drawings, for every species and every distraction. Tests on generated tours show that the whole party and its numbers are inside the picture, and that each number's pointer ends at its own tourist's face or coat and crosses no other face, number or pointer. Neither the umbrella nor a distraction is in front of a face or of a pointer's end, and some of each yellow thing shows.
- A number may cover the backdrop, the statue's eye, a sightline or the plumb line. In a crowd, a pointer may pass over a limb or a yellow thing, and a neighbor's hat, coat or belongings may be in front of its end.

**The journal has a tour as soon as it's over.**
- Proved: recording a tour adds exactly the species in its tower. A win leaves that monument with the better of the two times, and no other time changes.
- Only tested: that the page records a tour the moment that it ends.

**A plate in the album is the plate that its tour ended with.**
- Proved: recording a tour puts that very tour at the front of the album, under the next number, which no plate in the album has. The album's rules for adding, pinning and removing alter no plate's tour or number.
- Only tested: that nothing else alters a plate, that generated tours are read back from storage exactly, and that a toppled tour's kept picture and words are the same after a reload, pixel for pixel. What's saved is the tour's last instant, so a change to the drawings would change old plates too.

**The album has at most 24 plates, and a pinned plate or a record leaves only when it's removed.**
- Proved: an album has at most 24 plates, newest first, with at most twelve pins, and at most one record for each monument. No tour pushes out a pinned plate, or a record that it hasn't beaten. A plate arrives as a record exactly when it changes the best time. "Remove" acts only after a yes.
- Proved of the album's own rules: a new plate pushes one out only if the album is full, and that's the oldest that's neither pinned nor a record. A faster plate takes the mark before room is made. A pin is refused only if twelve others are pinned or the plate has gone. A removal takes just that plate, and moves no mark.
- Only tested: that the game asks those rules for just what the player did, so that a tour costs no other plate, and a pin or a removal goes to the plate that's showing. So is reading the journal back without losing a sound plate, pin or mark. Long generated runs are compared with a model, and page tests cover the buttons, how long a refusal shows, turning the page and what the list shows.

**A plate that's put back is the very plate that was removed, under its own number.**
- Proved: a removal sets aside the plate as it was, and putting it back returns that very plate, pinned if it was before. A record keeps its mark exactly when its time is still the best and no other plate has the mark. Every other plate stays as it was, except that a full album loses its oldest that's neither pinned nor a record.
- Proved: it's refused only if it would be a thirteenth pin, if the album already has a plate with its number, or if a fresh journal hasn't yet reached that number. A refusal changes nothing.
- Only tested: that the page holds on to the last plate removed and puts back that one, how long the offer lasts, what it says, that it's in view and covers nothing, and where the focus and the list go. A toppled tour's kept picture and words are the same afterward, pixel for pixel. The model's long runs put plates back too.

**Nothing done in the album changes a best time, the species described or the next plate's number.**
- Proved: pinning, removing and putting back change none of them. Only recording a tour does. The search for a species' plate finds the newest in which it's aloft, if there is one.
- Only tested: that the album's buttons do nothing else to the journal, and that keys alone and taps both work them. So are the order of the species, and their words, studies and silhouettes.

**Saving loses nothing that was saved before.** All of this is only tested.
- A journal from before the album keeps its times, species and numbering, and starts with no plates.
- A saved plate that can't be read is left out and costs nothing else, and so is one whose numbers no tour could have. But if the saved text is cut short, or its times, species or count of plates can't be read, the whole journal starts afresh, album and all, with no notice.
- Tours that end in two tabs are both kept, and each is numbered as it ends. Putting a plate back undoes nothing that another tab has done. If another tab takes a plate away, a page that was opened from the album goes back to the list, and the page that ends a tour says so if you try to pin it.
- A tour or a pin that can't be saved lasts for the visit, and that plate's page says so above its choices. In a tall window the plate shrinks so that nothing is covered. For a removal, or putting a plate back, the album says so under its heading. No other screen has a notice, even if Mute can't be saved.
- The next save that works takes those along, and the notices go. But if another tab has saved meanwhile, this one saves nothing more until it's reloaded, and goes on saying so, since its plates' numbers may have been taken.

**A restart of the browser's graphics loses no picture, and a kept picture is never empty.** All of this is only tested.
- Each picture comes back by itself when the browser says that the graphics have returned. The engravings are kept off the GPU, so a restart may not wipe them at all.
- A tour pauses when its picture is lost. Until that's back, it pauses again if you carry on.
- "Keep this plate" checks the picture each time before saving it. If it's empty, the plate's page says above its choices that it couldn't be kept, until you press that again or turn the page.
- test/graphics.py crashes Chromium's graphics under the title, a tour, a plate and both parts of the album. It compares every pixel before and after, except in the moving scene, which only has to show again.

A full album's small pictures fill in a frame apart. Its speed was measured by hand: with no GPU, opening a plate took up to 0.7 seconds, and any other press less.

Tests play the first tour through the page to a fall and to a win. Whether a drawing is a good likeness has only been checked by eye, and nobody has listened to the sound.

## Where the brief was silent

- "In sight" means on the stage, which is the middle of the picture. Nothing blocks a tourist's view, and the umbrella wins a tie.
- A distraction is drawn white until it can lure, so that yellow always means the same thing. The rival furls his parasol when he leaves the stage.
- The tower goes over as a whole, and never snaps in the middle. A climber's weight counts.
- A tour that's called off gets a plate too. On a plate, each species has a yellow miniature of what it was following.
- A plate's picture stands back as far as it must to show everyone, and has their heads in front of the yellow things.
- A climber whose face would be hidden is drawn peeping round the other's, up to 42 units off its path. Its weight and its leader are found from the path, so where two things are about equally near, it can seem to follow the farther one.

## The code

- `site/src/rules/` is the game, with no vars or views. Start at `tour.stet`. `journal.stet` is all that's saved but the sound, and `album.stet` has the album's rules.
- `site/src/art/` draws it. There are no image files. The pen draws on the port in `paper.stet`, which is `canvas.stet` on the page and `tracing.tests` in a test. `layout.stet` arranges a plate's picture, by the sizes in `outline.stet`, whose tests fail if a drawing outgrows them.
- The files in `site/src/` have the page's state, its controls and its views.
- The scripts in `test/` run the tests that need a screenshot or a second Chromium, which `site/drivers/darkroom.py` hands to them. They're marked `browser_only`, so Stet's summary lists them as not run even when the scripts have run them. `graphics.py` is a test in itself, and drives the built site through `site/drivers/chromium.py`.

It uses Stet's look, dialog, tabs, icons and zoomable, whose buttons `plate.css` moves beside the plate, and whose frame `print.stet` scrolls during a drag. It leaves out widgets/shortcuts, because steering needs keys that are held down, and the only command is Pause. It leaves out toasts too, since one could cover a distraction, or the album's list if it held the offer to put a plate back.
