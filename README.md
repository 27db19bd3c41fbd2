# Kindly Follow the Yellow Umbrella

A game in a web page. Your tour group stands on each other's shoulders to see a colossal statue, and each of them leans toward the nearest yellow thing. You're the yellow umbrella. Every attempt ends as an engraved naturalist's plate, which you can zoom in on and keep as a picture.

    stet run --watch    # serves it at http://127.0.0.1:8080
    stet test           # the page tests need Chromium
    stet prove

It's written in Stet, whose pages are experimental. It has only been tried in Chromium.

## How to play

Fly the umbrella with the mouse, a finger, the arrow keys or W, A, S and D. Space or Escape pauses.

- Tourists with a blue halo and a dotted line are following you. A red dashed line means that someone has strayed.
- A climber only climbs while it's following you, so go and fetch it.
- Keep the plumb line over the trunk. Leading a low floor moves everyone above it.
- A white thing with a red ring closing round it is about to turn yellow.
- When all are aloft, win the top tourist, and hold the umbrella in the ring before the statue's eye. That takes three seconds in all, so you can dart away and come back.

There are three monuments and sixteen species. The browser remembers your best times, how many plates you've made and which species have stood in a tower. The title page counts only those, and not one that a plate shows climbing or waiting.

## The rules that it keeps

**Each tourist leans toward the nearest yellow thing.** It's proved that a tourist's leader is the umbrella or a yellow distraction, and that no yellow thing is nearer. It's also proved that the lean which a tourist wants is toward its leader's side, at any distance and load that the game has. That the tower then bends that way is only tested.

**The tower falls through weight and lean alone.** It's proved that a tour counts as fallen exactly when its center of weight is beyond an end of the trunk, and that a tour which has ended doesn't move on. Finding that center is only tested, against a second calculation.

**Every distraction is visible before it takes hold.** It's proved that none is yellow at the start, or off the stage, or until it has been on the stage for three seconds without a break. That the picture shows the whole stage on any screen, and draws the warning, is only tested.

**Yellow appears only on things that can lure.** It's proved that no ordinary ink is yellow, and the compiler lets only `art/things.stet` use the yellow in `art/yellow.stet`. That a thing is painted yellow only while it lures is tested, for the marigolds and the rival, by reading pixels. The style sheets have only been checked by eye.

**Everyone's gaze shows what they're following.** It's proved that the figure to be drawn gets its leader by the same rule as the leaning does. Sightlines are tested by reading pixels. Eyes, noses, pointing arms and halos have only been checked by eye.

**A plate numbers and names the whole party.** It's proved that its list has everyone once: the tower from the bottom up, then the climber, and then the queue from front to back. The picture, the studies and the text alternative are all numbered from that list. The climber is marked "climbing", even if it had stopped, and the queue "waiting". The caption's column counts only those aloft.

**A study shows what its tourist was following when the tour ended.** It's proved that each tourist in the plate's list has the leader that the tour gives it. The climber and the queue crane only for show, and that never changes their leaders. The miniatures have only been checked by eye.

**Each number plainly belongs to its own tourist.** It's proved that the picture is laid out with the tourists of the studies, in the same order, with one number each. It's also proved that the search for places never lets a number overlap another, or the outline of a tourist or a thing. Measuring an overlap is only tested, and that the outlines cover the drawings has only been checked by eye. Tests on generated tours show that the whole party and its numbers are inside the picture, that every yellow thing is avoided, and that each number's pointer ends on its own tourist and crosses no other face, number or pointer. In a crowd, a pointer may pass over a limb or a yellow thing.

It's also proved that the statue can't be seen until the whole party is aloft, and that recording a tour never loses or worsens a best time. Tests show that a computer guide can finish each monument, with the four parties that they try, and they play the first tour through the page to a fall and to a win. They read a plate's words from its text alternative, and find its numbers' discs by their pixels. The rest of its engraving, including the digits and the names, has only been checked by eye. Nobody has listened to the sound.

## Where the brief was silent

- "In sight" means on the stage, which is the middle of the picture. Nothing blocks a tourist's view, and the umbrella wins a tie.
- A distraction is drawn white until it can lure, so that yellow always means the same thing. The rival furls his parasol when he leaves the stage.
- The tower goes over as a whole, and never snaps in the middle. A climber's weight counts.
- A tour that's called off gets a plate too. On a plate, each species has a yellow miniature of what it was following.
- A plate's picture stands back as far as it must to show everyone. A climber whose face would be hidden is drawn a step to one side, so that its number has someone to point at.

## The code

- `site/src/rules/` is the game, with no vars or views. Start at `tour.stet`.
- `site/src/art/` draws it. There are no image files. `layout.stet` arranges a plate's picture, by the sizes in `outline.stet`, so change those if a drawing grows.
- The files in `site/src/` have the page's state, its controls and its views.

It uses Stet's look, dialog, icons and zoomable, whose buttons `plate.css` moves beside the plate, or below it in a tall window. It leaves out widgets/shortcuts, because steering needs keys that are held down, and the only command is Pause. It leaves out toasts too, since one could cover a distraction.
