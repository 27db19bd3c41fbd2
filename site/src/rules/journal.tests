import random
import ./album { PinRefusal }
import ./samples { erratic_tours, won_in }
import ./veteran { Veteran }

test "only the species that got aloft are described, and each only once" {
  var journal = Journal {}
  journal.record(Tour(:head, 3))
  journal.record(Tour(:head, 4))
  expect journal
    == Journal { plates: 2, described: [:basker, :packer, :rambler], album: journal.album }
  expect journal.album.leaves.map(leaf => leaf.plate)
    == [Plate { number: 2, tour: Tour(:head, 4) }, Plate { number: 1, tour: Tour(:head, 3) }]
}

test "a quicker look replaces the best time, and a slower one doesn't" {
  var tour = Tour(:head, 5), veteran = Veteran { is_ambitious: true }
  while tour.ending() is none { veteran.lead(edit tour) }
  (before, after) = each((tour.ticks + 1, tour.ticks), (tour.ticks - 1, tour.ticks - 1))
  var journal = Journal {}
  journal.best_ticks[:head] = before
  journal.record(tour)
  expect journal.best_ticks.get(:head) == after
}

fn numbers_in(journal: Journal) -> List<Int> { journal.album.leaves.map(leaf => leaf.plate.number) }

fn records_in(journal: Journal) -> List<Int> {
  journal.album.leaves.filter(leaf => leaf.is_record).map(leaf => leaf.plate.number)
}

test "an equal time sets nothing, and a faster plate takes the mark before room is made" {
  var journal = Journal()
  win = won_in(:head, 8520)
  for number in 1..=24 {
    journal.record(if number == 2 { win } else { Tour(:cat, number) })
  }

  journal.album.set_pinned(1, true)
  journal.record(Tour(:head, 27))
  expect numbers_in(journal)[0] == 25 and numbers_in(journal)[21..] == [4, 2, 1]
  journal.record(win)
  expect records_in(journal) == [2] and numbers_in(journal)[21..] == [5, 2, 1]
  journal.record(won_in(:head, 8519))
  expect records_in(journal) == [27] and numbers_in(journal)[21..] == [6, 5, 1]
}

test "however a tour ends, its plate is read back exactly" (monument: Monument, seed: u16) {
  set_time_limit(120s)
  var journal = Journal()
  for tour in erratic_tours(monument, seed) { journal.record(tour) }
  journal.album.set_pinned(1, true)

  // Unlike `==`, the text tells a negative zero from a zero.
  text = json.encode(journal)
  expect Journal.from_saved(text) is some(again) and again == journal and json.encode(again) == text
}

test "a journal from before the album keeps its times, species and numbering" {
  text = `{"plates":7,"described":["basker","packer"],"best_ticks":[["head",8520]]}`
  var journal = Journal.from_saved(text) else panic("it can't be read")
  expect journal.described == [:basker, :packer] and numbers_in(journal) == []
  expect journal.record(won_in(:head, 9600)).number == 8
  expect records_in(journal) == [] and journal.best_ticks.get(:head) == 8520
}

// Plate I is a pinned record, and Plate II is the Cat.
fn three_plates() -> Journal {
  var journal = Journal()
  for tour in [won_in(:head, 8520), Tour(:cat, 4), Tour(:minerva, 5)] { journal.record(tour) }
  journal.album.set_pinned(1, true)
  journal
}

test "a saved plate that can't be read is left out, and costs nothing else" {
  set_time_limit(120s)
  var journal = three_plates()
  (text, leaf) = (json.encode(journal), json.encode(journal.album.leaves[1]))
  journal.album.remove(2)
  for (part, damage) in [
    (leaf, "null"),
    (leaf, `"smudged"`),
    (leaf, "\{}"),
    (leaf, json.encode(journal.album.leaves[0])),
    (`"cat"`, `"sphinx"`),
    (`"cat"`, `"head"`),
    (`"number":2`, `"number":4`),
    (`"number":2`, `"number":0`),
    (`"number":2`, `"number":2,"number":2`),
    (`"lean":0`, `"lean":"NaN"`),
    (`"progress":0`, `"progress":1e30`),
    (`"x":70`, `"x":1e300`),
  ] {
    expect leaf.contains(part)
    expect Journal.from_saved(text.replace(leaf, leaf.replace(part, damage))) == journal
  }
}

test "an album that can't be read at all costs no time, species or number" {
  journal = three_plates()
  damage = each("null", "7", `{"leaves":"smudged"}`)
  text = json.encode(journal).replace(json.encode(journal.album), damage)
  expect Journal.from_saved(text) == Journal { ..journal, album: Album() }
}

test "an album that was overfilled by hand is read within its limits" {
  leaves = List.filled_by(30, i => {
    Leaf { plate: Plate { number: i + 1, tour: Tour(:head, i) }, is_pinned: true, is_record: true }
  })

  text = json.fill(`{"plates":30,"album":{"leaves":?}}`, leaves)
  journal = Journal.from_saved(text) else panic("it can't be read")
  expect numbers_in(journal) == List.filled_by(12, i => 30 - i) + List.filled_by(12, i => 12 - i)
  expect records_in(journal) == [30]
}

test "a record that's put back keeps its mark, unless its time has been beaten" {
  (ticks, records) = each((8521, [1]), (8520, [1]), (8519, [4]))
  var journal = three_plates()
  leaf = journal.remove_plate(1) else panic("it wasn't there")
  journal.record(won_in(:head, ticks))
  journal.put_back(leaf)
  expect numbers_in(journal) == [4, 3, 2, 1] and records_in(journal) == records
}

test "a beaten record doesn't get its mark back, even if the faster plate has gone too" {
  var journal = three_plates()
  leaf = journal.remove_plate(1) else panic("it wasn't there")
  journal.record(won_in(:head, 8519))
  journal.remove_plate(4)
  journal.put_back(leaf)
  expect journal.album.leaf(1) == Leaf { plate: leaf.plate, is_pinned: true, is_record: false }
}

test "a journal that has started afresh has no place for an earlier one's plate" {
  leaf = three_plates().album.leaves[2]
  var journal = Journal()
  expect journal.put_back(leaf) fails NoPlace {}
  journal.record(Tour(:cat, 3))
  expect journal.put_back(leaf) fails NoPlace {}
}

// A model of the album's rules in README.md, which must share no code with the album. It keeps
// every plate there has ever been, oldest first, and works out the rest from those.
data Entry { tour: Tour, is_won: Bool, is_pinned: Bool = false, is_gone: Bool = false }

fn is_record(history: [Entry], at: Int) -> Bool {
  entry = history[at]
  for i, other in history {
    if not other.is_won or other.tour.monument != entry.tour.monument { continue }
    if (other.tour.ticks, i) < (entry.tour.ticks, at) { return false }
  }

  entry.is_won
}

fn kept(history: [Entry]) -> List<Int> {
  List.filled_by(history.size, i => i).filter(i => not history[i].is_gone)
}

fn arrive(edit history: List<Entry>, entry: Entry) {
  history.push(entry)
  make_room(edit history, history.size - 1)
}

fn make_room(edit history: List<Entry>, arrival: Int) {
  if kept(history).size <= 24 { return }
  spares = kept(history).filter(i => not history[i].is_pinned and not is_record(history, i))
  history[spares.filter(i => i != arrival)[0]].is_gone = true
}

test "through a long run of tours, pins, removals, returns and visits, the album fits a model" (
  seed: u16,
) {
  set_time_limit(120s)
  var rng = random.new(seed), journal = Journal(), history = List<Entry>()
  var offer: (Int, Leaf)? = none
  for _ in 0..150 {
    at = rng.below(history.size + 1)
    is_there = kept(history).has(at)
    match rng.below(24) {
      0..=9 => {
        (monument, is_won) = (Monument.all[rng.below(3)], rng.chance(0.3))
        tour = if is_won { won_in(monument, 9000 + rng.below(4)) } else { Tour(monument, at) }
        journal.record(tour)
        arrive(edit history, Entry { tour, is_won })
      }
      10..=17 => {
        is_pinned = rng.chance(0.9)
        pins = kept(history).count(i => history[i].is_pinned)
        if not is_there {
          expect journal.set_pinned(at + 1, is_pinned) fails PinRefusal.gone
        } else if is_pinned and not history[at].is_pinned and pins == 12 {
          expect journal.set_pinned(at + 1, true) fails PinRefusal.too_many
        } else {
          journal.set_pinned(at + 1, is_pinned)
          history[at].is_pinned = is_pinned
        }
      }
      18 | 19 => {
        if journal.remove_plate(at + 1) is some(leaf) { offer = (at, leaf) }
        if is_there { history[at].is_gone = true }
      }
      20..=22 => {
        (place, leaf) = offer else continue
        if history[place].is_pinned and kept(history).count(i => history[i].is_pinned) == 12 {
          expect journal.put_back(leaf) fails PinRefusal.too_many
        } else {
          journal.put_back(leaf)
          offer = none
          history[place].is_gone = false
          make_room(edit history, place)
        }
      }
      else => journal = Journal.from_saved(json.encode(journal)) else panic("it can't be read")
    }

    expect journal.plates == history.size
    expect journal.album.leaves == kept(history).reversed().map(i => Leaf {
      plate: Plate { number: i + 1, tour: history[i].tour },
      is_pinned: history[i].is_pinned,
      is_record: is_record(history, i),
    })
  }
}
