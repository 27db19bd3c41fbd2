import ./samples { erratic_tours, first_win, retimed }
import ./veteran { Veteran }

test "only the species that got aloft are described, and each only once" {
  var journal = Journal {}
  journal.record(Tour(:head, 3))
  journal.record(Tour(:head, 4))
  expect journal
    == Journal { plates: 2, described: [:basker, :packer, :rambler], album: journal.album }
  expect journal.album.leaves.map(leaf => leaf.plate)
    == [Plate { number: 2, tour: Tour(:head, 4) }, Plate { number: 1, tour: Tour(:head, 3) }]
}

test "a quicker look replaces the best time, and a slower one doesn't" {
  var tour = Tour(:head, 5), veteran = Veteran { is_ambitious: true }
  while tour.ending() is none { veteran.lead(edit tour) }
  (before, after) = each((tour.ticks + 1, tour.ticks), (tour.ticks - 1, tour.ticks - 1))
  var journal = Journal {}
  journal.best_ticks[:head] = before
  journal.record(tour)
  expect journal.best_ticks.get(:head) == after
}

fn numbers_in(journal: Journal) -> List<Int> { journal.album.leaves.map(leaf => leaf.plate.number) }

fn records_in(journal: Journal) -> List<Int> {
  journal.album.leaves.filter(leaf => leaf.is_record).map(leaf => leaf.plate.number)
}

test "an equal time sets nothing, and a faster plate takes the mark before room is made" {
  var journal = Journal()
  win = first_win()
  for number in 1..=24 {
    journal.record(if number == 2 { win } else { Tour(:cat, number) })
  }

  journal.album.set_pinned(1, true)
  journal.record(Tour(:head, 27))
  expect numbers_in(journal)[0] == 25 and numbers_in(journal)[21..] == [4, 2, 1]
  journal.record(win)
  expect records_in(journal) == [2] and numbers_in(journal)[21..] == [5, 2, 1]
  journal.record(retimed(win, win.ticks - 1))
  expect records_in(journal) == [27] and numbers_in(journal)[21..] == [6, 5, 1]
}

test "however a tour ends, its plate is read back exactly" (monument: Monument, seed: u16) {
  set_time_limit(120s)
  var journal = Journal()
  for tour in erratic_tours(monument, seed) { journal.record(tour) }
  journal.album.set_pinned(1, true)

  // Unlike `==`, the text tells a negative zero from a zero.
  text = json.encode(journal)
  expect Journal.from_saved(text) is some(again) and again == journal and json.encode(again) == text
}

test "a journal from before the album keeps its times, species and numbering" {
  text = `{"plates":7,"described":["basker","packer"],"best_ticks":[["head",8520]]}`
  var journal = Journal.from_saved(text) else panic("it can't be read")
  expect journal.described == [:basker, :packer] and numbers_in(journal) == []
  expect journal.record(retimed(first_win(), 9600)).number == 8
  expect records_in(journal) == [] and journal.best_ticks.get(:head) == 8520
}

// Plate I is a pinned record, and Plate II is the Cat.
fn three_plates() -> Journal {
  var journal = Journal()
  for tour in [first_win(), Tour(:cat, 4), Tour(:minerva, 5)] { journal.record(tour) }
  journal.album.set_pinned(1, true)
  journal
}

test "a saved plate that can't be read is left out, and costs nothing else" {
  set_time_limit(120s)
  var journal = three_plates()
  (text, leaf) = (json.encode(journal), json.encode(journal.album.leaves[1]))
  journal.album.remove(2)
  for (part, damage) in [
    (leaf, "null"),
    (leaf, `"smudged"`),
    (leaf, "\{}"),
    (leaf, json.encode(journal.album.leaves[0])),
    (`"cat"`, `"sphinx"`),
    (`"cat"`, `"head"`),
    (`"number":2`, `"number":4`),
    (`"number":2`, `"number":0`),
    (`"number":2`, `"number":2,"number":2`),
    (`"lean":0`, `"lean":"NaN"`),
    (`"progress":0`, `"progress":1e30`),
    (`"x":70`, `"x":1e300`),
  ] {
    expect leaf.contains(part)
    expect Journal.from_saved(text.replace(leaf, leaf.replace(part, damage))) == journal
  }
}

test "an album that can't be read at all costs no time, species or number" {
  journal = three_plates()
  damage = each("null", "7", `{"leaves":"smudged"}`)
  text = json.encode(journal).replace(json.encode(journal.album), damage)
  expect Journal.from_saved(text) == Journal { ..journal, album: Album() }
}

test "an album that was overfilled by hand is read within its limits" {
  leaves = List.filled_by(30, i => {
    Leaf { plate: Plate { number: i + 1, tour: Tour(:head, i) }, is_pinned: true, is_record: true }
  })

  text = json.fill(`{"plates":30,"album":{"leaves":?}}`, leaves)
  journal = Journal.from_saved(text) else panic("it can't be read")
  expect numbers_in(journal) == List.filled_by(12, i => 30 - i) + List.filled_by(12, i => 12 - i)
  expect records_in(journal) == [30]
}
