// What the page remembers from one visit to the next.
import json { Json, RawJson }
import ./album { Album, Leaf, NoPlace }
import ./legend { Plate }
import ./monument { Monument }
import ./species { Species }
import ./tour { Ending, Tour }

pub type Journal {
  // How many there have been, including those that have left the album.
  pub readonly plates: Size = 0,
  // Every species that has stood in a tower.
  pub readonly described: List<Species> = [],
  pub readonly best_ticks: Map<Monument, Int> = Map(),
  pub readonly album: Album = Album(),
}
  // So the next plate's number has never been used.
  claim @album.is_numbered_up_to(@plates)
  // Nothing but a tour changes a best time, the species described or the next plate's number.
  claim every method except [record] {
    @plates == old @plates
      and identical(@described, old @described)
      and identical(@best_ticks, old @best_ticks)
  }
  // A pinned plate leaves only when it's removed, and so does a record whose time still stands.
  claim every method except [remove_plate, restore] {
    every was in old @album.leaves {
      monument = was.plate.tour.monument
      is_unbeaten = @best_ticks.get(monument) == (old @best_ticks).get(monument)
      not (was.is_pinned or (was.is_record and is_unbeaten))
        or any leaf in @album.leaves { identical(leaf.plate, was.plate) }
    }
  }

pub Journal is Json

pub fn Journal.new() -> Journal { Journal {} }

// Everyone in its tower is described, and if it was won, the best time is at least as good.
pub fn Journal.remembers(self, tour: Tour) -> Bool {
  is_timed = @best_ticks.get(tour.monument) is some(best) and best <= tour.ticks
  (is_timed or tour.ending() != some(Ending.saw))
    and tour.tower.floors.all(floor => @described.has(floor.species))
}

// Returns the tour's plate, which is now in the album.
pub fn Journal.record(edit self, tour: Tour) -> ignorable Plate {
  claim @remembers(tour)
  claim @plates == old @plates + 1 and identical(result, Plate { number: @plates, tour })
  claim @album.leaves.first() is some(leaf) and identical(leaf.plate, result)

  // It's a record exactly when it changes the best time.
  claim @album.leaves[0].is_record
    == (@best_ticks.get(tour.monument) != (old @best_ticks).get(tour.monument))

  // A best time is never lost or worsened, and only a tour that saw the statue can set one.
  claim every monument, ticks in old @best_ticks {
    @best_ticks.get(monument) is some(best) and best <= ticks
  }

  claim tour.ending() == some(Ending.saw) or identical(@best_ticks, old @best_ticks)

  // No time is made up or given to the wrong monument, and no species is lost or made up.
  claim every monument, ticks in @best_ticks {
    (old @best_ticks).get(monument) == some(ticks)
      or (monument == tour.monument and ticks == tour.ticks)
  }

  claim every species: Species {
    has_stood = tour.tower.floors.any(floor => floor.species == species)
    @described.has(species) == ((old @described).has(species) or has_stood)
  }

  @plates += 1
  for floor in tour.tower.floors {
    if not @described.has(floor.species) { @described.push(floor.species) }
  }

  is_record = tour.ending() == :saw
    and not (@best_ticks.get(tour.monument) is some(best) and best <= tour.ticks)
  if is_record { @best_ticks[tour.monument] = tour.ticks }

  plate = Plate { number: @plates, tour }
  @album.add(plate, is_record)
  plate
}

pub fn Journal.set_pinned(edit self, number: Int, is_pinned: Bool) {
  @album.set_pinned(number, is_pinned)
}

// Returns what was removed, which is what `put_back` takes.
pub fn Journal.remove_plate(edit self, number: Int) -> ignorable Leaf? {
  claim if result is some(leaf) {
    leaf.plate.number == number and any was in old @album.leaves { identical(leaf, was) }
  } else {
    every was in old @album.leaves { was.plate.number != number }
  }

  removed = @album.leaf(number)
  @album.remove(number)
  removed
}

// A removed plate's number stays free, unless another tab has put that plate back or the journal
// has started afresh.
pub fn Journal.has_place_for(self, plate: Plate) -> Bool {
  plate.number <= @plates and @album.leaf(plate.number) is none
}

pub fn Journal.put_back(edit self, leaf: Leaf) {
  spec tour = leaf.plate.tour
  spec is_free = leaf.plate.number <= (old @plates)
    and every was in old @album.leaves { was.plate.number != leaf.plate.number }
  spec pins = (old @album.leaves).count(was => was.is_pinned)
  claim succeeds == (is_free and (not leaf.is_pinned or pins < 12))
  claim if fails { identical(self, old self) }

  // It's the very plate, with its pin. It keeps its mark if its time is still the best, and no
  // other plate has the mark.
  spec is_mark_taken =
    (old @album.leaves).any(was => { was.is_record and was.plate.tour.monument == tour.monument })

  claim if succeeds {
    any now in @album.leaves {
      identical(now.plate, leaf.plate)
        and now.is_pinned == leaf.is_pinned
        and now.is_record
          == (leaf.is_record and @best_ticks.get(tour.monument) == tour.ticks and not is_mark_taken)
    }
  }

  // Undoing one loss causes no other, but for the plate that makes room in a full album.
  claim every was in old @album.leaves {
    ((old @album).next_to_go() is some(plate) and plate.number == was.plate.number)
      or any now in @album.leaves { identical(now, was) }
  }

  if not @has_place_for(leaf.plate) { fail NoPlace {} }
  is_unbeaten = @best_ticks.get(leaf.plate.tour.monument) == leaf.plate.tour.ticks
  @album.put_back(Leaf { ..leaf, is_record: leaf.is_record and is_unbeaten })
}

// A saved journal, with its album set aside unread, and an album with its leaves unread.
data SavedJournal is Json { album: RawJson? = none, rest: json.Unknown }
data SavedAlbum is Json { leaves: List<RawJson> }

// Each plate is read by itself, so that a damaged one costs nothing else.
pub fn Journal.from_saved(text: Str) -> Journal? {
  SavedJournal { album, rest } = try json.try_decode<SavedJournal>(text)
  var journal = try json.try_decode<Journal>(json.encode(SavedJournal { rest }))
  saved = json.try_decode<SavedAlbum>(album?.text() else "") else return journal
  leaves = saved.leaves.filter_map(leaf => json.try_decode<Leaf>(leaf.text()))
  for leaf in leaves.sorted_by(leaf => leaf.plate.number) { journal.restore(leaf) }
  journal
}

// It goes in by the album's own rules, so whatever was saved, they hold.
fn Journal.restore(edit self, leaf: Leaf) {
  Plate { number, tour } = leaf.plate
  is_in_turn = 1 <= number <= @plates and @album.is_numbered_up_to(number - 1)
  if not is_in_turn or not tour.is_plausible() { return }
  @album.add(leaf.plate, leaf.is_record)
  @album.set_pinned(number, leaf.is_pinned) catch _ {}
}
