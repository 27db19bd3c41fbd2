// The plates that the player still has, and which of them makes room for the next.
import json { Json }
import ./legend { Plate }
import ./monument { Monument }
import ./species { Species }

const most_plates = 24
const most_pins = 12

// A record is the plate that set its monument's present best time.
pub data Leaf { plate: Plate, is_pinned: Bool = false, is_record: Bool = false }
pub Leaf is Json

fn Leaf.is_record_at(self, monument: Monument) -> Bool {
  @is_record and @plate.tour.monument == monument
}

// Why a plate can't have a pin, whether it's being pinned or is being put back with one.
pub type PinRefusal = too_many | gone

// A plate can't be put back, because its number isn't free.
pub data NoPlace {}

// The newest is first. The limits are written out, so that a slip in a constant can't change them.
pub type Album { pub readonly leaves: List<Leaf> = [] }
  claim @leaves.size <= 24
  claim @leaves.count(leaf => leaf.is_pinned) <= 12
  // A monument has at most one record.
  claim every monument in Monument.all { @leaves.count(leaf => leaf.is_record_at(monument)) <= 1 }
  // So no two have the same number.
  // allow(slow-guard): There are at most 24.
  claim every older in 0..@leaves.size {
    every newer in 0..older { @leaves[older].plate.number < @leaves[newer].plate.number }
  }

pub Album is Json

pub fn Album.new() -> Album { Album {} }

pub fn Album.leaf(self, number: Int) -> Leaf? {
  @leaves.first_where(leaf => leaf.plate.number == number)
}

pub fn Album.is_pinned(self, number: Int) -> Bool { @leaf(number)?.is_pinned else false }

// Where a plate is in the list. If it has gone, that's the next older one's place, or the last.
pub fn Album.place_of(self, number: Int) -> Int {
  @leaves.find_where(leaf => leaf.plate.number <= number) else @leaves.size - 1
}

// The numbers of the plates on either side of this one.
pub fn Album.newer_than(self, number: Int) -> Int? {
  @leaves.last_where(leaf => leaf.plate.number > number)?.plate.number
}

pub fn Album.older_than(self, number: Int) -> Int? {
  @leaves.first_where(leaf => leaf.plate.number < number)?.plate.number
}

// The newest plate on which a species stands in the tower. Climbing or waiting doesn't count.
pub fn Album.newest_showing(self, species: Species) -> Plate? {
  claim if result is some(plate) {
    (any leaf in @leaves { identical(leaf.plate, plate) })
      and any floor in plate.tour.tower.floors { floor.species == species }
  }

  claim every leaf in @leaves {
    is_standing = any floor in leaf.plate.tour.tower.floors { floor.species == species }
    not is_standing or (result is some(plate) and leaf.plate.number <= plate.number)
  }

  @leaves.first_where(leaf => leaf.plate.tour.tower.floors.any(it => it.species == species))?.plate
}

pub fn Album.is_numbered_up_to(self, number: Int) -> Bool {
  @leaves.all(leaf => leaf.plate.number <= number)
}

// A faster plate takes the mark.
fn Leaf.after(self, newest: Leaf) -> Leaf {
  claim identical(result.plate, @plate) and result.is_pinned == @is_pinned
  claim result.is_record
    == (@is_record
      and not (newest.is_record and newest.plate.tour.monument == @plate.tour.monument))

  Leaf { ..self, is_record: @is_record and not newest.is_record_at(@plate.tour.monument) }
}

// Where the plate is that makes room in a full album.
fn oldest_spare(leaves: [Leaf]) -> Int {
  proved require leaves.size == 24 and leaves.count(leaf => leaf.is_pinned) <= 12
  proved require every monument in Monument.all {
    leaves.count(leaf => leaf.is_record_at(monument)) <= 1
  }

  claim not leaves[result].is_pinned and not leaves[result].is_record
  claim every older in leaves[result + 1..] { older.is_pinned or older.is_record }

  // There's always a plate to spare, since at most twelve are pinned and three are records.
  prove leaves.count(leaf => leaf.is_record)
    == leaves.count(leaf => leaf.is_record_at(:head))
      + leaves.count(leaf => leaf.is_record_at(:cat))
      + leaves.count(leaf => leaf.is_record_at(:minerva))

  // That leaves at least nine.
  prove leaves.count(leaf => not leaf.is_pinned and not leaf.is_record)
    >= leaves.size - leaves.count(leaf => leaf.is_pinned) - leaves.count(leaf => leaf.is_record)
  leaves.find_last_where(leaf => not leaf.is_pinned and not leaf.is_record)
    else panic("twelve pins and three records don't fill an album")
}

pub fn Album.add(edit self, plate: Plate, is_record: Bool) {
  require @is_numbered_up_to(plate.number - 1)

  spec earlier = (old @leaves).map(leaf => leaf.after(Leaf { plate, is_record }))
  claim @leaves.size == min(earlier.size + 1, 24)
  claim identical(@leaves[0], Leaf { plate, is_pinned: false, is_record })

  // No plate is altered or made up, and no pinned plate or record is lost.
  claim every leaf in @leaves[1..] {
    any was in earlier { identical(leaf, was) }
  }

  claim every was in earlier {
    not (was.is_pinned or was.is_record) or any leaf in @leaves { identical(leaf, was) }
  }

  // A plate goes only from a full album, and only if every older one is pinned or a record.
  claim every i, was in earlier {
    is_oldest_spare = every older in earlier[i + 1..] { older.is_pinned or older.is_record }
    (earlier.size == 24 and is_oldest_spare) or any leaf in @leaves { identical(leaf, was) }
  }

  newest = Leaf { plate, is_record }
  var rest = @leaves.map(leaf => leaf.after(newest))
  prove rest.count(leaf => leaf.is_pinned) == @leaves.count(leaf => leaf.is_pinned)
  prove every monument in Monument.all {
    rest.count(leaf => leaf.is_record_at(monument))
      <= if newest.is_record_at(monument) { 0 } else { 1 }
  }

  if rest.size == most_plates { _ = rest.remove(oldest_spare(rest)) }
  rest.insert(0, newest)
  @leaves = rest
}

// Whether the other plates leave a pin for this one.
fn Album.has_pin_for(self, number: Int) -> Bool {
  @leaves.count(leaf => leaf.is_pinned and leaf.plate.number != number) < most_pins
}

pub fn Album.still_refuses(self, number: Int, refusal: PinRefusal) -> Bool {
  match refusal {
    :too_many => not @has_pin_for(number)
    :gone => @leaf(number) is none
  }
}

pub fn Album.set_pinned(edit self, number: Int, is_pinned: Bool) {
  spec other_pins = (old @leaves).count(leaf => leaf.is_pinned and leaf.plate.number != number)
  spec is_there = (old @leaves).any(leaf => leaf.plate.number == number)
  claim succeeds == (is_there and (not is_pinned or other_pins < 12))
  claim if fails { identical(self, old self) }

  // Nothing changes but that plate's pin.
  claim @leaves.size == old @leaves.size
  claim if succeeds {
    every i, was in old @leaves {
      identical(
        @leaves[i],
        if was.plate.number == number { Leaf { ..was, is_pinned } } else { was },
      )
    }
  }

  at = @leaves.find_where(leaf => leaf.plate.number == number) else fail PinRefusal.gone
  if is_pinned and not @has_pin_for(number) { fail PinRefusal.too_many }
  @leaves[at].is_pinned = is_pinned
}

pub fn Album.remove(edit self, number: Int) {
  claim identical(@leaves, (old @leaves).filter(leaf => leaf.plate.number != number))

  @leaves.retain(leaf => leaf.plate.number != number)
}

// The plate that would make room for one that's put back, if the album is full.
pub fn Album.next_to_go(self) -> Plate? {
  claim (result is none) == (@leaves.size < 24)

  // It's the oldest that's neither pinned nor a record.
  claim if result is some(plate) {
    (any leaf in @leaves {
      identical(leaf, Leaf { plate, is_pinned: false, is_record: false })
    })
      and every leaf in @leaves {
        leaf.plate.number >= plate.number or leaf.is_pinned or leaf.is_record
      }
  }

  if @leaves.size < most_plates { return none }
  @leaves[oldest_spare(@leaves)].plate
}

// It never takes a pin or a mark from another plate.
pub fn Album.put_back(edit self, leaf: Leaf) {
  spec is_there = (old @leaves).any(was => was.plate.number == leaf.plate.number)
  spec pins = (old @leaves).count(was => was.is_pinned)
  spec is_mark_taken = (old @leaves).any(was => was.is_record_at(leaf.plate.tour.monument))
  spec returned = Leaf { ..leaf, is_record: leaf.is_record and not is_mark_taken }
  claim succeeds == (not is_there and (not leaf.is_pinned or pins < 12))
  claim if fails { identical(self, old self) }
  claim if succeeds {
    any now in @leaves { identical(now, returned) }
  }

  claim if succeeds { @leaves.size == min(old @leaves.size + 1, 24) }

  // No other plate is altered or made up, and only the one that was next to go is lost.
  claim every now in @leaves {
    identical(now, returned) or any was in old @leaves { identical(now, was) }
  }

  claim every was in old @leaves {
    ((old self).next_to_go() is some(plate) and plate.number == was.plate.number)
      or any now in @leaves { identical(now, was) }
  }

  Plate { number, tour } = leaf.plate
  if @leaf(number) is not none { fail NoPlace {} }
  if leaf.is_pinned and not @has_pin_for(number) { fail PinRefusal.too_many }

  is_record = leaf.is_record and not @leaves.any(other => other.is_record_at(tour.monument))
  if @leaves.size == most_plates { _ = @leaves.remove(oldest_spare(@leaves)) }
  at = @leaves.find_where(other => other.plate.number < number) else @leaves.size
  @leaves.insert(at, Leaf { ..leaf, is_record })
}
