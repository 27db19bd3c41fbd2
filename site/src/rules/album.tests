import ./tour { Tour }

fn plate_of(number: Int, monument: Monument = :head) -> Plate {
  Plate { number, tour: Tour(monument, number + 2) }
}

fn album_of(count: Int) -> Album {
  var album = Album()
  for number in 1..=count { album.add(plate_of(number), false) }
  album
}

fn numbers_in(album: Album) -> List<Int> { album.leaves.map(leaf => leaf.plate.number) }

test "the twenty-fifth plate pushes out the first" {
  expect numbers_in(album_of(24)) == List.filled_by(24, i => 24 - i)
  expect numbers_in(album_of(25)) == List.filled_by(24, i => 25 - i)
}

test "a thirteenth pin is refused, though one of the twelve can be pinned again" {
  var album = album_of(24)
  for number in 1..=12 { album.set_pinned(number, true) }
  before = album
  expect album.set_pinned(13, true) fails PinRefusal.too_many
  expect album.set_pinned(25, true) fails PinRefusal.gone
  album.set_pinned(12, true)
  album.set_pinned(13, false)
  expect album == before
}

test "twelve pins and three records outlast any number of other plates" {
  var album = album_of(12)
  for number in 1..=12 { album.set_pinned(number, true) }
  for i, monument in Monument.all { album.add(plate_of(13 + i, monument: monument), true) }
  for number in 16..=60 { album.add(plate_of(number), false) }
  expect numbers_in(album) == List.filled_by(9, i => 60 - i) + List.filled_by(15, i => 15 - i)
}

test "a beaten record goes to make room, unless it's pinned" {
  is_pinned = each(false, true)
  var album = Album()
  for number in 1..=24 { album.add(plate_of(number), number == 1) }
  album.set_pinned(1, is_pinned)
  album.add(plate_of(25), true)
  expect album.leaves.filter(leaf => leaf.is_record).map(leaf => leaf.plate.number) == [25]
  expect numbers_in(album)[22..] == if is_pinned { [3, 1] } else { [3, 2] }
}

test "a pinned record can be removed, and no other plate inherits its mark" {
  var album = Album()
  for number in 1..=3 { album.add(plate_of(number), true) }
  album.set_pinned(3, true)
  album.remove(3)
  expect album.leaves == [Leaf { plate: plate_of(2) }, Leaf { plate: plate_of(1) }]
}

test "turning the page skips a plate that has gone, and stops at the ends" {
  var album = album_of(5)
  album.remove(3)
  expect [1, 2, 3, 4, 5].map(number => album.newer_than(number)) == [2, 4, 4, 5, none]
  expect [1, 2, 3, 4, 5].map(number => album.older_than(number)) == [none, 1, 2, 2, 4]
}

test "a plate that's put back returns to its place, at either end or between" {
  (count, number) = each((1, 1), (3, 1), (3, 2), (3, 3), (24, 1))
  var album = album_of(count)
  album.remove(number)
  expect album.next_to_go() is none
  album.put_back(Leaf { plate: plate_of(number) })
  expect album == album_of(count)
  expect album.put_back(Leaf { plate: plate_of(number) }) fails NoPlace {}
}

test "a full album makes room for a plate that's put back, even if that one is the oldest" {
  var album = Album()
  for number in 1..=24 { album.add(plate_of(number), number == 3) }
  album.set_pinned(2, true)
  album.remove(1)
  album.add(plate_of(25), false)
  expect album.next_to_go() == plate_of(4)
  album.put_back(Leaf { plate: plate_of(1) })
  expect numbers_in(album) == List.filled_by(21, i => 25 - i) + [3, 2, 1]
}

test "a plate isn't put back as a thirteenth pin, and no room is made for it" {
  var album = album_of(25)
  for number in 2..=13 { album.set_pinned(number, true) }
  (before, pinned) = (album, Leaf { plate: plate_of(1), is_pinned: true })
  expect album.put_back(pinned) fails PinRefusal.too_many
  expect album == before
  album.set_pinned(13, false)
  album.put_back(pinned)
  expect album.leaves.last() == pinned
}
