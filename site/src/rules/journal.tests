import ./veteran { Veteran }

test "only the species that got aloft are described, and each only once" {
  var journal = Journal {}
  journal.record(Tour(:head, 3))
  journal.record(Tour(:head, 4))
  expect journal == Journal { plates: 2, described: [:basker, :packer, :rambler] }
}

test "a quicker look replaces the best time, and a slower one doesn't" {
  var tour = Tour(:head, 5), veteran = Veteran { is_ambitious: true }
  while tour.ending() is none { veteran.lead(edit tour) }
  (before, after) = each((tour.ticks + 1, tour.ticks), (tour.ticks - 1, tour.ticks - 1))
  var journal = Journal {}
  journal.best_ticks[:head] = before
  journal.record(tour)
  expect journal.best_ticks.get(:head) == after
}
