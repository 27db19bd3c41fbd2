import ./monument { Monument }
import ./tour { Ending }

test "every monument can be seen, and nobody is lured without three seconds' warning" {
  set_time_limit(120s)
  monument = each(Monument.all)
  var tour = Tour(monument, each(0, 1, 2, 4)), veteran = Veteran { is_ambitious: true }
  var ticks_shown = List.filled(tour.sights.lures.size, 0), followed = Set<Text>()
  while tour.ending() is none and tour.ticks < 300 * ticks_per_second {
    veteran.lead(edit tour)
    leaders = tour.tower.poses().map(pose => tour.sights.leader_for(pose.eye()).thing)
    for i, lure in tour.sights.lures {
      is_shown = (lure.is_warning() or lure.is_yellow()) and monument.stage().has(lure.position)
      ticks_shown[i] = if is_shown { ticks_shown[i] + 1 } else { 0 }
      if leaders.has(lure.route.thing) {
        expect ticks_shown[i] >= 360
        followed.add(lure.route.thing.name)
      }
    }
  }

  expect tour.ending() == Ending.saw
  expect followed.size == tour.sights.lures.size
}

test "no monument can be seen by holding the umbrella still" {
  set_time_limit(120s)
  monument = each(Monument.all)
  aim = each(Point(0.0, 300.0), Point(0.0, 600.0), monument.viewpoint())
  var tour = Tour(monument, 1)
  for _ in 0..90 * ticks_per_second { tour.advance(aim) }
  expect tour.ending() != Ending.saw
}
