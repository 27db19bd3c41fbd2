const square = Stage { half_width: 100.0, height: 100.0 }

fn run(edit lure: Lure, ticks: Int) {
  for _ in 0..ticks { lure.advance(square) }
}

test "a route visits its stops in turn, and comes home" {
  stops: Stops = [Point(0.0, 0.0), Point(10.0, 0.0), Point(10.0, 20.0)]
  route = Route { thing: :canary, cue: 0, stops, seconds_per_leg: 2.0 }
  expect route.position_at(1.0) == Point(5.0, 0.0)
  expect route.position_at(4.0) == Point(10.0, 20.0)
  expect route.position_at(6.0) == Point(0.0, 0.0)
}

test "marigolds turn yellow after exactly three seconds of warning" {
  var pot = Lure(Route { thing: :marigolds, cue: 0, stops: [Point(50.0, 50.0)] })
  expect not pot.is_warning() and not pot.is_yellow()
  run(edit pot, 359)
  expect pot.is_warning() and not pot.is_yellow()
  run(edit pot, 1)
  expect pot.is_yellow() and not pot.is_warning()
}

test "a rival who strolls off the stage has to give a new warning when he comes back" {
  stops: Stops = [Point(0.0, 50.0), Point(200.0, 50.0)]
  var rival = Lure(Route { thing: :rival, cue: 0, stops, seconds_per_leg: 10.0 })

  // He crosses the edge halfway along each leg, at 5 and at 15 seconds.
  run(edit rival, 590)
  expect rival.is_yellow()
  run(edit rival, 20)
  expect not rival.is_yellow() and not rival.is_warning()
  run(edit rival, 1540)
  expect rival.is_warning()
  run(edit rival, 20)
  expect rival.is_yellow()
}
