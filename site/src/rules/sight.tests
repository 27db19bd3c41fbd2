import ./lure { Route }
import ./stage { Stage }

fn shown(thing: Thing, position: Point, ticks: Int) -> Lure {
  var lure = Lure(Route { thing, cue: 0, stops: [position] })
  for _ in 0..ticks { lure.advance(Stage { half_width: 500.0, height: 900.0 }) }
  lure
}

test "each height follows whatever is nearest to it" {
  lures = [shown(:marigolds, Point(-100.0, 400.0), 360), shown(:canary, Point(100.0, 800.0), 360)]
  sights = Sights { umbrella: Point(100.0, 0.0), lures }
  followed = [0.0, 200.0, 201.0, 599.0, 601.0].map(y => sights.leader_for(Point(0.0, y)).thing)
  expect followed == [:umbrella, :umbrella, :marigolds, :marigolds, :canary]
}

test "a canary that's still giving its warning is ignored, even on the end of one's nose" {
  eye = Point(0.0, 500.0)
  sights = Sights { umbrella: Point(400.0, 0.0), lures: [shown(:canary, eye, 359)] }
  expect sights.leader_for(eye).thing == :umbrella
}
