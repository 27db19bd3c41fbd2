import ./lure { Lure, Route, Thing }
import ./stage { Stage }

fn yellow(thing: Thing, position: Point) -> Lure {
  var lure = Lure(Route { thing, cue: 0, stops: [position] })
  while not lure.is_yellow() { lure.advance(Stage { half_width: 500.0, height: 1500.0 }) }
  lure
}

fn settled(size: Size, sights: Sights) -> Tower {
  var tower = Tower { floors: List.filled(size, Floor { species: :snapper }) }
  for _ in 0..1800 { tower.sway(sights) }
  tower
}

test "an upright tower stacks feet on shoulders" {
  poses = settled(3, Sights { umbrella: Point(0.0, 500.0) }).poses()
  expect poses.map(pose => pose.feet) == [Point(0.0, 52.0), Point(0.0, 136.0), Point(0.0, 220.0)]
  expect poses[2].eye() == Point(0.0, 323.0)
}

test "the center of weight is nearer to the heavier load" {
  heavy = Load { weight: 15.0, position: Point(-10.0, 0.0) }
  light = Load { weight: 5.0, position: Point(70.0, 100.0) }
  expect center_of([heavy, light]) == Point(10.0, 25.0)
}

test "three leaders bend the tower into an S" {
  lures = [yellow(:rival, Point(300.0, 150.0)), yellow(:canary, Point(200.0, 950.0))]
  poses = settled(12, Sights { umbrella: Point(-200.0, 560.0), lures }).poses()
  expect poses[2].tilt > 0.25 and poses[6].tilt < -0.3 and poses[11].tilt > 0.3
}

test "wherever the umbrella is held, everyone comes to lean toward it" (x: i8, y: u8) {
  umbrella = Point(F64(x) * 3.0, F64(y) * 4.0)
  tower = settled(5, Sights { umbrella })
  for i, pose in tower.poses() {
    expect tower.floors[i].lean * (umbrella.x - pose.eye().x) >= 0.0
  }
}
