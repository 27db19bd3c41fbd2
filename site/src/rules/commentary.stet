// The line under the picture, which says whatever the guide most needs to know.
import ./lure { Thing }
import ./point { Point }
import ./tour { Tour }

pub fn commentary(tour: Tour) -> Text {
  match tour.ending() {
    some(:fell) => return "Oh dear."
    some(:saw) => return "Eye to eye at last!"
    none => {}
  }

  if tour.is_in_danger() {
    (heavy, light) = if tour.strain() < 0.0 { ("left", "right") } else { ("right", "left") }
    return "Too much weight on the {heavy}! Lead the lower floors {light}."
  }

  if tour.sights.lures.last_where(lure => lure.is_warning()) is some(lure) {
    return warning_of(lure.route.thing)
  }

  if tour.is_eye_to_eye() { return "Hold it there. The statue is stirring…" }
  if tour.gaze_error() is some(degrees) {
    return if degrees > 0.0 {
      "Lower the umbrella a little."
    } else {
      "Raise the umbrella a little."
    }
  }

  climber = tour.climber() else return advice_at_top(tour)
  leader = tour.sights.leader_for(climber.eye()).thing
  if leader != :umbrella {
    return "The climber has stopped for {leader.title}. Come closer!"
  }

  if tour.sights.lures.all(lure => lure.age == 0) {
    return "Move the umbrella, and they lean. Keep the plumb line over the trunk."
  }

  "The {climber.species.title} is on the way up."
}

fn advice_at_top(tour: Tour) -> Text {
  top = tour.tower.poses().last() else panic("a tower always has someone in it")
  leader = tour.sights.leader_for(top.eye()).thing
  if leader != :umbrella {
    return "All aloft! Win the top tourist back from {leader.title}."
  }

  if not tour.is_at_eye_level(top.eye()) { return "The tower is too bent to reach. Straighten it!" }
  "Now lead that gaze to the ring before the statue’s eye."
}

table warning_of(thing: Thing) -> Str {
  :rival       => "A rival guide strolls up, and is about to unfurl."
  :marigolds   => "The marigolds are coming into bloom."
  :canary      => "A canary is getting its color up."
  :weathercock => "The sun is about to catch the weathercock."
  :cheese      => "A cheese is ripening on the hotel’s hoist."
  :butterfly   => "A brimstone butterfly is warming its wings."
  :umbrella    => "Kindly follow the yellow umbrella."
}

test "a guide who never moves is told what's going wrong" {
  var tour = Tour(:head, 3), said = List<Text>()
  for _ in 0..2800 {
    tour.advance(Point(0.0, 300.0))
    if not said.has(commentary(tour)) { said.push(commentary(tour)) }
  }

  expect said[0] == "Move the umbrella, and they lean. Keep the plumb line over the trunk."
  expect said[1] == "The Night-coach Dozer is on the way up."
  expect said.has("A rival guide strolls up, and is about to unfurl.")
  expect said.has("The marigolds are coming into bloom.")

  // The rival gets to the queue before any climber gets to the marigolds.
  expect said.has("The climber has stopped for the rival guide. Come closer!")
}
