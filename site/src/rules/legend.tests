test "a climber that had stopped for the marigolds is shown following them" {
  var tour = Tour(:head, 3)
  for _ in 0..25 * ticks_per_second { tour.advance(Point(-200.0, 200.0)) }
  climber = tour.climber() else panic("someone is climbing")
  expect not tour.is_climbing() and tour.sights.leader_for(climber.eye()).thing == :marigolds
  specimen = Plate { number: 1, tour }.specimens()[tour.tower.floors.size]
  expect describe(specimen) == "Wandering Dauber (climbing), following the marigolds"
}
