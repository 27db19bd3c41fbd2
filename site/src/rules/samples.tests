// Tours for tests to look at.
import json
import random
import ./figure { all_figures }
import ./monument { Monument }
import ./point { Point }
import ./tour { Tour }

// A first tour, in which the umbrella is left alone.
pub fn left_alone(monument: Monument, ticks: Int) -> Tour {
  var tour = Tour(monument, 3)
  aim = tour.sights.umbrella
  for _ in 0..ticks { tour.advance(aim) }
  tour
}

// An upright tower that has had its look after exactly this long, without the trouble of playing.
pub fn won_in(monument: Monument, ticks: Int) -> Tour {
  text = json.encode(Tour(monument, 3, aloft: monument.party_size))
    .replace(`"ticks":0,"ticks_looking":0`, "\"ticks\":{ticks},\"ticks_looking\":360")
  json.try_decode<Tour>(text) else panic("a look takes longer than that")
}

// A new tour with anything from two of its party aloft to all of them.
pub fn half_built(monument: Monument, seed: u16, edit rng: random.Rng) -> Tour {
  Tour(monument, seed, aloft: 2 + rng.below(monument.party_size - 1))
}

// An erratic guide darts about the stage, and often right up to a tourist.
pub fn erratic_aim(tour: Tour, edit rng: random.Rng) -> Point {
  someone = all_figures(tour)[rng.below(tour.monument.party_size)]
  spread = if rng.chance(0.5) { 200.0 } else { 1200.0 }
  someone.pose.eye() + Point(rng.float() - 0.5, rng.float() - 0.5) * spread
}

// An erratic guide's tour, at several instants.
pub fn erratic_tours(monument: Monument, seed: u16) -> List<Tour> {
  var rng = random.new(seed), tours = List<Tour>()
  var tour = half_built(monument, seed, edit rng)
  while tours.size < 8 and tour.ending() is none {
    aim = erratic_aim(tour, edit rng)
    for _ in 0..rng.below(360) { tour.advance(aim) }
    tours.push(tour)
  }

  tours
}
