// The way from the queue to the top of the tower.
import math { pi }
import ./point { Point }
import ./tower { Pose, trunk_half_width, trunk_height }

// This share of a climb goes on getting from the queue onto the trunk.
const approach = 0.2

// Two neighbors can crane toward each other without touching noses.
const queue_spacing = 62.0
const queue_head = Point(-trunk_half_width - 45.0, 0.0)

// A straight queue would run off the stage. So it turns up the hotel's winding stair, which is a
// half circle about this point, and doubles back along the balcony.
pub const stair_center = Point(-320.0, 70.0)
pub const stair_radius: F64 = stair_center.y

// The head of the queue is at place 0. Those who are moving up are between two places.
pub fn queue_spot(place: F64) -> Point {
  past_foot = queue_spacing * place - (queue_head.x - stair_center.x)
  if past_foot <= 0.0 { return queue_head - Point(queue_spacing * place, 0.0) }
  past_top = past_foot - pi * stair_radius
  if past_top >= 0.0 { return stair_center + Point(past_top, stair_radius) }
  stair_center + Point(0.0, -stair_radius).tipped(past_foot / stair_radius)
}

// How far the climber has got onto the trunk, from 0 to 1. The trunk bears that much of its weight.
pub fn boarded(progress: F64) -> F64 { min(progress / approach, 1.0) }

// Where the climber's feet are, as `progress` goes from 0 to 1.
pub fn feet_at(progress: F64, tower: [Pose]) -> Point {
  if progress < approach {
    share = boarded(progress)
    hop = Point(0.0, 45.0 * (share.sqrt() * pi).sin())
    return queue_spot(0.0).toward(Point(0.0, trunk_height), share) + hop
  }

  share = (progress - approach) / (1.0 - approach)
  height = share * F64(tower.size)
  floor = height.to_int_clamped(0, tower.size - 1)
  bearer = tower[floor]
  outward = Point(-58.0 * min(1.0, 2.0 * (share * pi).sin()), 0.0)
  bearer.feet.toward(bearer.shoulders(), height - F64(floor)) + outward
}

test "a climb runs from the head of the queue to the top shoulders" {
  tower = [Pose { species: :luncher, feet: Point(0.0, 52.0) }]
  expect feet_at(0.0, tower) == Point(-145.0, 0.0)
  expect feet_at(1.0, tower).distance_to(Point(0.0, 136.0)) < 0.001
}
