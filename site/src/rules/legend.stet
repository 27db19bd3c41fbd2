// The words on a plate.
import json { Json }
import ./figure { Figure, Role, all_figures }
import ./point { Point }
import ./species { Species }
import ./ticks { ticks_per_second }
import ./tour { Tour }

// A tour as it stood at its last instant.
pub data Plate { number: Int, tour: Tour }
pub Plate is Json

pub fn Plate.heading(self) -> Text { "Plate {roman(@number)}" }

// They're numbered from 1, in this order.
pub fn Plate.specimens(self) -> List<Figure> {
  claim result.size == @tour.monument.party_size
  claim every i, figure in result { figure.is_member(i, @tour) }
  claim every i, figure in result { figure.has_true_leader(i, @tour) }

  all_figures(@tour)
}

// A climber is marked as one even if it had stopped.
pub table mark_of(role: Role) -> Str? {
  :climbing             => "climbing"
  :queueing             => "waiting"
  :standing or :falling => none
}

// What a study shows, for someone who can't see it.
pub fn describe(specimen: Figure) -> Text {
  mark = mark_of(specimen.role).map(word => " ({word})") else ""
  "{specimen.pose.species.title}{mark}, following {specimen.leader.thing.title}"
}

pub fn Plate.verdict(self) -> Text {
  column = "A column of {@tour.tower.floors.size} tourists"
  time = (@tour.ticks / ticks_per_second).with_noun("second", "seconds")
  side = if @tour.strain() < 0.0 { "left" } else { "right" }
  match @tour.ending() {
    some(:saw) => "{column}, which looked it in the eye after {time}."
    some(:fell) => "{column}, about to fall to the {side} after {time}."
    none => "{column}, abandoned by its guide after {time}."
  }
}

const numerals: List<(Int, Text)> = [
  (1000, "M"), (900, "CM"), (500, "D"), (400, "CD"), (100, "C"), (90, "XC"), (50, "L"), (40, "XL"),
  (10, "X"), (9, "IX"), (5, "V"), (4, "IV"), (1, "I"),
]

fn roman(number: Int) -> Text {
  if number is not 1..=3999 { return "{number}" }
  var rest = number, text = ""
  for (value, letters) in numerals {
    text.add(letters.repeat(rest / value))
    rest %= value
  }

  text
}

pub table habit_of(species: Species) -> Str {
  :luncher   => "Feeds between meals."
  :grumbler  => "Has a better one at home."
  :dowager   => "Has never been known to queue."
  :basker    => "Changes color by noon."
  :packer    => "Brought a spare kettle."
  :explainer => "Its call is “Well, actually.”"
  :rambler   => "Would rather have walked."
  :snapper   => "Will look at it all later."
  :mapper    => "Is sure that this is Ghent."
  :dozer     => "Has missed four countries."
  :magpie    => "Lines its nest with vases."
  :dauber    => "Is waiting for the light."
  :aunt      => "Came before it was spoiled."
  :straggler => "Last seen at the gift shop."
  :gawper    => "Is astonished by pigeons."
  :fidget    => "Asks if we are there yet."
}

expect [1, 4, 9, 14, 49, 1994, 4000].map(roman)
  == ["I", "IV", "IX", "XIV", "XLIX", "MCMXCIV", "4000"]

test "a verdict says which way the tower fell" {
  (x, side) = each((-380.0, "left"), (380.0, "right"))
  var tour = Tour(:head, 1, aloft: 8)
  while tour.ending() is none { tour.advance(Point(x, 400.0)) }
  verdict = Plate { number: 1, tour }.verdict()
  expect verdict.starts_with("A column of 8 tourists, about to fall to the {side} after")
}
