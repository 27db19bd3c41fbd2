// What the page remembers from one visit to the next.
import json { Json }
import ./monument { Monument }
import ./species { Species }
import ./tour { Ending, Tour }

pub data Journal {
  plates: u32 = 0,
  // Every species that has stood in a tower.
  described: List<Species> = [],
  best_ticks: Map<Monument, Int> = Map(),
}

pub Journal is Json

// Everyone in its tower is described, and if it was won, the best time is at least as good.
pub fn Journal.remembers(self, tour: Tour) -> Bool {
  is_timed = @best_ticks.get(tour.monument) is some(best) and best <= tour.ticks
  (is_timed or tour.ending() != some(Ending.saw))
    and tour.tower.floors.all(floor => @described.has(floor.species))
}

pub fn Journal.record(edit self, tour: Tour) {
  claim @remembers(tour)

  // A best time is never lost or worsened, and only a tour that saw the statue can set one.
  claim every monument, ticks in old @best_ticks {
    @best_ticks.get(monument) is some(best) and best <= ticks
  }

  claim tour.ending() == some(Ending.saw) or identical(@best_ticks, old @best_ticks)

  // No time is made up or given to the wrong monument, and no species is lost or made up.
  claim every monument, ticks in @best_ticks {
    (old @best_ticks).get(monument) == some(ticks)
      or (monument == tour.monument and ticks == tour.ticks)
  }

  claim every species: Species {
    has_stood = tour.tower.floors.any(floor => floor.species == species)
    @described.has(species) == ((old @described).has(species) or has_stood)
  }

  @plates = @plates.checked_add(1) else @plates
  for floor in tour.tower.floors {
    if not @described.has(floor.species) { @described.push(floor.species) }
  }

  if tour.ending() == :saw {
    @best_ticks[tour.monument] = min(tour.ticks, @best_ticks.get(tour.monument) else tour.ticks)
  }
}
