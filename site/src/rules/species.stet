// The kinds of tourist. Weight is in stone. Keenness is how far one leans at most, in radians, and
// briskness is how soon it gets there.
import json { Json }
import random

pub table Species | title: Str                | latin: Str              | weight: F64 | keenness: F64 | briskness: F64 {
  luncher         | "Great Luncher"           | "Pransor maximus"       | 17.0        | 0.24          | 1.7
  grumbler        | "Bowler-crested Grumbler" | "Querulus domi-melius"  | 15.0        | 0.24          | 1.8
  dowager         | "Plumed Dowager"          | "Matrona imperatrix"    | 15.0        | 0.27          | 1.8
  basker          | "Scarlet Basker"          | "Apricator ustus"       | 14.0        | 0.28          | 1.9
  packer          | "Humpbacked Overpacker"   | "Sarcinator nimius"     | 14.0        | 0.28          | 1.9
  explainer       | "Bearded Explainer"       | "Pedantus perpetuus"    | 13.0        | 0.27          | 2.0
  rambler         | "Alpine Rambler"          | "Ambulator braccatus"   | 12.0        | 0.30          | 2.2
  snapper         | "Common Snapper"          | "Photographus vulgaris" | 11.0        | 0.33          | 2.3
  mapper          | "Inverted Map-reader"     | "Errabundus confidens"  | 11.0        | 0.30          | 1.9
  dozer           | "Night-coach Dozer"       | "Somnolentus viator"    | 11.0        | 0.30          | 1.5
  haggler         | "Tasselled Haggler"       | "Emptor nugarum"        | 10.0        | 0.32          | 2.2
  dauber          | "Wandering Dauber"        | "Pictor dominicalis"    | 10.0        | 0.33          | 2.1
  aunt            | "Migratory Aunt"          | "Amita indefessa"       | 9.0         | 0.31          | 2.4
  straggler       | "Lesser Straggler"        | "Cunctator minor"       | 8.0         | 0.34          | 1.6
  gawper          | "Spectacled Gawper"       | "Stupens ocularis"      | 8.0         | 0.36          | 2.4
  fidget          | "Sticky Fidget"           | "Infans iam-advenimus"  | 6.0         | 0.38          | 2.8
}

pub Species is Json

// A party with no species twice, in the order in which it climbs. The heaviest go underneath.
pub fn party_of(size: Size, edit rng: random.Rng) -> List<Species> {
  rng.sample(Species.all, size).sorted_by(species => -species.weight)
}

test "a party has different species, heaviest first" (seed: u16) {
  var rng = random.new(seed)
  party = party_of(12, edit rng)
  expect Set.of(party).size == 12
  for i in 1..party.size { expect party[i - 1].weight >= party[i].weight }
}
