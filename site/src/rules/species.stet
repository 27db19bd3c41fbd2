// The kinds of tourist. Weight is in stone. Keenness is how far one leans at most, in radians, and
// briskness is how soon it gets there.
import json { Json }
import random

pub table Species | title: Str                | latin: Str              | weight: F64 | keenness: F64 | briskness: F64 {
  luncher         | "Great Luncher"           | "Pransor maximus"       | 14.0        | 0.50          | 1.2
  grumbler        | "Bowler-crested Grumbler" | "Querulus domi-melius"  | 13.0        | 0.50          | 1.3
  dowager         | "Plumed Dowager"          | "Matrona imperatrix"    | 13.0        | 0.53          | 1.3
  basker          | "Scarlet Basker"          | "Apricator ustus"       | 12.5        | 0.54          | 1.4
  packer          | "Humpbacked Overpacker"   | "Sarcinator nimius"     | 12.5        | 0.54          | 1.4
  explainer       | "Bearded Explainer"       | "Pedantus perpetuus"    | 12.0        | 0.53          | 1.4
  rambler         | "Alpine Rambler"          | "Ambulator braccatus"   | 11.5        | 0.56          | 1.6
  snapper         | "Common Snapper"          | "Photographus vulgaris" | 11.0        | 0.59          | 1.7
  mapper          | "Inverted Map-reader"     | "Errabundus confidens"  | 11.0        | 0.56          | 1.4
  dozer           | "Night-coach Dozer"       | "Somnolentus viator"    | 11.0        | 0.56          | 1.1
  magpie          | "Souvenir Magpie"         | "Emptor nugarum"        | 10.5        | 0.58          | 1.6
  dauber          | "Wandering Dauber"        | "Pictor dominicalis"    | 10.5        | 0.59          | 1.5
  aunt            | "Migratory Aunt"          | "Amita indefessa"       | 10.0        | 0.57          | 1.7
  straggler       | "Lesser Straggler"        | "Cunctator minor"       | 9.5         | 0.60          | 1.2
  gawper          | "Spectacled Gawper"       | "Stupens ocularis"      | 9.5         | 0.62          | 1.7
  fidget          | "Sticky Fidget"           | "Infans iam-advenimus"  | 8.5         | 0.64          | 2.0
}

pub Species is Json

// Ties are in alphabetical order.
pub fn heaviest_first() -> List<Species> {
  Species.all.sorted_by(species => (-species.weight, species.title))
}

expect heaviest_first() == [
  :luncher, :grumbler, :dowager, :packer, :basker, :explainer, :rambler, :snapper, :mapper, :dozer,
  :magpie, :dauber, :aunt, :straggler, :gawper, :fidget,
]

// A party with no species twice, in the order in which it climbs. The heaviest go underneath.
pub fn party_of(size: Size, edit rng: random.Rng) -> List<Species> {
  rng.sample(Species.all, size).sorted_by(species => -species.weight)
}

test "a party has different species, heaviest first" (seed: u16) {
  var rng = random.new(seed)
  party = party_of(12, edit rng)
  expect Set.of(party).size == 12
  for i in 1..party.size { expect party[i - 1].weight >= party[i].weight }
}
