// The album's list of species.
import browser
import ./archive
import ./art/engraving { draw_silhouette, draw_species, species_card }
import ./art/paper { Paper }
import ./art/pen { burin }
import ./easel { show_engraving }
import ./rules/legend { habit_of }
import ./rules/species { Species, heaviest_first }

fn engrave(canvas: HTMLCanvasElement, species: Species) {
  await show_engraving(canvas, species_card, paper => {
    with Paper = paper.with_tones() { draw_species(burin, species) }
  })
}

fn black_in(canvas: HTMLCanvasElement, species: Species) {
  await show_engraving(canvas, species_card, paper => {
    with Paper = paper { draw_silhouette(species) }
  })
}

pub view Bestiary(on.choose: Int) {
  <ol class="species">
    for i, species in heaviest_first() key i {
      <li>
        if archive.journal.described.has(species) {
          <Study species={species} on.choose={on.choose(value)}/>
        } else {
          <canvas aria-hidden="true" on.mount={await black_in(element, species)}></canvas>
          <em>"Not yet described"</em>
        }
      </li>
    }
  </ol>
}

view Study(species: Species, on.choose: Int) {
  <canvas
    role="img"
    aria-label="{species.title}, following the umbrella"
    on.mount={await engrave(element, species)}
  ></canvas>
  <h2>{species.title}</h2>
  <em lang="la">{species.latin}</em>
  <p class="habit">{habit_of(species)}</p>
  <p>"{species.weight} stone"</p>
  if archive.album.newest_showing(species) is some(plate) {
    <button on.click={on.choose(plate.number)}>{plate.heading()}</button>
  }
}
