// The title page, which stands beside a tour that plays itself.
import ./archive
import ./rules/monument { Monument }
import ./rules/species { Species }
import ./rules/ticks { clock_text }
import ./session

pub view Title() {
  <section class="title">
    <h1><small>"Kindly Follow the "</small>"Yellow Umbrella"</h1>
    <p class="subtitle">
      "Being a natural history of the tourist, "
      match archive.journal.described.size {
        0 => "as observed in stacks"
        count => "in which {count} of {Species.all.size} species have stood in a tower"
      }
    </p>
    <ol>
      <li>
        "Each tourist leans toward the " <em>"nearest yellow thing"</em> ". At first, that’s you."
      </li>
      <li>"Lead the climbers up, and keep the " <em>"plumb line over the trunk"</em> "."</li>
      <li>"When all are aloft, lead the top one’s gaze to " <em>"the statue’s eye"</em> "."</li>
    </ol>
    <nav aria-label="Tours">
      <h2>"Choose a tour"</h2>
      for monument in Monument.all { <Ticket monument={monument}/> }
    </nav>
    <button class="plain ticket" on.click={session.open_album()}><strong>"Album"</strong></button>
    <p class="hint">"Steer with the mouse, a finger or the arrow keys. Space pauses."</p>
  </section>
}

view Ticket(monument: Monument) {
  <button
    class="plain ticket"
    class.first={monument == :head}
    aria-label={monument.title}
    on.click={session.begin(monument)}
  >
    <strong>{monument.title}</strong>
    <small>
      "{monument.party_size} tourists, {monument.routes().size} distractions"
      if archive.journal.best_ticks.get(monument) is some(ticks) { ". Seen in {clock_text(ticks)}" }
    </small>
  </button>
}
