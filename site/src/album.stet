// The book of plates.
import ./contents { Contents }
import ./session

pub view AlbumPage() {
  <section class="desk" aria-label="Album">
    <div class="book">
      <header>
        <h1><small>"The Natural History of the Tourist "</small>"Album"</h1>
        <button autofocus on.click={session.show_title()}>"All tours"</button>
      </header>
      <div class="pages"><Contents/></div>
    </div>
  </section>
}
