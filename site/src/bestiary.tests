import test_tabs { BrowserTab, css }
import ./helpers { click_each, inscription, journal_of, listed, open_game, yellow }

with test_tabs

fn places(tab: BrowserTab) -> List<Text> { tab.texts(css(".species li")) }

// The spot is on a study's umbrella.
fn has_umbrella(tab: BrowserTab, place: Int) -> Bool {
  tab.color_at(css("li:nth-child({place}) canvas"), 190.0, 36.0) == yellow
}

test "a first visit has sixteen silhouettes, and names none of them" {
  set_time_limit(120s)
  tab = open_game()
  click_each(tab, ["Album", "Species"])
  expect places(tab) == List.filled(16, "Not yet described")
  expect not Species.all.any(species => tab.screen().contains(species.title))
  for place in 1..=16 {
    // The spot is on a shoe, which has no seam to blur its color, and which a study has in black.
    shoe = tab.color_at(css("li:nth-child({place}) canvas"), 119.0, 154.0)
    expect (shoe.r, shoe.g, shoe.b) == (84, 90, 108) and not has_umbrella(tab, place)
  }
}

test "a study leads to the newest plate on which it stands, and outlasts them all" {
  set_time_limit(3m)
  tab = open_game(journal: journal_of(3))
  click_each(tab, ["Album", "Species"])
  expect places(tab)[..5] == [
    "Great Luncher Pransor maximus Feeds between meals. 14 stone Plate III",
    "Bowler-crested Grumbler Querulus domi-melius Has a better one at home. 13 stone Plate III",
    "Plumed Dowager Matrona imperatrix Has never been known to queue. 13 stone Plate II",
    "Humpbacked Overpacker Sarcinator nimius Brought a spare kettle. 12.5 stone Plate II",
    "Scarlet Basker Apricator ustus Changes color by noon. 12.5 stone Plate I",
  ]
  expect places(tab)[5..] == List<Text>.filled(11, "Not yet described")
  for place in 1..=6 { expect has_umbrella(tab, place) == (place <= 5) }
  tab.click(css("li:nth-child(3) button"))
  expect inscription(tab).starts_with("Plate II. The Cat")
  click_each(tab, ["Remove", "Remove it"])
  expect listed(tab) == ["Plate III", "Plate I"]
  tab.click("Species")
  expect places(tab)[2].ends_with("queue. 13 stone") and places(tab)[3].ends_with("stone Plate I")
}

test "a journal from before the album has its studies, but no plates or buttons" {
  set_time_limit(120s)
  tab = open_game()
  tab.store(
    :local,
    "journal",
    `{"plates":7,"described":["basker","packer"],"best_ticks":[["head",8520]]}`,
  )
  tab.reload()
  expect tab.texts(css(".ticket small"))[0].ends_with("Seen in 1:11")
  tab.click("Album")
  expect tab.is_visible("No plates yet.")
  tab.click("Species")
  expect tab.texts(css("li h2")) == ["Humpbacked Overpacker", "Scarlet Basker"]
  expect tab.count(css("li button")) == 0
}
