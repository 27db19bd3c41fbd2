// Nothing around the pictures may be yellow.
import test_tabs { css }
import ./helpers { open_game }

const sources = embed "../src/"
const main_sheet: Str = embed "../style.css"

// Any property that has one of these in its name can put color on the page.
const coloring = [
  "--", "background", "blend", "border", "color", "decoration", "fill", "filter", "outline", "rule",
  "shadow", "stroke",
]

// These variables are style.css's own, so their values get checked there.
const harmless = [
  "double", "inherit", "none", "solid", "var(--ink)", "var(--navy)", "var(--paper)", "var(--rule)",
  "var(--scarlet)",
]

// It's held to the same limit as the inks are.
fn is_inky(green: Str, blue: Str, radix: Int) -> Bool {
  (green.parse_digits(radix), blue.parse_digits(radix)) is (some(g), some(b))
    and Int(g) - Int(b) <= 24
}

// A word that isn't known to be harmless is taken to be yellow, since so many colors have names.
fn is_never_yellow(value: Str) -> Bool {
  if value.cut_text("rgb(") is (before, some(rest)) {
    (inside, some(after)) = rest.cut(')') else return false
    [_, green, blue, ..] = inside.words().list() else return false
    return is_inky(green, blue, 10) and is_never_yellow(before) and is_never_yellow(after)
  }

  value.words().list().all(word => {
    is_hex = word.size == 7 and word.starts_with("#")
    if is_hex {
      is_inky(word[3..5], word[5..], 16)
    } else {
      word[0].is_digit() or harmless.has(word)
    }
  })
}

// The values in a style sheet that could be yellow.
fn suspects_in(sheet: Str) -> List<Text> {
  var suspects = List<Text>()
  code = sheet.split_text("*/").list().map(part => Text(part.cut_text("/*").0)).join("")
  for piece in code.replace("}", ";").split(';') {
    (selector, rest) = piece.cut_last('{')
    (name, some(value)) = (rest else selector).cut(':') else continue
    if name.contains("--font") or not coloring.any(part => name.contains(part)) { continue }
    if not is_never_yellow(value) { suspects.push(value.trim()) }
  }

  suspects
}

test "yellow is found in a style sheet, however it's spelled" {
  value = each(
    "gold",
    "#ffd000",
    "#fd0",
    "rgb(255 208 0)",
    "rgb(255, 208, 0)",
    "hsl(50 100% 50%)",
    "1px solid var(--warning)",
    "0 0 rgb(0 0 0), 0 0 rgb(240 230 140 / 0.5)",
  )
  expect suspects_in("a:hover \{ margin: auto; color: #284884; border: {value} }") == [value]
}

test "no style sheet has any yellow" {
  var sheets: List<Text> = [main_sheet]
  for (name, bytes) in sources {
    if name.ends_with(".css") { sheets.push(bytes.utf8_lossy()) }
  }

  expect sheets.size >= 5
  for sheet in sheets { expect suspects_in(sheet) == [] }
}

test "no screen has markup that's yellow without a style of ours" with test_tabs {
  set_time_limit(120s)
  colored = css(`mark, img, .warning, [class*="hue-"], [style*="color"], [style*="background"]`)
  tab = open_game()
  expect tab.count(colored) == 0
  for button in [
    "The Cat of Nine Dynasties",
    "Pause",
    "Call off the tour",
    "All tours",
    "Album",
    "Species",
    css("li:nth-child(2) button"),
    "Remove",
  ] {
    tab.click(button)
    expect tab.count(colored) == 0
  }
}
