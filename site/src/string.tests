import test_tabs { BrowserTab, css, open_tab, wait }
import ./steps { buy, end_days, text }

with test_tabs

test "thread tightens as facts are bought, and a solved case's string stays up" {
  tab = open_tab("/")
  expect tab.count(css(".string .loose")) == 21
  buy(tab, ["vicar-past", "baker-past"])
  expect tab.count(css(".string .taut")) == 3 and tab.count(css(".string .loose")) == 18
  end_days(tab, 14)
  expect tab.count(css(".string .solved")) == 2 and tab.count(css(".string g")) == 2
  expect text(tab, "#suspect-baker .guilt") == "Did it ×1" and tab.count(css(".guilt")) == 1
}

test "pointing at a fact lights its clients, and pointing at a case lights its facts" {
  tab = open_tab("/")
  tab.hover("Major Bunting's shopping")
  expect tab.count(css("svg.lit g")) == 3 and tab.count(css(".clue.lit")) == 3
  tab.hover(css("#case-tuba h2"))
  expect tab.count(css(".place.lit")) == 7 and tab.count(css("#place-baker-shed.lit")) == 1
  tab.hover(css("h1"))
  expect tab.count(css("svg.lit g")) == 0
}

fn middle(tab: BrowserTab, selector: Str) -> (F64, F64) {
  box = tab.bounding_box(css(selector))
  (box.x + box.width / 2.0, box.y + box.height / 2.0)
}

// Whether some strand starts and ends within two pixels of these pins, as the browser laid them
// out.
fn are_tied(tab: BrowserTab, first: Str, second: Str) -> Bool {
  sheet = tab.bounding_box(css(".string"))
  (from, to) = (middle(tab, "{first} .pin"), middle(tab, "{second} .pin"))
  for position in 1..=tab.count(css(".string g")) {
    path = tab.attribute(css(".string g:nth-child({position}) .yarn"), "d") else ""
    [x1, y1, _, _, x2, y2] = path.words().list().filter_map(word => word.to_float()) else continue
    errors = [
      sheet.x + x1 * sheet.width / 800.0 - from.0,
      sheet.y + y1 * sheet.height / 690.0 - from.1,
      sheet.x + x2 * sheet.width / 800.0 - to.0,
      sheet.y + y2 * sheet.height / 690.0 - to.1,
    ]
    if errors.all(error => error.abs() < 2.0) { return true }
  }

  false
}

test "string ends on the right pins" {
  set_time_limit(120s)
  tab = open_tab("/")
  tab.resize(each(1100, 1700), 800)
  buy(tab, ["vicar-past", "baker-past"])
  end_days(tab, 1)
  expect are_tied(tab, "#place-vicar-past", "#place-baker-past")
  expect are_tied(tab, "#place-baker-past", "#suspect-baker")
  expect are_tied(tab, "#place-baker-past", "#case-tuba +")
  expect are_tied(tab, "#place-ned-alibi", "#case-bells +")
  expect not are_tied(tab, "#place-baker-past", "#case-marrows +")
}

const page_styles: [u8] = embed "../style.css"
const string_styles: [u8] = embed "views/red_string.css"
const card_styles: [u8] = embed "views/fact_card.css"

// The height that style.css gives to each layer that these styles use.
fn layers(styles: Str) -> List<Int> {
  heights = page_styles.utf8_lossy()
  styles.split_text("z-index: ").list()[1..].map(rest => {
    name = rest.cut(')').0.strip_prefix("var(") else panic("a layer has a name")
    declared = heights.cut_text("{name}: ").1 else panic("style.css has every layer")
    declared.cut(';').0.to_int() else panic("a layer's height is a number")
  })
}

// String takes no pointer events, and a test can't see pixels, so this has to read the style
// sheets.
test "a pinned fact is in front of all the string, lit or not" {
  string = layers(string_styles.utf8_lossy())
  cards = card_styles.utf8_lossy()
    .split_text("\n.fact")
    .list()[1..]
    .flat_map(rule => layers(rule.cut('}').0))
  expect string.size == 2 and cards.size == 2
  expect cards.all(card => string.all(strand => card > strand))
}
