// Helpers for the page tests.
import json
import test_tabs { BrowserTab, css, open_blank_tab }
import ./rules/sketch { small_limits }
import ./rules/survey { Survey }
import ./rules/track { Tie }

// Opens the page on a track whose ties are two feet apart. A row on the screen has 50 of them.
pub fn open_track(ties: [Tie]) -> BrowserTab {
  survey = Survey { name: "Test spur", ties, limits: small_limits, spacing: 24 }
  tab = open_blank_tab()
  tab.resize(1280, 900)
  tab.store(:local, "survey", json.encode(survey))
  tab.visit("/")
  tab
}

// The numbers of the ties that are drawn with a class.
pub fn drawn(tab: BrowserTab, class: Str) -> List<Int> {
  var numbers = List<Int>()
  for number in 1..=tab.count(css(".tie")) {
    if tab.count(css(".tie.{class}[data-tie='{number}']")) == 1 { numbers.push(number) }
  }

  numbers
}

// The numbers of the first and last ties that a mark on the track lines up with.
pub fn ties_under(tab: BrowserTab, selector: Str) -> (Int, Int) {
  (rows, mark) = (tab.bounding_box(css(".rows")), tab.bounding_box(css(selector)))
  first = ((mark.y - rows.y) / 108.0).floor() * 50.0 + (mark.x - rows.x) * 50.0 / rows.width
  end = first + mark.width * 50.0 / rows.width
  (first.round().to_int_clamped(0, 9999) + 1, end.round().to_int_clamped(0, 9999))
}

// Where a tie is, in pixels from the corner of the first row.
pub fn place_of(tab: BrowserTab, number: Int) -> (F64, F64) {
  width = tab.bounding_box(css(".rows")).width
  ((F64((number - 1) % 50) + 0.5) * width / 50.0, F64((number - 1) / 50 * 108 + 50))
}

pub fn point_at_tie(tab: BrowserTab, number: Int) {
  (x, y) = place_of(tab, number)
  tab.point_at(css(".rows"), x, y)
}

pub fn paint(tab: BrowserTab, brush: Str, from: Int, to: Int) {
  tab.click(css(".brushes button", text: brush))
  point_at_tie(tab, from)
  tab.pointer_down()
  point_at_tie(tab, to)
  tab.pointer_up()
}

pub fn enter(tab: BrowserTab, field: Str, text: Str) {
  tab.type(field, text)
  tab.press("enter")
}

// The breaches, the ties to replace, the bundles and the limits that can't be met.
pub fn figures(tab: BrowserTab) -> Text { tab.texts(css("main .figure")).join(" ") }
