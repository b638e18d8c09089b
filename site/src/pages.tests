// Helpers for the page tests.
import json
import test_tabs { BrowserTab, TestFile, becomes_true, css, open_blank_tab }
import ./rules/sketch { small_limits }
import ./rules/survey { Survey, TrackLength }
import ./rules/track { Tie }

// This is in pixels. It isn't taken from strip.stet, so that the tests check that one.
pub const row_height = 108.0

// The width of a window in which a row has this many ties.
pub table window_for(row_length: Int) -> Int {
  20   => 390
  40   => 900
  50   => 1280
  80   => 1800
  else => panic("the page draws no such rows")
}

// Its ties are two feet apart, and its limits can be worked out by hand.
pub fn test_spur(ties: [Tie]) -> Survey {
  Survey { name: "Test spur", ties, limits: small_limits, spacing: 24 }
}

pub fn open_track(ties: [Tie], row_length: Int = 50) -> BrowserTab {
  open_survey(test_spur(ties), row_length: row_length)
}

pub fn open_survey(survey: Survey, row_length: Int = 50) -> BrowserTab {
  tab = open_blank_tab()
  tab.resize(window_for(row_length), 900)
  tab.store(:local, "survey", json.encode(survey))
  tab.visit("/")
  tab
}

// Opens the page on sound ties, with the limits that it starts with.
pub fn open_sound_track(length: TrackLength, is_entered: Bool = true) -> BrowserTab {
  ties = List.filled(length, Tie {})
  open_survey(Survey { name: "", ties, ties_to_enter: if is_entered { 0 } else { length } })
}

pub fn open_sample() -> BrowserTab {
  tab = test_tabs.open_tab("/")
  tab.resize(1280, 900)
  tab
}

pub fn start_survey(tab: BrowserTab, length: Int) {
  tab.click("New survey")
  tab.type("Ties walked", "{length}")
  tab.click("Start")
}

pub fn saved_survey(tab: BrowserTab) -> Survey {
  text = tab.stored(:unsent, "survey") else tab.stored(:local, "survey") else ""
  json.try_decode<Survey>(text) else panic("no survey is saved")
}

// How many ties the page has drawn in its first row.
pub fn ties_in_row(tab: BrowserTab) -> Int { tab.count(css(".ties:has([data-tie='1']) .tie")) }

// The numbers of the ties that are drawn with a class.
pub fn drawn(tab: BrowserTab, class: Str) -> List<Int> {
  var numbers = List<Int>()
  for number in 1..=tab.count(css(".tie")) {
    if tab.count(css(".tie.{class}[data-tie='{number}']")) == 1 { numbers.push(number) }
  }

  numbers
}

// The numbers of the first and last ties that a mark on the track lines up with.
pub fn ties_under(tab: BrowserTab, selector: Str, row_length: Int = 50) -> (Int, Int) {
  (rows, mark) = (tab.bounding_box(css(".rows")), tab.bounding_box(css(selector)))
  columns = F64(row_length)
  first =
    ((mark.y - rows.y) / row_height).floor() * columns + (mark.x - rows.x) * columns / rows.width
  end = first + mark.width * columns / rows.width
  (first.round().to_int_clamped(0, 9999) + 1, end.round().to_int_clamped(0, 9999))
}

// Where a tie is, in pixels from the corner of the first row.
pub fn place_of(tab: BrowserTab, number: Int, row_length: Int = 50) -> (F64, F64) {
  width = tab.bounding_box(css(".rows")).width
  (row, column) = ((number - 1) / row_length, (number - 1) % row_length)
  ((F64(column) + 0.5) * width / F64(row_length), F64(row) * row_height + 50.0)
}

// The same, from the corner of the window.
pub fn window_place_of(tab: BrowserTab, tie: Int) -> (F64, F64) {
  (rows, (x, y)) = (tab.bounding_box(css(".rows")), place_of(tab, tie))
  (rows.x + x, rows.y + y)
}

pub fn point_at_tie(tab: BrowserTab, number: Int, row_length: Int = 50) {
  (x, y) = place_of(tab, number, row_length: row_length)
  tab.point_at(css(".rows"), x, y)
}

pub fn click_tie(tab: BrowserTab, number: Int) {
  (x, y) = place_of(tab, number)
  click_at(tab, x, y, within: ".rows")
}

// Presses and lets go at one place, whatever has come there meanwhile.
pub fn click_at(tab: BrowserTab, x: F64, y: F64, within: Str = "html") {
  tab.point_at(css(within), x, y)
  tab.pointer_down()
  tab.pointer_up()
}

// The middle of a target, in pixels from the corner of the window.
pub fn middle_of(tab: BrowserTab, target: Str) -> (F64, F64) {
  box = tab.bounding_box(target)
  (box.x + box.width / 2.0, box.y + box.height / 2.0)
}

pub fn choose_brush(tab: BrowserTab, brush: Str) { tab.click(css(".brushes button", text: brush)) }

pub fn paint(tab: BrowserTab, brush: Str, from: Int, to: Int, row_length: Int = 50) {
  choose_brush(tab, brush)
  point_at_tie(tab, from, row_length: row_length)
  tab.pointer_down()
  point_at_tie(tab, to, row_length: row_length)
  tab.pointer_up()
}

pub fn set_field(tab: BrowserTab, field: Str, text: Str) {
  tab.type(field, text)
  tab.press("enter")
}

// This stops at the page's question, or at its refusal.
pub fn choose_file(tab: BrowserTab, text: Str, name: Str = "other.json") {
  tab.add_file(name, "application/json", text.bytes)
  tab.type(css("input[type=file]"), name)
  test_tabs.wait(1s)
}

pub fn open_file(tab: BrowserTab, text: Str, name: Str = "other.json") {
  choose_file(tab, text, name: name)
  expect becomes_true(4s, () => tab.is_visible("Open {name}?"))
  tab.click("Replace it")
}

// The breaches, the ties to replace, the bundles and the limits that can't be met.
pub fn figures(tab: BrowserTab) -> Text { tab.texts(css("main .figure")).join(" ") }

// The printout's bundles, each with its usage and then its marks.
pub fn printed_bundles(tab: BrowserTab) -> List<Text> {
  tab.set_printing(true)
  lines = tab.texts(css(".bundle :is(span, li)"))
  tab.set_printing(false)
  lines
}

pub fn save_survey(tab: BrowserTab) -> TestFile { save_as(tab, "Survey, to open later") }

pub fn save_spreadsheet(tab: BrowserTab) -> TestFile {
  save_as(tab, "Marking list, for a spreadsheet")
}

fn save_as(tab: BrowserTab, choice: Str) -> TestFile {
  before = tab.downloads().size
  tab.click("Save")
  tab.click(choice)
  tab.downloads().get(before) else panic("nothing was saved")
}

pub fn spreadsheet_rows(tab: BrowserTab) -> List<Text> {
  save_spreadsheet(tab).text().lines()[1..].map(line => "{line}")
}
