import random
import test_tabs { css }
import ./pages { drawn, open_track, point_at_tie, saved_survey, ties_under }
import ./rules/sketch { sketch }

with test_tabs

const sound_track = sketch(".".repeat(60))

test "a notebook is typed in, tie after tie" {
  tab = open_track(sound_track)
  for key in ["w", "j", "f", "f", "left", "s", "right", "l", "c", "c", "down", "f", "up", "w"] {
    tab.press(key)
  }

  expect drawn(tab, "worn") == [1, 9] and drawn(tab, "failed") == [2, 58]
  expect drawn(tab, "joint") == [2] and drawn(tab, "locked") == [5]
  expect ties_under(tab, ".band.curve") == (6, 7)
  tab.press("ctrl+z")
  expect drawn(tab, "worn") == [1]
  tab.press("ctrl+shift+z")
  expect drawn(tab, "worn") == [1, 9]
}

test "a wrong letter is undone, and the right one lands on its tie" {
  tab = open_track(sketch("......"))
  for key in ["f", "s", each("s", "w"), "ctrl+z", "f"] { tab.press(key) }
  expect drawn(tab, "failed") == [1, 3] and drawn(tab, "worn") == []
}

test "a capital letter paints as a small one does" {
  tab = open_track(sketch("......"))
  for letter in ["w", "s", "j", "f", "l", "c"] { tab.press("shift+{letter}") }
  expect drawn(tab, "worn") == [1] and drawn(tab, "failed") == [3] and drawn(tab, "joint") == [3]
  expect drawn(tab, "locked") == [4] and ties_under(tab, ".band.curve") == (5, 5)
}

test "letters past the last tie are refused, and typing goes on once the track is longer" {
  tab = open_track(sketch("..."))
  for key in ["s", "s", "w", "left", "f", "s", "right", "w"] { tab.press(key) }
  expect drawn(tab, "failed") == [3] and drawn(tab, "worn") == []
  expect tab.count(css(".toast"), showing: "The track ends at tie 3") == 1
  pages.set_field(tab, "Number of ties", "5")
  tab.press_in(css("#strip"), "w")
  expect drawn(tab, "failed") == [3] and drawn(tab, "worn") == [4]
}

test "after each key, the track reads as the same keys would in a line of text" {
  set_time_limit(120s)
  (seed, length) = each((1, 60), (2, 60), (3, 60), (4, 6), (5, 1))
  var rng = random.new(seed), line = List<Text>(), undone = List<Text>()
  tab = open_track(sketch(".".repeat(length)))
  choices = ["s", "shift+s", "w", "f", "shift+f", "ctrl+z", "ctrl+z", "ctrl+shift+z"]
  for _ in 0..50 {
    key = choices[rng.below(choices.size)]
    tab.press(key)
    match key {
      "ctrl+z" => if line.pop() is some(letter) { undone.push(letter) }
      "ctrl+shift+z" => if undone.pop() is some(letter) { line.push(letter) }
      else => if line.size < length {
        line.push(key.replace("shift+", "").replace("f", "F"))
        undone.clear()
      }
    }

    expect saved_survey(tab).ties == sketch(line.join("").pad_end(length))
  }
}

test "the cursor stops at both ends" {
  tab = open_track(sketch("..."))
  for key in ["left", "up", "f", "down", "right", "w"] { tab.press(key) }
  expect drawn(tab, "failed") == [1] and drawn(tab, "worn") == [3]
}

test "Escape or Undo in the middle of a stroke takes back just that stroke" {
  tab = open_track(sound_track)
  tab.press("f")
  for key in ["escape", "ctrl+z"] {
    point_at_tie(tab, 11)
    tab.pointer_down()
    point_at_tie(tab, 15)
    tab.press(key)
    point_at_tie(tab, 18)
    tab.pointer_up()
    expect drawn(tab, "failed") == [1]
  }
}

test "no key of the track's disturbs a stroke that's being drawn" {
  tab = open_track(sketch("......FFF..."))
  point_at_tie(tab, 2)
  tab.pointer_down()
  point_at_tie(tab, 3)
  for command in track_commands { tab.press(command.keys) }
  tab.pointer_up()
  expect drawn(tab, "failed") == [2, 3, 7, 8, 9] and drawn(tab, "worn") == []
}

test "keys don't paint from a field, or while the track is out of sight" {
  tab = open_track(sound_track)
  tab.press_in("Survey name", "f")
  tab.click("Breaches")
  tab.press("f")
  tab.press("right")
  tab.press("right")
  tab.press("right")
  expect drawn(tab, "failed") == [] and ties_under(tab, ".cursor") == (1, 1)
}

test "N goes round the breaches" {
  tab = open_track(sketch("...FFF" + ".".repeat(2000) + "FFF..."))
  for expected in [4, 2007, 4] {
    tab.press("n")
    expect ties_under(tab, ".cursor") == (expected, expected)
  }
}

test "the help lists the keys" {
  tab = open_track(sound_track)
  tab.click("All keys")
  expect tab.is_visible("Next breach")
  tab.click("Close")
  expect not tab.is_visible("Next breach")
}

test "the track scrolls to keep the cursor in sight" {
  tab = open_track(sketch(".".repeat(1000)))
  for _ in 0..9 { tab.press("down") }
  (strip, cursor) = (tab.bounding_box(css("#strip")), tab.bounding_box(css(".cursor")))
  expect strip.y < cursor.y and cursor.y + cursor.height < strip.y + strip.height
}

test "Undo scrolls back to the tie that it changes" {
  tab = open_track(sketch(".".repeat(1000)))
  tab.press("f")
  for _ in 0..15 { tab.press("down") }
  tab.click("Undo")
  expect ties_under(tab, ".cursor") == (1, 1)
  expect tab.bounding_box(css(".cursor")).overlaps(tab.bounding_box(css("#strip")))
}

test "the keys move by a row, and paint on into the next, at every length of row" {
  set_time_limit(120s)
  row_length = each(20, 40, 50, 80)
  tab = open_track(sketch(".".repeat(row_length + 5)), row_length: row_length)
  for key in ["down", "left", "f", "f", "up"] { tab.press(key) }
  expect drawn(tab, "failed") == [row_length, row_length + 1]
  expect ties_under(tab, ".cursor", row_length: row_length) == (2, 2)
}
