import test_tabs { BrowserTab, css, wait }
import ./pages { open_track }
import ./rules/sketch { sketch }

with test_tabs

// How many messages there are about pins, and how many about the end of the track.
fn showing(tab: BrowserTab) -> (Int, Int) {
  (
    tab.count(css(".toast[data-kind=info]"), showing: "can be pinned"),
    tab.count(css(".toast[data-kind=warning]"), showing: "The track ends at tie 2."),
  )
}

test "one refusal doesn't silence the other, and each is given again once its message has gone" {
  tab = open_track(sketch(".."))
  for _ in 0..4 { tab.press("p") }
  expect showing(tab) == (1, 1)
  wait(6s)
  expect showing(tab) == (0, 1)
  wait(5s)
  expect showing(tab) == (0, 0)
  for key in ["left", "p", "p"] { tab.press(key) }
  expect showing(tab) == (1, 1)
}
