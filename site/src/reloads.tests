// What the browser keeps from one visit to the next.
import test_tabs { BrowserTab, css, wait }
import ./helpers { frame, open_paused, play_for, reload, skip_tides, text_of }

with test_tabs

const no_flag = "Where will she sink? Click the river to plant a flag, or slide one."

fn strokes(tab: BrowserTab) -> Int? {
  (try tab.attribute(css("#fringe"), "aria-valuemax")).to_int()
}

fn is_paused_at_a_stroll(tab: BrowserTab) -> Bool {
  tab.is_visible("Play") and text_of(tab, "[aria-pressed=true]") == "Stroll"
}

test "a reload keeps the moment, the strokes, the flags and the score" {
  tab = open_paused()
  tab.type("Flag", "147")
  skip_tides(tab, 3)
  expect text_of(tab, ".slip h2") == "Next bore: 2 January, 22:55"
  tab.type("Flag", "100")
  before = tab.screen()

  reload(tab)
  wait(2s)
  expect text_of(tab, "#date, #clock") == "2 January | 22:05, year 1"
  expect is_paused_at_a_stroll(tab) and strokes(tab) == 3
  expect text_of(tab, "#flag") == "Your flag is at 10.0 km."
  expect text_of(tab, "#verdict")
    == "She rode 14.7 km, right to your flag! Within 0.5 km: 1 of 1 flag."
  expect tab.screen() == before
}

test "a ride that has only just begun has still begun after a reload" {
  tab = open_paused()
  tab.type("Flag", "50")
  tab.click("Dawdle")
  wait(4750ms)
  expect text_of(tab, ".slip h2") == "Next bore: 1 January, 09:40"
  wait(frame)

  reload(tab)
  expect text_of(tab, ".slip h2, #flag") == "Next bore: 1 January, 22:05 | {no_flag}"
  expect is_paused_at_a_stroll(tab)
  tab.type("Flag", "153")
  play_for(tab, "Trot", 1s)
  expect text_of(tab, "#verdict")
    == "She rode 14.7 km, 9.7 km past your flag. Within 0.5 km: 0 of 1 flag."
}
