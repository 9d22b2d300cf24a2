import test_tabs { wait }
import ./helpers/tabs { open_paused, open_playing }
import ./helpers/texts { strokes, text_of }

with test_tabs

test "the first ride goes as README.md says" {
  set_time_limit(120s)
  tab = open_playing()
  wait(4s)
  tab.click("Start over")
  tab.click("Yes")
  expect text_of(tab, "#date, #clock") == "1 January | 08:50, year 1" and tab.is_visible("Play")
  expect text_of(tab, "#outlook")
    == "152 cm tall. No wind. It will lose 9.0 cm each km, and she sinks below 20 cm."

  tab.type("Flag", "146")
  tab.press_in("Flag", "right")
  expect text_of(tab, "#flag") == "Your flag is at 14.7 km."

  tab.press("p")
  wait(9s)
  expect strokes(tab) == 1 and text_of(tab, ".ending") == "faded at The Teapot"
  expect text_of(tab, "#verdict")
    == "She rode 14.7 km, right to your flag! Within 0.5 km: 1 of 1 flag."
}

test "pressing things at random breaks nothing" {
  set_time_limit(120s)
  open_paused().run_random_steps(40)
}
