import test_tabs
import ./drawing/course
import ./drawing/point { Point }
import ./helpers/on_map { click_map, has_flagpole }
import ./helpers/tabs { open_paused, play_for }
import ./helpers/texts { no_flag, text_of }

with test_tabs

test "the forecast gives the next bore's time and height, and what it's up against" {
  tab = open_paused()
  expect text_of(tab, ".slip h2") == "Next bore: 1 January, 09:40"
  expect text_of(tab, "#outlook")
    == "152 cm tall. No wind. It will lose 9.0 cm each km, and she sinks below 20 cm."
  play_for(tab, "Gallop", 3s)
  expect text_of(tab, ".slip h2") == "Next bore: 23 January, 03:19"
  expect text_of(tab, "#outlook").contains("River in flood.")
}

test "a click on the river plants a flag, another moves it, and one in a field does nothing" {
  tab = open_paused()
  click_map(tab, Point(700.0, 580.0))
  expect text_of(tab, "#flag") == no_flag
  click_map(tab, course.at(50.0, 0.5))
  expect text_of(tab, "#flag") == "Your flag is at 5.0 km." and has_flagpole(tab, 50.0)
  click_map(tab, course.at(150.0))
  expect has_flagpole(tab, 150.0) and not has_flagpole(tab, 50.0)
  click_map(tab, Point(1140.0, 350.0))
  expect text_of(tab, "#flag") == "Your flag is at 20.0 km."
}

test "a flag that's planted in the middle of a ride waits for the next, and each is judged once" {
  tab = open_paused()
  tab.type("Flag", "120")
  play_for(tab, "Trot", 1s)
  expect text_of(tab, "#flag") == no_flag and tab.value("Flag") == "0"
  click_map(tab, course.at(150.0))
  expect has_flagpole(tab, 120.0) and has_flagpole(tab, 150.0)
  expect text_of(tab, "#verdict") == "Click a bend's name to peek at its depth."

  tab.click("Next tide")
  expect text_of(tab, "#verdict")
    == "She rode 14.7 km, 2.7 km past your flag. Within 0.5 km: 0 of 1 flag."
  play_for(tab, "Gallop", 1s)
  expect text_of(tab, "#verdict")
    == "She rode 15.3 km, 0.3 km past your flag. Within 0.5 km: 1 of 2 flags."
  expect text_of(tab, "#flag") == no_flag and not has_flagpole(tab, 150.0)
}
