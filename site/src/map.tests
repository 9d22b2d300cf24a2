import test_tabs
import ./drawing/felt
import ./helpers { map_color, open_paused, play_for, shows, text_of }
import ./rules/river { Bend }

with test_tabs

test "the river turns from blue to brown in a flood" {
  tab = open_paused()
  clear = map_color(tab, "#water", course.at(100.0))
  expect clear.b > clear.r + 80
  play_for(tab, "Gallop", 3250ms)
  expect text_of(tab, "#date") == "24 January"
  muddy = map_color(tab, "#water", course.at(100.0))
  expect muddy.r > muddy.b
}

test "every sandbank is under water in January, and drawn bare in July where the floods left it" {
  set_time_limit(120s)
  tab = open_paused()
  for (tide, is_bare) in [(0, false), (364, true)] {
    play_for(tab, "Gallop", 1s * (tide / 14))
    for bend in Bend.all {
      bank = river.sandbank_at(tides.time_of(tide), bend)
      crest = course.at(F64(bank.crest), water.across_for(bank))
      expect shows(tab, "#water", felt.sand, crest) == is_bare
    }
  }
}
