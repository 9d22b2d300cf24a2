// The page of the diary that's open. Only a var's own file can assign it, so keep tasks and views
// out of this one, and give each function a claim.
import ./rules/calendar
import ./rules/diary { Diary }
import ./rules/river { Step }

fn first_page() -> Diary { Diary(1) }

pub var page = first_page()

pub fn play(beats: Size) {
  claim diary.only_plays_on(old @page, @page)

  @page.play(beats)
}

pub fn skip_ahead() {
  claim diary.only_plays_on(old @page, @page) and diary.stops_at_next_wait(old @page, @page)

  @page.skip_ahead()
}

pub fn turn_page() {
  claim if (old @page).is_over() and old @page.year < calendar.last_year {
    @page.year == old @page.year + 1 and identical(@page, Diary(@page.year))
  } else {
    identical(@page, old @page)
  }

  @page.turn_page()
}

pub fn plant_flag(step: Step) {
  claim diary.only_flags_the_next(old @page, @page)
  claim if @page.next_tide() is some(tide) { @page.flag_for(tide) == step }

  @page.plant_flag(step)
}
