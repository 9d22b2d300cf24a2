// The page of the diary that's open. Only a var's own file can assign it, so keep tasks and views
// out of this one, and give each function a claim. Each change ends with the page on the shelf, or
// with finding that it's out of date, so nothing is ever drawn that a reload could take back.
import ./rules/bookings { Refusal }
import ./rules/calendar { Date }
import ./rules/diary { Diary }
import ./rules/river { Step }
import ./shelf

fn kept_or_blank() -> Diary {
  if shelf.at_opening is :page(kept) { kept } else { Diary(1) }
}

pub var page = kept_or_blank()

pub fn play(beats: Size) {
  claim diary.only_plays_on(old @page, @page) and diary.beats_between(old @page, @page) <= beats
  claim shelf.has_kept_if_possible(@page)

  @page.play(beats)
  shelf.keep(@page)
}

pub fn skip_ahead() {
  claim diary.only_plays_on(old @page, @page) and diary.stops_at_next_wait(old @page, @page)
  claim shelf.has_kept_if_possible(@page)

  @page.skip_ahead()
  shelf.keep(@page)
}

pub fn skip_to(date: Date) {
  claim diary.only_plays_on(old @page, @page) and diary.stops_for_first_bore(old @page, @page, date)
  claim diary.could_be_skipped_to(old @page, @page)
  claim shelf.has_kept_if_possible(@page)

  @page.skip_to(date)
  shelf.keep(@page)
}

pub fn turn_page() {
  claim if (old @page).is_over() and old @page.year < calendar.last_year {
    @page.year == old @page.year + 1 and identical(@page, Diary(@page.year))
  } else {
    identical(@page, old @page)
  }

  claim shelf.has_kept_if_possible(@page)

  @page.turn_page()
  shelf.keep(@page)
}

pub fn plant_flag(step: Step) {
  claim diary.only_flags_the_next(old @page, @page)
  claim if @page.next_tide() is some(tide) { @page.flag_for(tide) == step }
  claim shelf.has_kept_if_possible(@page)

  @page.plant_flag(step)
  shelf.keep(@page)
}

pub fn book_party(date: Date) -> Refusal? {
  claim diary.only_rebooks(old @page, @page, date)
  claim if result is none {
    date - (old @page).today() >= 7 and @page.parties.dates.has(date)
  } else {
    identical(@page, old @page)
  }

  claim if result is none { shelf.has_kept_if_possible(@page) }

  refusal = @page.book_party(date)
  if refusal is none { shelf.keep(@page) }
  refusal
}

pub fn call_off_party(date: Date) -> Refusal? {
  claim diary.only_rebooks(old @page, @page, date)
  claim if result is none {
    date - (old @page).today() >= 7 and not @page.parties.dates.has(date)
  } else {
    identical(@page, old @page)
  }

  claim if result is none { shelf.has_kept_if_possible(@page) }

  refusal = @page.call_off_party(date)
  if refusal is none { shelf.keep(@page) }
  refusal
}

pub fn catch_up() {
  claim every kept: Diary {
    if shelf.has_seen(kept) { @page == kept }
  }

  shelf.catch_up()
  @page = kept_or_blank()
}

pub fn start_over() {
  claim identical(@page, Diary(1))
  claim shelf.has_kept_if_possible(@page)

  shelf.clear()
  @page = Diary(1)
  shelf.keep(@page)
}
