// The form in which a diary is saved, and reading it back.
part of diary

// All that's kept of a page between visits. Its rides follow from the year, and so does how each
// party goes.
data Bookmark { year: Year, played: Int, flags: Map<Int, Step>, parties: List<Date> = [] }
Bookmark is Json { is_saved = true }

fn Diary.bookmark(self) -> Bookmark {
  Bookmark { year: @year, played: @played, flags: @flags, parties: @parties.dates }
}

// This is none for a moment, a flag or parties that no play could have led to.
fn Bookmark.page(self) -> Diary? {
  blank = Diary(@year)
  if not (blank.played <= @played <= blank.last_beat()) { return none }

  unflagged = Diary { ..blank, played: @played }
  first = tides.first_of(@year)
  last = unflagged.next_tide() else (first + tides.count_in(@year) - 1)
  if not @flags.all((tide, _) => first <= tide <= last) { return none }
  Diary { ..unflagged, flags: @flags, parties: try Bookings.of_dates(@parties) }
}

pub fn Diary.to_text(self) -> Text { json.encode(@bookmark()) }

pub fn Diary.from_text(text: Str) -> Diary? { (try json.try_decode<Bookmark>(text)).page() }
