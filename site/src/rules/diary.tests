test "a ride is entered on the beat that it ends" {
  var diary = Diary(1)
  diary.play(5_000 + 147 * 80 - 1)
  expect diary.finished().is_empty()
  diary.play(1)
  expect diary.finished().map(ride => ride.distance) == [147]
}

test "many short frames come to the same as one long one" (frames: List<u16>) {
  var slow = Diary(1)
  var fast = copy slow
  for beats in frames { slow.play(beats) }
  fast.play(frames.sum(beats => Int(beats)))
  expect slow.finished() == fast.finished() and slow.now() == fast.now()
}

test "a flag can be moved until she sets off, and after that it's for the next bore" {
  var diary = Diary(1)
  diary.plant_flag(10)
  diary.play(4_999)
  diary.plant_flag(20)
  diary.play(1)
  diary.plant_flag(30)
  expect diary.flag_for(0) == 20 and diary.flag_for(1) == 30
}

test "the year stops on its last evening, with no bore left to flag" {
  var diary = Diary(each(1, 2, 9999))
  diary.play(1_000_000_000)
  diary.skip_ahead()
  diary.plant_flag(5)
  expect diary.is_over() and diary.next_tide() is none and diary.flags.size == 0
  expect calendar.date_text(diary.now()) == "31 December"
}

test "the page only turns once its year is over, and never past the last year" {
  (year, next) = each((1, 2), (9998, 9999), (9999, 9999))
  var diary = Diary(year)
  diary.turn_page()
  expect diary.year == year
  diary.play(1_000_000_000)
  diary.turn_page()
  expect diary.year == next and diary.is_over() == (next == year)
}

test "skipping to any date gives the page that skipping a tide at a time does, flag and all" {
  set_time_limit(120s)
  var start = Diary(each(1, 2, 9999))
  start.play(each(0, 5_000, 31_999))
  start.plant_flag(150)
  expect start.book_party(75) is none
  var slow = copy start
  for date in 1..365 {
    while tides.time_of(slow.current().tide) / calendar.day % 365 < date { slow.skip_ahead() }
    var fast = copy start
    fast.skip_to(date)
    expect fast == slow
    expect tides.time_of(fast.current().tide) - fast.now() == 50 * calendar.minute
  }
}

test "skipping to a date does nothing once she has arrived for its first bore" {
  // The first bore of 9 January is that of tide 15.
  beat = each(3_999, 4_000, 4_001, 9_000, 40_000, 400_000)
  var page = Diary(1)
  page.play(15 * outing.length + beat - 4_000)
  var later = copy page
  later.skip_to(8)
  if beat == 3_999 { page.play(1) }
  expect later == page
}

test "a page reads back as it was, with a flag on every bore so far" {
  var diary = Diary(each(1, 2, 9999))
  for turn in 0..=706 {
    diary.plant_flag(turn % 201)
    if turn is 0 | 1 | 300 | 704..=706 { expect Diary.from_text(diary.to_text()) == diary }
    diary.skip_ahead()
  }
}

test "a page is read right up to the edges of what can happen, and no further" {
  (possible, impossible) = each(
    ((1, 4_000, ""), (0, 4_000, "")),
    ((9999, 4_000, ""), (10_000, 4_000, "")),
    ((1, 4_000, ""), (1, 3_999, "")),
    ((1, 25_379_999, ""), (1, 25_380_000, "")),
    ((1, 4_000, "[0,200]"), (1, 4_000, "[0,201]")),
    ((1, 4_000, "[0,0]"), (1, 4_000, "[0,-1]")),
    ((1, 9_000, "[1,50]"), (1, 8_999, "[1,50]")),
    ((2, 4_000, "[705,50]"), (2, 4_000, "[704,50]")),
    ((1, 25_379_999, "[704,50]"), (1, 25_379_999, "[705,50]")),
    ((1, 9_000, "[0,50],[1,60]"), (1, 9_000, "[0,50],[0,60]")),
  )
  for ((year, played, flags), is_read) in [(possible, true), (impossible, false)] {
    text = "\{\"year\":{year},\"played\":{played},\"flags\":[{flags}],\"parties\":[]}"
    expect Diary.from_text(text)?.to_text() == if is_read { some(text) } else { none }
  }
}

test "nonsense isn't a page" {
  expect Diary.from_text(each("", "moo", "null", "[]", `{}`, `{"year":1,"played":4000,"fla`))
    is none
}

test "parties are read right up to the edges of what can be booked, and no further" {
  (possible, impossible) = each(
    ("7", "6"),
    ("364", "365"),
    ("75,82", "75,81"),
    ("82,200,75", "81,200,75"),
    ("75", "75,75"),
    ("7,14,21", "7,14,21,28"),
  )
  for (parties, is_read) in [(possible, true), (impossible, false)] {
    text = "\{\"year\":1,\"played\":900000,\"flags\":[],\"parties\":[{parties}]}"
    expect Diary.from_text(text)?.to_text() == if is_read { some(text) } else { none }
  }
}

test "a week's notice runs out at midnight, even in the middle of a ride" {
  var diary = Diary(1)
  expect diary.book_party(8) is none
  diary.play(3 * outing.length + 15_000)
  while diary.now() < 2 * calendar.day - 1 { diary.play(1) }
  expect diary.call_off_party(8) is none
  var unbooked = copy diary
  expect diary.book_party(8) is none

  diary.play(3)
  unbooked.play(3)
  expect diary.now() == 2 * calendar.day and diary.finished_count() == 3
  expect diary.call_off_party(8) == :too_late and diary.call_off_party(9) == :not_booked
  expect unbooked.book_party(8) == :too_soon and unbooked.book_party(1) == :past
  expect unbooked.book_party(9) is none
}
