// The button that forgets the diary, and the question that it asks first.
import widgets/dialog
import ./book
import ./playback
import ./rules/diary { Diary }

pub live is_asking = ask.running

action ask() {
  skip if running

  is_sure = await dialog.confirm(
    "Start over?",
    detail: "This forgets every stroke, flag and score, and goes back to 1 January of year 1.",
    accept: "Yes",
    decline: "No",
    is_destructive: true,
  )
  if is_sure { forget_everything() }
}

fn forget_everything() {
  claim playback.is_paused and identical(book.page, Diary(1))

  book.start_over()
  playback.pause_at_a_stroll()
}

pub view StartOver() {
  <button id="start-over" on.click={ask()}>"Start over"</button>
}
