// Other copies of the page share the kept diary. This notices when one has changed it, and catches
// up as a reload would.
import ./book
import ./map
import ./margin
import ./playback
import ./rules/diary { Diary }
import ./shelf
import ./slider

// Another copy may be changing the diary at every frame, and catching up takes longer than one. So
// a hidden copy waits until it's shown, and one in view rests after each time.
task watch_the_shelf {
  loop {
    if Window.is_visible() { shelf.look() }
    if shelf.is_out_of_date {
      await sleep(100ms)
    } else {
      await Window.wait_for(["storage", "visibilitychange", "pageshow"])
    }
  }
}

task stay_up_to_date {
  run while shelf.is_out_of_date

  catch_up()
}

fn catch_up() {
  claim playback.is_paused and playback.pace == :stroll and not playback.is_lingering
  claim every kept: Diary {
    if shelf.has_seen(kept) { book.page == kept }
  }

  book.catch_up()
  playback.pause_at_a_stroll()

  // What was under way belonged to the old diary. Only Start over's question is left open.
  playback.set_planning(false)
  margin.let_go()
  slider.drop_the_slide()
  map.find_her_again()
}
