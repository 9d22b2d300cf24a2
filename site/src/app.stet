import widgets/dialog { ConfirmDialog }
import widgets/tooltips { Tooltips }
import ./almanac { Almanac, PlanParty }
import ./book
import ./controls { Controls }
import ./copies  // Its tasks start with the page.
import ./forecast { Forecast, YearEnd }
import ./keeping { Keeping }
import ./lettering/handwriting
import ./map { RiverMap }
import ./margin { Margin }
import ./notebook { Notebook }
import ./playback
import ./presses
import ./rules/calendar { clock_text, date_text }
import ./rules/diary { Diary }
import ./rules/rides
import ./shelf
import ./start_over { StartOver }

// Every handler and task has to change the diary through book's functions, which have claims.
claim never uses Diary.new except [
  book.kept_or_blank,
  book.turn_page,
  book.start_over,
  Diary.from_text,
]

claim never uses Diary.play except [book.play, book.skip_ahead, book.skip_to]
claim never uses Diary.plant_flag except [book.plant_flag]
claim never uses Diary.book_party except [book.book_party]
claim never uses Diary.call_off_party except [book.call_off_party]
claim never uses Diary.from_text except [shelf.make_out]

// Nothing is kept but the page that's open.
claim never uses Storage.set except [shelf.keep, shelf.clear]
claim never uses shelf.clear except [book.start_over]
claim never uses shelf.catch_up except [book.catch_up]

claim never uses shelf.keep except [
  book.play,
  book.skip_ahead,
  book.skip_to,
  book.turn_page,
  book.plant_flag,
  book.book_party,
  book.call_off_party,
  book.start_over,
]

// Time only passes by playback's rules.
claim never uses book.play except [playback.play]
claim never uses book.skip_ahead except [playback.skip_ahead]
claim never uses book.skip_to except [playback.go_to_party]

// It only goes back when someone has said yes, or to catch up with the diary that's kept.
claim before book.start_over() { dialog.confirm returned true }
claim never uses book.catch_up except [copies.catch_up]

// Only the river and the slider plant flags, and only the button at the year's end turns the page.
claim never uses book.plant_flag except [RiverMap, Forecast]
claim never uses book.turn_page except [YearEnd]

// Only the almanac books a party, or calls one off.
claim never uses book.book_party except [Almanac]
claim never uses book.call_off_party except [Almanac]

task learn_to_write { handwriting.install() }

view Page() {
  <main
    class="light"
    on.keydown={controls.hear(event)}
    on.pointerdown={presses.note_press(event)}
    on.pointerup={presses.note_release(event)}
  >
    <header>
      <h1>"A Year on the Bore"</h1>
      <p class="today">
        <strong id="date">{date_text(playback.now)}</strong>
        <span id="clock">"{clock_text(playback.now)}, year {playback.year}"</span>
      </p>
      <Controls/>
    </header>
    <RiverMap/>
    if playback.is_lingering {
      <p class="whisper" role="status">
        if playback.has_guests {
          "Slowing down for the party."
        } else {
          "Slowing down. You'll want to see this one."
        }
      </p>
    }
    <aside class="notes">
      if playback.next_tide is some(tide) {
        <Forecast bore={rides.bore_of(tide)}/>
      } else {
        <YearEnd/>
      }
      <Notebook/>
      <Keeping><PlanParty/><StartOver/></Keeping>
    </aside>
    <Margin/>
    if playback.is_planning { <Almanac/> }
    <Tooltips/>
    <ConfirmDialog/>
  </main>
}
