import widgets/tooltips { Tooltips }
import ./controls { Controls }
import ./forecast { Forecast, YearEnd }
import ./lettering/handwriting
import ./map { RiverMap }
import ./margin { Margin }
import ./notebook { Notebook }
import ./playback
import ./rules/calendar { clock_text, date_text }
import ./rules/rides

task learn_to_write { handwriting.install() }

view Page() {
  <main class="light" on.keydown={controls.hear(event)}>
    <header>
      <h1>"A Year on the Bore"</h1>
      <p class="today">
        <strong id="date">{date_text(playback.now)}</strong>
        <span id="clock">"{clock_text(playback.now)}, year {playback.year}"</span>
      </p>
      <Controls/>
    </header>
    <RiverMap/>
    if playback.is_lingering {
      <p class="whisper" role="status">"Slowing down. You'll want to see this one."</p>
    }
    <aside class="notes">
      if playback.next_tide is some(tide) {
        <Forecast bore={rides.bore_of(tide)}/>
      } else {
        <YearEnd/>
      }
      <Notebook/>
    </aside>
    <Margin/>
    <Tooltips/>
  </main>
}
