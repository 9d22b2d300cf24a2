import icons { Icon }
import ./forecast { Forecast, YearEnd }
import ./lettering/handwriting
import ./map { RiverMap }
import ./margin { Margin }
import ./notebook { Notebook }
import ./playback { Pace }
import ./rules/calendar { clock_text, date_text }
import ./rules/rides

task learn_to_write { handwriting.install() }

view Page() {
  <main class="light">
    <header>
      <h1>"A Year on the Bore"</h1>
      <p class="today">
        <strong id="date">{date_text(playback.now)}</strong>
        <span id="clock">"{clock_text(playback.now)}, year {playback.year}"</span>
      </p>
      <Controls/>
    </header>
    <RiverMap/>
    if playback.is_lingering {
      <p class="whisper" role="status">"Slowing down. You'll want to see this one."</p>
    }
    <aside class="notes">
      if playback.next_tide is some(tide) {
        <Forecast bore={rides.bore_of(tide)}/>
      } else {
        <YearEnd/>
      }
      <Notebook/>
    </aside>
    <Margin/>
  </main>
}

view Controls() {
  <div class="controls">
    <button
      aria-label={if playback.is_paused { "Play" } else { "Pause" }}
      on.click={playback.toggle_pause()}
    >
      <Icon name={if playback.is_paused { icons.play } else { icons.pause }}/>
    </button>
    <div class="paces" role="group" aria-label="The calendar's pace">
      for pace in Pace.all {
        <button aria-pressed={pace == playback.pace} on.click={playback.set_pace(pace)}>
          {pace.label}
        </button>
      }
    </div>
    <button disabled={playback.is_year_over} on.click={playback.skip_ahead()}>"Next tide"</button>
  </div>
}
