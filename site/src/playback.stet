// The state of the calendar: where it has got to, and how fast it's going.
import ./rules/diary { Diary }
import ./rules/river { Step }
import ./rules/tides

// A canter is two tides a second, and a gallop is fourteen.
pub table Pace | label: Str | beats_a_millisecond: Int {
  dawdle       | "Dawdle"   | 1
  stroll       | "Stroll"   | 2
  trot         | "Trot"     | 12
  canter       | "Canter"   | 72
  gallop       | "Gallop"   | 504
}

// A hidden tab gets no frames, and the calendar shouldn't leap when it comes back.
const longest_frame = 250

pub var page = Diary(1)
pub var pace = Pace.stroll
pub var is_paused = Window.matches_media("(prefers-reduced-motion: reduce)")

// How long the calendar has really been running.
pub var seconds = 0.0

pub live year = @page.year
pub live ride_count = @page.finished_count()
pub live now = @page.now()
pub live ride = @page.current()
pub live tide_time = tides.time_of(@ride.tide)
pub live next_tide = @page.next_tide()
pub live next_flag = if @next_tide is some(tide) { @page.flag_for(tide) } else { none }
pub live is_year_over = @page.is_over()
pub live is_blur = @pace is :canter | :gallop and not @is_paused and not @is_year_over

task run_calendar {
  run while not @is_paused and not @is_year_over

  var last_frame = (await Window.next_frame()).to_int_clamped()
  loop {
    frame = (await Window.next_frame()).to_int_clamped()
    elapsed = (frame - last_frame).clamp(0, longest_frame)
    @page.play(elapsed * @pace.beats_a_millisecond)
    @seconds += F64(elapsed) / 1000.0
    last_frame = frame
  }
}

pub fn toggle_pause() { @is_paused = not @is_paused }

pub fn set_pace(chosen: Pace) {
  @pace = chosen
  @is_paused = false
}

pub fn skip_ahead() { @page.skip_ahead() }

pub fn plant_flag(step: Step) { @page.plant_flag(step) }
