import random
import test_tabs { css, wait }
import ./helpers/tabs { frame, open_paused, reload }
import ./helpers/texts { text_of }
import ./rules/calendar { clock_text, date_text }
import ./rules/rides
import ./rules/tides

with test_tabs

test "the page agrees with a plain model, whatever is pressed while the calendar runs" {
  set_time_limit(300s)
  (seed, has_reloads) = each((1, false), (2, false), (3, true), (4, true))
  var dice = random.new(seed)
  tab = open_paused()

  // An outing has 36,000 beats. She sets off on beat 9,000, and takes 80 over each step.
  beats_a_frame = [250, 500, 3_000, 18_000, 126_000]
  distances = List.filled_by(118, tide => rides.ride_on(tide).distance)
  var beats = 4_000, speed = 1, is_running = false
  var flags = Map<Int, Int>()
  for _ in 0..50 {
    match dice.below(6) {
      0 => {
        tab.click(if is_running { "Pause" } else { "Play" })
        is_running = not is_running
      }
      1 => {
        tab.click("Next tide")
        beats = (beats + 32_000) / 36_000 * 36_000 + 4_000
      }
      2 | 3 => {
        speed = dice.below(5)
        tab.click(Pace.all[speed].label)
        is_running = true
      }
      else => {
        flagged = (beats + 27_000) / 36_000
        step = min(distances[flagged] - 8 + dice.below(17), 200)
        tab.type("Flag", "{step}")
        flags[flagged] = step
      }
    }

    wait(frame)
    if is_running { beats += beats_a_frame[speed] }

    // Whatever came just before it, a reload pauses at a stroll and changes nothing else.
    if has_reloads and dice.below(3) == 0 {
      written = text_of(tab, ".today, .slip, .notebook, .margin")
      reload(tab)
      expect text_of(tab, ".today, .slip, .notebook, .margin") == written
      speed = 1
      is_running = false
    }

    next = (beats + 27_000) / 36_000
    time = tides.time_of(next)
    expect text_of(tab, ".slip h2") == "Next bore: {date_text(time)}, {clock_text(time)}"
    expect tab.value("Flag") == "{flags.get(next) else 0}"

    var over = 0
    while over * 36_000 + 9_000 + 80 * distances[over] <= beats { over += 1 }
    expect tab.attribute(css("#fringe"), "aria-valuemax") == "{over}"

    settled = flags.count((tide, _) => tide < over)
    hits = flags.count((tide, step) => tide < over and (step - distances[tide]).abs() <= 5)
    score = if settled == 0 { "peek at its depth" } else { "km: {hits} of {settled} flag" }
    expect text_of(tab, "#verdict").contains(score)
  }
}
