// The buttons and keys that run the calendar.
import icons { Icon }
import widgets/shortcuts { Command, Keys }
import ./map
import ./playback { Pace }

type Control = toggle_pause | skip_ahead | go_to_party | set_pace(Pace)

var listener = shortcuts.Listener()

live pause = Command {
  id: Control.toggle_pause,
  label: if playback.is_paused { "Play" } else { "Pause" },
  keys: "p",
}

const skip = Command { id: Control.skip_ahead, label: "Next tide", keys: "n" }
const go_there = Command { id: Control.go_to_party, label: "Go there", keys: "g" }

fn command_for(pace: Pace) -> Command<Control> {
  Command { id: Control.set_pace(pace), label: pace.label, keys: "{Int(pace) + 1}" }
}

fn go_to_party() {
  if playback.go_to_party() { map.find_her_again() }
}

pub fn hear(event: KeyEvent) {
  if playback.is_planning { return }
  commands = [@pause, skip, go_there] + Pace.all.map(command_for)
  control = @listener.press(event, commands) else return
  match control {
    :toggle_pause => playback.toggle_pause()
    :skip_ahead => playback.skip_ahead()
    :go_to_party => go_to_party()
    :set_pace(pace) => playback.set_pace(pace)
  }
}

pub view GoThere() {
  <button
    data-tip="Skip to her wait for the party's first bore, and pause"
    data-tip-keys={go_there.keys}
    on.click={go_to_party()}
  >
    {go_there.label}
  </button>
}

pub view Controls() {
  <div class="controls">
    <button
      aria-label={@pause.label}
      data-tip={@pause.label}
      data-tip-keys={@pause.keys}
      on.click={playback.toggle_pause()}
    >
      <Icon name={if playback.is_paused { icons.play } else { icons.pause }}/>
    </button>
    <div class="paces" role="group" aria-label="The calendar's pace">
      for pace in Pace.all {
        <button
          aria-pressed={pace == playback.pace}
          data-tip={pace.meaning}
          data-tip-keys={command_for(pace).keys}
          on.click={playback.set_pace(pace)}
        >
          {pace.label}
        </button>
      }
    </div>
    <button
      disabled={playback.is_year_over}
      data-tip="Skip to her next wait on the slipway"
      data-tip-keys={skip.keys}
      on.click={playback.skip_ahead()}
    >
      {skip.label}
    </button>
  </div>
}
