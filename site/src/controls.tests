import test_tabs { wait }
import ./helpers/tabs { open_paused }
import ./helpers/texts { text_of }

with test_tabs

test "resting the pointer on a button shows its tip and its key" {
  tab = open_paused()
  for (button, tip, key) in [
    ("Gallop", "About a week a second", "5"),
    ("Next tide", "Skip to her next wait on the slipway", "n"),
    ("Play", "Play", "p"),
  ] {
    tab.hover(button)
    wait(1s)
    expect text_of(tab, "[role=tooltip]") == "{tip} {key}"
    expect text_of(tab, "[role=tooltip] kbd") == key
  }
}
