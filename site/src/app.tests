import test_tabs
import ./helpers/tabs { open_paused }

with test_tabs

test "pressing things at random breaks nothing" {
  set_time_limit(120s)
  open_paused().run_random_steps(40)
}
