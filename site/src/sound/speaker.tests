// This page has the real speaker. What comes out of that is tested by the scripts in test/.
import test_tabs { css }
import ../player { open_checked }

test "random clicks and keys break nothing" with test_tabs {
  set_time_limit(120s)
  tab = open_checked()
  tab.run_random_steps(40)
  expect tab.count(css("#slap")) == 1
}
