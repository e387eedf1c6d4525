import test_tabs { open_tab, wait }
import ../listener { Listener, her_slaps, sound_count, times_of }
import ../player { answer, filled_in, listen, open_checked }
import ../sound/speaker { Speaker }

with test_tabs, Speaker = Listener {}

test "Mabel plays the bar that's drawn, and the count leads into yours" {
  tab = open_checked()
  bar = listen(tab)
  answer(tab, filled_in(bar))
  expect times_of(her_slaps)[..4] == bar.map(step => 1440 + step * 360)
  expect times_of([:cowbell]) == [4320, 5040, 5760, 6480]
  expect times_of([:your_slap])[1..] == filled_in(bar).map(step => 7200 + step * 360)
  expect times_of([:slide_whistle]).size == 1 and times_of([:chime]).is_empty()
}

test "the sound check is four bars of three slaps and a rest" {
  tab = open_tab("/")
  tab.press("space")
  wait(17s)
  expect times_of(her_slaps)
    == [0, 1, 2, 4, 5, 6, 8, 9, 10, 12, 13, 14].map(beat => 1500 + beat * 750)
  expect times_of([:puzzled_horn]).size == 1
}

test "nothing is played with the sound off" {
  tab = open_checked()
  tab.click("Settings")
  tab.click("Sound")
  tab.press("escape")
  answer(tab, listen(tab))
  expect sound_count() == 0
}

test "a verdict has its own sound, and her retort patters the reply that she heard" {
  verdict = each(Sound.chime, Sound.slide_whistle, Sound.puzzled_horn)
  tab = open_checked()
  bar = listen(tab)
  played: List<Int> = match verdict {
    :chime => bar
    :slide_whistle => filled_in(bar)
    else => []
  }

  answer(tab, played)
  wait(2s)
  [judged] = times_of([:chime, :slide_whistle, :puzzled_horn]) else panic("one verdict sounds")
  expect times_of([verdict]) == [judged]
  expect times_of(her_slaps)[4..] == played.map(step => judged + 1200 + step * 130)
}
