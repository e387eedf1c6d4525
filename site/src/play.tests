import test_tabs { open_tab, wait }
import ./player { answer, filled_in, listen, open_checked }
import ./sound/synth { Sound }

type Listener {}

Listener is Speaker {
  fn wake(self) {}
  fn play(self, _sound: Sound, _time: Int) {}
}

test "Mabel plays the bar that's drawn, and the count leads into yours"
    with test_tabs, Speaker = Listener {} {
  tab = open_checked()
  bar = listen(tab)
  answer(tab, filled_in(bar))
  heard = Speaker.play.calls.map(call => (call.args.sound, call.args.time))
  expect times(heard, [:her_thump, :her_smack])[..4] == bar.map(step => 1440 + step * 360)
  expect times(heard, [:cowbell]) == [4320, 5040, 5760, 6480]
  expect times(heard, [:your_slap])[1..] == filled_in(bar).map(step => 7200 + step * 360)
  expect times(heard, [:slide_whistle]).size == 1 and times(heard, [:chime]).is_empty()
}

test "the sound check is twelve even slaps" with test_tabs, Speaker = Listener {} {
  tab = open_tab("/")
  tab.press("space")
  wait(12s)
  heard = Speaker.play.calls.map(call => (call.args.sound, call.args.time))
  expect times(heard, [:her_thump, :her_smack]) == List.filled_by(12, beat => 1500 + beat * 750)
  expect times(heard, [:puzzled_horn]).size == 1
}

// When these sounds were played, counting from the first press.
fn times(heard: [(Sound, Int)], sounds: [Sound]) -> List<Int> {
  heard.filter(((sound, _)) => sounds.has(sound)).map(((_, time)) => time - heard[0].1)
}

test "nothing is played with the sound off" with test_tabs, Speaker = Listener {} {
  tab = open_checked()
  tab.click("Settings")
  tab.click("Sound")
  tab.press("escape")
  answer(tab, listen(tab))
  expect Speaker.play.calls.is_empty()
}
