// Steps that the page tests of practice share. A test that uses them needs the Listener.
import test_tabs { BrowserTab, css, wait }
import ./player { answer, backward, filled_in, lane, repeated, usual_step }
import ./sound/speaker { Speaker }
import ./sound/synth { Sound }

pub fn steps_in(pattern: Str) -> List<Int> {
  [0, 1, 2, 3, 4, 5, 6, 7].filter(step => pattern[step] == 'x')
}

pub fn choose(tab: BrowserTab, lesson: Str) {
  tab.click("Practice")
  tab.click(lesson)
}

// The rosettes that Practice shows, each as "Agree, level 1: Trot".
pub fn rosettes(tab: BrowserTab) -> List<Text> {
  tab.click("Practice")
  expect tab.count(css(".lesson")) == 15
  var shown = List<Text>()
  for reply in ["Agree", "Object", "Ask why"] {
    for level in 1..=5 {
      lesson = "{reply}, level {level}"
      for pace in tab.texts(css("[aria-label='{lesson}'] small")) { shown.push("{lesson}: {pace}") }
    }
  }

  tab.press("escape")
  shown
}

pub fn standing(tab: BrowserTab) -> List<Text> { tab.texts(css(".standing p > *")) }

// What someone has heard and seen by one step before their bar. `dots` counts all that are drawn.
pub data Try {
  bar: List<Int>,
  clucks: List<Int>,
  drawn_bar: List<Int>,
  drawn_reply: List<Int>,
  dots: Int,
}

// Starts a try, and waits until one step before your bar.
pub fn attend(tab: BrowserTab, step_time: Duration = usual_step) -> Try {
  earlier = Speaker.play.calls.size
  tab.press("space")
  wait(step_time * 19)
  sounds = Speaker.play.calls[earlier..].map(call => (call.args.sound, call.args.time))
  Try {
    bar: steps_of(sounds, [:her_thump, :her_smack], 4, step_time),
    clucks: steps_of(sounds, [:cluck], 12, step_time),
    drawn_bar: lane(tab, "hers"),
    drawn_reply: ["agree", "object", "ask"].flat_map(name => lane(tab, "reply-{name}")),
    dots: tab.count(css(".slapped")),
  }
}

// Starts The Borrowed Ladder over, until its first turn has this bar.
pub fn attend_first_turn(tab: BrowserTab, bar: [Int]) {
  while attend(tab).bar != bar {
    tab.click("Stories")
    tab.click("Start The Borrowed Ladder")
  }
}

// The first sound is the press that started the try. The others have to fall exactly on a step.
fn steps_of(sounds: [(Sound, Int)], kinds: [Sound], first: Int, step_time: Duration) -> List<Int> {
  times = sounds.filter(((kind, _)) => kinds.has(kind)).map(((_, time)) => time - sounds[0].1)
  expect times.all(time => time % step_time.ms() == 0)
  times.map(time => time / step_time.ms() - first)
}

pub fn reply_to(tab: BrowserTab, bar: [Int]) -> List<Int> {
  match tab.texts(css(".lane[class*=reply-] b")).join("") {
    "Agree" => repeated(bar)
    "Object" => filled_in(bar)
    else => backward(bar)
  }
}

pub fn pass(tab: BrowserTab, step_time: Duration = usual_step, late: Duration = 0ms) -> Try {
  heard = attend(tab, step_time)
  wait(late)
  answer(tab, reply_to(tab, heard.bar), step_time)
  heard
}

pub fn pass_times(tab: BrowserTab, times: Int, step_time: Duration = usual_step) {
  for _ in 0..times { _ = pass(tab, step_time) }
}

pub fn miss(tab: BrowserTab) -> Try {
  heard = attend(tab)
  answer(tab, [])
  heard
}
