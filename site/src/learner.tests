// Steps that the page tests of practice share. A test that uses them needs the Listener.
import test_tabs { BrowserTab, css, wait }
import ./listener { her_slaps, sound_count, times_of }
import ./player { answer, backward, choose_story, filled_in, lane, listen, repeated, usual_step }

pub fn steps_in(pattern: Str) -> List<Int> {
  [0, 1, 2, 3, 4, 5, 6, 7].filter(step => pattern[step] == 'x')
}

// This is a lesson, or a reply to rehearse.
pub fn choose_practice(tab: BrowserTab, name: Str) {
  tab.click("Practice")
  tab.click(name)
}

// The rosettes that Practice shows, each as "Agree, level 1: Trot".
pub fn rosettes(tab: BrowserTab) -> List<Text> {
  tab.click("Practice")
  expect tab.count(css(".lesson")) == 15
  var shown = List<Text>()
  for reply in ["Agree", "Object", "Ask why"] {
    for level in 1..=5 {
      lesson = "{reply}, level {level}"
      for pace in tab.texts(css("[aria-label='{lesson}'] small")) { shown.push("{lesson}: {pace}") }
    }
  }

  tab.press("escape")
  shown
}

pub fn standing(tab: BrowserTab) -> List<Text> { tab.texts(css(".standing p > *")) }

// What someone has heard and seen by one step before their bar. `dots` counts all that are drawn.
pub data Try {
  bar: List<Int>,
  clucks: List<Int>,
  drawn_bar: List<Int>,
  drawn_reply: List<Int>,
  dots: Int,
}

// Starts a try, and waits until one step before your bar.
pub fn attend(tab: BrowserTab, step_time: Duration = usual_step) -> Try {
  earlier = sound_count()
  drawn_bar = listen(tab, step_time)
  Try {
    bar: steps_at(times_of(her_slaps, since: earlier), 4, step_time),
    clucks: steps_at(times_of([:cluck], since: earlier), 12, step_time),
    drawn_bar,
    drawn_reply: ["agree", "object", "ask"].flat_map(name => lane(tab, "reply-{name}")),
    dots: tab.count(css(".slapped")),
  }
}

// Starts The Borrowed Ladder over, until its first turn has this bar.
pub fn attend_first_turn(tab: BrowserTab, bar: [Int]) {
  while attend(tab).bar != bar { choose_story(tab, "The Borrowed Ladder") }
}

// The times count from the press that started the try, and have to fall exactly on a step.
fn steps_at(times: [Int], first: Int, step_time: Duration) -> List<Int> {
  expect times.all(time => time % step_time.ms() == 0)
  times.map(time => time / step_time.ms() - first)
}

pub fn reply_to(tab: BrowserTab, bar: [Int]) -> List<Int> {
  match tab.texts(css(".lane[class*=reply-] b")).join("") {
    "Agree" => repeated(bar)
    "Object" => filled_in(bar)
    else => backward(bar)
  }
}

pub fn pass(tab: BrowserTab, step_time: Duration = usual_step, late: Duration = 0ms) -> Try {
  heard = attend(tab, step_time)
  wait(late)
  answer(tab, reply_to(tab, heard.bar), step_time)
  heard
}

pub fn pass_times(tab: BrowserTab, times: Int, step_time: Duration = usual_step) {
  for _ in 0..times { _ = pass(tab, step_time) }
}

pub fn miss(tab: BrowserTab) -> Try {
  heard = attend(tab)
  answer(tab, [])
  heard
}
