// Steps that the page tests share.
import test_tabs { BrowserTab, css, open_blank_tab, wait }
import ./rules/game { Game }
import ./sound/score

const all_steps = [0, 1, 2, 3, 4, 5, 6, 7]
pub const usual_step = 360ms

fn visit_with(tab: BrowserTab, profile: Str) -> BrowserTab {
  tab.store(:local, "profile", profile)
  tab.visit("/")
  tab.set_frame_rate(10)
  tab
}

pub fn open_with(profile: Str) -> BrowserTab { visit_with(open_blank_tab(), profile) }

pub fn open_checked() -> BrowserTab { open_with(`{"delay":0}`) }

pub fn open_touch_screen(profile: Str, width: Int, height: Int) -> BrowserTab {
  tab = open_blank_tab()
  tab.add_touch_screen()
  tab.resize(width, height)
  visit_with(tab, profile)
}

// Earlier versions kept the endings with the settings. Today each has a key of its own.
pub type EndingForm = old_form | todays_form

// Each ending is a story's name, and how far it drifted.
pub fn open_with_endings(endings: [(Text, Int)], form: EndingForm) -> BrowserTab {
  if form == :old_form {
    listed = endings.map(((story, drift)) => "\{\"story\":\"{story}\",\"drift\":{drift}}")
    return open_with("\{\"delay\":0,\"endings\":[{listed.join(",")}]}")
  }

  tab = open_blank_tab()
  for (story, drift) in endings { tab.store(:local, "ending/{story}/{drift}", "earned") }
  visit_with(tab, `{"delay":0}`)
}

// Opens Last Night's Soup, as it's kept after this many agreements.
pub fn open_soup(replies: Int, frame_rate: Int = 4) -> BrowserTab {
  tab = open_checked()
  tab.store(:local, "story", soup_with(soup_turns[..replies]))
  tab.reload()
  tab.set_frame_rate(frame_rate)
  tab
}

pub fn coaching(tab: BrowserTab) -> Text { tab.texts(css(".coaching")).join("") }
pub fn subtitles(tab: BrowserTab) -> List<Text> { tab.texts(css(".subtitles p")) }
pub fn progress(tab: BrowserTab) -> Text { tab.texts(css(".progress")).join("") }
pub fn transcript(tab: BrowserTab) -> List<Text> { tab.texts(css(".transcript li")) }
pub fn label(tab: BrowserTab) -> Text { tab.texts(css("#slap strong")).join("") }

pub fn is_shrugging(tab: BrowserTab) -> Bool { tab.count(css(".friend-mabel.shrugging")) == 1 }

// The steps that are drawn with a slap in one lane of the board.
pub fn lane(tab: BrowserTab, name: Str) -> List<Int> {
  all_steps.filter(step => tab.count(css(".lane.{name} .slapped:nth-child({step + 1})")) == 1)
}

// The tests work out replies for themselves, from the bar that the page shows.
pub fn repeated(bar: [Int]) -> List<Int> { all_steps.filter(step => bar.has(step)) }
pub fn filled_in(bar: [Int]) -> List<Int> { all_steps.filter(step => not bar.has(step)) }
pub fn backward(bar: [Int]) -> List<Int> { all_steps.filter(step => bar.has(7 - step)) }

// Starts a turn, and waits until one step before your bar. It returns Mabel's bar.
pub fn listen(tab: BrowserTab, step_time: Duration = usual_step) -> List<Int> {
  tab.press("space")
  wait(step_time * 19)
  lane(tab, "hers")
}

// Goes on from `listen`, and waits for Mabel's retort.
pub fn answer(tab: BrowserTab, steps: [Int], step_time: Duration = usual_step) {
  answer_by(steps, step_time, () => tab.press("space"))
}

pub fn agree(tab: BrowserTab, times: Int) {
  for _ in 0..times { answer(tab, listen(tab)) }
}

pub fn answer_by(steps: [Int], step_time: Duration, slap: fn()) {
  for step in all_steps {
    wait(step_time)
    if steps.has(step) { slap() }
  }

  wait(2500ms)
}

// When Mabel slaps in a sound check, counting from the press that starts it.
fn check_slap_times() -> List<Int> {
  var checking = Game(:ladder)
  checking.start_check(0)
  score.cues(checking).map(cue => cue.time)
}

// Taps along with a sound check that has just started, and waits for its result.
pub fn tap_along(tab: BrowserTab, late: Duration) { tap_after(tab, check_slap_times(), late) }

pub fn tap_after(tab: BrowserTab, times: [Int], late: Duration) {
  var waited = 0ms
  for time in times {
    due = Duration.from_ms(time) + late
    wait(due - waited)
    waited = due
    tab.press("space")
  }

  while label(tab) == "Tap along" { wait(500ms) }
  wait(1500ms)
}

pub fn check_by_button(tab: BrowserTab, late: Duration) {
  tab.press("space")
  tap_along(tab, late)
}

pub fn check_from_settings(tab: BrowserTab, late: Duration) {
  tab.click("Settings")
  tab.click("Run a sound check")
  tap_along(tab, late)
}

pub fn change_setting(tab: BrowserTab, name: Str, choice: Str) {
  tab.click("Settings")
  tab.type(name, choice)
  tab.press("escape")
}

pub fn saved_setting(tab: BrowserTab, name: Str) -> Text {
  tab.click("Settings")
  shown = tab.value(name)
  tab.press("escape")
  shown
}

// The delay that Settings shows, once it's open.
pub fn shown_delay(tab: BrowserTab) -> Text {
  tab.texts(css(".delay")).join("").replace("Device delay: ", "")
}

pub fn saved_delay(tab: BrowserTab) -> Text {
  tab.click("Settings")
  shown = shown_delay(tab)
  tab.press("escape")
  shown
}

// This leaves Stories open if Start asks a question.
pub fn choose_story(tab: BrowserTab, title: Str) {
  tab.click("Stories")
  tab.click("Start {title}")
}

// These are five agreements in Last Night's Soup, as this version saves them.
pub const soup_turns = [29, 169, 141, 209, 57].map(bits => {
  "\{\"bar\":\{\"bits\":{bits}},\"played\":\{\"bits\":{bits}}}"
})

pub fn soup_with(turns: [Text]) -> Text { "\{\"story\":\"soup\",\"turns\":[{turns.join(",")}]}" }
