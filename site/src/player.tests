// Steps that the page tests share.
import test_tabs { BrowserTab, css, open_blank_tab, wait }

pub fn open_with(profile: Str) -> BrowserTab {
  tab = open_blank_tab()
  tab.store(:local, "profile", profile)
  tab.visit("/")
  tab.set_frame_rate(10)
  tab
}

pub fn open_checked() -> BrowserTab { open_with(`{"delay":0}`) }

pub fn coaching(tab: BrowserTab) -> Text { tab.texts(css(".coaching")).join("") }
pub fn subtitles(tab: BrowserTab) -> List<Text> { tab.texts(css(".subtitles p")) }
pub fn label(tab: BrowserTab) -> Text { tab.texts(css("#slap strong")).join("") }

// Taps along with a sound check that has just started, and waits for its result.
pub fn tap_along(tab: BrowserTab, late: Duration) {
  wait(1500ms + late)
  for _ in 0..12 {
    tab.press("space")
    wait(750ms)
  }

  wait(1500ms)
}
