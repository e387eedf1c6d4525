import test_tabs { BoundingBox, BrowserTab, css, role }
import ../player { Listener, agree, label, open_checked }
import ../sound/speaker { Speaker }

with test_tabs, Speaker = Listener {}

const sizes = [(360, 640), (390, 664), (667, 375), (1366, 650)]

fn button_places(tab: BrowserTab) -> List<BoundingBox> {
  sizes.map(((width, height)) => {
    tab.resize(width, height)
    tab.bounding_box(css("#slap"))
  })
}

fn expect_in_plain_sight(tab: BrowserTab) {
  for (width, height) in sizes {
    tab.resize(width, height)
    for box in tab.bounding_boxes(role(:alert)) {
      expect 0.0 <= box.x and box.x + box.width <= F64(width)
      expect 0.0 <= box.y and box.y + box.height <= F64(height)
      needed = tab.bounding_boxes(css("#slap, .panel, .subtitles, .masthead > button"))
      expect not needed.any(part => part.overlaps(box))
    }
  }
}

test "the warning that the story wasn't saved is in sight, and the button stays put" {
  set_time_limit(120s)
  tab = open_checked()
  places = button_places(tab)
  tab.set_storage_full(true)
  agree(tab, 1)
  expect_in_plain_sight(tab)
  expect button_places(tab) == places
  tab.tap(css("#slap"))
  expect label(tab) == "Listen"
}
