// What the page tests do and look at.
import test_tabs { BoundingBox, BrowserTab, TestColor, becomes_true, css, open_blank_tab }

// Few frames keep a whole flight quick, and the plane handles the same.
pub fn open_game() -> BrowserTab {
  tab = open_blank_tab()
  tab.resize(1000, 640)
  tab.set_frame_rate(4)
  tab.visit("/")
  tab
}

pub fn open_on_a_phone(width: Int, height: Int) -> BrowserTab {
  tab = open_blank_tab()
  tab.add_touch_screen()
  tab.resize(width, height)
  tab.set_frame_rate(4)
  tab.visit("/")
  tab
}

pub fn flat_scale(tab: BrowserTab) -> F64 { tab.bounding_box(css("#flat-copy")).width / 760.0 }

// These take a place on the sheet.
pub fn point_at_sheet(tab: BrowserTab, x: Int, y: Int) {
  tab.point_at(css("#flat-copy"), F64(x) * flat_scale(tab), F64(y) * flat_scale(tab))
}

pub fn flat_color(tab: BrowserTab, x: Int, y: Int) -> TestColor {
  tab.color_at(css("#flat-copy"), F64(x) * flat_scale(tab), F64(y) * flat_scale(tab))
}

pub fn exposed(tab: BrowserTab) -> Text { tab.texts(css(".exposed span")).join("") }
pub fn tallies(tab: BrowserTab) -> List<Text> { tab.texts(css(".tallies dd")) }
pub fn water(tab: BrowserTab) -> List<Text> { tab.texts(css(".water b")) }

pub fn read_out(tab: BrowserTab) -> Text { tab.texts(css(".reading span:not(.unread)")).join(" ") }
pub fn reply(tab: BrowserTab) -> List<Text> { tab.texts(css("#reply p")) }

pub fn screen_of(width: Int, height: Int) -> BoundingBox {
  BoundingBox { x: 0.0, y: 0.0, width: F64(width), height: F64(height) }
}

// Whether all of the target is inside the frame, as the page is scrolled now.
pub fn is_inside(tab: BrowserTab, target: Str, frame: BoundingBox) -> Bool {
  box = tab.bounding_box(target)
  frame.x <= box.x
    and box.x + box.width <= frame.x + frame.width
    and frame.y <= box.y
    and box.y + box.height <= frame.y + frame.height
}

pub fn wait_to_arrive(tab: BrowserTab) {
  expect becomes_true(60s, () => tab.is_visible("Skip to the reply"))
}

// Holds each of the first note's rude words in the rain until it's gone, and then dips the nose.
pub fn wash_the_cake_note(tab: BrowserTab) {
  for i, (x, y) in [(465, 308), (290, 364), (432, 420), (470, 476)] {
    point_at_sheet(tab, x, y)
    expect becomes_true(10s, () => tallies(tab)[0] == "{3 - i} of 4")
  }

  point_at_sheet(tab, 380, 40)
}
