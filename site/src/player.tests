// What the page tests do and look at.
import test_tabs { BrowserTab, TestColor, css, open_blank_tab }

// Few frames keep a whole flight quick, and the plane handles the same.
pub fn open_game() -> BrowserTab {
  tab = open_blank_tab()
  tab.resize(1000, 640)
  tab.set_frame_rate(4)
  tab.visit("/")
  tab
}

fn flat_scale(tab: BrowserTab) -> F64 { tab.bounding_box(css("#flat-copy")).width / 760.0 }

// These take a place on the sheet.
pub fn point_at_sheet(tab: BrowserTab, x: Int, y: Int) {
  tab.point_at(css("#flat-copy"), F64(x) * flat_scale(tab), F64(y) * flat_scale(tab))
}

pub fn flat_color(tab: BrowserTab, x: Int, y: Int) -> TestColor {
  tab.color_at(css("#flat-copy"), F64(x) * flat_scale(tab), F64(y) * flat_scale(tab))
}

pub fn exposed(tab: BrowserTab) -> Text { tab.texts(css(".exposed span")).join("") }
pub fn tallies(tab: BrowserTab) -> List<Text> { tab.texts(css(".tallies dd")) }
pub fn water(tab: BrowserTab) -> List<Text> { tab.texts(css(".water b")) }
