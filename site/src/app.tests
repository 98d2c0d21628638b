import test_tabs { BrowserTab, TestColor, css, open_tab, wait }

with test_tabs

// The flat copy's color at a place on the sheet.
fn flat_color(tab: BrowserTab, x: F64, y: F64) -> TestColor {
  scale = tab.bounding_box(css("#flat-copy")).width / 760.0
  tab.color_at(css("#flat-copy"), x * scale, y * scale)
}

const dry_paper = TestColor { r: 251, g: 245, b: 230, a: 255 }

test "the flat copy rings the exposed part, and leaves the rest of the paper alone" {
  tab = open_tab("/")
  wait(100ms)
  expect flat_color(tab, 392.0, 402.0).r < 245
  expect flat_color(tab, 200.0, 685.0) == dry_paper
}
