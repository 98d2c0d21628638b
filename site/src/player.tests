// What a player does and sees. A page test starts here, and needs no more unless it has to wash out
// certain words (twin.tests) or begin partway through a story (storyteller.tests).
import test_tabs { BoundingBox, BrowserTab, TestColor, becomes_true, css, open_blank_tab, wait }
import ./rules/note { Note }
import ./rules/sheet { Spot }

// Few frames keep a whole flight quick, and the plane handles the same.
pub fn open_game() -> BrowserTab {
  tab = open_blank_tab()
  tab.resize(1000, 640)
  tab.set_frame_rate(4)
  tab.visit("/")
  tab
}

pub fn open_on_a_phone(width: Int, height: Int) -> BrowserTab {
  tab = open_blank_tab()
  tab.add_touch_screen()
  tab.resize(width, height)
  tab.set_frame_rate(4)
  tab.visit("/")
  tab
}

pub fn flat_scale(tab: BrowserTab) -> F64 { tab.bounding_box(css("#flat-copy")).width / 760.0 }

// These take a place on the sheet.
pub fn point_at_sheet(tab: BrowserTab, x: Int, y: Int) {
  tab.point_at(css("#flat-copy"), F64(x) * flat_scale(tab), F64(y) * flat_scale(tab))
}

pub fn flat_color(tab: BrowserTab, x: Int, y: Int) -> TestColor {
  tab.color_at(css("#flat-copy"), F64(x) * flat_scale(tab), F64(y) * flat_scale(tab))
}

pub const dry_paper = TestColor { r: 251, g: 245, b: 230, a: 255 }

// Pointing here keeps every word dry.
pub const nose = Spot { x: 380, y: 5 }

pub fn dip_the_nose(tab: BrowserTab) { point_at_sheet(tab, nose.x, nose.y) }

pub fn wait_to_arrive(tab: BrowserTab) {
  expect becomes_true(60s, () => tab.is_visible("Skip to the reply"))
}

pub fn wait_for_the_reply(tab: BrowserTab) {
  wait_to_arrive(tab)
  tab.click("Skip to the reply")
  wait(1s)
}

pub fn fly_unsteered(tab: BrowserTab) {
  tab.click("Fly it")
  wait_for_the_reply(tab)
}

// Whether this is the note on the flat copy, and it's dry.
pub fn is_showing(tab: BrowserTab, note: Note) -> Bool {
  tab.name_of(css("#flat-copy")) == "The letter, unfolded. It reads: {note.text}"
}

pub fn exposed(tab: BrowserTab) -> Text { tab.texts(css(".exposed span")).join("") }
pub fn tallies(tab: BrowserTab) -> List<Text> { tab.texts(css(".tallies dd")) }
pub fn water(tab: BrowserTab) -> List<Text> { tab.texts(css(".water b")) }

pub fn read_out(tab: BrowserTab) -> Text { tab.texts(css(".reading span:not(.unread)")).join(" ") }
pub fn reply(tab: BrowserTab) -> List<Text> { tab.texts(css("#reply p")) }
pub fn hearts(tab: BrowserTab) -> Text { tab.name_of(css(".answer .hearts")) }
pub fn buttons(tab: BrowserTab) -> List<Text> { tab.texts(css(".cards button")) }

// The hearts on each story's button, whose icons and label have to agree.
pub fn story_hearts(tab: BrowserTab) -> List<Int> {
  titles = ["The cake", "The trumpet", "The scarf", "The job", "The question"]
  List.filled_by(5, i => {
    button = "nav button:nth-of-type({i + 1})"
    won = tab.count(css("{button} .won"))
    expect tab.name_of(css(button)) == "{titles[i]}, {won} of 3 hearts"
    won
  })
}

// These open Letters, and close it again.
pub fn kept_words(tab: BrowserTab) -> List<Text> { texts_in_letters(tab, ".kept .words") }
pub fn endings_found(tab: BrowserTab) -> List<Text> { texts_in_letters(tab, ".found") }

fn texts_in_letters(tab: BrowserTab, selector: Str) -> List<Text> {
  tab.click("Letters")
  texts = tab.texts(css(selector))
  tab.click("Close")
  texts
}

pub fn screen_of(width: Int, height: Int) -> BoundingBox {
  BoundingBox { x: 0.0, y: 0.0, width: F64(width), height: F64(height) }
}

// Whether all of the target is inside the frame, as the page is scrolled now.
pub fn is_inside(tab: BrowserTab, target: Str, frame: BoundingBox) -> Bool {
  box = tab.bounding_box(target)
  frame.x <= box.x
    and box.x + box.width <= frame.x + frame.width
    and frame.y <= box.y
    and box.y + box.height <= frame.y + frame.height
}
