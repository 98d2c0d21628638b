import json
import test_tabs { BrowserTab, TestColor, css, wait }
import ../luck { Luck }
import ../player {
  dry_paper, endings_found, fly_unsteered, is_inside, is_showing, kept_words, open_game,
  open_on_a_phone, read_out, reply, screen_of, water,
}
import ../rules/archive { finished }
import ../rules/sheet { Spot }
import ../rules/stories/question
import ../rules/story { Chapter }
import ../storyteller { begin_with, cake }
import ../twin { KnownRain, fly_and_wash }

with test_tabs, Luck = KnownRain { number: 3 }

test "a new browser has no letter, and no ending" {
  tab = open_game()
  expect endings_found(tab) == List.filled(5, "0 of 4 endings")
  tab.click("Letters")
  expect tab.texts(css("dialog h3"))
    == ["The cake", "The trumpet", "The scarf", "The job", "The question"]
  expect tab.count(css(".kept")) == 0 and tab.count(css("p", text: "No letter yet.")) == 5
}

// The colors at these places on one of the cake's sheets.
fn colors_at(tab: BrowserTab, position: Int, spots: [Spot]) -> List<TestColor> {
  canvas = css(".kept:nth-of-type({position + 1}) canvas")
  scale = tab.bounding_box(canvas).width / 760.0
  spots.map(spot => tab.color_at(canvas, F64(spot.x) * scale, F64(spot.y) * scale))
}

test "a story is kept mark for mark, until its first letter arrives again" {
  set_time_limit(300s)
  tab = open_game()
  var marks = List<List<Spot>>(), words = List<Text>(), lines = List<Text>()
  for (chapter, unwanted) in [(Chapter.opening, ""), (:warm, "ginger"), (:third(:first), "vicar")] {
    marks.push(fly_and_wash(tab, cake(chapter), [unwanted]).letter.marks)
    words.push(read_out(tab))
    lines.extend(reply(tab))
    if chapter is not :third(_) { tab.click("Write back") }
  }

  tab.click("Letters")
  colors = List.filled_by(3, i => colors_at(tab, i, marks[i]))
  for i, painted in colors {
    expect not painted.has(dry_paper)
      and colors_at(tab, i, [Spot { x: 200, y: 685 }]) == [dry_paper]
  }

  // Neither a reload nor an abandoned flight changes it.
  tab.reload()
  tab.click("Letters")
  tab.click("Fly again: First letter to Sam")
  tab.click("Fly it")
  wait(5s)
  tab.reload()
  tab.click("Letters")
  expect tab.texts(css(".kept .words")) == words and tab.texts(css(".kept blockquote p")) == lines
  expect tab.count(css(".kept .won")) == 9
  for i, spots in marks {
    expect colors_at(tab, i, spots) == colors[i]
    expect tab.name_of(css(".kept:nth-of-type({i + 1}) canvas"))
      == "The sheet, with {spots.size} marks of rain"
  }

  // This finds a second ending.
  tab.click("Fly again: Third letter to Sam")
  fly_and_wash(tab, cake(:third(:first)), ["landlord"])

  tab.click("Letters")
  tab.click("Fly again: First letter to Sam")
  fly_unsteered(tab)
  expect kept_words(tab) == [read_out(tab)]
  tab.reload()
  tab.click("The cake, 3 of 3 hearts")
  expect is_showing(tab, cake(:sore))
  expect endings_found(tab)[..2] == ["2 of 4 endings", "0 of 4 endings"]
  tab.click("Letters")
  expect tab.texts(css(".ending h3")) == ["The sermon", "The rent"]
  expect tab.has_text(css(".ending"), "payable in sponge") and tab.count(css(".kept .won")) == 0
}

test "a sheet is painted again when another tab replaces its letter" {
  tab = open_game()
  begin_with(tab, [(:opening, :dry)])
  tab.click("Letters")
  greedy = [Spot { x: 465, y: 308 }]
  dry = colors_at(tab, 0, greedy)
  begin_with(open_game(), [(:opening, :keep_both)])
  wait(250ms)
  expect not tab.has_text(css(".kept .words"), "greedy") and colors_at(tab, 0, greedy) != dry
}

test "opening Letters pauses the plane, and no drop lands until the player flies on" {
  set_time_limit(120s)
  tab = open_on_a_phone(320, 568)
  tab.tap("Fly it")
  wait(4s)
  tab.tap("Letters")
  before = water(tab)
  tab.press("p")
  wait(3s)
  if each(true, false) { tab.tap("Close") } else { tab.press("escape") }
  wait(3s)
  expect water(tab) == before and before != ["0 drops", "0 drops"]
  tab.tap("Fly on")
  wait(2s)
  expect water(tab) != before
}

test "fifteen letters fit a small phone, and the last can be flown again" {
  set_time_limit(120s)
  tab = open_on_a_phone(320, 568)
  tab.store(:unsent, "letters", json.encode(finished(stories.all)))
  expect endings_found(tab) == List.filled(5, "1 of 4 endings")
  tab.tap("Letters")
  expect tab.count(css(".kept")) == 15
  expect not tab.overflows_horizontally(css("html, dialog, dialog section, .kept"))
  tab.focus("Fly again: Third letter to Robin")
  for target in [css("dialog"), "Close", "Fly again: Third letter to Robin"] {
    expect is_inside(tab, target, screen_of(320, 568))
  }

  tab.tap("Fly again: Third letter to Robin")
  expect is_showing(tab, question.quarrel.note(:third(:first))) and tab.is_focused("Fly it")
}

test "a letter can be flown again by keyboard, even if it's the note that's showing" {
  tab = open_game()
  begin_with(tab, [(:opening, :dry), (:sore, :keep_both)])
  tab.press_in("Letters", "enter")
  for key in ["tab", "tab", "enter"] { tab.press(key) }
  expect is_showing(tab, cake(:sore)) and tab.is_focused("Fly it")
}
