// Starting and pausing a flight, and where each letter leads.
import test_tabs { wait }
import ./luck { Luck }
import ./player {
  buttons, dip_the_nose, dry_paper, exposed, flat_color, fly_unsteered, hearts, is_showing,
  kept_words, open_game, point_at_sheet, read_out, reply, story_hearts, tallies, wait_for_the_reply,
  water,
}
import ./rules/correspondence { Flying }
import ./rules/stories/job
import ./rules/story { Chapter }
import ./storyteller { begin_with, cake }
import ./twin { KnownRain, fly_and_wash, throw_note }

with test_tabs, Luck = KnownRain { number: 3 }

test "nothing moves or gets wet until the flight starts" {
  tab = open_game()
  point_at_sheet(tab, 500, 532)
  wait(5s)
  expect exposed(tab) == "will · never"
  expect tallies(tab) == ["4 of 4", "5 of 5"] and water(tab) == ["0 drops", "0 drops"]
  expect flat_color(tab, 372, 404).r < 245 and flat_color(tab, 200, 685) == dry_paper
}

test "a pause stops the rain, and pointing meanwhile doesn't move the stick" {
  tab = open_game()
  tab.click("Fly it")
  point_at_sheet(tab, 465, 308)
  wait(4s)
  tab.press("escape")
  before = water(tab)
  point_at_sheet(tab, 200, 532)
  wait(3s)
  expect water(tab) == before and before != ["0 drops", "0 drops"]
  tab.click("Fly on")
  wait(5s)
  expect water(tab) == ["0 drops", "30 drops"]
}

test "leaving the tab pauses the game, and lets go of the keys" {
  tab = open_game()
  tab.click("Fly it")
  tab.key_down("left")
  tab.hide()
  tab.show()
  tab.click("Fly on")
  wait(2s)
  expect exposed(tab) == "will · never"
}

test "starting again gives a dry letter and a level plane" {
  tab = open_game()
  tab.click("Fly it")
  point_at_sheet(tab, 465, 308)
  wait(5s)
  tab.press("p")
  tab.click("Start again")
  wait(1s)
  expect tallies(tab) == ["4 of 4", "5 of 5"] and water(tab) == ["0 drops", "0 drops"]
  expect exposed(tab) == "will · never"
}

test "three hearts lead to the warm note, and lemon to its third" {
  set_time_limit(240s)
  tab = open_game()
  fly_and_wash(tab, cake(:opening), [])
  expect hearts(tab) == "3 of 3 hearts" and tab.is_focused("Write back")
  expect buttons(tab) == ["Write back", "Next story", "Try again"]
  tab.click("Write back")

  fly_and_wash(tab, cake(:warm), ["ginger"])
  (words, lines) = (read_out(tab), reply(tab))
  expect hearts(tab) == "3 of 3 hearts"
  expect lines.has("Lemon! I shall stand by the oven and not touch anything.")
  expect not lines.join(" ").lower_ascii().contains("ginger")
  tab.click("Write back")
  expect is_showing(tab, cake(:third(:first)))

  // The same words get the same reply in a note of one's own, which has no story.
  (saved, kept) = (tab.stored(:unsent, "letters"), kept_words(tab))
  _ = throw_note(tab, words)
  dip_the_nose(tab)
  wait_for_the_reply(tab)
  expect read_out(tab) == words and reply(tab) == lines and buttons(tab) == ["Try again"]
  expect saved is not none and tab.stored(:unsent, "letters") == saved
  expect kept[1..] == [words] and kept_words(tab) == kept
}

test "a plane that's left alone leads to the sore note, and lemon to the same third" {
  set_time_limit(240s)
  tab = open_game()
  fly_unsteered(tab)
  expect hearts(tab) == "0 of 3 hearts"
  tab.click("Write back")
  fly_and_wash(tab, cake(:sore), ["ginger"])
  expect hearts(tab) == "3 of 3 hearts"
  tab.click("Write back")
  expect is_showing(tab, cake(:third(:first)))

  // A later note's hearts don't go on the story's button.
  expect tab.attribute("The cake, 0 of 3 hearts", "aria-pressed") == "true"
}

test "ginger leads to the other third note" {
  set_time_limit(120s)
  tab = open_game()
  begin_with(tab, [(:opening, :keep_both)])
  fly_and_wash(tab, cake(:warm), ["lemon"])
  tab.click("Write back")
  expect is_showing(tab, cake(:third(:second)))
}

test "a story opens at the note that it's waiting on, or at the start if it's finished" {
  set_time_limit(120s)
  tab = open_game()
  told: List<(Chapter, Flying)> = [
    (:opening, :dry), (:sore, :keep(:second)), (:third(:second), :keep(:first)),
  ]
  for (letters, waiting) in [
    (told[..1].list(), Chapter.sore),
    (told[..2].list(), Chapter.third(:second)),
    (told[..2] + [(:third(:second), :keep_both)], Chapter.third(:second)),
    (told, Chapter.opening),
  ] {
    begin_with(tab, letters)
    expect is_showing(tab, cake(waiting))
    tab.click("The job, 0 of 3 hearts")
    expect is_showing(tab, job.quarrel.note(:opening))
    tab.click("The cake, 0 of 3 hearts")
    expect is_showing(tab, cake(waiting))
  }
}

test "a tab follows The cake as another tab plays it, unless its own note has been chosen" {
  set_time_limit(120s)
  (untouched, pressed, playing) = (open_game(), open_game(), open_game())
  pressed.click("The cake, 0 of 3 hearts")
  fly_and_wash(playing, cake(:opening), [])
  expect is_showing(untouched, cake(:warm)) and is_showing(pressed, cake(:opening))
  for tab in [untouched, pressed] { expect story_hearts(tab) == [3, 0, 0, 0, 0] }
}
