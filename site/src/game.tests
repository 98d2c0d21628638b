// Where each letter leads, on the page.
import test_tabs
import ./luck { Luck }
import ./player {
  buttons, dip_the_nose, fly_unsteered, hearts, is_showing, kept_words, open_game, read_out, reply,
  wait_for_the_reply,
}
import ./rules/correspondence { Flying }
import ./storyteller { begin_with, cake }
import ./twin { KnownRain, fly_and_wash, throw_note }

with test_tabs, Luck = KnownRain { number: 3 }

test "three hearts lead to the warm note, and lemon to its third" {
  set_time_limit(240s)
  tab = open_game()
  fly_and_wash(tab, cake(:opening), [])
  expect hearts(tab) == "3 of 3 hearts" and tab.is_focused("Write back")
  expect buttons(tab) == ["Write back", "Next story", "Try again"]
  tab.click("Write back")

  fly_and_wash(tab, cake(:warm), ["ginger"])
  (words, lines) = (read_out(tab), reply(tab))
  expect hearts(tab) == "3 of 3 hearts"
  expect lines.has("Lemon! I shall stand by the oven and not touch anything.")
  expect not lines.join(" ").lower_ascii().contains("ginger")
  tab.click("Write back")
  expect is_showing(tab, cake(:third(:first)))

  // The same words get the same reply in a note of one's own, which has no story.
  (saved, kept) = (tab.stored(:unsent, "letters"), kept_words(tab))
  _ = throw_note(tab, words)
  dip_the_nose(tab)
  wait_for_the_reply(tab)
  expect read_out(tab) == words and reply(tab) == lines and buttons(tab) == ["Try again"]
  expect saved is not none and tab.stored(:unsent, "letters") == saved
  expect kept[1..] == [words] and kept_words(tab) == kept
}

test "a plane that's left alone leads to the sore note, and lemon to the same third" {
  set_time_limit(240s)
  tab = open_game()
  fly_unsteered(tab)
  expect hearts(tab) == "0 of 3 hearts"
  tab.click("Write back")
  fly_and_wash(tab, cake(:sore), ["ginger"])
  expect hearts(tab) == "3 of 3 hearts"
  tab.click("Write back")
  expect is_showing(tab, cake(:third(:first)))

  // A later note's hearts don't go on the story's button.
  expect tab.attribute("The cake, 0 of 3 hearts", "aria-pressed") == "true"
}

test "ginger leads to the other third note" {
  set_time_limit(120s)
  tab = open_game()
  begin_with(tab, [(:opening, :keep_both)])
  fly_and_wash(tab, cake(:warm), ["lemon"])
  tab.click("Write back")
  expect is_showing(tab, cake(:third(:second)))
}

test "a story opens at the note that it's waiting on, or at the start if it's finished" {
  set_time_limit(120s)
  tab = open_game()
  told: List<(Chapter, Flying)> = [
    (:opening, :dry), (:sore, :keep(:second)), (:third(:second), :keep(:first)),
  ]
  for (letters, waiting) in [
    (told[..1].list(), Chapter.sore),
    (told[..2].list(), Chapter.third(:second)),
    (told[..2] + [(:third(:second), :keep_both)], Chapter.third(:second)),
    (told, Chapter.opening),
  ] {
    begin_with(tab, letters)
    expect is_showing(tab, cake(waiting))
    tab.click("The job, 0 of 3 hearts")
    expect is_showing(tab, notes.all[3])
    tab.click("The cake, 0 of 3 hearts")
    expect is_showing(tab, cake(waiting))
  }
}
