import random
import test_tabs { css, wait }
import ../luck { Luck }
import ../player {
  buttons, dip_the_nose, is_inside, kept_words, open_game, read_out, reply, story_hearts, tallies,
  wait_to_arrive, water,
}
import ../storyteller { cake }
import ../twin { KnownRain, shelter_to_the_window, throw_note, wash }

with test_tabs

test "a note of one's own is flown and answered like the others" {
  set_time_limit(120s)
  tab = open_game()
  tab.click("Write your own")
  tab.type("To", " Zoë ")
  tab.type("Note", "Zoë, you lazy, lovely <b>thing</b>")
  expect tab.texts(css("dialog dd")) == ["lazy", "lovely"]
  tab.click("Fold it")
  expect tallies(tab) == ["1 of 1", "1 of 1"]
  tab.click("Fly it")
  dip_the_nose(tab)
  wait_to_arrive(tab)
  tab.click("Skip to the reply")
  expect read_out(tab) == "Zoë, you lazy, lovely <b>thing</b>" and tab.is_visible("Zoë writes back")
  expect reply(tab)[1] == "“Lazy”? I shall remember that."
  expect not tab.is_visible("Next story") and tab.stored_keys(:unsent).is_empty()
}

test "a note of one's own wins nothing, even if it's a story's note word for word"
    with Luck = KnownRain { number: 3 } {
  set_time_limit(120s)
  tab = open_game()
  tab.click("Write your own")
  expect tab.texts(css("dialog dd")) == ["none yet", "none yet"]
  tab.click("Cancel")
  var twin = throw_note(tab, cake(:opening).text)
  wash(tab, edit twin, ["greedy,", "thieving,", "never", "stupid"])
  shelter_to_the_window(tab, edit twin)
  expect reply(tab)[0] == "Dearest Jo," and buttons(tab) == ["Try again"]
  expect story_hearts(tab) == [0, 0, 0, 0, 0] and kept_words(tab).is_empty()
}

test "a note can't be folded until it has words that fit, and someone to go to" {
  tab = open_game()
  tab.click("Write your own")
  expect tab.is_disabled("Fold it") and tab.is_visible("Write something that you'll regret.")
  tab.type("Note", "You oaf")
  tab.press_in("To", "enter")
  expect tab.is_disabled("Fold it") and tab.is_visible("Say who it's for.")
  tab.type("To", "Al")
  expect tab.is_enabled("Fold it")
  tab.type("Note", "oaf ".repeat(90))
  expect tab.is_disabled("Fold it")
  expect tab.is_visible("That won't fit on the plane. Take some of it back.")
}

test "writing pauses a flight, and canceling keeps both the flight and the draft" {
  tab = open_game()
  tab.click("Fly it")
  wait(1s)
  tab.click("Write your own")
  tab.type("Note", "You oaf")
  tab.press_in("Note", "p")
  wait(5s)
  tab.press("escape")
  expect tab.is_visible("Fly on") and water(tab) == ["0 drops", "0 drops"]
  tab.click("Write your own")
  expect tab.value("Note").starts_with("You oaf")
}

test "words that are joined are each listed and counted" {
  tab = open_game()
  tab.click("Write your own")
  tab.type("To", "Al")
  tab.type("Note", "You lazy,lovely oaf—sorry...thanks")
  expect tab.texts(css("dialog dd")) == ["lazy, oaf", "lovely, sorry, thanks"]
  tab.click("Fold it")
  expect tallies(tab) == ["2 of 2", "3 of 3"]
}

test "the dialog, the counters, the reading and the reply agree on a denial and a plural" {
  set_time_limit(120s)
  tab = open_game()
  tab.click("Write your own")
  tab.type("To", "Al")
  tab.type("Note", "This isn't love, you idiots")
  expect tab.texts(css("dialog dd")) == ["isn't, idiots", "love"]
  tab.click("Fold it")
  expect tallies(tab) == ["2 of 2", "1 of 1"]
  tab.click("Fly it")
  dip_the_nose(tab)
  wait_to_arrive(tab)
  tab.click("Skip to the reply")
  expect read_out(tab) == "This isn't love, you idiots"
  expect tab.texts(css(".reading .rude")) == ["isn't", "idiots"]
  expect tab.texts(css(".reading .kind")) == ["love,"]
  expect reply(tab)[1..3] == [
    "“Isn't”? I shall remember that.",
    "“Idiots”? This from someone who posts letters out of a window.",
  ]
  expect tab.is_visible("Hurt") and tab.name_of(css(".verdict .hearts")) == "0 of 3 hearts"
}

test "a long paste keeps its end" {
  pasted = "Dear Al, I am sorry.{" ".repeat(390)}You oaf"
  tab = open_game()
  tab.click("Write your own")
  tab.type("To", "Al")
  tab.paste("Note", pasted)
  expect tab.value("Note").size == 417 and tab.value("Note") == pasted
  expect tab.texts(css("dialog dd")) == ["oaf", "dear, sorry"]
  tab.click("Fold it")
  expect tab.name_of(css("#flat-copy")).ends_with("It reads: Dear Al, I am sorry. You oaf")
}

test "a paste that's far too long is kept and refused, and can be canceled" {
  set_time_limit(120s)
  pasted = "oaf ".repeat(5000)
  tab = open_game()
  tab.click("Write your own")
  tab.type("To", "Al")
  tab.paste("Note", pasted)
  expect tab.value("Note").size == 20000 and tab.value("Note") == pasted
  expect tab.is_visible("That won't fit on the plane. Take some of it back.")
  expect tab.is_disabled("Fold it")
  tab.click("Cancel")
  expect not tab.is_visible("Fold it") and tab.is_visible("Fly it")
}

test "a name stops at 20 characters" {
  tab = open_game()
  tab.click("Write your own")
  tab.paste("To", "Bartholomew Featherstone")
  expect tab.value("To") == "Bartholomew Feathers"
}

test "whatever is pasted is all kept, and leaves the advice and the buttons in view" {
  set_time_limit(120s)
  (width, height) = each((320, 568), (1000, 640))
  var rng = random.new(width), pasted = ""
  var pieces = ["oaf ", "Love,\n", "én't", "😡", " ", "\n"]
  rng.shuffle(edit pieces)
  tab = open_game()
  tab.resize(width, height)
  tab.click("Write your own")
  for piece in pieces {
    more = piece.repeat(500 + rng.below(2000))
    tab.paste("Note", more)
    pasted.add(more)
    expect tab.value("Note").size == pasted.size and tab.value("Note") == pasted
    expect not tab.overflows_horizontally(css("dialog, dialog dd"))
    for target in ["Note", css("dialog [role=status]"), "Cancel", "Fold it"] {
      expect is_inside(tab, target, tab.bounding_box(css("dialog")))
    }
  }

  tab.reload()
  tab.click("Write your own")
  expect tab.value("Note") == pasted
}
