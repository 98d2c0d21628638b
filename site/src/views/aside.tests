import test_tabs { BrowserTab, css }
import ../luck { Luck }
import ../player { buttons, is_showing, kept_words, open_game, read_out, reply }
import ../rules/correspondence { Flying }
import ../rules/pilot { rude_words }
import ../rules/stories/question
import ../rules/story { Chapter }
import ../storyteller { begin_with, cake }
import ../twin { KnownRain, fly_and_wash, shelter_to_the_window, throw, wash }

with test_tabs, Luck = KnownRain { number: 3 }

fn aside(tab: BrowserTab) -> List<Text> { tab.texts(css(".aside :is(h3, p), .aside small")) }

test "a letter that settles nothing leaves the story waiting, and the page says why" {
  set_time_limit(240s)
  doubt = each(Doubt.both_words, :neither_word, :too_few_hearts)
  rude = rude_words(cake(:warm))
  (washed, verdict, why) = match doubt {
    :both_words => (
      rude,
      "All is forgiven",
      "Both words arrived. It needs just one, “lemon” or “ginger”, so wash the other out.",
    )
    :neither_word => (
      rude + ["lemon", "ginger"],
      "All is forgiven",
      "Neither word arrived. It needs “lemon” or “ginger”, so keep one of them dry.",
    )
    :too_few_hearts => (
      rude[1..] + ["ginger"],
      "Wary",
      "It takes two hearts to settle on “lemon” or “ginger”: no rude word, and a kind one.",
    )
  }

  tab = open_game()
  begin_with(tab, [(:opening, :keep_both)])
  var twin = throw(tab, cake(:warm))
  wash(tab, edit twin, washed)
  shelter_to_the_window(tab, edit twin)

  expect tab.texts(css(".verdict b")) == [verdict] and aside(tab) == ["The story waits", why]
  about_the_choice =
    reply(tab).filter(line => ["lemon", "ginger"].any(it => line.lower_ascii().contains(it)))
  if doubt == :both_words {
    expect about_the_choice == ["But you wrote both “lemon” and “ginger”. Which did you mean?"]
    expect tab.texts(css(".reading .pair")) == ["lemon", "ginger"]
  } else {
    expect about_the_choice.is_empty()
  }

  expect buttons(tab) == ["Next story", "Try again"] and tab.is_focused("Try again")
  expect kept_words(tab)[1..] == [read_out(tab)]
  tab.reload()
  tab.click("The cake, 3 of 3 hearts")
  expect is_showing(tab, cake(:warm))
}

test "a third note's words have an ending each, which is counted once" {
  set_time_limit(240s)
  third = cake(:third(:first))
  tab = open_game()
  begin_with(tab, [(:opening, :keep_both), (:warm, :keep(:first))])
  fly_and_wash(tab, third, ["landlord"])
  expect aside(tab) == [
    "The sermon",
    "The vicar eats the slice, goes very quiet, and preaches on it three Sundays running. Sam, who "
      + "appears in the sermon as Temptation, has it framed.",
    "The end. 1 of 4 endings found.",
  ]
  expect not tab.has_text(css(".answer"), "preaches")
  expect buttons(tab) == ["Next story", "Try again"] and tab.is_focused("Next story")

  for (unwanted, title) in [("vicar", "The rent"), ("landlord", "The sermon")] {
    tab.click("Try again")
    var twin = third.flight(Luck.seed())
    wash(tab, edit twin, rude_words(third) + [unwanted])
    shelter_to_the_window(tab, edit twin)
    expect aside(tab)[0] == title and aside(tab)[2] == "The end. 2 of 4 endings found."
    expect kept_words(tab)[2..] == [read_out(tab)]
  }
}

test "after the last story's ending, there's only trying again" {
  set_time_limit(120s)
  tab = open_game()
  told: List<(Chapter, Flying)> = [
    (:opening, :keep_both), (:warm, :keep(:first)), (:third(:first), :keep(:first)),
  ]
  begin_with(tab, told, story: question.quarrel)
  tab.click("Letters")
  tab.click("Fly again: Third letter to Robin")
  fly_and_wash(tab, question.quarrel.note(:third(:first)), ["limerick"])
  expect reply(tab).has("A whisper. Then I shall have to stand very close.")
  expect aside(tab)[0] == "Four words" and aside(tab)[2] == "The end. 2 of 4 endings found."
  expect buttons(tab) == ["Try again"] and tab.is_focused("Try again")
}
