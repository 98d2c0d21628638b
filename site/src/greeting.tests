// The reply's greeting, at the window and in Letters.
import test_tabs { BrowserTab, css }
import ./luck { Luck }
import ./player {
  is_inside, open_game, open_on_a_phone, point_at_sheet, read_out, reply, screen_of,
}
import ./rules/stories
import ./rules/story { Chapter }
import ./storyteller {
  cake, fly_and_wash, hearts, shelter_to_the_window, throw, wait_for_the_reply, wash,
}
import ./twin { KnownRain, throw_note }

with test_tabs, Luck = KnownRain { number: 3 }

const forgiveness: List<Text> = [
  "Dearest Jo,",
  "Oh! I have read this three times.",
  "You wrote “dear” and “love”, and I thought you were cross with me.",
  "I am sorry about the cake. It was, for what it's worth, magnificent.",
  "Sunday it is. I'll bring the eggs.",
  "I'm drying it on the stove, to keep forever.",
]

fn kept_reply(tab: BrowserTab) -> List<Text> { tab.texts(css(".kept blockquote p")) }

test "the window and Letters both greet Jo, unless the rain took the name" {
  set_time_limit(120s)
  (unwanted, lines) = each(("", forgiveness), ("Jo", forgiveness[1..].list()))
  tab = open_game()
  fly_and_wash(tab, cake(:opening), [unwanted])
  expect reply(tab) == lines and hearts(tab) == "3 of 3 hearts"
  tab.click("Letters")
  expect kept_reply(tab) == lines
}

test "a dry letter and one that earns a heart are both greeted coldly" {
  set_time_limit(120s)
  tab = open_game()
  var twin = throw(tab, cake(:opening))
  shelter_to_the_window(tab, edit twin)
  expect read_out(tab) == cake(:opening).text and reply(tab)[..2] == ["Jo,", "How dare you."]

  tab.click("Try again")
  twin = cake(:opening).flight(Luck.seed())
  wash(tab, edit twin, ["greedy,", "thieving,", "never"])
  shelter_to_the_window(tab, edit twin)
  expect hearts(tab) == "1 of 3 hearts"
  expect reply(tab)[..2] == ["Jo,", "I nearly smiled at this. Nearly."]
}

test "Desk Nine is promoted to Desk Two, whose reply fits a small phone" {
  set_time_limit(240s)
  job = stories.all[3]
  tab = open_on_a_phone(320, 568)
  tab.set_reduced_motion(true)
  tab.tap("The job, 0 of 3 hearts")
  for (chapter, unwanted) in [(Chapter.opening, ""), (:warm, "holiday")] {
    fly_and_wash(tab, job.note(chapter), [unwanted])
    expect reply(tab)[0] == "Dearest Desk Nine,"
    tab.tap("Write back")
  }

  fly_and_wash(tab, job.note(:third(:first)), ["neckties"])
  expect reply(tab)[0] == "Dearest Desk Two,"
  expect tab.texts(css(".ending h3")) == ["Any other business"]
  for target in [css("#reply"), css(".answer .hearts")] {
    expect is_inside(tab, target, screen_of(320, 568))
    expect is_inside(tab, target, tab.bounding_box(css(".cards")))
  }

  expect not tab.overflows_horizontally(css("html"))
}

test "a note of one's own is greeted only if it ends with one of the six names" {
  set_time_limit(240s)
  smudged = "It's a bit smudged, but I think I follow."
  (text, won, start) = each(
    ("Sorry about the hedge. love, ASH.", 2, "Dear Ash,\n{smudged}"),
    ("It is raining. Bea", 0, "Bea,\nYour note came through the rain."),
    ("Sorry about the hedge. Love, Kim", 2, smudged),
    ("Sorry about the hedge. Flat 5", 2, smudged),
    ("Tell Jo that I am sorry", 2, smudged),
  )
  tab = open_game()
  _ = throw_note(tab, text)
  point_at_sheet(tab, 380, 5)
  wait_for_the_reply(tab)
  expect read_out(tab) == text and hearts(tab) == "{won} of 3 hearts"
  expect reply(tab).join("\n").starts_with("{start}\n")
  expect reply(tab).all(line => not line.is_blank()) and tab.count(css("#reply p:empty")) == 0
}
