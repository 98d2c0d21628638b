// The reply's greeting, at the window and in Letters.
import json
import test_tabs { BrowserTab, css }
import ./luck { Luck }
import ./player {
  dip_the_nose, hearts, is_inside, is_showing, open_game, open_on_a_phone, read_out, reply,
  screen_of, wait_for_the_reply,
}
import ./rules/archive { Archive }
import ./rules/stories
import ./rules/stories/job
import ./rules/story { Chapter }
import ./storyteller { cake }
import ./twin { KnownRain, fly_and_wash, shelter_to_the_window, throw, throw_note, wash }

with test_tabs, Luck = KnownRain { number: 3 }

const forgiveness: List<Text> = [
  "Dearest Jo,",
  "Oh! I have read this three times.",
  "You wrote “dear” and “love”, and I thought you were cross with me.",
  "I am sorry about the cake. It was, for what it's worth, magnificent.",
  "Sunday it is. I'll bring the eggs.",
  "I'm drying it on the stove, to keep forever.",
]

fn kept_reply(tab: BrowserTab) -> List<Text> { tab.texts(css(".kept blockquote p")) }

test "the window and Letters both greet Jo, unless the rain took the name" {
  set_time_limit(120s)
  (unwanted, lines) = each(("", forgiveness), ("Jo", forgiveness[1..].list()))
  tab = open_game()
  fly_and_wash(tab, cake(:opening), [unwanted])
  expect reply(tab) == lines and hearts(tab) == "3 of 3 hearts"
  tab.click("Letters")
  expect kept_reply(tab) == lines
}

test "a dry letter and one that earns a heart are both greeted coldly" {
  set_time_limit(120s)
  tab = open_game()
  var twin = throw(tab, cake(:opening))
  shelter_to_the_window(tab, edit twin)
  expect read_out(tab) == cake(:opening).text and reply(tab)[..2] == ["Jo,", "How dare you."]

  tab.click("Try again")
  twin = cake(:opening).flight(Luck.seed())
  wash(tab, edit twin, ["greedy,", "thieving,", "never"])
  shelter_to_the_window(tab, edit twin)
  expect hearts(tab) == "1 of 3 hearts"
  expect reply(tab)[..2] == ["Jo,", "I nearly smiled at this. Nearly."]
}

test "Desk Nine is promoted to Desk Two, whose reply fits a small phone" {
  set_time_limit(240s)
  tab = open_on_a_phone(320, 568)
  tab.set_reduced_motion(true)
  tab.tap("The job, 0 of 3 hearts")
  for (chapter, unwanted) in [(Chapter.opening, ""), (:warm, "holiday")] {
    fly_and_wash(tab, job.quarrel.note(chapter), [unwanted])
    expect reply(tab)[0] == "Dearest Desk Nine,"
    tab.tap("Write back")
  }

  fly_and_wash(tab, job.quarrel.note(:third(:first)), ["neckties"])
  expect reply(tab)[0] == "Dearest Desk Two,"
  expect tab.texts(css(".ending h3")) == ["Any other business"]
  for target in [css("#reply"), css(".answer .hearts")] {
    expect is_inside(tab, target, screen_of(320, 568))
    expect is_inside(tab, target, tab.bounding_box(css(".cards")))
  }

  expect not tab.overflows_horizontally(css("html"))
}

test "a note of one's own is greeted only if it ends with one of the six names" {
  set_time_limit(240s)
  smudged = "It's a bit smudged, but I think I follow."
  (text, won, start) = each(
    ("Sorry about the hedge. love, ASH.", 2, "Dear Ash,\n{smudged}"),
    ("It is raining. Bea", 0, "Bea,\nYour note came through the rain."),
    ("Sorry about the hedge. Love, Kim", 2, smudged),
    ("Sorry about the hedge. Flat 5", 2, smudged),
    ("Tell Jo that I am sorry", 2, smudged),
  )
  tab = open_game()
  _ = throw_note(tab, text)
  dip_the_nose(tab)
  wait_for_the_reply(tab)
  expect read_out(tab) == text and hearts(tab) == "{won} of 3 hearts"
  expect reply(tab).join("\n").starts_with("{start}\n")
  expect reply(tab).all(line => not line.is_blank()) and tab.count(css("#reply p:empty")) == 0
}

// The page saved this before there were greetings, when the cake's note had been washed clean.
const old_letters =
  `{"stories":{"The cake":[{"chapter":"opening","marks":[[456,295],[467,324],[459,316],`
    + `[476,330],[478,310],[491,302],[390,317],[328,351],[302,363],[308,353],[283,356],[288,363],`
    + `[319,355],[352,384],[418,424],[449,420],[429,413],[451,414],[416,420],[432,428],[445,451],`
    + `[461,477],[476,474],[482,477],[470,487],[504,480],[454,314],[435,106],[384,13],[404,45],`
    + `[382,19],[400,42],[388,15]],"words":["Dear","Sam,","you","ate","my","cake,","you",`
    + `"wonderful","friend.","I","will","forgive","you.","Bring","your","face","round","on",`
    + `"Sunday,","and","I","shall","bake","you","another.","Love,","your","hungry","flatmate,",`
    + `"Jo"]}]}}`

test "a letter that was kept before there were greetings gets one, and loses nothing" {
  tab = open_game()
  tab.store(:unsent, "letters", old_letters)
  tab.store(:local, "progress", `{"best":{"The cake":3}}`)
  tab.reload()
  tab.click("The cake, 3 of 3 hearts")
  expect is_showing(tab, cake(:warm))
  tab.click("Letters")
  expect kept_reply(tab) == forgiveness and tab.stored(:unsent, "letters") == old_letters
  expect tab.name_of(css(".kept canvas")) == "The sheet, with 33 marks of rain"

  // The sheet that's read back is saved again as it was, mark for mark.
  [sent] = json.decode<Archive>(old_letters).open(stories.all[0]).letters
    else panic("there should be one letter")
  var again = Archive()
  expect again.keep(stories.all[0], sent) and json.encode(again) == old_letters
}
