// What's kept when tabs disagree, a save is damaged, or the browser crashes or won't store one.
import test_tabs { BrowserTab, TabStorageArea, css, wait }
import ./luck { Luck }
import ./player {
  buttons, endings_found, fly_unsteered, is_showing, kept_words, open_game, read_out, reply,
  story_hearts,
}
import ./rules/correspondence { Flying }
import ./rules/pilot { rude_words }
import ./rules/story { Chapter }
import ./storyteller { begin_with, cake }
import ./twin { KnownRain, fly_and_wash, shelter_to_the_window, throw, wash }

with test_tabs, Luck = KnownRain { number: 3 }

const up_to_the_third: List<(Chapter, Flying)> = [(:opening, :keep_both), (:warm, :keep(:first))]

test "old hearts still show, and a letter that another tab has overtaken isn't kept" {
  set_time_limit(240s)
  tab = open_game()
  tab.store(:local, "progress", `{"best": {"The cake": 3}}`)
  tab.reload()
  tab.click("The cake, 3 of 3 hearts")
  expect kept_words(tab).is_empty()
  fly_and_wash(tab, cake(:opening), [])
  tab.click("Write back")
  var twin = throw(tab, cake(:warm))
  wash(tab, edit twin, ["greedy,"])
  tab.click("Pause")

  other = open_game()
  other.click("Letters")
  other.click("Fly again: First letter to Sam")
  fly_unsteered(other)
  others_words = read_out(other)
  other.close()

  tab.click("Fly on")
  wash(tab, edit twin, rude_words(cake(:warm))[1..] + ["ginger"])
  shelter_to_the_window(tab, edit twin)
  expect reply(tab).has("Lemon! I shall stand by the oven and not touch anything.")
  expect tab.is_visible("This letter wasn't kept") and buttons(tab) == ["Next story", "Try again"]
  expect kept_words(tab) == [others_words]
}

test "a third letter finds no ending if the story has changed, even unheard by its tab" {
  set_time_limit(120s)
  tab = open_game()
  begin_with(tab, [(:opening, :keep_both), (:warm, :keep(:second))])
  changed = tab.stored(:unsent, "letters")
  begin_with(tab, up_to_the_third)
  tab.store(:unsent, "letters", changed, is_heard: false)
  fly_and_wash(tab, cake(:third(:first)), ["vicar"])
  expect tab.is_visible("This letter wasn't kept") and tab.count(css(".ending")) == 0
  expect endings_found(tab)[0] == "0 of 4 endings" and tab.stored(:unsent, "letters") == changed
}

test "a damaged save doesn't stop play, and damaged letters lose no ending" {
  set_time_limit(120s)
  tab = open_game()
  begin_with(tab, up_to_the_third)
  fly_and_wash(tab, cake(:third(:first)), ["vicar"])
  intact = tab.stored(:unsent, "letters") else panic("the letters should be saved")
  for damaged in [
    Text(intact.first_bytes(intact.size / 2)),
    "null",
    intact.replace("opening", "fourth"),
    intact.replace("[[", "[[380,-9223372036854775808],["),
  ] {
    tab.store(:unsent, "letters", damaged)
    tab.reload()
    expect kept_words(tab).is_empty() and endings_found(tab)[0] == "1 of 4 endings"
  }

  tab.store(:unsent, "letters", "\{")
  tab.store(:unsent, "endings", "\{")
  tab.reload()
  fly_unsteered(tab)
  tab.reload()
  expect kept_words(tab).size == 1 and is_showing(tab, cake(:sore))
}

test "saved hearts that make no sense are ignored" {
  tab = open_game()
  tab.store(:local, "progress", `{"best": {"The cake": 9}}`)
  tab.reload()
  expect story_hearts(tab) == [0, 0, 0, 0, 0]
}

test "a story shows the better of its old hearts and today's, and a letter saves both" {
  set_time_limit(120s)
  tab = open_game()
  tab.store(:local, "progress", `{"best": {"The job": 2, "The scarf": 1}}`)
  tab.store(:unsent, "hearts", `{"best": {"The job": 1, "The scarf": 3}}`)
  tab.reload()
  expect story_hearts(tab) == [0, 0, 3, 2, 0]
  fly_unsteered(tab)
  tab.store(:local, "progress", none)
  tab.reload()
  expect story_hearts(tab) == [0, 0, 3, 2, 0]
  expect tab.stored(:unsent, "hearts") == `{"best":{"The job":2,"The scarf":3}}`
}

test "damage to the hearts' save spares those that a kept letter shows" {
  set_time_limit(120s)
  tab = open_game()
  fly_and_wash(tab, cake(:opening), [])
  words = read_out(tab)
  tab.store(:unsent, "hearts", "\{")
  tab.reload()
  expect story_hearts(tab) == [3, 0, 0, 0, 0] and kept_words(tab) == [words]
  expect is_showing(tab, cake(:warm))
}

test "an ending that only the letters have is saved before they're replaced" {
  set_time_limit(120s)
  tab = open_game()
  begin_with(tab, up_to_the_third + [(:third(:first), :keep(:first))])
  expect tab.stored(:unsent, "endings") is none
  fly_unsteered(tab)
  tab.reload()
  expect kept_words(tab).size == 1 and endings_found(tab)[0] == "1 of 4 endings"
}

test "a whole story can be played in a browser that won't store it" {
  set_time_limit(240s)
  tab = open_game()
  tab.resize(320, 568)
  tab.set_storage_full(true)
  fly_unsteered(tab)
  tab.click("Write back")
  fly_and_wash(tab, cake(:sore), ["lemon"])
  tab.click("Write back")
  fly_and_wash(tab, cake(:third(:second)), ["padlock"])
  expect tab.is_visible("Jo & Sam's") and tab.stored(:unsent, "letters") is none
  expect kept_words(tab).size == 3 and endings_found(tab)[0] == "1 of 4 endings"
}

// A crash can take all but the area `:unsent`, which is put back a moment after the page opens.
fn crash(tab: BrowserTab, meanwhile: fn()) {
  lasting = tab.stored_keys(:unsent).map(key => (key, tab.stored(:unsent, key)))
  for area in [TabStorageArea.local, :unsent] {
    for key in tab.stored_keys(area) { tab.store(area, key, none, is_heard: false) }
  }

  tab.reload()
  meanwhile()
  for (key, text) in lasting { tab.store(:unsent, key, text) }
  wait(250ms)
}

test "a crash takes no heart that an earlier release saved, or that only a letter shows" {
  set_time_limit(120s)
  tab = open_game()
  tab.store(:local, "progress", `{"best": {"The job": 2}}`)
  begin_with(tab, [(:opening, :keep_both)])
  expect story_hearts(tab) == [3, 0, 0, 2, 0]
  fly_the_first_letter_again(tab)
  crash(tab, () => {})
  expect story_hearts(tab) == [3, 0, 0, 2, 0]
}

type Haste =
  | idle
  | looks_at_letters
  | types
  | chooses_cake
  | chooses_job
  | folds_own
  | flies
  | pauses

test "letters that come back late open the waiting note, unless one has been chosen or thrown" {
  set_time_limit(120s)
  tab = open_game()
  begin_with(tab, up_to_the_third)
  for haste in Haste.all {
    var showing = ""
    crash(tab, () => {
      if haste is :types | :folds_own {
        tab.click("Write your own")
        tab.type("To", "Al")
        tab.type("Note", "You oaf")
      }

      if haste is :flies | :pauses { tab.click("Fly it") }
      match haste {
        :idle | :types | :flies => {}
        :looks_at_letters => tab.click("Letters")
        :chooses_cake => tab.click("The cake, 0 of 3 hearts")
        :chooses_job => tab.click("The job, 0 of 3 hearts")
        :folds_own => tab.click("Fold it")
        :pauses => tab.click("Pause")
      }

      showing = tab.name_of(css("#flat-copy"))
    })

    if haste == :types { expect tab.is_focused("Note") }
    if haste is :looks_at_letters | :types { tab.press("escape") }
    if haste is :idle | :looks_at_letters | :types {
      expect is_showing(tab, cake(:third(:first)))
    } else {
      expect tab.name_of(css("#flat-copy")) == showing
    }

    expect tab.is_visible("Fly it") == (haste is not :flies | :pauses)
  }
}

fn fly_the_first_letter_again(tab: BrowserTab) {
  tab.click("Letters")
  tab.click("Fly again: First letter to Sam")
  fly_unsteered(tab)
}

fn fly_the_trumpet(tab: BrowserTab) {
  tab.click("The trumpet, 0 of 3 hearts")
  fly_unsteered(tab)
}

test "an ending that was found in a full browser is saved once there's room" {
  set_time_limit(240s)
  tab = open_game()
  begin_with(tab, up_to_the_third)
  tab.set_storage_full(true)
  fly_and_wash(tab, cake(:third(:first)), ["vicar"])
  tab.click("Dismiss")
  tab.set_storage_full(false)
  fly_the_trumpet(tab)
  fly_the_first_letter_again(tab)
  tab.reload()
  expect kept_words(tab).size == 2 and endings_found(tab)[0] == "1 of 4 endings"
  expect is_showing(tab, cake(:sore))
}

test "hearts that were won in a full browser are saved once there's room" {
  set_time_limit(240s)
  tab = open_game()
  tab.set_storage_full(true)
  fly_and_wash(tab, cake(:opening), [])
  fly_the_first_letter_again(tab)
  tab.set_storage_full(false)
  fly_the_trumpet(tab)
  tab.reload()
  expect story_hearts(tab) == [3, 0, 0, 0, 0]
  tab.click("Letters")
  expect tab.count(css(".kept")) == 2 and tab.count(css(".kept .won")) == 0
}

// A slot that has failed won't save over what another tab has put there since.
test "if another tab's save keeps out what was won, the next letter's arrival says so" {
  set_time_limit(240s)
  (slot, others) = each(
    ("hearts", `{"best": {"The job": 2}}`),
    ("endings", `{"found": [["The job", {"earlier": "first", "later": "first"}]]}`),
  )
  warning = "This letter was saved, but your latest hearts or endings couldn't be saved."
  tab = open_game()
  begin_with(tab, up_to_the_third)
  tab.set_storage_full(true)
  fly_and_wash(tab, cake(:third(:first)), ["vicar"])
  tab.click("Dismiss")
  expect not tab.is_visible(warning)
  tab.set_storage_full(false)
  tab.store(:unsent, slot, others)
  fly_the_trumpet(tab)
  expect tab.is_visible(warning) and tab.stored(:unsent, slot) == others
  tab.reload()
  expect kept_words(tab).size == 4
}
