import test_tabs { css, wait }
import ../luck { Luck }
import ../player { dip_the_nose, open_game, story_hearts, tallies, wait_to_arrive, water }
import ../storyteller { cake }
import ../twin { KnownRain, fly_and_wash }

with test_tabs, Luck = KnownRain { number: 3 }

test "hearts are kept after a reload, and the next story follows" {
  set_time_limit(120s)
  tab = open_game()
  expect story_hearts(tab) == [0, 0, 0, 0, 0]
  fly_and_wash(tab, cake(:opening), [])
  tab.click("Next story")
  expect tab.has_text(css(".notice"), "Mr Pike's window") and tallies(tab) == ["6 of 6", "5 of 5"]
  tab.reload()
  expect story_hearts(tab) == [3, 0, 0, 0, 0]
}

test "a worse flight doesn't take hearts away, and the last story has no next" {
  set_time_limit(120s)
  tab = open_game()
  tab.store(:local, "progress", `{"best": {"The question": 2}}`)
  tab.click("The question, 2 of 3 hearts")
  tab.click("Fly it")
  dip_the_nose(tab)
  wait_to_arrive(tab)
  tab.click("Skip to the reply")
  expect tab.is_visible("Furious") and not tab.is_visible("Next story")
  expect story_hearts(tab) == [0, 0, 0, 0, 2]
}

test "choosing a note in the middle of a flight puts that flight away" {
  tab = open_game()
  tab.click("Fly it")
  wait(4s)
  tab.click("The job, 0 of 3 hearts")
  wait(4s)
  expect tab.is_focused("Fly it")
  expect tallies(tab) == ["8 of 8", "5 of 5"] and water(tab) == ["0 drops", "0 drops"]
}
