import test_tabs { BrowserTab, css, wait }
import ../player { open_game, point_at_sheet, tallies, wait_to_arrive, wash_the_cake_note, water }

with test_tabs

fn hearts_won(tab: BrowserTab) -> List<Int> {
  List.filled_by(5, i => tab.count(css("nav button:nth-of-type({i + 1}) .won")))
}

test "hearts are kept after a reload, and the next story follows" {
  set_time_limit(120s)
  tab = open_game()
  expect hearts_won(tab) == [0, 0, 0, 0, 0]
  tab.click("Fly it")
  wash_the_cake_note(tab)
  wait_to_arrive(tab)
  tab.click("Skip to the reply")
  wait(1s)
  tab.click("Next story")
  expect tab.has_text(css(".notice"), "Mr Pike's window") and tallies(tab) == ["6 of 6", "5 of 5"]
  tab.reload()
  expect hearts_won(tab) == [3, 0, 0, 0, 0]
}

test "a worse flight doesn't take hearts away, and the last story has no next" {
  set_time_limit(120s)
  tab = open_game()
  tab.store(:local, "progress", `{"best": {"The question": 2}}`)
  tab.click("The question, 2 of 3 hearts")
  tab.click("Fly it")
  point_at_sheet(tab, 380, 10)
  wait_to_arrive(tab)
  tab.click("Skip to the reply")
  expect tab.is_visible("Furious") and not tab.is_visible("Next story")
  expect hearts_won(tab) == [0, 0, 0, 0, 2]
}

test "choosing a note in the middle of a flight puts that flight away" {
  tab = open_game()
  tab.click("Fly it")
  wait(4s)
  tab.click("The job, 0 of 3 hearts")
  wait(4s)
  expect tab.is_focused("Fly it")
  expect tallies(tab) == ["8 of 8", "5 of 5"] and water(tab) == ["0 drops", "0 drops"]
}

test "saved hearts that make no sense are ignored" {
  tab = open_game()
  tab.store(:local, "progress", `{"best": {"The cake": 9}}`)
  tab.reload()
  expect hearts_won(tab) == [0, 0, 0, 0, 0]
}
