import test_tabs { wait }
import ./player { open_game, reply, wait_to_arrive, wash_the_cake_note }

with test_tabs

test "sound starts off, and a whole flight can be played with it on" {
  set_time_limit(120s)
  tab = open_game()
  expect tab.attribute("Sound", "aria-pressed") == "false"
  tab.click("Sound")
  expect tab.attribute("Sound", "aria-pressed") == "true"
  tab.click("Fly it")
  wash_the_cake_note(tab)
  wait_to_arrive(tab)
  tab.click("Sound")
  wait(10s)
  expect reply(tab).size == 5 and tab.attribute("Sound", "aria-pressed") == "false"
}
