import test_tabs { wait }
import ./player { open_game, reply, wait_to_arrive, wash_the_cake_note }
import ./voice { Listener, Voice }

with test_tabs

test "sound starts off, and a whole flight can be played with it on" {
  set_time_limit(120s)
  tab = open_game()
  expect tab.attribute("Sound", "aria-pressed") == "false"
  tab.click("Sound")
  expect tab.attribute("Sound", "aria-pressed") == "true"
  tab.click("Fly it")
  wash_the_cake_note(tab)
  wait_to_arrive(tab)
  tab.click("Sound")
  wait(10s)
  expect reply(tab).size == 6 and tab.attribute("Sound", "aria-pressed") == "false"
}

test "what's spoken is what arrived, and only while the sound is on and the letter is shown"
    with Voice = Listener {} {
  set_time_limit(120s)
  tab = open_game()
  tab.click("Sound")
  tab.click("Fly it")
  wash_the_cake_note(tab)
  expect Voice.said.is_empty()
  wait_to_arrive(tab)
  arrived = "Dear Sam, you ate my cake, you wonderful friend. I will forgive you. Bring your face "
    + "round on Sunday, and I shall bake you another. Love, your hungry flatmate, Jo"
  expect Voice.said == [arrived] and Voice.is_speaking

  // The reply doesn't cut the reading off, or start it again.
  tab.click("Skip to the reply")
  expect Voice.said == [arrived] and Voice.is_speaking
  tab.click("Sound")
  expect not Voice.is_speaking
  tab.click("Sound")
  expect Voice.said == [arrived, arrived] and Voice.is_speaking
  wait(1s)
  tab.click("Try again")
  expect Voice.said.size == 2 and not Voice.is_speaking
}
