import test_tabs { wait }
import ./luck { Luck }
import ./player { dip_the_nose, open_game, reply, wait_to_arrive }
import ./rules/pilot { rude_words }
import ./storyteller { cake }
import ./twin { KnownRain, throw, wash }
import ./voice { Listener, Voice }

with test_tabs, Luck = KnownRain { number: 3 }

test "sound starts off, and a whole flight can be played with it on" {
  set_time_limit(120s)
  tab = open_game()
  expect tab.attribute("Sound", "aria-pressed") == "false"
  tab.click("Sound")
  expect tab.attribute("Sound", "aria-pressed") == "true"
  var twin = throw(tab, cake(:opening))
  wash(tab, edit twin, rude_words(cake(:opening)))
  dip_the_nose(tab)
  wait_to_arrive(tab)
  tab.click("Sound")
  wait(10s)
  expect reply(tab).size == 6 and tab.attribute("Sound", "aria-pressed") == "false"
}

test "what's spoken is what arrived, and only while the sound is on and the letter is shown"
    with Voice = Listener {} {
  set_time_limit(120s)
  tab = open_game()
  tab.click("Sound")
  var twin = throw(tab, cake(:opening))
  wash(tab, edit twin, rude_words(cake(:opening)))
  dip_the_nose(tab)
  expect Voice.said.is_empty()
  wait_to_arrive(tab)
  arrived = "Dear Sam, you ate my cake, you wonderful friend. I will forgive you. Bring your face "
    + "round on Sunday, and I shall bake you another. Love, your hungry flatmate, Jo"
  expect Voice.said == [arrived] and Voice.is_speaking

  // The reply doesn't cut the reading off, or start it again.
  tab.click("Skip to the reply")
  expect Voice.said == [arrived] and Voice.is_speaking
  tab.click("Sound")
  expect not Voice.is_speaking
  tab.click("Sound")
  expect Voice.said == [arrived, arrived] and Voice.is_speaking
  wait(1s)
  tab.click("Try again")
  expect Voice.said.size == 2 and not Voice.is_speaking
}
