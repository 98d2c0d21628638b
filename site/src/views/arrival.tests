import test_tabs { BrowserTab, TestColor, becomes_true, css, wait }
import ../luck { Luck }
import ../player {
  dip_the_nose, is_inside, open_game, open_on_a_phone, read_out, reply, screen_of, tallies,
  wait_to_arrive,
}
import ../storyteller { cake }
import ../twin { KnownRain, throw, wash }

with test_tabs

// The color a little above the recipient's head, where a heart or a shutter can be.
fn window_color(tab: BrowserTab) -> TestColor {
  wait(500ms)
  sky = tab.bounding_box(css("#sky"))
  tab.color_at(css("#sky"), sky.width / 2.0 + sky.height * 0.065, sky.height * 0.272)
}

// README.md shows this flight as its example.
test "a letter that's washed clean is read out word by word, and forgiven"
    with Luck = KnownRain { number: 3 } {
  set_time_limit(120s)
  tab = open_game()
  var twin = throw(tab, cake(:opening))
  for i, word in ["greedy,", "thieving,", "never", "stupid"] {
    wash(tab, edit twin, [word])
    expect tallies(tab)[0] == "{3 - i} of 4"
  }

  dip_the_nose(tab)
  wait(500ms)
  expect tab.has_text(css(".forecast p"), "Nothing rude is left")
  wait_to_arrive(tab)
  expect read_out(tab) == ""
  wait(1200ms)
  expect read_out(tab) == "Dear Sam, you" and reply(tab).is_empty()

  wait(10s)
  expect read_out(tab)
    == "Dear Sam, you ate my cake, you wonderful friend. I will forgive you. Bring "
      + "your face round on Sunday, and I shall bake you another. Love, your hungry flatmate, Jo"
  expect reply(tab) == [
    "Dearest Jo,",
    "Oh! I have read this three times.",
    "You wrote “dear” and “love”, and I thought you were cross with me.",
    "I am sorry about the cake. It was, for what it's worth, magnificent.",
    "Sunday it is. I'll bring the eggs.",
    "I'm drying it on the stove, to keep forever.",
  ]
  expect tab.texts(css(".verdict b")) == ["All is forgiven"]
  expect tab.name_of(css(".verdict .hearts")) == "3 of 3 hearts"
  heart = window_color(tab)
  expect heart.r > 200 and heart.g < 110
}

test "a letter that's kept dry arrives as it was written, and can be tried again" {
  set_time_limit(120s)
  tab = open_game()
  tab.click("Fly it")
  dip_the_nose(tab)
  wait_to_arrive(tab)
  tab.click("Skip to the reply")
  expect tab.texts(css(".reading .rude")) == ["greedy,", "thieving,", "never", "stupid"]
  expect reply(tab) == [
    "Jo,",
    "How dare you.",
    "“Greedy”? It was one slice. It was a large slice, but it was one.",
    "“Stupid”? It is the only face I have.",
    "I am closing this window.",
  ]
  expect tab.name_of(css(".verdict .hearts")) == "0 of 3 hearts"
  shutter = window_color(tab)
  expect shutter.r < 130 and shutter.g < 130

  // Escape mustn't send a plane that has landed back into the air.
  tab.press("escape")
  expect tab.is_visible("Furious")
  wait(1s)
  tab.click("Try again")
  expect reply(tab).is_empty() and tab.is_visible("Drizzle ahead")
}

test "a double click on Skip leaves the reply to be read" {
  set_time_limit(120s)
  tab = open_game()
  tab.click("Fly it")
  dip_the_nose(tab)
  wait_to_arrive(tab)
  wait(1s)
  tab.point_at("Skip to the reply", 30.0, 12.0)
  for _ in 0..2 {
    tab.pointer_down()
    tab.pointer_up()
    wait(200ms)
  }

  wait(2s)
  expect reply(tab)[..2] == ["Jo,", "How dare you."]
}

// Someone who's reaching for Skip can't stop at once, whether it goes because they've pressed it or
// because the reading has ended.
test "no click or key puts a reply away before it can have been seen" {
  set_time_limit(120s)
  tab = open_game()
  tab.click("Fly it")
  dip_the_nose(tab)
  wait_to_arrive(tab)
  if each(true, false) { tab.press_in("Skip to the reply", "enter") }
  expect becomes_true(15s, () => not reply(tab).is_empty())
  for _ in 0..3 {
    for key in ["enter", "space"] {
      tab.press(key)
      expect not reply(tab).is_empty()
    }

    for button in tab.bounding_boxes(css(".cards button")) {
      cards = tab.bounding_box(css(".cards"))
      (x, y) = (button.x + button.width / 2.0, button.y + button.height / 2.0)
      tab.point_at(css(".cards"), x - cards.x, y - cards.y)
      tab.pointer_down()
      tab.pointer_up()
      expect not reply(tab).is_empty()
    }

    wait(250ms)
  }

  // A moment later, the keyboard can go on without looking for the button.
  wait(500ms)
  tab.press("enter")
  expect reply(tab).is_empty() and tab.is_visible("Drizzle ahead")
}

test "on an upright phone, the reply leaves the reading on the screen" {
  set_time_limit(120s)
  tab = open_on_a_phone(390, 664)
  tab.tap("Fly it")
  wait_to_arrive(tab)
  wait(12s)
  expect tab.is_enabled("Try again")
  for target in [css(".reading"), css(".answer"), "Next story", "Try again"] {
    expect is_inside(tab, target, screen_of(390, 664))
  }
}

test "the reply is wholly in view, and so is the reading if there's room, whatever the screen" {
  set_time_limit(120s)

  // After the first, these only just have room for both or have too little, each way up.
  (width, height) = each((390, 844), (390, 490), (320, 480), (932, 430), (667, 375))
  screen = screen_of(width, height)
  tab = open_on_a_phone(width, height)
  tab.set_reduced_motion(true)
  tab.tap("Fly it")
  wait_to_arrive(tab)
  tab.tap("Skip to the reply")
  has_room = tab.bounding_box(css(".arrival")).height <= screen.height
  wanted = if has_room { css(".arrival") } else { css(".answer") }

  // It holds when the reply comes, and again when its button takes the focus, even if the page has
  // been scrolled in between.
  for is_ready in [false, true] {
    expect tab.is_focused("Try again") == is_ready
    expect is_inside(tab, wanted, screen)
    expect is_inside(tab, wanted, tab.bounding_box(css(".cards")))
    tab.scroll_by(css(".verdict"), 0.0, -500.0)
    wait(1500ms)
  }
}
