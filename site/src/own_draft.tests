import random
import test_tabs
import ./player { open_game }

with test_tabs

test "a note of one's own outlasts a reload" {
  tab = open_game()
  tab.click("Write your own")
  tab.type("To", "Al")
  tab.type("Note", "You lovely oaf")
  tab.click("Fold it")
  tab.reload()
  tab.click("Write your own")
  expect tab.value("To") == "Al" and tab.value("Note") == "You lovely oaf"
}

type Interruption = cancel | escape | fold | fly_another | reload | other_tab | full_storage

test "what's been written is still there, whatever is done next" {
  set_time_limit(120s)
  var rng = random.new(each(0..2)), interruptions: List<Interruption> = Interruption.all
  rng.shuffle(edit interruptions)
  tab = open_game()
  tab.click("Write your own")
  for turn, interruption in interruptions {
    (name, note) = ("Al {turn} ", "“Oaf”\n\{{turn}} ")
    tab.set_storage_full(interruption == :full_storage)
    tab.type("To", name)
    tab.type("Note", note)
    match interruption {
      :cancel | :full_storage => tab.click("Cancel")
      :escape => tab.press("escape")
      :fold => tab.click("Fold it")
      :fly_another => {
        tab.click("Fold it")
        tab.click("The job, 0 of 3 hearts")
        tab.click("Fly it")
      }
      :reload => tab.reload()
      :other_tab => {
        other = open_game()
        other.click("Write your own")
        other.type("Note", "Something else")
        other.close()
        tab.click("Cancel")
      }
    }

    tab.click("Write your own")
    expect (tab.value("To"), tab.value("Note")) == (name, note)
  }
}
