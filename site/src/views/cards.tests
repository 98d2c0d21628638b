import test_tabs { css }
import ../player { open_game }
import ../rules/correspondence { Flying }
import ../storyteller { begin_with }

with test_tabs

test "the warm note's card and the sore note's both name lemon and ginger" {
  tab = open_game()
  expect tab.count(css(".notice .pair")) == 0
  begin_with(tab, [(:opening, each(Flying.keep_both, :dry))])
  expect tab.texts(css(".notice .pair")) == ["lemon", "ginger"]
  expect tab.has_text(css(".notice"), "Wash out one of them")
}

test "a card warns that later letters will go, if there are any" {
  warning = "When this one arrives, the letters that came after it will go."
  tab = open_game()
  begin_with(tab, [(:opening, :dry), (:sore, :keep(:first)), (:third(:first), :keep_both)])
  expect not tab.is_visible(warning)
  begin_with(tab, [(:opening, :dry), (:sore, :keep(:first)), (:third(:first), :keep(:first))])
  expect tab.is_visible(warning)
}
