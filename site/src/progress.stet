// What the browser keeps between visits: the hearts, the letters and the endings.
import storage
import ./old_hearts
import ./rules/archive { Archive }
import ./rules/correspondence { Correspondence, Sent }
import ./rules/stories
import ./rules/story { Place, Story }
import ./rules/winnings { BestHearts, Endings, Won }

// These have a slot each, so that damage to the letters can't take the rest with it. Their area is
// the one that outlasts a browser that's killed.
live letters = storage.slot("letters", Archive(), area: :unsent)
live hearts = storage.slot("hearts", BestHearts(), area: :unsent)
live endings = storage.slot("endings", Endings(), area: :unsent)

pub fn letters_of(story: Story) -> Correspondence { @letters.value.open(story) }

pub fn waiting_place(story: Story) -> Place {
  Place { story, chapter: letters_of(story).next_chapter() }
}

pub fn won_in(story: Story) -> Won {
  Won.of(letters_of(story), old_hearts.added_to(@hearts.value), @endings.value)
}

// Returns false if the letter doesn't follow from those in the newest save.
pub fn keep(story: Story, sent: Sent) -> Bool {
  // The letters that this one replaces may be all that shows what they won.
  save_winnings()
  if not @letters.change(it => it.keep(story, sent)) { return false }
  save_winnings()
  true
}

// This saves everything each time, since a slot also holds what it has failed to save.
fn save_winnings() {
  all_won = stories.all.map(story => won_in(story))
  if all_won.any(won => won.hearts > 0) {
    @hearts.change(it => for won in all_won { it.add(won.story, won.hearts) })
  }

  if all_won.any(won => not won.endings.is_empty()) {
    @endings.change(
      it => for won in all_won {
        for fate in won.endings { it.add(won.story, fate) }
      }
    )
  }
}

// The page's notice only tells of the first save that fails, so this has to be shown as well.
pub live has_saved_letters_only =
  not @letters.has_failed and (@hearts.has_failed or @endings.has_failed)
