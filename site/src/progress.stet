// What the browser keeps between visits: the hearts, the letters and the endings.
import json { Json }
import storage
import ./rules/archive { Archive, Endings }
import ./rules/correspondence { Correspondence, Sent }
import ./rules/mood { mood_after }
import ./rules/stories
import ./rules/story { Fate, Place, Story, fates }

type Hearts = Int where 0 <= it <= 3

// The most that each story's opening note has won. The keys are the stories' titles.
data Progress { best: Map<Text, Hearts> = Map() }
Progress is Json

fn Progress.of(self, story: Story) -> Hearts { @best.get(story.title()) else 0 }

// These have a slot each, so that damage to the letters can't take the rest with it. Their area is
// the one that outlasts a browser that's killed.
live letters = storage.slot("letters", Archive(), area: :unsent)
live hearts = storage.slot("hearts", Progress {}, area: :unsent)
live endings = storage.slot("endings", Endings(), area: :unsent)

// Earlier releases saved the hearts here.
live old_hearts = storage.slot("progress", Progress {})

// The hearts that the first letter earned count too, in case only it was saved.
pub fn best_for(story: Story) -> Hearts {
  earned = letters_of(story).letters.first().map(it => mood_after(it.letter.survivors()).hearts)
  max(earned else 0, max(@hearts.value.of(story), @old_hearts.value.of(story)))
}

pub fn letters_of(story: Story) -> Correspondence { @letters.value.open(story) }

pub fn waiting_place(story: Story) -> Place {
  Place { story, chapter: letters_of(story).next_chapter() }
}

// The ending that the letters reach counts too, in case only they could be saved.
pub fn endings_of(story: Story) -> List<Fate> {
  reached = letters_of(story).fate()
  fates.filter(fate => fate == reached or @endings.value.has(story, fate))
}

// Returns false if the letter doesn't follow from those in the newest save.
pub fn keep(story: Story, sent: Sent) -> Bool {
  // The letters that this one replaces may be all that shows what they won.
  save_winnings()
  if not @letters.change(it => it.keep(story, sent)) { return false }
  save_winnings()
  true
}

// This saves everything each time, since a slot also holds what it has failed to save.
fn save_winnings() {
  won = stories.all.map(story => (story, best_for(story))).filter(((_, best)) => best > 0)
  if not won.is_empty() {
    @hearts.change(
      it => for (story, best) in won { it.best[story.title()] = max(best, it.of(story)) }
    )
  }

  found = stories.all.flat_map(story => endings_of(story).map(fate => (story, fate)))
  if not found.is_empty() {
    @endings.change(it => for (story, fate) in found { it.add(story, fate) })
  }
}

// The page's notice only tells of the first save that fails, so this has to be shown as well.
pub live has_saved_letters_only =
  not @letters.has_failed and (@hearts.has_failed or @endings.has_failed)
