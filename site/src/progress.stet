// What the browser keeps between visits: the hearts, the letters and the endings.
import json { Json }
import storage
import ./rules/archive { Archive, Endings }
import ./rules/correspondence { Correspondence, Sent }
import ./rules/story { Fate, Story, fates }

type Hearts = Int where 0 <= it <= 3

// The most that each story's opening note has won. The keys are the stories' titles.
data Progress { best: Map<Text, Hearts> = Map() }
Progress is Json

live saved = storage.slot("progress", Progress {})

// These have a slot each, so that damage to the letters can't take the endings with it. Their area
// is the one that outlasts a browser that's killed.
live letters = storage.slot("letters", Archive(), area: :unsent)
live endings = storage.slot("endings", Endings(), area: :unsent)

pub fn best_for(story: Story) -> Int { @saved.value.best.get(story.title()) else 0 }

pub fn record(story: Story, hearts: Hearts) {
  title = story.title()
  @saved.change(it => it.best[title] = max(hearts, it.best.get(title) else 0))
}

pub fn letters_of(story: Story) -> Correspondence { @letters.value.open(story) }

// The ending that the letters reach counts too, in case only they could be saved.
pub fn endings_of(story: Story) -> List<Fate> {
  reached = letters_of(story).fate()
  fates.filter(fate => fate == reached or @endings.value.has(story, fate))
}

// Returns false if the letter doesn't follow from those in the newest save.
pub fn keep(story: Story, sent: Sent) -> Bool {
  found_before = endings_of(story)
  if not @letters.change(it => it.keep(story, sent)) { return false }
  found = found_before + endings_of(story)
  if found.any(fate => not @endings.value.has(story, fate)) {
    @endings.change(it => for fate in found { it.add(story, fate) })
  }

  true
}
