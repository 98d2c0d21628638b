// What counts as won, and the form in which it's saved. The hearts and the endings have a save
// each, and both are only ever added to.
import json { Json }
import ./correspondence { Correspondence }
import ./mood { mood_after }
import ./story { Fate, Story, fates }

pub type Hearts = Int where 0 <= it <= 3

pub data Won { story: Story, hearts: Hearts, endings: List<Fate> }

// A story has won whatever has been saved for it. What its kept letters show counts too, in case
// only they could be saved.
pub fn Won.of(kept: Correspondence, take hearts: BestHearts, take endings: Endings) -> Won {
  story = kept.story
  if kept.letters.first() is some(opening) {
    hearts.add(story, mood_after(opening.letter.survivors()).hearts)
  }

  if kept.fate() is some(fate) { endings.add(story, fate) }
  Won { story, hearts: hearts.of(story), endings: endings.of(story) }
}

// The most that each story's opening note has earned, under the story's title.
pub type BestHearts { best: Map<Text, Hearts> = Map() }
  // None is ever lost.
  claim every method {
    every title, hearts in old @best { (@best.get(title) else 0) >= hearts }
  }

pub BestHearts is Json

pub fn BestHearts.new() -> BestHearts { BestHearts {} }

pub fn BestHearts.of(self, story: Story) -> Hearts { @best.get(story.title) else 0 }

pub fn BestHearts.add(edit self, story: Story, hearts: Hearts) {
  claim @of(story) == max(hearts, (old self).of(story))
  claim every title, best in @best { title == story.title or (old @best).get(title) == best }

  if hearts > @of(story) { @best[story.title] = hearts }
}

// The endings that have been found, each with its story's title.
pub type Endings { found: Set<(Text, Fate)> = Set() }
  // None is ever lost.
  claim every method {
    every ending in old @found { @found.has(ending) }
  }

pub Endings is Json

pub fn Endings.new() -> Endings { Endings {} }

fn Endings.has(self, story: Story, fate: Fate) -> Bool { @found.has((story.title, fate)) }

pub fn Endings.of(self, story: Story) -> List<Fate> { fates.filter(fate => @has(story, fate)) }

pub fn Endings.add(edit self, story: Story, fate: Fate) {
  claim @has(story, fate)
  claim every ending in @found { ending == (story.title, fate) or (old @found).has(ending) }

  @found.add((story.title, fate))
}
