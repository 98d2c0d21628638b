// Begins a page test partway through a story, by saving the letters that would have been flown.
import json
import test_tabs { BrowserTab }
import ./rules/archive { Archive }
import ./rules/correspondence { Flying, sent_as }
import ./rules/note { Note }
import ./rules/stories
import ./rules/story { Chapter, Story }

pub fn cake(chapter: Chapter) -> Note { stories.all[0].note(chapter) }

// Saves these letters of a story, which is The cake unless it's given, and opens the page again.
pub fn begin_with(tab: BrowserTab, letters: [(Chapter, Flying)], story: Story = stories.all[0]) {
  var archive = Archive()
  for (chapter, flying) in letters { expect archive.keep(story, sent_as(story, chapter, flying)) }
  tab.store(:unsent, "letters", json.encode(archive))
  tab.reload()
}
