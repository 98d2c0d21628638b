// Earlier releases saved the hearts in a slot of another name, which is read but never written.
import storage
import ./rules/stories
import ./rules/winnings { BestHearts }

live saved = storage.slot("progress", BestHearts())

pub fn added_to(take hearts: BestHearts) -> BestHearts {
  for story in stories.all { hearts.add(story, @saved.value.of(story)) }
  hearts
}
