// The stories, from the easiest to the hardest. Every note has just the five kind words that it
// takes to be forgiven, and reads well without its rude words. A later note also reads well without
// either of its pair. It has a subject of its own in remarks.stet, and no word whose remark or
// retort there belongs to another story.
import ./stories/cake
import ./stories/trumpet
import ./stories/scarf
import ./stories/job
import ./stories/question
import ./story { Story }

pub const all: List<Story> = [
  cake.quarrel,
  trumpet.quarrel,
  scarf.quarrel,
  job.quarrel,
  question.quarrel,
]

pub fn after(story: Story) -> Story? { all.get((try all.find(story)) + 1) }
