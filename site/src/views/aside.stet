// What the page says about the story, apart from the reply: its ending, or why it hasn't gone on.
import ../game { Aftermath }
import ../progress
import ../rules/choice { Choice, Doubt }
import ../rules/story { Ending, fates }

// A letter that leads straight to another needs no word, and nor does a note of one's own.
pub fn is_needed(aftermath: Aftermath) -> Bool { aftermath is not :kept(_, :note(_)) | :no_story }

pub view Aside(aftermath: Aftermath, children: view()) {
  <section id="aside" class="aside" aria-label="The story">
    <div id="aside-text">
      match (aftermath, game.note.choice) {
        (:kept(story, :ending(fate)), _) => {
          <Told ending={story.ending(fate)}/>
          <small>
            "The end. {progress.won_in(story).endings.size} of {fates.size} endings found."
          </small>
        }
        (:kept(_, :waiting(doubt)), some(choice)) => {
          <h3>"The story waits"</h3>
          <p>{reason(doubt, choice)}</p>
        }
        (:refused(story), _) => {
          <h3>"This letter wasn't kept"</h3>
          <p>
            "The story has changed, perhaps in another tab, and this letter no longer follows. "
            "Choose {story.title} to go on from where it is now."
          </p>
        }
        else => {}
      }
    </div>
    children()
  </section>
}

pub view Told(ending: Ending) {
  <article class="ending">
    <h3>{ending.title}</h3>
    <p>{ending.text}</p>
  </article>
}

fn reason(doubt: Doubt, choice: Choice) -> Text {
  pair = "“{choice.first}” or “{choice.second}”"
  match doubt {
    :too_few_hearts => "It takes two hearts to settle on {pair}: no rude word, and a kind one."
    :both_words => "Both words arrived. It needs just one, {pair}, so wash the other out."
    :neither_word => "Neither word arrived. It needs {pair}, so keep one of them dry."
  }
}
