// What the page says about the story, apart from the reply: its ending, or why it hasn't gone on.
import ../game
import ../progress
import ../rules/choice { Choice, Doubt }
import ../rules/story { Ending, fates }

// A letter that leads straight to another needs no word, and nor does a note of one's own.
pub live has_aside = game.place is not none and game.sequel is not some(:note(_))

pub view Aside(children: view()) {
  place = game.place else return

  <section id="aside" class="aside" aria-label="The story">
    <div id="aside-text">
      match (game.sequel, game.note.choice) {
        (some(:ending(fate)), _) => {
          <Told ending={place.story.ending(fate)}/>
          <small>
            "The end. {progress.endings_of(place.story).size} of {fates.size} endings found."
          </small>
        }
        (some(:waiting(doubt)), some(choice)) => {
          <h3>"The story waits"</h3>
          <p>{reason(doubt, choice)}</p>
        }
        (none, _) => {
          <h3>"This letter wasn't kept"</h3>
          <p>
            "The story has changed, perhaps in another tab, and this letter no longer follows. "
            "Choose {place.story.title()} to go on from where it is now."
          </p>
        }
        else => {}
      }
    </div>
    children()
  </section>
}

pub view Told(ending: Ending) {
  <article class="ending">
    <h3>{ending.title}</h3>
    <p>{ending.text}</p>
  </article>
}

fn reason(doubt: Doubt, choice: Choice) -> Text {
  pair = "“{choice.first}” or “{choice.second}”"
  match doubt {
    :too_few_hearts => "It takes two hearts to settle on {pair}: no rude word, and a kind one."
    :both_words => "Both words arrived. It needs just one, {pair}, so wash the other out."
    :neither_word => "Neither word arrived. It needs {pair}, so keep one of them dry."
  }
}
