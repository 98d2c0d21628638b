// The button and the dialog for writing a note of one's own.
import icons { Icon }
import widgets/dialog
import ../game
import ../own_draft
import ../rules/letter { words_of }
import ../rules/mood { kind_enough }
import ../rules/own_note { compose }
import ../rules/tone { Tone, noticed }

var is_open = false

live draft = compose(own_draft.recipient, own_draft.text)

fn open() {
  game.pause()
  @is_open = true
}

fn fold_it() {
  :ready(note) = @draft else return
  @is_open = false
  game.choose(:own(note))
}

pub view Composer() {
  <button class="ghost" aria-label="Write your own" on.click={open()}>
    <Icon name={icons.pen_line}/>
    <span class="wide-only">"Write your own"</span>
  </button>
  if @is_open {
    <dialog.Dialog aria-label="Your own note" on.close={@is_open = false}>
      <form on.submit={fold_it()}>
        <h2>"Get it off your chest"</h2>
        <label>
          "To"
          <input
            maxlength="20"
            autocomplete="off"
            value={own_draft.recipient}
            on.input={own_draft.address_to(value)}
          />
        </label>
        <label>
          "Note"
          <textarea
            rows="4"
            autocomplete="off"
            value={own_draft.text}
            on.input={own_draft.write(value)}
          ></textarea>
        </label>
        <dl>
          <Noticed label="Rude words" tone={:rude}/>
          <Noticed label="Kind words" tone={:kind}/>
        </dl>
        <p class="muted" role="status">
          match @draft {
            :flawed(flaw) => "{flaw.advice}"
            :ready(_) => "Being forgiven takes {kind_enough} kind words, and no rude ones."
          }
        </p>
        <footer>
          <button type="button" on.click={@is_open = false}>"Cancel"</button>
          <button class="primary" disabled={@draft is :flawed(_)}>"Fold it"</button>
        </footer>
      </form>
    </dialog.Dialog>
  }
}

// The recipient only knows some words, so the writer is shown which of theirs count.
view Noticed(label: Str, tone: Tone) {
  live words = noticed(tone, words_of(own_draft.text))

  <dt>{label}</dt>
  <dd class={tone.name}>
    if @words.is_empty() { "none yet" } else { {@words.join(", ")} }
  </dd>
}
