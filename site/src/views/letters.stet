// The button and the dialog that show each story so far.
import browser
import icons { Icon }
import widgets/dialog
import ../easel
import ../game
import ../progress
import ../rules/letter { Letter }
import ../rules/reply { deliver }
import ../rules/sheet
import ../rules/stories
import ../rules/story { Place, Story, fates }
import ./aside { Told }
import ./hearts { Verdict }

var is_open = false

fn open() {
  game.pause()
  @is_open = true
}

fn fly_again(place: Place) {
  @is_open = false
  game.choose(:in_story(place))

  // If that note's card was showing already, the focus would go back to the Letters button.
  Window.focus("fly-it")
}

pub view Letters() {
  <button class="ghost" aria-label="Letters" on.click={open()}>
    <Icon name={icons.mails}/>
    <span class="wide-only">"Letters"</span>
  </button>
  if @is_open {
    <dialog.Dialog class="letters" aria-label="Your letters" on.close={@is_open = false}>
      <header>
        <h2>"Your letters"</h2>
        <button class="icon ghost" aria-label="Close" on.click={@is_open = false}>
          <Icon name={icons.x}/>
        </button>
      </header>
      for number, story in stories.all key number { <StorySoFar story={story}/> }
    </dialog.Dialog>
  }
}

view StorySoFar(story: Story) {
  live letters = progress.letters_of(story).letters
  live found = progress.won_in(story).endings

  <section aria-label={story.title}>
    <hgroup>
      <h3>{story.title}</h3>
      <p class="found">"{@found.size} of {fates.size} endings"</p>
    </hgroup>
    if @letters.is_empty() { <p class="muted">"No letter yet."</p> }
    for position, sent in @letters key position {
      <Kept place={Place { story, chapter: sent.chapter }} letter={sent.letter}/>
    }
    for fate in @found key fate { <Told ending={story.ending(fate)}/> }
  </section>
}

const ordinals = ["First", "Second", "Third"]

view Kept(place: Place, letter: Letter) {
  live note = place.note()
  live delivery = deliver(letter)
  live name = "{ordinals[place.chapter.position()]} letter to {@note.recipient}"

  <article class="kept" aria-label={@name}>
    <canvas
      key={letter}
      width={sheet.width}
      height={sheet.height}
      role="img"
      aria-label="The sheet, with {letter.marks.size.with_noun("mark", "marks")} of rain"
      on.mount={await easel.keep_painted(element, letter, @note.choice)}
    ></canvas>
    <div>
      <h4>{@name}</h4>
      <p class="words">
        if @delivery.words.is_empty() { "…" } else { {@delivery.words.join(" ")} }
      </p>
      <blockquote class="light" aria-label="The reply">
        for i, line in @delivery.reply.lines key i { <p>{line}</p> }
      </blockquote>
      <Verdict mood={@delivery.reply.mood}>
        <button class="small" aria-label="Fly again: {@name}" on.click={fly_again(place)}>
          "Fly again"
        </button>
      </Verdict>
    </div>
  </article>
}
