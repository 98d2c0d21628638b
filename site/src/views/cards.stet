// The cards that lie over the town while the plane isn't flying.
import icons { Icon }
import ../game
import ../progress

pub view Briefing() {
  live replaces_later_letters = game.place is some(place)
    and progress.letters_of(place.story).letters.size > place.chapter.position() + 1

  // A long reply may have left the page scrolled. The button goes last, in case the card won't fit.
  task bring_into_view {
    Window.scroll_into_view("briefing")
    Window.scroll_into_view("fly-it")
  }

  <section id="briefing" class="notice" aria-label="How to play">
    if game.note.choice is some(choice) {
      <h2>"You can only mean one."</h2>
      <p>
        "You've written to {game.note.recipient} again, and put both "
        <span class="pair">{choice.first}</span>
        " and "
        <span class="pair">{choice.second}</span>
        ". Wash out one of them, and the other decides what happens next. It only counts if all the "
        <span class="rude">"rude words"</span>
        " go, and some "
        <span class="kind">"kind ones"</span>
        " stay."
      </p>
    } else {
      <h2>"You shouldn't have thrown that."</h2>
      <p>
        "Your angry note is on its way to {game.note.recipient}'s window, but there's rain ahead. It "
        "falls in the blue ring, on whichever part of the plane you dip. Wash out the "
        <span class="rude">"rude words"</span>
        " and keep the "
        <span class="kind">"kind ones"</span>
        " dry."
      </p>
    }
    if @replaces_later_letters {
      <p class="muted">"When this one arrives, the letters that came after it will go."</p>
    }
    <footer>
      <button id="fly-it" class="primary" autofocus on.click={game.start()}>
        <Icon name={icons.send}/>
        "Fly it"
      </button>
      <small class="for-mouse">"Point at a word, or use the arrow keys."</small>
      <small class="for-touch">"Touch a word, or drag across the sky."</small>
    </footer>
  </section>
}

pub view Paused() {
  <section class="notice" aria-label="Paused">
    <h2>"The rain can wait."</h2>
    <footer>
      <button class="primary" autofocus on.click={game.resume()}>"Fly on"</button>
      <button on.click={game.start()}>"Start again"</button>
    </footer>
  </section>
}
