// A button for each note, with the most hearts that it has won.
import ../game
import ../progress
import ../rules/notes
import ./arrival { Hearts }

pub view NotePicker() {
  <nav aria-label="Notes">
    for number, note in notes.all key number {
      <button
        class="ghost"
        aria-label="{note.title}, {progress.best_for(note)} of 3 hearts"
        aria-pressed={note == game.note}
        on.click={game.choose(note)}
      >
        <span class="title">{note.title}</span>
        <span class="numeral">"{number + 1}"</span>
        <Hearts count={progress.best_for(note)}/>
      </button>
    }
  </nav>
}
