// A button for each story, with the most hearts that its opening note has won.
import ../game
import ../progress
import ../rules/stories
import ./hearts { Hearts }

pub view StoryPicker() {
  <nav aria-label="Stories">
    for number, story in stories.all key number {
      best = progress.won_in(story).hearts
      <button
        class="ghost"
        aria-label="{story.title}, {best} of 3 hearts"
        aria-pressed={story == game.place?.story}
        on.click={game.choose(:in_story(progress.waiting_place(story)))}
      >
        <span class="title">{story.title}</span>
        <span class="numeral">"{number + 1}"</span>
        <Hearts count={best}/>
      </button>
    }
  </nav>
}
