// A row of three hearts, and the verdict that goes with it under a reply.
import icons { Icon }
import ../rules/mood { Mood }

pub view Hearts(count: Int) {
  <span class="hearts" role="img" aria-label="{count} of 3 hearts">
    for heart in 0..3 {
      <span class.won={heart < count}><Icon name={icons.heart}/></span>
    }
  </span>
}

pub view Verdict(mood: Mood, children: view() = view() {}) {
  <p class="verdict">
    <Hearts count={mood.hearts}/>
    <b>{mood.verdict}</b>
    children()
  </p>
}
