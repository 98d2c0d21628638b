// What happens at the far window: the letter is read out, and then it's answered.
import ../game { Aftermath }
import ../progress
import ../reading
import ../rules/ink { ink_of }
import ../rules/reply { Delivery, Reply }
import ./aside { Aside }
import ./hearts { Verdict }
import ./next_steps { NextSteps }

pub view Arrival(delivery: Delivery, aftermath: Aftermath) {
  <div id="arrival" class="arrival">
    <section class="reading" aria-label="The letter, as it arrived">
      <h2>"{game.note.recipient} reads it out"</h2>
      <blockquote>
        if delivery.words.is_empty() { "…" }
        for i, word in delivery.words key i {
          <span class={ink_of(word, game.note.choice).name} class.unread={i >= reading.words_read}>
            {word}
          </span>
          " "
        }
      </blockquote>
      if aftermath is :kept(_, _) and progress.has_saved_letters_only {
        <p class="warning" role="alert">
          "This letter was saved, but your latest hearts or endings couldn't be saved."
        </p>
      }
      if not reading.is_answered {
        <button class="small" on.click={reading.skip()}>"Skip to the reply"</button>
      }
    </section>
    if reading.is_answered { <Answer reply={delivery.reply} aftermath={aftermath}/> }
  </div>
}

// The reply's buttons take the place of Skip, so they wait out any press that was meant for it.
const time_to_notice = 1s

view Answer(reply: Reply, aftermath: Aftermath) {
  var can_leave = false

  task allow_leaving {
    await sleep(time_to_notice)
    @can_leave = true
  }

  // This runs again as a button takes the focus, since the browser may scroll to that alone. The
  // reply goes after any aside and before the whole, so that it's in view if there's no room for
  // more.
  task bring_into_view {
    restart on @can_leave

    Window.scroll_into_view("aside")
    Window.scroll_into_view("answer")
    Window.scroll_into_view("arrival")
  }

  // The buttons come last, so that nobody leaves without passing the ending.
  if aside.is_needed(aftermath) {
    <WrittenBack reply={reply}/>
    <Aside aftermath={aftermath}>
      <NextSteps aftermath={aftermath} can_leave={@can_leave} aria-describedby="reply aside-text"/>
    </Aside>
  } else {
    <WrittenBack reply={reply}>
      <NextSteps aftermath={aftermath} can_leave={@can_leave} aria-describedby="reply"/>
    </WrittenBack>
  }
}

view WrittenBack(reply: Reply, children: view() = view() {}) {
  <section id="answer" class="answer light" aria-label="The reply">
    <h2>"{game.note.recipient} writes back"</h2>
    <blockquote id="reply">
      for i, line in reply.lines key i { <p style.animation-delay="{i * 350}ms">{line}</p> }
    </blockquote>
    <Verdict mood={reply.mood}/>
    children()
  </section>
}
