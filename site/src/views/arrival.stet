// What happens at the far window: the letter is read out, and then it's answered.
import icons { Icon }
import ../game { Aftermath }
import ../progress
import ../reading
import ../rules/ink { ink_of }
import ../rules/reply { Delivery, Reply }
import ../rules/stories
import ../rules/story { Place }
import ./aside { Aside }

pub view Arrival(delivery: Delivery, aftermath: Aftermath) {
  <div id="arrival" class="arrival">
    <section class="reading" aria-label="The letter, as it arrived">
      <h2>"{game.note.recipient} reads it out"</h2>
      <blockquote>
        if delivery.words.is_empty() { "…" }
        for i, word in delivery.words key i {
          <span class={ink_of(word, game.note.choice).name} class.unread={i >= reading.words_read}>
            {word}
          </span>
          " "
        }
      </blockquote>
      if aftermath is :kept(_, _) and progress.has_saved_letters_only {
        <p class="warning" role="alert">
          "This letter was saved, but your latest hearts or endings couldn't be saved."
        </p>
      }
      if not reading.is_answered {
        <button class="small" on.click={reading.skip()}>"Skip to the reply"</button>
      }
    </section>
    if reading.is_answered { <Answer reply={delivery.reply} aftermath={aftermath}/> }
  </div>
}

// The reply's buttons take the place of Skip, so they wait out any press that was meant for it.
const time_to_notice = 1s

view Answer(reply: Reply, aftermath: Aftermath) {
  var can_leave = false

  task allow_leaving {
    await sleep(time_to_notice)
    @can_leave = true
  }

  // This runs again as a button takes the focus, since the browser may scroll to that alone. The
  // reply goes after the aside and before the whole, so that it's in view if there's no room for
  // more.
  task bring_into_view {
    restart on @can_leave

    if aside.is_needed(aftermath) { Window.scroll_into_view("aside") }
    Window.scroll_into_view("answer")
    Window.scroll_into_view("arrival")
  }

  <section id="answer" class="answer light" aria-label="The reply">
    <h2>"{game.note.recipient} writes back"</h2>
    <blockquote id="reply">
      for i, line in reply.lines key i { <p style.animation-delay="{i * 350}ms">{line}</p> }
    </blockquote>
    <p class="verdict">
      <Hearts count={reply.mood.hearts}/>
      <b>{reply.mood.verdict}</b>
    </p>
    if not aside.is_needed(aftermath) {
      <NextSteps aftermath={aftermath} hearts={reply.mood.hearts} can_leave={@can_leave}/>
    }
  </section>

  // The buttons come last, so that nobody leaves without passing the ending.
  if aside.is_needed(aftermath) {
    <Aside aftermath={aftermath}>
      <NextSteps aftermath={aftermath} hearts={reply.mood.hearts} can_leave={@can_leave}/>
    </Aside>
  }
}

table Step   | label: Str {
  write_back | "Write back"
  next_story | "Next story"
  try_again  | "Try again"
}

view NextSteps(aftermath: Aftermath, hearts: Int, can_leave: Bool) {
  live next_story = if game.place is some(place) { stories.after(place.story) } else { none }
  live suggested: Step = match aftermath {
    :kept(_, :note(_)) if hearts >= 2 => :write_back
    :kept(_, :ending(_)) if @next_story is not none => :next_story
    else => :try_again
  }

  <footer
    role="group"
    aria-label="What next"
    aria-describedby={if aside.is_needed(aftermath) { "reply aside-text" } else { "reply" }}
  >
    if aftermath is :kept(story, :note(chapter)) {
      <StepButton
        step={:write_back}
        suggested={@suggested}
        is_ready={can_leave}
        on.click={game.choose(:in_story(Place { story, chapter }))}
      />
    }
    if @next_story is some(story) {
      <StepButton
        step={:next_story}
        suggested={@suggested}
        is_ready={can_leave}
        on.click={game.choose(:in_story(progress.waiting_place(story)))}
      />
    }
    <StepButton
      step={:try_again}
      suggested={@suggested}
      is_ready={can_leave}
      on.click={game.start()}
    />
  </footer>
}

view StepButton(step: Step, suggested: Step, is_ready: Bool, ...button) {
  <button
    class.primary={step == suggested}
    disabled={not is_ready}
    autofocus={is_ready and step == suggested}
    ...
  >
    {step.label}
  </button>
}

pub view Hearts(count: Int) {
  <span class="hearts" role="img" aria-label="{count} of 3 hearts">
    for heart in 0..3 {
      <span class.won={heart < count}><Icon name={icons.heart}/></span>
    }
  </span>
}
