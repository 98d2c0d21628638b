// The buttons under a reply.
import ../game { Aftermath }
import ../progress
import ../rules/stories
import ../rules/story { Place }

table Step   | label: Str {
  write_back | "Write back"
  next_story | "Next story"
  try_again  | "Try again"
}

pub view NextSteps(aftermath: Aftermath, can_leave: Bool, ...footer) {
  live next_story = if game.place is some(place) { stories.after(place.story) } else { none }
  live suggested: Step = match aftermath {
    :kept(_, :note(next)) if next != :sore => :write_back
    :kept(_, :ending(_)) if @next_story is not none => :next_story
    else => :try_again
  }

  <footer role="group" aria-label="What next" ...>
    if aftermath is :kept(story, :note(chapter)) {
      <StepButton
        step={:write_back}
        suggested={@suggested}
        is_ready={can_leave}
        on.click={game.choose(:in_story(Place { story, chapter }))}
      />
    }
    if @next_story is some(story) {
      <StepButton
        step={:next_story}
        suggested={@suggested}
        is_ready={can_leave}
        on.click={game.choose(:in_story(progress.waiting_place(story)))}
      />
    }
    <StepButton
      step={:try_again}
      suggested={@suggested}
      is_ready={can_leave}
      on.click={game.start()}
    />
  </footer>
}

view StepButton(step: Step, suggested: Step, is_ready: Bool, ...button) {
  <button
    class.primary={step == suggested}
    disabled={not is_ready}
    autofocus={is_ready and step == suggested}
    ...
  >
    {step.label}
  </button>
}
