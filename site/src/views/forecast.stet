// The strip along the top of the town, which shows the route, its showers and the plane.
import icons { Icon }
import ../game
import ../rules/choice { Choice }
import ../rules/flight { Flight }
import ../rules/note { Note }
import ../rules/tone { count_of }

pub view Forecast() {
  live route = game.flight.route

  <div class="forecast">
    <div class="route" aria-hidden="true">
      for i, shower in @route.showers key i {
        <span
          class="rain {shower.rain.name}"
          style.left="{percent(shower.start, @route.length)}%"
          style.width="{percent(shower.end - shower.start, @route.length)}%"
        ></span>
      }
      <span class="plane" style.left="{percent(game.flight.distance, @route.length)}%">
        <Icon name={icons.send_horizontal}/>
      </span>
    </div>
    <button class="icon ghost" aria-label="Pause" on.click={game.pause()}>
      <Icon name={icons.pause}/>
    </button>
    <p role="status">{outlook(game.flight, game.note)}</p>
  </div>
}

fn percent(part: F64, whole: F64) -> F64 { (100.0 * part / whole).round_to(1) }

fn outlook(flight: Flight, note: Note) -> Text {
  shower =
    flight.route.shower_from(flight.distance) else return "Clear skies to {note.recipient}'s window"
  weather = if flight.rain() is none {
    "{shower.rain.label} ahead"
  } else {
    Text(shower.rain.label)
  }

  survivors = flight.letter.survivors()
  if count_of(:rude, survivors) == 0 {
    "{weather}. {advice_once_polite(survivors, note.choice)}"
  } else if shower.rain == :downpour {
    "{weather}! Dip the nose to shelter, or risk it."
  } else {
    weather
  }
}

fn advice_once_polite(survivors: [Text], choice: Choice?) -> Text {
  if choice is some(pair) {
    match pair.mention_in(survivors) {
      :both => return "You still have to wash out “{pair.first}” or “{pair.second}”."
      :neither =>
        return "Both “{pair.first}” and “{pair.second}” have gone, so this will settle nothing."
      :only(_) => {}
    }
  }

  "Nothing rude is left, so dip the nose to keep the rest dry."
}
