// A game in which a paper plane is flown through the rain, to wash the rude words off it.
import icons { Icon }
import ./controls
import ./easel
import ./game
import ./luck { Chance, Luck }
import ./rules/archive { SavedLetter }
import ./rules/flight { Flight }
import ./rules/letter { Letter }
import ./sound
import ./views/arrival { Arrival }
import ./views/cards
import ./views/composer { Composer }
import ./views/desk { Desk }
import ./views/forecast { Forecast }
import ./views/letters { Letters }
import ./views/story_picker { StoryPicker }
import ./voice { BrowserVoice, Voice }

with Luck = Chance {}, Voice = BrowserVoice {}

// Nothing on the page wets the letter but a drop of the route's own, in the ring. A kept letter is
// given back its saved marks, and no others. It can't be flown, since a flight's marks are exactly
// its own landings.
claim never uses Letter.catch_drop except [Flight.meet_next_drop, SavedLetter.restore]

view Page() {
  <main
    class="game dark"
    class.flying={game.phase == :flying}
    on.mount={await easel.keep_drawing()}
    on.keydown={controls.press_key(event)}
    on.keyup={controls.release_key(event)}
  >
    <header>
      <h1>"A Letter in the Rain"</h1>
      <StoryPicker/>
      <Letters/>
      <Composer/>
      <button
        class="icon ghost"
        aria-label="Sound"
        aria-pressed={sound.is_on}
        on.click={sound.toggle()}
      >
        <Icon name={if sound.is_on { icons.volume_2 } else { icons.volume_x }}/>
      </button>
    </header>
    <div class="stage">
      <canvas
        id="sky"
        role="img"
        aria-label="The paper plane, over the town"
        on.pointerdown={if not event.touch { controls.point_at_sky(event) }}
        on.pointermove={controls.point_at_sky(event)}
      ></canvas>
      if game.phase == :flying { <Forecast/> }
    </div>
    <div class="cards">
      match game.phase {
        :ready => <cards.Briefing key={game.note.text}/>
        :flying => {}
        :paused => <cards.Paused/>
        :arrived(delivery, aftermath) => <Arrival delivery={delivery} aftermath={aftermath}/>
      }
    </div>
    <Desk/>
  </main>
}
