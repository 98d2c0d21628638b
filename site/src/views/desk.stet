// The flat copy, with the figures that go with it.
import browser
import icons { Icon }
import ../controls
import ../game
import ../rules/sheet { Wing }
import ../rules/tone { Tone, count_of }

pub view Desk() {
  live survivors = game.flight.letter.survivors()
  live exposed = game.flight.exposed_words().map(word => word.text)

  <section class="desk" aria-label="The flat copy">
    <div class="sheet">
      <canvas
        id="flat-copy"
        role="img"
        aria-label="The letter, unfolded. It reads: {@survivors.join(" ")}"
        on.mount={controls.claim_touches(element)}
        on.pointerdown={controls.point_at_sheet(event)}
        on.pointermove={controls.point_at_sheet(event)}
      ></canvas>
      <Water wing={:left}/>
      <Water wing={:right}/>
    </div>
    <dl class="tallies">
      <Tally label="Rude words left" tone={:rude} survivors={@survivors}/>
      <Tally label="Kind words kept" tone={:kind} survivors={@survivors}/>
    </dl>
    <p class="exposed">
      "Exposed: "
      <span>
        if @exposed.is_empty() { "no words" } else { {@exposed.join(" · ")} }
      </span>
    </p>
  </section>
}

// A wing is called heavy once it sags by this much.
const noticeable_sag = 0.06

view Water(wing: Wing) {
  live sag = if wing == :left { -game.flight.sag() } else { game.flight.sag() }

  <p class="water {wing.name}" class.heavy={@sag > noticeable_sag}>
    <small>
      if wing == :left { "Left wing" } else { "Right wing" }
    </small>
    <b>
      <Icon name={icons.droplet}/>{game.flight.letter.water_on(wing).with_noun("drop", "drops")}
    </b>
    if @sag > noticeable_sag { <em>"sagging"</em> }
  </p>
}

view Tally(label: Str, tone: Tone, survivors: [Text]) {
  <div class={tone.name}>
    <dt>{label}</dt>
    <dd>"{count_of(tone, survivors)} of {count_of(tone, game.flight.letter.original)}"</dd>
  </div>
}
