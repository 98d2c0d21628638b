// Decides when each canvas is drawn. If the browser's graphics restart, every canvas comes back
// blank, with its pen reset. Each picture sets up its own pen, so it only has to be drawn again.
import browser
import ./draw/flat_copy
import ./draw/paper
import ./draw/pen { Pen }
import ./draw/scene
import ./draw/wet_patch
import ./game
import ./reading
import ./rules/choice { Choice }
import ./rules/flight { Flight }
import ./rules/letter { Letter }
import ./rules/mood { Mood }
import ./rules/note { Hour }

// `ink` has the letter and its marks. `surface` is that with the ring and the splashes on top, and
// both of the pictures are cut from it.
data Pens { ink: Pen, surface: Pen, flat: Pen, sky: Pen }

fn find_pens() -> Pens? {
  Pens {
    ink: try paper.new(),
    surface: try paper.new(),
    flat: try document.element("canvas#flat-copy").get_context("2d"),
    sky: try document.element("canvas#sky").get_context("2d"),
  }
}

// All that the pictures depend on. They're only drawn when it changes, which spares a phone's
// battery.
data Sight {
  flight: Flight,
  choice: Choice?,
  hour: Hour,
  mood: Mood?,
  sizes: [Int; 3],
  density: F64,
  wipes: Int,
}

// How often one of the pens' canvases has come back blank.
var wipes = 0

fn what_shows(pens: Pens) -> Sight {
  Sight {
    flight: game.flight,
    choice: game.note.choice,
    hour: game.note.hour,
    mood: reading.mood,
    sizes: [
      pens.sky.canvas.client_width,
      pens.sky.canvas.client_height,
      pens.flat.canvas.client_width,
    ],
    density: window.device_pixel_ratio,
    wipes: @wipes,
  }
}

// The ink changes far less often than the picture around it.
fn Sight.has_same_ink(self, other: Sight) -> Bool {
  @flight.letter == other.flight.letter and @choice == other.choice and @wipes == other.wipes
}

pub fn keep_drawing() {
  pens = find_pens() else return
  for pen in [pens.ink, pens.surface, pens.flat, pens.sky] {
    pen.canvas.on_contextrestored(_ => @wipes += 1)
  }

  var drawn: Sight? = none
  loop {
    sight = what_shows(pens)
    if sight != drawn {
      is_inked = drawn is some(earlier) and sight.has_same_ink(earlier)
      if not is_inked { paper.paint(pens.ink, sight.flight.letter, sight.choice) }
      wet_patch.draw(pens.surface, pens.ink, sight.flight)
      flat_copy.draw(pens.flat, pens.surface, sight.flight)
      scene.draw(pens.sky, pens.surface, sight.flight, sight.hour, sight.mood)
      drawn = sight
    }

    _ = await Window.next_frame()
  }
}

// A sheet in Letters has a canvas to itself, and nothing but a wipe changes it.
pub fn keep_painted(canvas: HTMLCanvasElement, letter: Letter, choice: Choice?) {
  pen = canvas.get_context("2d") else return
  loop {
    flat_copy.draw_kept(pen, letter, choice)
    _ = await canvas.next_contextrestored()
  }
}
