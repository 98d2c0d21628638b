// Keeps the canvases up to date with the game.
import browser
import ./draw/flat_copy
import ./draw/paper
import ./draw/pen { Pen }
import ./draw/scene
import ./draw/wet_patch
import ./game
import ./reading
import ./rules/flight { Flight }
import ./rules/mood { Mood }

// `ink` has the letter and its marks. `surface` is that with the ring and the splashes on top, and
// both of the pictures are cut from it.
data Pens { ink: Pen, surface: Pen, flat: Pen, sky: Pen }

fn find_pens() -> Pens? {
  Pens {
    ink: try paper.new(),
    surface: try paper.new(),
    flat: try document.element("canvas#flat-copy").get_context("2d"),
    sky: try document.element("canvas#sky").get_context("2d"),
  }
}

// How often a canvas has come back blank, as each does when the browser's graphics restart.
var wipes = 0

pub fn keep_drawing() {
  pens = find_pens() else return
  for pen in [pens.ink, pens.surface, pens.flat, pens.sky] {
    pen.canvas.on_contextrestored(_ => @wipes += 1)
  }

  var inked = (game.flight.letter, game.note.choice, @wipes)
  paper.paint(pens.ink, inked.0, inked.1)
  loop {
    // The letter changes far less often than the picture around it.
    if inked.0 != game.flight.letter or inked.1 != game.note.choice or inked.2 != @wipes {
      inked = (game.flight.letter, game.note.choice, @wipes)
      paper.paint(pens.ink, inked.0, inked.1)
    }

    paper.lay(pens.surface, pens.ink)
    wet_patch.draw(pens.surface, game.flight)
    flat_copy.draw(pens.flat, pens.surface, game.flight)
    scene.draw(pens.sky, pens.surface, game.flight, game.note.hour, reading.mood)
    await next_change(pens)
  }
}

// Nothing is drawn while nothing moves, which spares a phone's battery.
fn next_change(pens: Pens) {
  drawn = what_shows(pens)
  while what_shows(pens) == drawn { _ = await Window.next_frame() }
}

data Sight { flight: Flight, mood: Mood?, sizes: [Int; 3], density: F64, wipes: Int }

fn what_shows(pens: Pens) -> Sight {
  Sight {
    flight: game.flight,
    mood: reading.mood,
    sizes: [
      pens.sky.canvas.client_width,
      pens.sky.canvas.client_height,
      pens.flat.canvas.client_width,
    ],
    density: window.device_pixel_ratio,
    wipes: @wipes,
  }
}
