// Keeps the canvases up to date with the game, a frame at a time.
import browser
import ./draw/flat_copy
import ./draw/paper
import ./draw/scene
import ./draw/wet_patch
import ./game

pub fn keep_drawing() {
  ink = paper.new() else return
  surface = paper.new() else return
  flat = document.element("canvas#flat-copy").get_context("2d") else return
  sky = document.element("canvas#sky").get_context("2d") else return
  var shown = game.flight.letter
  paper.paint(ink, shown)
  loop {
    // The letter changes far less often than the picture around it.
    if shown != game.flight.letter {
      shown = game.flight.letter
      paper.paint(ink, shown)
    }

    // Both pictures are cut from this one surface.
    paper.lay(surface, ink)
    wet_patch.draw(surface, game.flight)
    flat_copy.draw(flat, surface, game.flight)
    scene.draw(sky, surface, game.flight, game.note.hour)
    _ = await Window.next_frame()
  }
}
