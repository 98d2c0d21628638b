// Keeps the canvases up to date with the game, a frame at a time.
import browser
import ./draw/flat_copy
import ./draw/paper
import ./game

pub fn keep_drawing() {
  painted = paper.new() else return
  flat = document.element("canvas#flat-copy").get_context("2d") else return
  var shown = game.flight.letter
  paper.paint(painted, shown)
  loop {
    // The letter changes far less often than the picture around it.
    if shown != game.flight.letter {
      shown = game.flight.letter
      paper.paint(painted, shown)
    }

    flat_copy.draw(flat, painted, game.flight)
    _ = await Window.next_frame()
  }
}
