// The letter unfolded, with its creases and the part that's exposed to the rain.
import browser
import vectors { vec2 }
import ../rules/choice { Choice }
import ../rules/flight { Flight }
import ../rules/fold { Panel }
import ../rules/letter { Letter, Word, drops_to_wash }
import ../rules/sheet { Area, Spot, height, middle, shoulder, width }
import ./paper { at }
import ./pen { Pen, circle, fit, line, polygon }
import ./wet_patch

pub fn draw(pen: Pen, surface: Pen, flight: Flight) {
  size = fit(pen, :square) else return
  pen.scale(size.x / F64(width), size.y / F64(height))
  paper.lay(pen, surface)
  for side in [-1, 1] {
    draw_creases(pen, side)
    draw_folded_corner(pen, side, flight)
  }

  for word in flight.exposed_words() { frame(pen, word) }
  if flight.exposure() is some(exposure) { point_off_the_edge(pen, exposure.center) }
}

// A letter that has arrived, on a canvas of the sheet's shape.
pub fn draw_kept(pen: Pen, letter: Letter, choice: Choice?) {
  paper.paint(pen, letter, choice)
  for side in [-1, 1] { draw_creases(pen, side) }
}

fn draw_creases(pen: Pen, side: Int) {
  pen.line_width = 1.2
  pen.stroke_style = "rgb(120 96 50 / 0.16)"
  for panel in Panel.all {
    x = middle + side * panel.start
    line(pen, at(Spot { x, y: 0 }), at(Spot { x, y: height }))
  }
}

fn draw_folded_corner(pen: Pen, side: Int, flight: Flight) {
  edge = middle + side * middle
  (nose, end) = (at(Spot { x: middle, y: 0 }), at(Spot { x: edge, y: shoulder }))
  polygon(pen, [nose, at(Spot { x: edge, y: 0 }), end], "#ddd2b8")

  // Nothing lands here, but the player still needs to see where the ring has gone.
  pen.save()
  pen.clip()
  pen.global_alpha = 0.4
  wet_patch.draw_ring(pen, flight)
  pen.restore()

  pen.stroke_style = "#a8997a"
  pen.line_width = 1.5
  pen.set_line_dash([9.0, 7.0])
  line(pen, nose, end)
  pen.set_line_dash(List<F64>())
  label_fold(pen, side)
}

fn label_fold(pen: Pen, side: Int) {
  pen.save()
  pen.translate(middle + side * 215, 305)
  pen.rotate(F64(side * shoulder).atan2(F64(middle)))
  pen.font = "italic 21px Georgia, serif"
  pen.text_align = :center
  pen.fill_style = "#75684c"
  pen.fill_text("folded under", 0, 0)
  pen.restore()
}

fn frame(pen: Pen, word: Word) {
  Area { left, top, right, bottom } = word.area
  pen.line_width = 2
  pen.stroke_style = "rgb(30 120 210 / 0.6)"
  pen.begin_path()
  pen.round_rect(left - 5, top - 5, right - left + 10, bottom - top + 11, 9)
  pen.stroke()

  // A row of dots counts off the drops that will wash the word out.
  for drop in 0..drops_to_wash {
    x = word.area.center().x + (drop - drops_to_wash / 2) * 11
    circle(pen, at(Spot { x, y: top - 5 }), 4.0)
    pen.fill_style = if drop < word.drops { "#1870cc" } else { paper.paper_color }
    pen.fill()
    pen.stroke()
  }
}

// An arrow shows which way the ring has gone, if the plane is tipped right out of the rain.
fn point_off_the_edge(pen: Pen, ring: Spot) {
  tip = at(Spot { x: ring.x.clamp(0, width), y: ring.y.clamp(0, height) })
  outward = (at(ring) - tip).normalize() else return
  (base, side) = (tip - outward * 26.0, vec2(outward.y, -outward.x) * 15.0)
  polygon(pen, [tip, base + side, base - side], "#1870cc")
}
