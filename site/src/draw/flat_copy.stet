// The letter unfolded, with its creases and the part that's exposed to the rain.
import browser
import ../rules/flight { Flight }
import ../rules/fold { Panel }
import ../rules/sheet { Spot, height, middle, shoulder, width }
import ./paper { at }
import ./pen { Pen, fit, line, polygon }

pub fn draw(pen: Pen, surface: Pen, flight: Flight) {
  size = fit(pen) else return
  pen.scale(size.x / F64(width), size.y / F64(height))
  paper.lay(pen, surface)
  for side in [-1, 1] {
    draw_creases(pen, side)
    draw_folded_corner(pen, side)
  }

  frame_exposed_words(pen, flight)
}

fn draw_creases(pen: Pen, side: Int) {
  pen.line_width = 1.2
  pen.stroke_style = "rgb(120 96 50 / 0.16)"
  for panel in Panel.all {
    x = middle + side * panel.start
    line(pen, at(Spot { x, y: 0 }), at(Spot { x, y: height }))
  }
}

fn draw_folded_corner(pen: Pen, side: Int) {
  edge = middle + side * middle
  (nose, end) = (at(Spot { x: middle, y: 0 }), at(Spot { x: edge, y: shoulder }))
  polygon(pen, [nose, at(Spot { x: edge, y: 0 }), end], "#ddd2b8")
  pen.stroke_style = "#a8997a"
  pen.line_width = 1.5
  pen.set_line_dash([9.0, 7.0])
  line(pen, nose, end)
  pen.set_line_dash(List<F64>())

  pen.save()
  pen.translate(middle + side * 215, 305)
  pen.rotate(F64(side * shoulder).atan2(F64(middle)))
  pen.font = "italic 21px Georgia, serif"
  pen.text_align = :center
  pen.fill_style = "#75684c"
  pen.fill_text("folded under", 0, 0)
  pen.restore()
}

fn frame_exposed_words(pen: Pen, flight: Flight) {
  pen.line_width = 2
  pen.stroke_style = "rgb(30 120 210 / 0.55)"
  for word in flight.exposed_words() {
    if not word.is_legible() { continue }
    area = word.area
    pen.begin_path()
    pen.round_rect(
      area.left - 5,
      area.top - 3,
      area.right - area.left + 10,
      area.bottom - area.top + 9,
      9,
    )
    pen.stroke()
  }
}
