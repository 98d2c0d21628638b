// The paper plane, and the drops that are about to hit it.
import browser
import vectors { vec2, vec3 }
import ../rules/flight { Flight }
import ../rules/fold { Panel, fineness }
import ../rules/sheet { Area, Spot, height, middle, shoulder }
import ./paper
import ./pen { Pen, line, polygon, scatter }
import ./pose { Pose, Stretch, strips_of }

// A drop comes into view this many meters before it lands.
const warning = 3.2

pub fn draw(pen: Pen, surface: Pen, flight: Flight, pose: Pose) {
  var panels = Panel.all.flat_map(panel => [(panel, -1), (panel, 1)])
  panels.sort_by(((panel, side)) => {
    pose.place(Spot { x: middle + side * (panel.start + panel.end) / 2, y: 0 }).z
  })

  for (panel, side) in panels { draw_panel(pen, surface, pose, panel, side) }
  draw_falling_drops(pen, flight, pose)
}

fn draw_panel(pen: Pen, surface: Pen, pose: Pose, panel: Panel, side: Int) {
  edge = edge_of(panel, side).map(spot => pose.pixel_of(spot))
  pen.save()
  polygon(pen, edge, paper.paper_color)
  pen.clip()
  for strip in strips_of(panel, side) { lay_strip(pen, surface, pose.stretch_of(strip), strip) }
  pen.restore()

  // The line also hides the hairline gap between one panel and the next.
  polygon(pen, edge, "rgb(60 50 84 / {shade(pose, panel, side)})")
  pen.line_width = 1
  pen.stroke_style = "#b9ae98"
  pen.stroke()
}

fn lay_strip(pen: Pen, surface: Pen, stretch: Stretch, strip: Area) {
  if not stretch.shows_the_ink() { return }
  Stretch { origin, across, along } = stretch
  pen.save()
  pen.transform(across.x, across.y, along.x, along.y, origin.x, origin.y)

  // Strips overlap a little, so that no gap shows between them.
  paper.lay_part(pen, surface, Area { ..strip, bottom: min(strip.bottom + 3, height) })
  pen.restore()
}

// A panel's corners on the sheet. Its front edge is where the corner is folded under.
fn edge_of(panel: Panel, side: Int) -> List<Spot> {
  (inner, outer) = (middle + side * panel.start, middle + side * panel.end)
  [
    Spot { x: inner, y: panel.start * shoulder / middle },
    Spot { x: outer, y: panel.end * shoulder / middle },
    Spot { x: outer, y: height },
    Spot { x: inner, y: height },
  ]
}

// A panel is darker the further it's turned from the light, which is above and to the left.
fn shade(pose: Pose, panel: Panel, side: Int) -> F64 {
  facing = pose.turn(vec3(F64(-side * panel.rise), F64(panel.run), 0.0) / F64(fineness))
  0.4 * (1.0 - facing.dot(vec3(-0.36, -0.56, 0.746))).clamp(0.0, 0.9)
}

fn draw_falling_drops(pen: Pen, flight: Flight, pose: Pose) {
  pen.line_width = 4.0 * pose.scale
  for number in flight.landings.size..flight.drops.size {
    drop = flight.drops[number]
    left_to_fall = (drop.distance - flight.distance) / warning
    if left_to_fall > 1.0 { break }
    spot = flight.landing_of(drop)
    if not spot.faces_the_sky() { continue }
    path = vec2(40.0 + 60.0 * scatter(number, 1), -620.0) * pose.scale
    head = pose.pixel_of(spot) + path * left_to_fall
    pen.stroke_style = "rgb(130 196 255 / {1.0 - left_to_fall * left_to_fall})"
    line(pen, head, head + path * 0.09)
  }
}
