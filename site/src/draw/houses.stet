// Rows of gabled houses on both banks. Each house is made up afresh from its number.
import browser
import vectors { vec3 }
import ./camera { Camera, nearest, visibility }
import ./light { Color, css, rgb }
import ./pen { Pen, scatter }

pub const bank = 11.0
pub const lamplight: Color = rgb(0xffd684)

const row_count = 7
const row_spacing = 14.0
const frontage = 7.0
const depth = 9.0
const storey = 3.0
const roof_height = 3.6

const wall_paints = [0xb5523f, 0xe0b36a, 0xe8dcc4, 0x5f8a8b, 0x9a5a4a, 0xd98d6a, 0x6f7fa8]
const roof_paints = [0x9c4836, 0x4a4c64, 0xb4603e, 0x5c5060]

// `front` and `back` are the x of the wall that faces the canal, and of the one opposite.
data House { number: Int, front: F64, back: F64, near: F64, far: F64, storeys: Int }

// The farthest are drawn first, so that the nearer ones cover them.
pub fn draw(pen: Pen, camera: Camera) {
  first = ((camera.eye.z + nearest) / frontage).to_int_clamped()
  last = ((camera.eye.z + visibility) / frontage).to_int_clamped()
  for row in reverse 0..row_count {
    for plot in reverse first..last {
      for side in [-1, 1] {
        house = House.on(plot, row, side)
        edge = camera.pixel_of(vec3(house.front, 0.0, house.far)).x
        if 0.0 < edge < camera.size.x { house.draw(pen, camera) }
      }
    }
  }
}

fn House.on(plot: Int, row: Int, side: Int) -> House {
  number = (plot * row_count + row) * 2 + max(side, 0)
  from_canal = bank + F64(row) * row_spacing + scatter(number, 0) * if row == 0 { 0.6 } else { 3.0 }
  House {
    number,
    front: F64(side) * from_canal,
    back: F64(side) * (from_canal + depth),
    near: F64(plot) * frontage,
    far: F64(plot + 1) * frontage,
    storeys: 2 + (scatter(number, 1) * 2.7).to_int_clamped(),
  }
}

fn House.eaves(self) -> F64 { F64(@storeys) * storey + 1.0 }

fn House.pick(self, paints: [Int], aspect: Int) -> Color {
  rgb(paints[(scatter(@number, aspect) * F64(paints.size)).to_int_clamped(0, paints.size - 1)])
}

fn House.draw(self, pen: Pen, camera: Camera) {
  House { front, back, near, far, .. } = self
  (eaves, ridge, middle) = (@eaves(), @eaves() + roof_height, (near + far) / 2.0)
  (wall, roof) = (@pick(wall_paints, 2), @pick(roof_paints, 3))
  peak = vec3(front, ridge, middle)

  for (z, brightness) in [(far, 1.15), (near, 0.85)] {
    slope = [vec3(front, eaves, z), peak, vec3(back, ridge, middle), vec3(back, eaves, z)]
    camera.fill(pen, slope, camera.shade(roof * brightness, near))
  }

  gable = [
    vec3(front, 0.0, near),
    vec3(front, eaves, near),
    peak,
    vec3(front, eaves, far),
    vec3(front, 0.0, far),
  ]
  camera.fill(pen, gable, camera.shade(wall, near))
  pen.begin_path()
  camera.trace_upright(pen, vec3(front, 0.0, near), vec3(back, eaves, near))
  chimney = front + (back - front) * (0.25 + 0.5 * scatter(@number, 4))
  camera.trace_upright(
    pen,
    vec3(chimney, ridge - 0.8, middle),
    vec3(chimney + 0.9, ridge + 1.4, middle),
  )
  pen.fill_style = camera.shade(wall * 0.68, near)
  pen.fill()

  if camera.haze_at(near) < 0.7 {
    for is_lit in [false, true] { @draw_windows(pen, camera, is_lit) }
  }
}

fn House.draw_windows(self, pen: Pen, camera: Camera, is_lit: Bool) {
  inward = (@back - @front).sign()
  pen.begin_path()
  for floor in 0..@storeys {
    (sill, top) = (F64(floor) * storey + 1.4, F64(floor) * storey + 3.1)
    for bay in 0..5 {
      if (scatter(@number, 10 + floor * 5 + bay) < camera.light.lit_share) != is_lit { continue }

      // Three windows face the canal, and two face us.
      if bay < 3 {
        z = @near + 0.9 + F64(bay) * 2.0
        camera.trace_upright(pen, vec3(@front, sill, z), vec3(@front, top, z + 1.2))
      } else if floor == @storeys - 1 {
        x = @front + inward * (1.8 + F64(bay - 3) * 4.0)
        camera.trace_upright(pen, vec3(x, sill, @near), vec3(x + inward * 1.2, top, @near))
      }
    }
  }

  clearness = 1.0 - camera.haze_at(@near) / 0.7
  pen.fill_style =
    css(if is_lit { lamplight } else { rgb(0x262c48) }, alpha: clearness.sqrt() * 0.9)
  pen.fill()
}
