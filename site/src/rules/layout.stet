// Sets words out in centered lines, on the part of the sheet that faces the sky.
import ./handwriting
import ./sheet { Area, middle, shoulder }

const line_count = 9
const first_top = 176
const line_spacing = 56
const word_height = 40
const word_gap = 18

// The lines keep this far from the folded corners, and stay off the wings' tips.
const margin = 12
const longest_line = 664

// How far below the top of its area a word's baseline is.
pub const baseline = 30

// Gives each word its area, or none if they don't all fit.
pub fn arrange(words: [Text]) -> List<Area>? {
  widths = words.map(word => handwriting.width_of(word))
  var areas = List<Area>()
  for line in 0..line_count {
    top = first_top + line * line_spacing
    waiting = widths[areas.size..]
    areas.append(centered(waiting[..count_that_fit(waiting, room_at(top))], top))
  }

  if areas.size == words.size { areas } else { none }
}

fn room_at(top: Int) -> Int { min(2 * (top * middle / shoulder - margin), longest_line) }

fn line_width(widths: [Int]) -> Int { widths.sum() + word_gap * (widths.size - 1) }

fn count_that_fit(widths: [Int], room: Int) -> Int {
  var count = 0
  while count < widths.size and line_width(widths[..count + 1]) <= room { count += 1 }
  count
}

fn centered(widths: [Int], top: Int) -> List<Area> {
  var areas = List<Area>(), left = middle - line_width(widths) / 2
  for width in widths {
    areas.push(Area { left, top, right: left + width, bottom: top + word_height })
    left += width + word_gap
  }

  areas
}
