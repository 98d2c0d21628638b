// Sets words out in centered lines, on the part of the sheet that faces the sky.
import ./fold { Panel }
import ./handwriting
import ./sheet { Area, middle, shoulder }

const line_count = 9
const first_top = 176
const line_spacing = 56
const word_height = 40
const word_gap = 18

// The lines keep this far from the folded corners, and stay off the wings' tips.
const margin = 12
const longest_line = 664

// How far below the top of its area a word's baseline is.
pub const baseline = 30

// What the claims ask of the layout. They don't use its own measures, which could be changed.
const tip_width = Panel.tip.end - Panel.tip.start
const clearance = 16

// Whether an area is between the wings' tips, ahead of the tail, and behind both folded corners.
pub spec fn is_on_top(area: Area) -> Bool {
  tip_width < area.left <= area.right < sheet.width - tip_width
    and 0 <= area.top < area.bottom <= sheet.height
    and (middle - area.left) * shoulder <= area.top * middle
    and (area.right - middle) * shoulder <= area.top * middle
}

// Whether `later` is further along the same line or on a lower one, with a gap between them.
pub spec fn is_read_before(earlier: Area, later: Area) -> Bool {
  (earlier.top == later.top and earlier.right + clearance <= later.left)
    or earlier.bottom + clearance <= later.top
}

pub spec fn is_in_reading_order(areas: [Area]) -> Bool {
  every later in 0..areas.size {
    every earlier in 0..later { is_read_before(areas[earlier], areas[later]) }
  }
}

// Gives each word its area, or none if they don't all fit.
pub fn arrange(words: [Text]) -> List<Area>? {
  claim if result is some(areas) {
    areas.size == words.size
      and is_in_reading_order(areas)
      and every area in areas { is_on_top(area) }
  }

  claim if result is some(areas) {
    every i, area in areas { area.right - area.left == handwriting.width_of(words[i]) }
  }

  // A short note is never refused.
  claim if words.size <= 9 and every word in words { handwriting.width_of(word) <= 190 } {
    result is not none
  }

  widths = words.map(word => handwriting.width_of(word))
  var areas = List<Area>()
  for line in 0..line_count {
    invariant is_in_reading_order(areas)
    invariant every area in areas { is_on_top(area) }
    invariant every area in areas { area.bottom + clearance <= first_top + line * line_spacing }
    invariant if every width in widths { width <= 190 } { areas.size >= min(line, words.size) }

    top = first_top + line * line_spacing
    waiting = widths[areas.size..]
    areas.append(centered(waiting[..count_that_fit(waiting, room_at(top))], top))
  }

  if areas.size == words.size { areas } else { none }
}

fn room_at(top: Int) -> Int { min(2 * (top * middle / shoulder - margin), longest_line) }

fn line_width(widths: [Int]) -> Int { widths.sum() + word_gap * (widths.size - 1) }

fn count_that_fit(widths: [Int], room: Int) -> Int {
  claim 0 <= result <= widths.size
  claim result == 0 or line_width(widths[..result]) <= room
  claim result == widths.size or line_width(widths[..result + 1]) > room

  var count = 0
  while count < widths.size and line_width(widths[..count + 1]) <= room { count += 1 }
  count
}

fn centered(widths: [Int], top: Int) -> List<Area> {
  proved require every width in widths { width >= 0 }
  spec span = widths.sum() + word_gap * (widths.size - 1)
  claim result.size == widths.size and is_in_reading_order(result)
  claim every i, area in result {
    area.right - area.left == widths[i] and area.top == top and area.bottom == top + word_height
  }

  claim every area in result {
    middle - span / 2 <= area.left and area.right <= middle - span / 2 + span
  }

  var areas = List<Area>(), left = middle - line_width(widths) / 2
  for width in widths {
    areas.push(Area { left, top, right: left + width, bottom: top + word_height })
    left += width + word_gap
  }

  areas
}
