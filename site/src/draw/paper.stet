// Paints the letter, ink and water, on a canvas that isn't shown. The flat copy and the plane both
// take their picture from it, so a drop is only ever painted once.
import browser
import unicode
import vectors { vec2 }
import ../rules/choice { Choice }
import ../rules/handwriting { Print }
import ../rules/ink { Ink, ink_of }
import ../rules/layout
import ../rules/letter { Letter, Word, drops_to_wash }
import ../rules/sheet { Area, Spot }
import ./pen { Pen, Pixel, circle, line, scatter, set_up }

const pixels_per_unit = 1.75
const slant = 0.14

pub const paper_color = "#fbf5e6"

pub fn new() -> Pen? {
  canvas = document.create_element("canvas")
  canvas.width = F64(sheet.width) * pixels_per_unit
  canvas.height = F64(sheet.height) * pixels_per_unit
  canvas.get_context("2d")
}

// Sets a pen up to draw in the sheet's units, on a canvas of the sheet's shape.
pub fn begin(paper: Pen) {
  set_up(paper, F64(paper.canvas.width) / F64(sheet.width), :round)
}

pub fn at(spot: Spot) -> Pixel { vec2(F64(spot.x), F64(spot.y)) }

// Lays the paper down with a pen that draws in the sheet's units.
pub fn lay(pen: Pen, paper: Pen) {
  pen.draw_image(paper.canvas, 0, 0, sheet.width, sheet.height)
}

pub fn lay_part(pen: Pen, paper: Pen, part: Area) {
  corner = at(Spot { x: part.left, y: part.top })
  size = at(Spot { x: part.right, y: part.bottom }) - corner
  (from, span) = (corner * pixels_per_unit, size * pixels_per_unit)
  pen.draw_image(paper.canvas, from.x, from.y, span.x, span.y, corner.x, corner.y, size.x, size.y)
}

pub fn paint(paper: Pen, letter: Letter, choice: Choice?) {
  begin(paper)
  paper.fill_style = paper_color
  paper.fill_rect(0, 0, sheet.width, sheet.height)
  paint_marks(paper, letter, choice)
  for word in letter.words { paint_word(paper, word, ink_of(word.text, choice)) }
}

table color_of(ink: Ink) -> Literal {
  :rude  => "190 32 42"
  :kind  => "10 104 78"
  :plain => "38 48 92"
  :pair  => "122 36 178"
}

// A drop that lands on a word takes up some of its ink, for as long as there's any left.
fn paint_marks(paper: Pen, letter: Letter, choice: Choice?) {
  var ink_left = List.filled(letter.words.size, drops_to_wash)
  for number, mark in letter.marks {
    var color = "84 128 170"
    if letter.words.find_where(word => word.is_splashed_from(mark)) is some(i) and ink_left[i] > 0 {
      ink_left[i] -= 1
      color = color_of(ink_of(letter.words[i].text, choice))
    }

    paint_mark(paper, mark, color, number)
  }
}

fn paint_mark(paper: Pen, mark: Spot, color: Str, number: Int) {
  circle(paper, at(mark), 7.0 + 4.0 * scatter(number, 0))
  paper.fill_style = "rgb({color} / 0.17)"
  paper.fill()
  paper.line_width = 1
  paper.stroke_style = "rgb({color} / 0.22)"
  paper.stroke()
}

fn paint_word(paper: Pen, word: Word, ink: Ink) {
  wetness = F64(word.drops) / F64(drops_to_wash)
  if word.is_legible() { emphasize(paper, word.area, ink) }

  paper.save()
  paper.translate(word.area.left, word.area.top + layout.baseline)
  scale = F64(handwriting.scale_in_tenths) / 10.0
  paper.transform(scale, 0, -slant * scale, scale, 0, 0)
  paper.font = "20px sans-serif"
  lettering = Lettering { strokes: strokes_of(word.text), prints: handwriting.prints_in(word.text) }
  if word.is_legible() {
    bleed(paper, lettering, color_of(ink), wetness)
    lettering.write(paper, "rgb({color_of(ink)} / {1.0 - 0.65 * wetness})", 1.55 + 0.6 * wetness)
  } else {
    smear(paper, lettering, color_of(ink))
  }

  paper.restore()
}

// Color isn't the only sign of a word's ink: a kind word is highlighted, a rude one is scribbled
// under, and each of a pair is boxed.
fn emphasize(paper: Pen, area: Area, ink: Ink) {
  match ink {
    :kind => {
      paper.line_width = 26
      paper.stroke_style = "rgb(255 214 74 / 0.42)"
      y = F64(area.center().y + 1)
      line(paper, vec2(F64(area.left + 7), y + 1.0), vec2(F64(area.right - 7), y - 1.0))
    }
    :rude => {
      paper.begin_path()
      for step in 0..=(area.right - area.left) / 6 {
        paper.line_to(area.left + step * 6, area.bottom - 2 + step % 2 * 4)
      }

      paper.line_width = 1.8
      paper.stroke_style = "rgb({color_of(ink)} / 0.75)"
      paper.stroke()
    }
    :pair => {
      paper.line_width = 2.4
      paper.stroke_style = "rgb({color_of(ink)} / 0.85)"
      paper.stroke_rect(
        area.left - 4,
        area.top - 4,
        area.right - area.left + 8,
        area.bottom - area.top + 9,
      )
    }
    :plain => {}
  }
}

// A word's ink, both where it's handwritten and where it's printed in a font.
data Lettering { strokes: Path2D, prints: List<Print> }

fn Lettering.write(self, paper: Pen, color: Str, nib_width: F64) {
  paper.line_width = nib_width
  paper.stroke_style = color
  paper.stroke(@strokes)
  paper.fill_style = color
  for print in @prints { paper.fill_text(print.text, print.start, 0, print.room()) }
}

fn strokes_of(text: Str) -> Path2D {
  strokes = Path2D()
  var x = 0
  for character in unicode.graphemes(text) {
    if handwriting.glyph(character) is some(glyph) {
      // No hand keeps exactly to the line.
      strokes.add_path(Path2D(glyph.strokes), e: x, f: scatter(x, text.size) - 0.5)
    }

    x += handwriting.advance(character)
  }

  strokes
}

// Wide, faint strokes stand in for a blur, which not every browser's canvas has.
fn bleed(paper: Pen, lettering: Lettering, color: Str, wetness: F64) {
  if wetness == 0.0 { return }
  paper.stroke_style = "rgb({color} / 0.11)"
  for spread in [3.0, 6.0, 9.0] {
    paper.line_width = 1.5 + spread * wetness
    paper.stroke(lettering.strokes)
    for print in lettering.prints { paper.stroke_text(print.text, print.start, 0, print.room()) }
  }
}

// What's left of a word that's washed out has run toward the tail, and has no shape to read.
fn smear(paper: Pen, lettering: Lettering, color: Str) {
  // A line stands in for what's printed, since an emoji keeps its shape however it's stroked.
  stain = Path2D()
  stain.add_path(lettering.strokes)
  for print in lettering.prints {
    stain.move_to(print.start + 2, -6)
    stain.line_to(print.end - 4, -6)
  }

  paper.stroke_style = "rgb({color} / 0.03)"
  for width in [8, 10, 12, 14, 16] {
    paper.line_width = width
    paper.stroke(stain)
    paper.translate(0.3, 0.9)
  }
}
