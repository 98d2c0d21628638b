// The writer's hand. Each character is a few pen strokes, so a word has the same width in every
// browser, and the rules know exactly where it lies.
import unicode

// The strokes are an SVG path. The baseline is at 0, an x reaches up to -10, and an l to -18.
pub data Glyph { width: Int, strokes: Str }

// A glyph's unit is this many tenths of the sheet's.
pub const scale_in_tenths = 18

// A character that the hand doesn't know is printed in a font, and squeezed into a fixed width.
// Here a character is all that a reader takes for one, such as a letter with its accents.
pub fn advance(character: Str) -> Int {
  glyph(character)?.width else if unicode.display_width(character) >= 2 { 24 } else { 12 }
}

// How wide a word is on the sheet.
pub fn width_of(word: Str) -> Int {
  claim result >= 0

  var width = 0
  for character in unicode.graphemes(word) { width += advance(character) }
  width * scale_in_tenths / 10
}

// A run of characters that the hand doesn't know, and where it lies in its word, in a glyph's
// units. They're printed together, since a font may join them or set them from right to left.
pub data Print { text: Text, start: Int, end: Int }

// This leaves a little space before the next character.
pub fn Print.room(self) -> Int { @end - @start - 1 }

pub fn prints_in(word: Str) -> List<Print> {
  var prints = List<Print>(), x = 0
  for character in unicode.graphemes(word) {
    end = x + advance(character)
    if glyph(character) is none {
      if prints.last()?.end != x { prints.push(Print { text: "", start: x, end }) }
      edit print = prints[prints.size - 1]
      print.text.add(character)
      print.end = end
    }

    x = end
  }

  prints
}

pub fn glyph(character: Str) -> Glyph? {
  [only] = character.chars.list() else return none
  (width, strokes) = try shape(only)
  Glyph { width, strokes }
}

table shape(character: Char) -> (Int, Literal)? {
  'a'                => (11, "M8 -9C4 -12 0 -8 0 -4S5 2 8 -5M8 -10C7 -4 7 0 10 -1")
  'b'                => (11, "M1 -18C1 -10 0 -4 1 0M1 -6C3 -12 9 -11 8 -5S3 1 1 -1")
  'c'                => (9, "M7 -9C3 -12 0 -8 0 -4S4 1 7 -2")
  'd'                => (11, "M8 -9C4 -12 0 -8 0 -4S5 2 8 -5M8 -18C8 -8 7 0 10 -1")
  'e'                => (10, "M0 -4C9 -5 8 -11 4 -10C-1 -9 -2 4 8 -2")
  'f'                => (8, "M8 -17C3 -21 3 -12 3 -6L2 4M0 -9L7 -10")
  'g'                => (11, "M8 -9C4 -12 0 -8 0 -4S5 1 8 -5M8 -10C8 0 8 7 4 7C1 7 0 5 1 4")
  'h'                => (11, "M1 -18L0 0M1 -5C3 -11 8 -12 8 -7S7 0 9 -1")
  'i'                => (6, "M1 -10C1 -4 0 1 4 -1M1.5 -15l.2 -.6")
  'j'                => (6, "M3 -10C3 0 3 8 -2 6M3.5 -15l.2 -.6")
  'k'                => (10, "M1 -18L0 0M7 -10L1 -4M3 -6C5 -3 6 0 8 0")
  'l'                => (6, "M2 -18C1 -8 -1 2 4 -1")
  'm'                => (16, "M1 -10L0 0M1 -6C3 -11 7 -12 7 -7L6 0M7 -6C9 -11 13 -12 13 -7S12 0 14 -1")
  'n'                => (11, "M1 -10L0 0M1 -5C3 -11 8 -12 8 -7S7 0 9 -1")
  'o'                => (10, "M4 -10C-1 -10 -2 0 3 0S10 -10 4 -10")
  'p'                => (11, "M1 -10L0 7M1 -6C3 -12 9 -11 8 -5S3 1 1 -1")
  'q'                => (11, "M8 -9C4 -12 0 -8 0 -4S5 2 8 -5M8 -10L7 7L10 4")
  'r'                => (8, "M1 -10L1 0M1 -5C2 -10 5 -11 7 -9")
  's'                => (9, "M7 -9C3 -12 -2 -8 3 -5S5 2 0 -1")
  't'                => (8, "M3 -15C2 -6 1 2 6 -1M0 -10L7 -10")
  'u'                => (11, "M1 -10C-1 -1 3 4 8 -6M8 -10C7 -4 7 0 10 -1")
  'v'                => (10, "M0 -10L3 0C6 -3 8 -7 8 -10")
  'w'                => (14, "M0 -10L2 0L6 -8L9 0C11 -3 12 -7 12 -10")
  'x'                => (10, "M0 -10C3 -8 5 -2 8 0M8 -10L0 0")
  'y'                => (11, "M1 -10C-1 -1 3 3 8 -6M8 -10C8 0 8 7 4 7C1 7 0 5 1 4")
  'z'                => (10, "M1 -10L8 -10L0 0L8 0")
  'A'                => (14, "M0 0L6 -17L11 0M2 -6L10 -7")
  'B'                => (13, "M1 -17L1 0M0 -16C11 -20 12 -10 3 -9C14 -10 12 2 1 0")
  'C'                => (13, "M11 -15C6 -20 0 -14 0 -7S7 2 11 -3")
  'D'                => (14, "M2 -17L1 0M0 -17C15 -18 15 1 0 0")
  'E'                => (12, "M10 -17L1 -17L1 0L10 0M1 -9L8 -9")
  'F'                => (11, "M10 -17L1 -17L1 0M1 -9L8 -9")
  'G'                => (14, "M11 -15C6 -20 0 -14 0 -7C0 2 11 2 11 -7L6 -7")
  'H'                => (14, "M1 -17L1 0M11 -17L11 0M0 -8L11 -9")
  'I'                => (9, "M3 -17L3 0M0 -17L6 -17M0 0L6 0")
  'J'                => (12, "M3 -17L11 -17M8 -17C8 -6 9 1 4 0C1 0 0 -2 0 -4")
  'K'                => (13, "M1 -17L1 0M10 -17L1 -7M4 -10C6 -5 8 -1 11 0")
  'L'                => (11, "M2 -17L1 0C4 -1 7 1 10 -1")
  'M'                => (17, "M0 0L2 -17L7 -5L13 -17L14 0")
  'N'                => (14, "M1 0L1 -17L11 0L11 -17")
  'O'                => (15, "M7 -17C-1 -17 -3 0 5 0S16 -17 6 -17")
  'P'                => (12, "M1 -17L1 0M0 -16C13 -21 13 -6 1 -7")
  'Q'                => (15, "M7 -17C-1 -17 -3 0 5 0S16 -17 6 -17M7 -4L13 2")
  'R'                => (13, "M1 -17L1 0M0 -16C13 -21 12 -7 2 -8C6 -6 7 -1 11 0")
  'S'                => (12, "M10 -15C5 -20 -4 -14 5 -9S7 3 0 -2")
  'T'                => (12, "M0 -17L12 -17M6 -17L5 0")
  'U'                => (14, "M1 -17C0 -6 0 0 5 0S11 -7 11 -17")
  'V'                => (13, "M0 -17L5 0L11 -17")
  'W'                => (18, "M0 -17L3 0L8 -12L12 0L16 -17")
  'X'                => (13, "M0 -17L11 0M11 -17L0 0")
  'Y'                => (12, "M0 -17L5 -8M11 -17L5 -8L5 0")
  'Z'                => (13, "M1 -17L11 -17L0 0L11 0")
  '0'                => (11, "M5 -16C-1 -16 -2 0 4 0S11 -16 5 -16")
  '1'                => (8, "M0 -12L4 -16L4 0")
  '2'                => (11, "M1 -13C4 -19 14 -14 0 0L9 0")
  '3'                => (11, "M1 -15C9 -19 10 -10 3 -9C12 -8 8 3 0 -1")
  '4'                => (12, "M7 0L7 -16L0 -5L10 -5")
  '5'                => (11, "M8 -16L2 -16L1 -9C12 -12 9 4 0 -1")
  '6'                => (11, "M7 -16C0 -14 -2 0 4 0C10 0 10 -12 1 -7")
  '7'                => (11, "M0 -16L9 -16L3 0")
  '8'                => (11, "M5 -16C-6 -14 15 -2 4 0C-7 -1 15 -15 5 -16")
  '9'                => (11, "M8 -14C1 -21 -4 -4 8 -10M8 -15L6 0")
  '.'                => (4, "M1 0l.3 -.5")
  ','                => (4, "M1.5 -1L0 3")
  '!'                => (6, "M3 -17L2 -5M2 0l.3 -.5")
  '?'                => (11, "M1 -14C5 -21 14 -13 4 -8L4 -5M4 0l.3 -.5")
  ':'                => (5, "M1 0l.3 -.5M1.5 -8l.3 -.5")
  ';'                => (5, "M1.5 -1L0 3M2 -8l.3 -.5")
  '-'                => (8, "M0 -6L6 -6")
  '('                => (7, "M5 -18C0 -12 0 -3 4 3")
  ')'                => (7, "M1 -18C5 -12 5 -3 0 3")
  '\'' or '‘' or '’' => (4, "M2 -17L1 -13")
  '"' or '“' or '”'  => (7, "M2 -17L1 -13M5 -17L4 -13")
  else               => none
}

expect width_of("rain") == (8 + 11 + 6 + 11) * 18 / 10
expect width_of("é") == 21 and width_of("e\u{301}") == 21 and glyph("é") is none
expect width_of("雨") == 43
expect prints_in("rain").is_empty()

expect prints_in("نعم!👍🏽")
  == [Print { text: "نعم", start: 0, end: 36 }, Print { text: "👍🏽", start: 42, end: 66 }]
