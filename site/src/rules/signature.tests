import ./letter { words_of }
import ./note { Note }
import ./stories
import ./story { Chapter }

fn signature_of(text: Str) -> Str? { writer_of(words_of(text))?.signature }

// README.md gives these, so they're written out here, and not looked up.
const names: List<Text> = ["Jo", "Flat 4", "Bea", "Desk Nine", "Desk Two", "Ash"]

test "a name is known in any case, and whatever punctuation is around it" {
  before = each("", "Sorry. ", "love,", "Bea and\n", "— ", "(“", "'", "❤️")
  after = each("", ".", "”)", "'", " :)", " ! …", "❤️", " 👩‍👩‍👧", "\u{200e}")
  for name in names {
    for spelling in [name, name.upper_ascii(), name.lower_ascii(), name.replace(" ", " \n")] {
      expect signature_of("{before}{spelling}{after}") == name
    }
  }
}

test "a name that's only part of a word, or isn't at the end, is no signature" {
  for name in names {
    for more in ["s", "'s", "4", ".5", "é", "\u{301}", " x", " 2", ", sorry"] {
      expect signature_of("Love, {name}{more}") is none
    }

    for start in ["Ban", "4", "é", "e\u{301}", "Ban\u{ad}"] {
      expect signature_of("Love, {start}{name}") is none
    }
  }
}

test "no other ending is a signature" {
  for text in ["", "...", "Kim", "Flat", "Flat 5", "4", "Desk", "Nine", "Desk 9", "Desk Ten"] {
    expect signature_of(text) is none
  }

  expect signature_of(each("Flat-4", "Flat4", "On your desk. Two", "Flat, 4", "Flat - 4")) is none
}

// Each of the stories' notes, with the name that it's signed with.
pub fn signed_notes() -> List<(Note, Text)> {
  var signed = List<(Note, Text)>()
  for number, name in ["Jo", "Flat 4", "Bea", "Desk Nine", "Ash"] {
    for chapter in [Chapter.opening, :warm, :sore, :third(:first), :third(:second)] {
      is_promoted = name == "Desk Nine" and chapter == :third(:first)
      signed.push((stories.all[number].note(chapter), if is_promoted { "Desk Two" } else { name }))
    }
  }

  signed
}

// A name is one word or two, so these are all the ways that the rain can leave a note ending.
test "each story's note is from its own writer, and the rain can't make it another's" {
  expect signed_notes().size == 5 * stories.all.size
  for (note, name) in signed_notes() {
    expect signature_of(note.text) == name
    words = words_of(note.text)
    for i, last in words {
      for before in [""] + words[..i] {
        if signature_of("{before} {last}") is some(found) {
          expect found == name and i == words.size - 1
        }
      }
    }
  }
}
