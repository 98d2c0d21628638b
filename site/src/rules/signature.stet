// Who a letter is from, as far as the recipient can tell from the words that arrive.
import unicode

pub table Writer | signature: Str {
  jo             | "Jo"
  flat_4         | "Flat 4"
  bea            | "Bea"
  desk_nine      | "Desk Nine"
  desk_two       | "Desk Two"
  ash            | "Ash"
}

// The writer whose name these words end with.
pub fn writer_of(words: [Text]) -> Writer? {
  // Nobody is taken for the writer unless their whole name is there to be read.
  claim if result is some(writer) { as_read(words).contains(writer.signature.lower_ascii()) }

  text = as_read(words)
  (ending, _) = unicode.split_suffix_where(text, is_gap)
  Writer.all.first_where(writer => ends_with_whole(ending, writer.signature.lower_ascii()))
}

// In lower case, and without what can't be seen, such as a soft hyphen or the joints of an emoji.
fn as_read(words: [Text]) -> Text {
  unicode.split_where(unicode.lower(words.join(" ")), unicode.is_default_ignorable).join("")
}

fn is_gap(character: Char) -> Bool {
  character == ' ' or unicode.is_punctuation_or_symbol(character)
}

// "Banjo" doesn't end with the whole word "jo".
fn ends_with_whole(text: Str, name: Str) -> Bool {
  claim if result { text.contains(name) }

  before = text.strip_suffix(name) else return false
  (_, joined) = unicode.split_suffix_where(before, it => not is_gap(it))
  joined.is_empty()
}
