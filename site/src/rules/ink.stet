// Which ink a word is written in. A pair only has its own in the note whose choice it is.
import ./choice { Choice }
import ./tone { tone_of }

pub type Ink = rude | kind | plain | pair

pub fn ink_of(word: Str, choice: Choice?) -> Ink {
  match tone_of(word) {
    :rude => :rude
    :kind => :kind
    :plain => if choice is some(offered) and offered.is_offered_by(word) { :pair } else { :plain }
  }
}

expect ink_of("lemon", :flavor) == :pair and ink_of("Ginger!", :flavor) == :pair
expect ink_of("lemon", :vows) == :plain and ink_of("lemon", none) == :plain
expect ink_of("Pig.", :flavor) == :rude and ink_of("Love,", :flavor) == :kind
