// Which words are rude and which are kind. A word's tone comes from its spelling alone, so it's the
// same in every letter.
import unicode

pub type Tone = rude | kind | plain

const insults = listed("""
  angry annoying appalling arrogant atrocious awful bad boring brat clown clueless clumsy coward
  cowardly creep cruel damn despise detest disgrace disgusting dreadful dull dumb fool foolish
  foul furious ghastly goblin greedy gross hate hated hateful hideous hopeless horrible horribly
  horrid idiot idiotic ignorant insufferable jerk lazy liar loathe loser lousy miserable monster
  moron nasty oaf obnoxious pathetic pest petty pig pompous rat revolting ridiculous rot rotten
  rubbish rude selfish slob smelly smug snob spiteful spoiled stinking stupid terrible thief
  thieving toad traitor tuneless turnip ugly unbearable useless vain vile weasel worm worse worst
  worthless wretched
  """)

const swearing =
  listed("arse arsehole ass asshole bastard bitch bloody crap fuck fucking hell piss shit")

// In an angry note, these turn a kindness into its opposite. So does any word that ends in n't.
const denials = listed("""
  aint arent barely cannot cant couldnt didnt doesnt dont hadnt hardly hasnt havent isnt mustnt
  never no nobody not nothing rarely scarcely shouldnt wasnt werent wont wouldnt
  """)

const kindnesses = listed("""
  admire adore amazing beautiful beloved best brave brilliant care charming cherish clever darling
  dear dearest delight delightful enjoy fond forgive friend funny generous gentle gifted glad good
  gorgeous grateful happy hug hugs joy kind kiss kisses love loved lovely marry marvelous miss
  nice please precious proud sorry splendid sweet sweetest sweetheart thank thanks treasure trust
  warmly welcome wise wonderful
  """)

fn listed(words: Str) -> List<Text> { words.words().list().map(word => Text(word)) }

// A word on the sheet runs from one space to the next, so it can be several to the recipient, as
// "oaf,idiot" is. These are its parts, in lower case and without their punctuation.
pub fn parts_of(word: Str) -> List<Text> {
  spelling = unicode.lower(word).replace("’", "'").replace("‘", "'")
  unicode
    .split_where(spelling, it => it != '\'' and unicode.is_punctuation_or_symbol(it))
    .map(part => Text(unicode.trim_where(part, it => not unicode.is_letter(it))))
    .filter(part => not part.is_empty())
}

fn tone_of_stem(stem: Str) -> Tone {
  if insults.has(stem) or swearing.has(stem) { return :rude }
  if denials.has(stem) or stem.ends_with("n't") { return :rude }
  if kindnesses.has(stem) { :kind } else { :plain }
}

// A part without its one s or 's. One that has a tone in its own right, as "kiss" does, stays
// whole.
pub fn stem_of(part: Str) -> Str {
  if tone_of_stem(part) != :plain { return part }
  part.strip_suffix("'s") else part.strip_suffix("s") else part
}

pub fn tone_of_part(part: Str) -> Tone {
  // No list has to name a denial for it to be noticed.
  claim if part.ends_with("n't") or part.ends_with("n'ts") or part.ends_with("n't's") {
    result == :rude
  }

  tone_of_stem(stem_of(part))
}

// The parts of these words that have this tone, in order.
pub fn noticed(tone: Tone, words: [Text]) -> List<Text> {
  words.flat_map(word => parts_of(word)).filter(part => tone_of_part(part) == tone)
}

pub fn count_of(tone: Tone, words: [Text]) -> Size { noticed(tone, words).size }

// A word is washed out as a whole, so it's marked as rude if any part of it is.
pub fn tone_of(word: Str) -> Tone {
  parts = parts_of(word)
  if parts.any(part => tone_of_part(part) == :rude) { return :rude }
  if parts.any(part => tone_of_part(part) == :kind) { :kind } else { :plain }
}

expect parts_of("“Don’t!”") == ["don't"] and parts_of("...").is_empty()
expect parts_of("Oaf—pig-headed") == ["oaf", "pig", "headed"]
expect tone_of("IDIOT!!") == :rude and tone_of("(never)") == :rude
expect tone_of("Love,") == :kind and tone_of("glove") == :plain and tone_of("") == :plain
expect kindnesses.all(word => tone_of(word) == :kind)
