// Which words are rude and which are kind. A word's tone comes from its spelling alone, so it's the
// same in every letter.
import unicode

pub type Tone = rude | kind | plain

const insults = listed("""
  angry annoying appalling arrogant atrocious awful bad boring brat clown clueless clumsy coward
  cowardly creep cruel damn despise detest disgrace disgusting dreadful dull dumb fool foolish
  foul furious ghastly goblin greedy gross hate hated hateful hideous hopeless horrible horribly
  horrid idiot idiotic ignorant insufferable jerk lazy liar loathe loser lousy miserable monster
  moron nasty oaf obnoxious pathetic pest petty pig pompous rat revolting ridiculous rot rotten
  rubbish rude selfish slob smelly smug snob spiteful spoiled stinking stupid terrible thief
  thieving toad traitor tuneless turnip ugly unbearable useless vain vile weasel worm worse worst
  worthless wretched
  """)

// In an angry note, these are what turn a kindness into its opposite.
const denials = listed(
  "barely can't cannot didn't don't hardly never no nobody not nothing rarely scarcely won't"
)

const kindnesses = listed("""
  admire adore amazing beautiful beloved best brave brilliant care charming cherish clever darling
  dear dearest delight delightful enjoy fond forgive friend funny generous gentle gifted glad good
  gorgeous grateful happy hug hugs joy kind kiss kisses love loved lovely marry marvelous miss
  nice please precious proud sorry splendid sweet sweetest sweetheart thank thanks treasure trust
  warmly welcome wise wonderful
  """)

fn listed(words: Str) -> List<Text> { words.words().list().map(word => Text(word)) }

pub fn tone_of(word: Str) -> Tone {
  spelling = bare(word)
  if insults.has(spelling) or denials.has(spelling) { return :rude }
  if kindnesses.has(spelling) { :kind } else { :plain }
}

pub fn count_of(tone: Tone, words: [Text]) -> Size { words.count(word => tone_of(word) == tone) }

// A word in lower case, without the punctuation around it.
pub fn bare(word: Str) -> Text {
  var spelling = "", pending = ""
  for character in unicode.lower(word).replace("’", "'").chars {
    if unicode.is_letter(character) {
      spelling.add(pending)
      spelling.push_char(character)
      pending = ""
    } else if not spelling.is_empty() {
      pending.push_char(character)
    }
  }

  spelling
}

expect bare("“Don’t!”") == "don't" and bare("...") == ""
expect tone_of("IDIOT!!") == :rude and tone_of("(never)") == :rude
expect tone_of("Love,") == :kind and tone_of("glove") == :plain and tone_of("") == :plain
expect kindnesses.all(word => tone_of(word) == :kind)
