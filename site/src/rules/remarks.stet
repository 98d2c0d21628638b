// What the recipient has to say about particular words, each spelled as tone.parts_of gives it.

// A rude word is looked up without its ending, so "idiots" is answered as "idiot" is.
pub table retort(stem: Str) -> Literal? {
  "greedy"                 => "It was one slice. It was a large slice, but it was one."
  "thieving"               => "It was in a shared fridge."
  "stupid"                 => "It is the only face I have."
  "never"                  => "That is a very long time."
  "not"                    => "Such a small word, and it spoils the whole sentence."
  "no"                     => "Two letters, and I have read them eleven times."
  "don't" or "cannot"      => "We shall see about that."
  "hardly" or "rarely"     => "I looked it up, in case it meant something nicer."
  "ghastly"                => "I have been practicing for nine years."
  "pompous"                => "I shall not dignify that with a rejoinder."
  "tuneless"               => "It is called jazz."
  "spoiled"                => "I wore your old shoes until I was twelve."
  "selfish"                => "I have thought of nothing but how that makes me feel."
  "wretched" or "horribly" => "You have been reading old novels again."
  "smug"                   => "It is hard to help it, when one is always right."
  "petty"                  => "I have filed this under P."
  "clueless"               => "I have no idea what you mean."
  "miserable"              => "But we have a fruit bowl."
  "idiotic" or "idiot"     => "This from someone who posts letters out of a window."
  "rot"                    => "I shall do no such thing."
  "vain"                   => "I showed this to my mirror, and we were both upset."
  "cowardly"               => "I would come over and argue, but it looks dark out."
  "turnip"                 => "The turnip is a noble vegetable."
  "dreadful"               => "Some of them even rhymed."
  "ridiculous"             => "I knelt in a puddle."
  else                     => none
}

// These answer what a letter is about, once there's nothing rude left in it.
pub table fond_remark(word: Str) -> Literal? {
  "cake"    => "I am sorry about the cake. It was, for what it's worth, magnificent."
  "sunday"  => "Sunday it is. I'll bring the eggs."
  "trumpet" => "Nobody has ever said that about my trumpet."
  "tonight" => "Leave your window open tonight. I know a slow one."
  "scarf"   => "I only took the scarf because it smells of home."
  "home"    => "I'll be on the first train."
  "job"     => "You are the only one here who waters the fern."
  "monday"  => "On Monday you shall have the desk by the window."
  "poems"   => "I have forty more poems, and you shall hear them all."
  "marry"   => "You will? You WILL! I have just told the whole street."
  else      => none
}
