// What the recipient has to say about particular words, each spelled as tone.parts_of gives it.
import ./choice { Choice, Side }

// A rude word is looked up without its ending, so "idiots" is answered as "idiot" is.
pub table retort(stem: Str) -> Literal? {
  "greedy"                 => "It was one slice. It was a large slice, but it was one."
  "thieving"               => "It was in a shared fridge."
  "stupid"                 => "It is the only face I have."
  "never"                  => "That is a very long time."
  "not"                    => "Such a small word, and it spoils the whole sentence."
  "no"                     => "Two letters, and I have read them eleven times."
  "don't" or "cannot"      => "We shall see about that."
  "hardly" or "rarely"     => "I looked it up, in case it meant something nicer."
  "ghastly"                => "I have been practicing for nine years."
  "pompous"                => "I shall not dignify that with a rejoinder."
  "tuneless"               => "It is called jazz."
  "spoiled"                => "I wore your old shoes until I was twelve."
  "selfish"                => "I have thought of nothing but how that makes me feel."
  "wretched" or "horribly" => "You have been reading old novels again."
  "smug"                   => "It is hard to help it, when one is always right."
  "petty"                  => "I have filed this under P."
  "clueless"               => "I have no idea what you mean."
  "miserable"              => "But we have a fruit bowl."
  "idiotic" or "idiot"     => "This from someone who posts letters out of a window."
  "rot"                    => "I shall do no such thing."
  "vain"                   => "I showed this to my mirror, and we were both upset."
  "cowardly"               => "I would come over and argue, but it looks dark out."
  "turnip"                 => "The turnip is a noble vegetable."
  "dreadful"               => "Some of them even rhymed."
  "ridiculous"             => "I knelt in a puddle."
  "goblin"                 => "I only live under the stairs because the rent is lower."
  "pig"                    => "Pigs are clean, clever, and good at finding things."
  "revolting"              => "It is mostly jam."
  "rat"                    => "A rat would have left you the crumbs. I was thorough."
  "gross"                  => "That is twelve dozen, and I only had the one."
  "smelly"                 => "That is vanilla."
  "weasel"                 => "I was quite open about it, once you had seen me."
  "thief"                  => "I think of myself as a taster."
  "slob"                   => "I know where everything is. It is on the floor."
  "atrocious"              => "The newspaper called it tireless."
  "pest"                   => "The council has sent a man twice, and he stayed to listen."
  "obnoxious"              => "I can do it louder, if that would help."
  "clown"                  => "I was with the circus for one season only."
  "lousy"                  => "I shall take that as a musical term."
  "insufferable"           => "And yet you have suffered me since 1998."
  "horrid"                 => "I had a very good teacher, in the next bed."
  "brat"                   => "I am thirty-four, and I am telling Mother."
  "hideous"                => "People do say that we have the same taste."
  "toad"                   => "You put one in my boot in 2009, and I have not forgotten."
  "traitor"                => "She had biscuits. You would have talked too."
  "spiteful"               => "I shall get you back for that."
  "snob"                   => "One prefers to say discerning."
  "ugly"                   => "It runs in the family."
  "arrogant"               => "I have reviewed my conduct, and found it excellent."
  "monster"                => "That is Senior Monster, since the spring."
  "boring"                 => "I have forty slides that show otherwise."
  "pathetic"               => "It is in line with the rest of the industry."
  "dull"                   => "Excitement is not in this year's budget."
  "rubbish"                => "That goes in the gray bin, as I said in my memo."
  "useless"                => "It has met all of its targets."
  "foolish"                => "And the only rhyme that you have left me is ghoulish."
  "terrible"               => "It cost me all that I had, and a bus fare."
  "hopeless"               => "On the contrary. Hope is all that I do."
  "appalling"              => "It looked better by moonlight."
  "worm"                   => "I have written an ode to the worm, and now you shall not hear it."
  "clumsy"                 => "I dropped this twice while reading it."
  "fool"                   => "Yes, but I had thought that I was yours."
  else                     => none
}

// These answer what a letter is about, once there's nothing rude left in it.
pub table fond_remark(word: Str) -> Literal? {
  "cake"     => "I am sorry about the cake. It was, for what it's worth, magnificent."
  "sunday"   => "Sunday it is. I'll bring the eggs."
  "trumpet"  => "Nobody has ever said that about my trumpet."
  "tonight"  => "Leave your window open tonight. I know a slow one."
  "scarf"    => "I only took the scarf because it smells of home."
  "home"     => "I'll be on the first train."
  "job"      => "You are the only one here who waters the fern."
  "monday"   => "On Monday you shall have the desk by the window."
  "poems"    => "I have forty more poems, and you shall hear them all."
  "marry"    => "You will? You WILL! I have just told the whole street."
  "spoon"    => "I have cleared my whole afternoon for that spoon."
  "humming"  => "I only hum when I can smell the oven."
  "zest"     => "Some of the zest was knuckle, but I'm glad that you noticed."
  "firemen"  => "One of the firemen has come back with his own plate."
  "budgie"   => "So it is your budgie who keeps coming in a bar early."
  "broom"    => "Your broom kept better time than my last drummer."
  "comb"     => "I have never heard a comb played with such feeling."
  "pigeons"  => "Forty pigeons, and only three left at the interval."
  "bunk"     => "I still say that the top bunk was mine."
  "goose"    => "Nobody else calls me goose. I have tried asking them to."
  "stitch"   => "The lumpy stitch in the middle is where you made me laugh."
  "crutches" => "With these crutches I can reach the biscuits at last."
  "stapler"  => "It was my own stapler. I don't lend it to the directors."
  "mop"      => "The mop speaks highly of you, too."
  "deputy"   => "I have wanted a deputy since the last one went out for milk."
  "sea"      => "I held your note to my ear, and I could hear the sea."
  "curtain"  => "The curtain hangs a little oddly now, but it was worth it."
  "willow"   => "I am coming out. The willow has been dripping down my neck."
  "organist" => "I did wonder why the organist had brought a pillow."
  "basket"   => "I have been practicing in the laundry basket, with one eye open."
  else       => none
}

// These answer the word that settles a choice. Each names that word, and not the other.
pub table answer(choice: Choice, side: Side) -> Literal {
  :flavor     | :first  => "Lemon! I shall stand by the oven and not touch anything."
  :flavor     | :second => "Ginger! Leave the measuring to me. I have a feel for it."
  :last_slice | :first  => "The vicar it is. You carry it, and I'll walk ten paces behind."
  :last_slice | :second => "The landlord, yes. Let us mention the boiler while he chews."
  :kitchen    | :first  => "A padlock is only fair. Where will you be keeping the key?"
  :kitchen    | :second => "A shopfront! I have always wanted to be paid to stand near buns."
  :concert    | :first  => "A duet! Bring any instrument. I shall be louder than it."
  :concert    | :second => "A recital! I shall keep it short, and stop at dawn."
  :instrument | :first  => "A tuba. At last, someone for the street to blame."
  :instrument | :second => "The triangle is mostly waiting, and you live next door to me."
  :engagement | :first  => "The opera! I have been told that I make people want to scream."
  :engagement | :second => "The ferry! An audience that cannot leave."
  :hobby      | :first  => "Knitting, then. You start at one end, and I'll start at the other."
  :hobby      | :second => "Skating, then. If you fall, I shall be right there, laughing."
  :muffler    | :first  => "The giraffe, of course. I'll hold the ladder, and take the credit."
  :muffler    | :second => "The lighthouse, of course. It has looked cold for years."
  :loan       | :first  => "Your diary! It will be a treat to read it with the light on."
  :loan       | :second => "Send the tortoise. I need someone that I can beat to the door."
  :reward     | :first  => "A promotion is approved. You may move seven desks to the left."
  :reward     | :second => "A holiday is approved. I have had to look up how it's done."
  :reform     | :first  => "An end to meetings. Let us find a time to discuss it."
  :reform     | :second => "An end to neckties. We shall see who has a neck."
  :souvenir   | :first  => "Send the donkey, with two references."
  :souvenir   | :second => "Send the deckchair. I have heard of sitting back."
  :wedding    | :first  => "The chapel! I shall begin my vows at once. I may need more ink."
  :wedding    | :second => "A balloon! I am not at all afraid. The ink is shaking by itself."
  :vows       | :first  => "A limerick. Five lines! It will be like packing a whale."
  :vows       | :second => "A whisper. Then I shall have to stand very close."
  :honeymoon  | :first  => "An iceberg! I'll bring both of my socks."
  :honeymoon  | :second => "An orchard! One can hardly miss a thing that size."
}
