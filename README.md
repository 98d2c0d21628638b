# A Letter in the Rain

You've folded an angry note into a paper plane and thrown it, and you're sorry already. Fly it
across town through the showers, so that the rain washes out its rude words and spares the kind
ones. At the far window what's left is read out, and you get a reply.

It's a web page written in Stet, and Stet's pages are experimental. It has only been tried in
Chromium.

    stet run --watch       # serves it at http://127.0.0.1:8080, with Node 22.15 or later
    stet test              # runs the tests, some of them in Chromium
    stet test --scripts    # also runs the scripts in site/test, on the built site
    stet prove             # proves the claims
    stet release           # writes the site to site/dist

## How to play

Rain falls inside the blue ring, which rolls toward whichever part of the plane you dip. The flat
copy frames the words that are exposed, and five drops wash a word out. A wet wing sags and drags
the ring its way, and so does a gust. To keep the words dry, dip the nose.

- **Mouse:** point at a word on the flat copy, or move over the town.
- **Keys:** the arrows or WASD tilt the plane, and it stays as you leave it. P or Escape pauses.
  The letters go by their places on a QWERTY keyboard.
- **Touch:** touch a word, or drag across the sky. A touch on the flat copy presses no button,
  however near. On a screen as small as 568 by 320, the sheet partly covers two stories' buttons.

Five kind words and no rude one earn three hearts, and one to four earn two. One or two rude
words still earn a heart if the kind ones outnumber them. The plane always arrives, however wet it
is.

When the reply comes, the page scrolls to show all of it, the reading, and any ending or word about
the story. If the screen is too short for them all, the reply comes first and the reading last.

## The greeting

A reply's first line greets the writer, at the window and in Letters, if the words that arrive end
with one of six names: Jo, Flat 4, Bea, Desk Nine, Desk Two or Ash. Every note in the stories is
signed with one. It's "Dearest Jo," for three hearts, "Dear Jo," for two, and otherwise "Jo,".

- **A signature that's washed out gets no greeting,** and nor does half of one, such as "Nine". The
  reply depends only on the words that survive, so the recipient can't use a name that didn't.
- Case and the punctuation around the name make no difference, so "love,ASH :)" is signed by Ash.
  Only spacing may come between a name's two words, so "Flat-4" and "desk. Two" aren't names.

## Stories

There are five quarrels, and each is a story of three flights with four endings. After the opening
note, "Write back" opens a warm note if it earned two or three hearts, and otherwise a sore one.

Each later note holds a **choice**: two plain words, boxed in violet ink, of which the writer can
only mean one. A letter **settles** it by earning two hearts or more with exactly one of the pair,
and the reply then answers that word. With two hearts and both words, the reply asks which was
meant, and otherwise it doesn't mention the choice. A choice never changes the hearts.

The warm and the sore note share a pair, whose word picks one of two third notes. That note's own
word picks one of two endings. Until a choice is settled the story waits, and the page says why.

## Letters

"Letters" pauses any flight, and shows each story's letters so far and the endings that you've
found.

- A letter is kept in your browser once it arrives, settled or not. A note of your own never is.
- Any kept letter can be flown again. The new one replaces it on arrival, and the letters after it
  go. An abandoned flight changes nothing, and an ending that's been found stays found.
- A letter that no longer follows from those kept, as when another tab has changed the story, is
  answered. It isn't kept, and finds no ending.
- Choosing a story opens the note that it's waiting on, or its opening note if it's finished. The
  hearts on its button are its opening note's best. The page begins by choosing The cake.
- If a letter outlasts a crash, so do the hearts and endings won by then. They come back a moment
  after the page opens. So until you choose a note or throw one, the page keeps to the note that The
  cake is waiting on, even if it's another tab that changes it.
- If storage is still full after a crash, letters and hearts only return once there's room and the
  page is reloaded.
- A damaged save, or a browser that won't store one, never stops play. A damaged letter goes with
  those after it, and if the save can't be read at all, every letter does. The endings and the
  hearts have a save each, and damage to that can lose them. No notice tells of damage.
- If nothing can be stored, the page says so, and what you've won lasts until it's closed or
  reloaded. Whenever a tab saves a letter, it saves all the hearts and endings that it knows of too,
  or says under the reading that it couldn't. It won't put a save that had failed over one that
  another tab has made since.

## A note of your own

- The box keeps all that you type or paste. A note that won't fit on the plane can't be folded until
  you take some of it back.
- The name is limited to 20 characters, of which an emoji may take two or more.
- The note and its name go when their tab is closed, or the browser quits or crashes, so that an
  angry one isn't left behind. Reopening the tab or restoring the session doesn't bring them back.
- They also go if the browser unloads an idle tab, or if you leave for another page, unless Back
  finds this one still in the browser's memory. A duplicate of the tab doesn't have them.
- They outlast the dialog, a flight and a reload. A reload loses them only if it's cut short before
  the page starts, if nothing can be stored, or if the browser has no `pageswap` event.
- It has no choice, so nothing in it is boxed. But the recipient answers a word such as "lemon" just
  as in a story.
- It's greeted only if it ends with one of the six names, since the recipient can't tell a name from
  any other word. So "Love, Kim" gets no greeting. It's the end of what arrives that counts, so
  "Tell Jo that I am sorry" is greeted only if the rain takes every word after "Jo".
- Words run from left to right, even in Hebrew or Arabic. Other alphabets are printed in a font.
- Words are divided only at spaces, tabs and line breaks. So a sentence in Chinese is one word, and
  one of over 15 characters won't fit.

## What the recipient knows

The recipient has fixed lists of rude and kind English words, and three rules.

- **Denials.** Any word that ends in n't is rude. So are aint, arent, cant, couldnt, didnt, doesnt,
  dont, hadnt, hasnt, havent, isnt, mustnt, shouldnt, wasnt, werent, wont and wouldnt, and listed
  words such as "not" and "never".
- **Swearing.** These are rude: arse, arsehole, ass, asshole, bastard, bitch, bloody, crap, fuck,
  fucking, hell, piss and shit.
- **Endings.** A rude or kind word with one s or 's added has that word's tone, as in "idiots",
  "idiot's" and "friends". No other ending counts, so "rates" is plain. A word that's listed in its
  own right, such as "thanks", counts once. The reply quotes a word with its ending, and "idiots"
  gets the retort that "idiot" has.

Case, curly apostrophes and the punctuation around a word make no difference. Words that punctuation
joins, as in "lazy,lovely" or "pig-headed", each count, and are washed out together.

The recipient knows nothing beyond that, such as sarcasm or a threat in plain words. The dialog
shows which of your words count. An apostrophe, a single quote or an unseen character can hide a
rude word, as in "lazy'stupid", and a pasted direction mark can reverse the reading.

## The rules that it keeps

The proofs cover the game's rules, provided that the code doesn't crash or hang. They don't cover
drawing, sound or how the page responds to you. They take the outline of the plane's top as given,
and a test checks that it's the outline that's drawn.

Below, a **mark** is what a drop leaves on the paper. Its **splash** is how far it wets the ink,
which is 6 units on a sheet that's 760 wide.

**Each drop marks the same spot on the plane and on the flat copy.** There's one list of marks. It's
painted once, and both pictures are cut from that painting.
- Proved: each drop that the plane has passed has landed exactly once, and none lands early. A
  landing never moves, and every drop has landed by the far window.
- Proved: a drop lands inside the ring, while it's raining, and wets only a word that's in the ring
  or within a splash of it. That's the ring at the instant when the drop lands, which may be between
  two frames. The compiler checks that nothing else on the page wets a letter, except to give a kept
  one its saved marks.
- Proved: the marks are exactly the drops that came down on the top of the plane. No two spots there
  fold to the same point, and each wing stays on its own side.
- Checked whenever a route is made: its showers come one after another, between the two windows.
- Only tested: how many drops a shower has, how they're spread, and which words are framed. So is
  the drawing, by reading pixels from both pictures: a single drop on each keel, wing and tip, with
  the plane level and banked each way, and the ring in two kinds of rain.

**Drops blur the ink and weigh their wing down.**
- Proved: a word is washed out exactly when five or more marks are within a splash of it. No drop
  wets two words.
- Proved: the wing with more drops is pulled lower than your steering alone would put it, and
  equally wet wings add no pull. Another drop never pulls its own wing up.
- Only tested: that the plane follows that pull, and that it always arrives. So is the blur itself,
  in four alphabets. An emoji fades without blurring.

**The delivered text is the original with some words removed, in the original order.**
- Proved: the delivered words are all of the original's words that are still legible, in order, and
  a dry letter arrives whole. No flight changes the original, no word comes back once it's washed
  out, and a drop does nothing to a word that's out of its reach.
- Proved: every word lies wholly on the top of the plane, where a drop would wet it. The words are
  in reading order and clear of each other. A note of up to nine words, each no wider than a quarter
  of the sheet, always fits.
- Only tested: splitting the text into words, that longer notes fit, and that the ring can be
  steered onto a word. So is what the page does with the words: on random notes, randomly steered,
  those that can still be read in the flat copy's pixels are the ones that are shown at the window,
  given to the voice and answered.

**The reply depends only on the words that survive.**
- Proved: any two letters that leave the same words get the same reply. The recipient takes offense
  exactly when a rude word arrives, and gives no heart unless a kind one does. The hearts follow the
  scale under How to play, and having fewer rude words or more kind ones never costs one.
- Proved: a word that the recipient reads as ending in n't is rude, even with an s or 's after that.
- Proved: a choice is settled exactly when the words earn two hearts or more and have just one of
  the pair, so never if a rude word arrives. The reply then has that word's line.
- Proved: when a name is found, the reply's first line greets it as warmly as the hearts say, and
  otherwise there's no greeting. A name is only found if it's spelled somewhere in what arrives.
- Only tested: how the recipient reads, which the proofs above take as given. That covers case,
  punctuation, joined words and word endings, and which other words are rude or kind.
- Only tested: that a name is found when it's the last whole word or two, and at no other time, so
  that "Banjo" isn't Jo. So is that the rain can't leave a story's note signed by someone else.
- Only tested: the reply's wording, when it asks which of a pair was meant, that a pair changes no
  hearts, and saving the hearts. The recipient's name is in a heading, and is no part of the reply.
- Only tested: that old replies still hold. Below any greeting, some 370 ways of washing each
  opening note get the replies that they got before there were stories. A letter that was saved
  before there were greetings gets one.

**What's kept is always one true story.**
- Proved: a story has at most three letters. The first is its opening note, and each of the others
  is the note that the one before led to, by the rules under Stories. That holds whatever was saved.
- Proved: a letter is accepted exactly when it follows from those before it. One that's refused
  changes nothing, and none changes another story's letters.
- When a letter is accepted, those before it stay as they were, and those after it go. That's proved
  of the story before it's saved. That the save then holds those letters is only tested.
- Proved: the note that a story is waiting on is its next note or an unsettled one, and follows from
  its letters. A finished story goes back to its opening note.
- Proved: a saved letter is rebuilt with just the marks and the words that were saved, or not at
  all. Adding an ending to those found loses none of them.
- Only tested: that each turn of a story shows the right text, such as the warm note and not the
  sore one, or the third note and the ending that go with the word that you kept.
- Only tested: that what's saved is what arrived, and that an undamaged letter is always read back.
  So is the page's part: which note it opens, when it saves, two tabs, damage, a full browser, and
  what Letters shows.

**Nothing that you've won is lost without a word while later letters are kept,** unless its save is
damaged.
- Only tested: in a browser that's killed, one that's full and then has room, one that refuses just
  the hearts or the endings, and one in which another tab has saved them meanwhile.

**A touch on the flat copy never ends or interrupts a flight.**
- Only tested: with an emulated fingertip, at the nose on five sizes of phone, and beside every
  button that's within its reach on four.

**A closed tab never gives your own note back.** The note is only stored while a reload is under
way, and only the page that was loading then will take it.
- Only tested: by reopening the tab and by restoring the session, even halfway through a reload.

**The pictures come back by themselves when the browser's graphics restart.**
- Only tested: at each stage of a flight and in Letters, pixel for pixel against a second browser.

A kept letter's reply isn't saved, but worked out again from its words. So rewording a reply rewords
it in Letters too, and rewording a note may make its saved letters count as damaged.

Tests also check that a slow automatic pilot can usually win each opening note and settle each later
one on either word, and that a plane left alone can do neither. They check that your own note
outlasts a reload, and that a press meant for Skip can't put the reply away. On a few sizes of
screen, they check that a long paste is kept with the dialog's buttons in view, that the reading and
the reply are in view together, and that a wide name is neither cut off nor makes the page scroll
sideways. The stories are tested by keyboard, and on a phone of 320 by 568.

Nobody has listened to the sound. Tests check what the voice is told to say and when it's stopped,
but of the browser's own speech and the other sounds, only that a flight can be played with them on.

## The code

All of it is in site/src. The scripts in site/test do to a real Chromium what a page test can't.

| | |
|-|-|
| rules/ | The sheet, its fold, the letter, the flight, the reply and what's kept, with no vars or views |
| rules/stories/ | Each story's later notes and endings. The pairs are in rules/choice.stet, and what's said back is in rules/remarks.stet |
| draw/ | The paper, the plane and the town, on 2D canvases |
| game.stet, controls.stet | The state, and the input that changes it |
| own_draft.stet | The note that's being written, and how it outlasts a reload |
| easel.stet, sound.stet, progress.stet | What follows the state: the pictures, the sound and what's saved |
| luck.stet, voice.stet | The ports for the rain's seed and for speech, which tests replace |
| app.stet, views/ | The markup |

It uses Stet's look, icons and dialog. It leaves out widgets/tabs for choosing a story, since tabs
take the arrow keys that steer the plane, and for Letters, which is read from top to bottom. It
leaves out widgets/shortcuts and extra/gestures, since steering needs held keys and a position, and
not commands, panning or zooming.
