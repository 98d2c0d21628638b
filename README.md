# A Letter in the Rain

This is a short game about taking back what you said. You've folded an angry note into a paper plane
and thrown it, and you're sorry already. You fly it across town through the showers, so that the
rain washes out its rude words and spares the kind ones. At the far window what's left is read out,
and you get a reply.

## Your first flight

The game is a web page written in Stet. With Stet and Node 22.15 or later, run this in the project's
folder, and open http://127.0.0.1:8080.

    stet run --watch

The page shows the plane over the town, and its note unfolded, which is called the **flat copy**. It
begins on a story called The cake, whose rude words are in bold here.

> Dear Sam, you ate my cake, you **greedy, thieving,** wonderful friend. I will **never** forgive
> you. Bring your **stupid** face round on Sunday, and I shall bake you another. Love, your hungry
> flatmate, Jo

1. Press "Fly it", and point at "greedy," on the flat copy. The plane tilts, and a blue ring moves
   to where you point.
2. Keep the ring on that word until the rain has washed it out. Then do the same for "thieving,",
   "never" and "stupid".
3. Point at the top of the sheet. That dips the nose, and keeps the other words dry.

If the rain took just those four, this is what arrives.

> Dear Sam, you ate my cake, you wonderful friend. I will forgive you. Bring your face round on
> Sunday, and I shall bake you another. Love, your hungry flatmate, Jo

It earns three hearts, and Sam writes back.

> Dearest Jo,\
> Oh! I have read this three times.\
> You wrote “dear” and “love”, and I thought you were cross with me.\
> I am sorry about the cake. It was, for what it's worth, magnificent.\
> Sunday it is. I'll bring the eggs.\
> I'm drying it on the stove, to keep forever.

Press "Write back" to go on with the story.

## What is proved and what is only tested

The compiler proves the heart of the game for every input, provided that the code doesn't crash or
hang. That covers where the drops land, which words they wash out, what arrives, how the hearts and
the reply follow from it, and how a story goes on.

The rest is only tested: the drawing, the steering, the page itself, saving, how the recipient reads
English and the wording of the replies. Stet's pages are experimental, and this one has only been
tried in Chromium. Nobody has listened to its sound.

In the rules below, each proved rule comes after the word **Proved**. No other rule is proved.

## Flying

The ring rolls toward whichever part of the plane you dip, and a sagging wing or a gust drags it
too. The flat copy frames the words that are exposed. The plane always arrives, however wet it is.

- With a mouse, you can point at the flat copy or move over the town.
- The arrow keys or WASD tilt the plane, and it stays as you leave it. P or Escape pauses. The
  letters go by their places on a QWERTY keyboard.
- On a touch screen, you can touch a word or drag across the sky. A touch on the flat copy presses
  no button, however near, so it never interrupts a flight. On a screen as small as 568 by 320, the
  sheet partly covers two stories' buttons.

When the reply comes, the page scrolls to show all of it, the reading, and any ending or word about
the story. If the screen is too short for them all, the reply comes first and the reading last. A
press that was meant for Skip can't put the reply away.

## The rain and the ink

A **mark** is what a drop leaves on the paper, and its **splash** is how far it wets the ink, which
is 6 units on a sheet that's 760 wide. Each drop marks the same spot on the plane and on the flat
copy, since both are cut from one painting of the marks. If the browser's graphics restart, the
pictures come back by themselves.

- **Proved:** each drop that the plane has passed has landed exactly once, and none lands early. A
  landing never moves, and every drop has landed by the far window.
- **Proved:** a drop lands while it's raining, inside the ring as it is at that instant, which may
  be between two frames. It only wets a word that's in the ring or within a splash of it. Nothing
  else on the page wets a letter, except to give a kept one its saved marks.
- **Proved:** the marks are exactly the drops that came down on the top of the plane. No two spots
  there fold to the same point, and each wing stays on its own side.
- **Proved:** a word is washed out exactly when five or more marks are within a splash of it, and it
  never comes back. No drop wets two words, or harms one that's out of its reach.
- **Proved:** the wing with more drops is pulled lower than your steering alone would put it, and
  equally wet wings add no pull. Another drop never pulls its own wing up.
- **Proved:** every word lies wholly on the top of the plane, where a drop would wet it, in reading
  order and clear of the others. Up to nine words always fit, if none is wider than a quarter of the
  sheet.
- **Proved:** what arrives is all of the original's words that are still legible, in order, so a dry
  letter arrives whole. No flight changes the original.

A route's showers come one after another, between the two windows, and that's checked whenever one
is made. Wet ink blurs, though an emoji only fades.

These proofs take the outline of the plane's top as given, and the splitting of a text into words.
Those are only tested. So are the number and spread of a shower's drops, that the plane and the ring
follow the pull and your steering, that longer notes fit, and that the words that can be read on the
flat copy are the ones that are shown, spoken and answered.

## The reply

- **Proved:** any two letters that leave the same words get the same reply.
- **Proved:** the recipient takes offense exactly when a rude word arrives. With no rude word, five
  kind words or more earn three hearts, and one to four earn two. One or two rude words still earn a
  heart if the kind ones outnumber them, and anything else earns none. Having fewer rude words or
  more kind ones never costs a heart.
- **Proved:** when a signature is found, the first line greets it, as "Dearest Jo," for three
  hearts, "Dear Jo," for two and otherwise "Jo,". Without one there's no greeting, and none is found
  unless it's spelled somewhere in what arrives.
- **Proved:** a word that's read as ending in n't is rude, even with an s or 's after that.

The recipient's own name is in a heading, and is no part of the reply. Those proofs take the
recipient's reading as given. It follows the rules below, which are only tested.

- There are fixed lists of rude and kind English words. The rude ones include denials such as "not"
  and "never", and aint, arent, cant, couldnt, didnt, doesnt, dont, hadnt, hasnt, havent, isnt,
  mustnt, shouldnt, wasnt, werent, wont and wouldnt. They also include arse, arsehole, ass, asshole,
  bastard, bitch, bloody, crap, fuck, fucking, hell, piss and shit.
- A rude or kind word keeps its tone with one s or 's added, as in "idiots" and "idiot's". No other
  ending counts, so "rates" is plain. A word that's listed in its own right, such as "thanks",
  counts once. The reply quotes a word with its ending, and gives the retort that it has without.
- Case, curly apostrophes and the punctuation around a word or a name make no difference. Words that
  punctuation joins, as in "lazy,lovely", each count, and are washed out together.
- A signature is one of six names at the very end of what arrives: Jo, Flat 4, Bea, Desk Nine, Desk
  Two or Ash. So "Love, Kim" has none, and "Tell Jo that I am sorry" has one only if the rain takes
  every word after "Jo". The name has to be whole, unlike "Banjo" or a lone "Nine", and only spacing
  may come between its two words, unlike "Flat-4". Every note in the stories is signed, and the rain
  can take its signature but can't make it another's.
- The recipient knows nothing more, such as sarcasm or a threat in plain words. An apostrophe, a
  single quote or an unseen character can hide a rude word, as in "lazy'stupid".

## Stories

There are five quarrels, and each is a story of three flights with four endings. Each note after the
opening one holds a **choice**: two plain words, boxed in violet ink, of which the writer can only
mean one. A choice never changes the hearts.

- **Proved:** the opening note leads to a warm note if it earns two or three hearts, and otherwise
  to a sore one. Either note's word picks one of two third notes. That note's own word picks one of
  two endings. Until a choice is settled, the story waits.
- **Proved:** a letter **settles** its choice exactly when it earns two hearts or more with just one
  of the pair, so never if a rude word arrives. The reply then answers that word.

The warm and the sore note hold the same pair. If a letter earns two hearts or more with both words,
the reply asks which was meant. Otherwise it doesn't mention an unsettled choice, though the page
always says why the story waits. It's only tested that each turn shows the right text, such as the
ending that goes with the word that you kept.

Choosing a story opens the note that it's waiting on. Until you choose a note or throw one, the page
keeps to the one that The cake is waiting on, even if another tab changes it.

## Letters, hearts and endings

A story's letter is kept in your browser once it arrives, settled or not, and an abandoned flight
changes nothing. "Letters" pauses any flight, and shows each story's letters, with their replies and
the endings that you've found. Any of those letters can be flown again, and an ending that's been
found stays found. The hearts on a story's button are its opening note's best.

- **Proved:** what's kept is always one true story, whatever was saved. It has at most three
  letters, of which the first is its opening note, and each other is the note that the one before
  led to.
- **Proved:** a letter is accepted exactly when it follows from those before it. It then replaces
  the one in its place, those before it stay, and those after it go. One that's refused changes
  nothing, and none changes another story's letters.
- **Proved:** a story waits on its next note or an unsettled one, or on its opening note if it's
  finished, and that note follows from its letters.
- **Proved:** a saved letter is rebuilt with just the marks and the words that were saved, or not at
  all.
- **Proved:** adding to the hearts or the endings that have been won loses none of them.

A letter that's refused, as when another tab has changed the story, is answered but finds no ending.

What counts as won is only tested. So is saving, including that the save holds just the letters that
were accepted, and that an undamaged one is always read back. Saving has these rules and limits.

- Nothing that you've won is lost without a word while later letters are kept, unless its save is
  damaged. Whenever a tab saves a letter, it saves all the hearts and endings that it knows of too,
  or says under the reading that it couldn't. It won't put a save that had failed over one that
  another tab has made since.
- If a letter outlasts a crash, so do the hearts and endings won by then, and they all come back a
  moment after the page opens. If storage is still full after a crash, letters and hearts only
  return once there's room and the page is reloaded.
- If nothing can be stored, the page says so and play goes on. What you've won then lasts until the
  page is closed or reloaded.
- Damage never stops play, and no notice tells of it. A damaged letter goes with those after it, and
  if the letters' save can't be read at all, every letter does. The endings and the hearts have a
  save each, and damage to that can lose them.
- Saves from earlier releases still open. A reply isn't saved, but worked out again from its words,
  so rewording it rewords it in Letters too. Rewording a note may make its saved letters count as
  damaged, and changing a story's title loses all its saves.

## A note of your own

"Write your own" lets you fly any note, and shows which of its words count. Such a note is never
kept in Letters, and wins nothing. It has no choice, so nothing in it is boxed, but the recipient
answers a word such as "lemon" just as in a story.

- The box keeps all that you type or paste, with the dialog's buttons in view, but a note can't be
  folded until it fits on the plane. The name is limited to 20 characters, of which an emoji may
  take two or more. However wide it is, it's never cut off, and never makes the page scroll
  sideways.
- Words are divided only at spaces, tabs and line breaks. So a sentence in Chinese is one word, and
  one of over 15 characters won't fit.
- Words run from left to right, even in Hebrew or Arabic, and a pasted direction mark can reverse
  the reading. Other alphabets are printed in a font.
- The note and its name outlast the dialog, a flight and a reload. They're only stored while a
  reload is under way, for the page that's loading then. So a reload loses them only if it's cut
  short before the page starts, if nothing can be stored, or if the browser has no `pageswap` event.
- So that an angry note isn't left behind, both go when their tab is closed or unloaded, or the
  browser quits or crashes. A reopened, restored or duplicated tab doesn't have them. They also go
  if you leave for another page, unless Back finds this one still in the browser's memory.

## Working on it

    stet test              # runs the tests, some of them in Chromium
    stet test --scripts    # also runs the scripts in site/test, on the built site
    stet prove             # proves the claims
    stet release           # writes the site to site/dist

The tests read pixels from both pictures, check the layout on several sizes of phone, and play by
keyboard alone. They check that a slow automatic pilot can usually win each opening note and settle
each later one on either word, and that a plane left alone can do neither. They pin the replies to
some 370 washings of each opening note. Of the sound, they only check what the voice is told to say,
when it's stopped, and that a flight can be played with it on. The scripts do what a page test
can't, such as killing the browser, restoring its tabs and restarting its graphics.

The code is in site/src, and AGENTS.md says how to test it.

| Files | What they hold |
|-|-|
| rules/ | The sheet, its fold, the letter, the flight and the reply, with no vars or views |
| rules/stories/ | Each story's title, notes and endings. The pairs are in rules/choice.stet, and what's said back is in rules/remarks.stet |
| rules/archive.stet, rules/winnings.stet | The letters as they're saved, and what counts as won |
| progress.stet, old_hearts.stet | The browser's saves, and the one that earlier releases wrote |
| game.stet, reading.stet | The note on the plane, its flight, and its reading at the window |
| controls.stet, stick.stet | The keys, the pointer and the stick that they move |
| own_draft.stet | The note that's being written, and how it outlasts a reload |
| draw/, easel.stet | How the paper, the plane and the town are drawn, and when |
| sound.stet | The rain, the drops and the reading aloud |
| luck.stet, voice.stet | The ports for the rain's seed and for speech, which tests replace |
| app.stet, views/ | The markup |

The page uses Stet's look, icons and dialog. It leaves out widgets/tabs for choosing a story, since
tabs take the arrow keys that steer the plane, and for Letters, which is read from top to bottom. It
leaves out widgets/shortcuts and extra/gestures, since steering needs held keys and a position, and
not commands, panning or zooming.
