# Reviews

Bugs 1, 2, 5, 6 and 7 below have been fixed. The owner has settled the others and the questions as
they are, and README.md gives them as limits.

## 2027-01-09, at 3d2e697

I played the built site in headless Chromium. All five stories were flown to an ending, and in all
fifteen flights the words at the window were the ones that a separate model worked out from the
saved marks. These showed nothing wrong either: keys while a dialog is open, double clicks, a flight
that's abandoned or replaces a letter, storage that's blocked or is full with a second tab open,
markup, emoji and Hebrew in a note, a paste of 105,000 characters, and eight of nine screen sizes.
I didn't listen to the sound, or try a real phone or another browser.

### Bugs, worst first

**1. After a crash, a kept letter's hearts are lost, and the page opens on the wrong note.**
- Input: in a new profile, win three hearts on The cake's opening note. Kill the browser (SIGKILL)
  about two seconds after the reply shows, start it again and open the page.
- Right: the letter survives, so its button should have three hearts and the page should open the
  warm note. README.md says that the hearts are the opening note's best, and that the page begins at
  the note that The cake is waiting on.
- Seen, four times of four: Letters has the letter with three hearts, but the button has none, even
  after a reload. The first page to open offers the opening note again, with no warning. Flying that
  dry replaced the letter, which left no trace of the three hearts.
- After one flight, a kill at about four seconds lost nothing. After three flights in a row, a kill
  at about four seconds lost The trumpet's hearts, and opened a note that The cake had settled.

**2. A note of one's own comes back after its tab is closed.**
- Input: in "Write your own", type "You stupid oaf, I hate you", and cancel. Close the tab, press
  Ctrl+Shift+T in another, and open "Write your own" in the tab that returns.
- Right: an empty box. README.md says "The note goes when its tab is closed, so that an angry one
  isn't left behind."
- Seen: the whole note is there, for whoever uses the browser next. It's also there after the
  browser is quit and restores its last session. A newly opened tab doesn't have it.

**3. On a small phone held sideways, the flat copy covers the buttons of two stories.**
- Input: open the page on a touch screen of 568 by 320, and tap the middle of button 4 or 5.
- Right: The job or The question opens, as it does at 600 by 360.
- Seen: nothing happens. The sheet lies over the lower half of both buttons, and cuts through their
  numbers and hearts. The screen's edge also cuts through the figures of both tallies.

**4. Insults that an apostrophe or a single quote joins are forgiven.**
- Input: deliver "Dear Sam, you lazy'stupid man" or "Dear Sam, you‘stupid’man" dry.
- Right: no hearts, as for "Dear Sam, you lazy,stupid man". README.md says that words that
  punctuation joins each count, and makes no exception.
- Seen: the dialog lists no rude word, and each earns two hearts and "Come round when the rain
  stops."

### For the owner to decide

These are limits that README.md gives or implies. I saw each of them.

- **Should one damaged letter cost every story?** With fifteen letters saved, I spoiled one's
  chapter name. All fifteen went from Letters, and the page said nothing. The endings stayed.
- **Should the page say when endings are lost?** With the endings' save cut short, an ending whose
  letters had been replaced went from "1 of 4" to "0 of 4", silently. README.md says that an ending
  stays found, and doesn't give this exception.
- **Should a washed signature still be greeted?** The ticket greets the name that the note is signed
  with, but SPEC.md lets the reply use only what survives. A three-heart flight of the trumpet lost
  just the "4" of its signature, and got no greeting.
- **Should more denials count?** "I don´t love you", with the accent that some keyboards offer for
  an apostrophe, earns two hearts. So does "I shouldn't've loved you". "neither kind nor good nor
  sweet nor lovely nor nice" earns three.
- **Is the greeting's rule right at its edges?** "Sorry about the cigarette ash." gets "Dear Ash,",
  and "Love, Mary-Jo" gets "Dear Jo,". "Love, Jo xx" and "Love, Jo <3" get no greeting.

### What's called proved

In a scratch copy I planted four slips at once, and all 118 claims still passed: saving a letter
dropped the story's earlier ones, the warm and the sore note changed texts, the third notes and the
endings each changed places, and a name could be the end of a longer word. README.md now says that
those jobs are only tested.

## 2027-01-09, at 37b7625

I played the built site in headless Chromium, and looked where the review above didn't. The code is
the same, so its four bugs are still open, and the numbers here go on from them.

These showed nothing wrong: the keys after Pause, Sound and either dialog, a key that's held through
an arrival, a reply that comes behind a dialog, typing in the middle of a note, Japanese input,
undo, unusual spaces, going back to the page after another tab has saved, turning a phone in flight,
and high contrast. On 40 sizes of screen, I checked that no button is covered, before, during and
after a flight and in both dialogs. That found only bug 3 again, at 568 by 270 and 320 by 256. I
didn't listen to the sound, or try a real phone or another browser.

### Bugs, worst first

**5. If the browser's graphics restart, the letter vanishes until the page is reloaded.**
- Input: open the page, or pause a flight. Make Chromium's GPU process restart, as it does after a
  driver's fault. I sent DevTools' `Browser.crashGpuProcess`. Wait a few seconds, and fly.
- Right: the browser restores the canvases, so the letter should be drawn again, as the town is.
  SPEC.md has the flat copy show the words, and each drop mark both pictures.
- Seen, three times of three, with and without accelerated canvases: both pictures go blank. Once
  the plane moves, the town is back, but the plane has no words, and the flat copy is a dark triangle
  with empty frames. The ring is a smear at its left edge, far from the words that are being wetted.
- The flight goes on unseen, and its letter is kept. Another story, "Try again" and resizing the
  window don't mend it, and nothing tells the player to reload.

**6. On a phone held sideways, touching the sheet's nose can throw the flight away.**
- Input: on a touch screen of 640 by 360, fly The cake. Tap the flat copy 5 pixels below its top and
  20 to the left of the nose, with a fingertip 24 pixels wide.
- Right: the nose dips, and the flight goes on. The touch is on the sheet, and README.md and the
  forecast both say to dip the nose to keep the words dry.
- Seen: the tap presses story button 5, so the flight is gone and The question's card shows. The
  same happens at 740 by 360, and on the nose's very tip at 667 by 375 and 844 by 390.
- At 640 by 360, a tap straight below the nose opens Letters, as far as 11 pixels into the sheet. At
  915 by 356 it opens "Write your own". Unlike in bug 3, the sheet covers no button at these sizes.

**7. An ending that's found while the browser is full can be lost after there's room again.**
- Input: keep The cake's first two letters, and fill the site's storage. Reach "The rent", and
  dismiss the notice that it couldn't be saved. Free the storage, and fly The trumpet, which saves
  The cake's three letters too. Fly The cake's opening note again, and reload.
- Right: "1 of 4 endings". README.md says that an ending that's been found stays found when a letter
  is flown again. In a like run, a reload after The trumpet did show the ending.
- Seen, twice of twice: "1 of 4" until the reload, and "0 of 4" after it. Both new letters were
  saved, and no second notice came.

**8. An insult with an unseen character in it is forgiven.**
- Input: paste "you stupid, kind man" with a soft hyphen (U+00AD) after "stu", as text that's copied
  from a hyphenated page may have. Deliver it dry.
- Right: no hearts, as when it's typed. The window shows the very same words, and README.md says that
  a rude word that arrives gives offense.
- Seen: the window shows "you stupid, kind man", and it earns two hearts and "Come round when the
  rain stops." The sheet has "stu pid," in plain ink. The dialog also lists no rude word for "stupid"
  and "idiot" with a zero-width space (U+200B) between them.

### For the owner to decide

- **Should "Try again" warn when later letters will go?** I left one tab at The cake's first reply,
  and settled the second letter in another. "Try again" in the first tab then took that letter, with
  none of the warning that a note's card gives. README.md allows it.
- **Should a plural in -es count?** "dear you bitches asses" has no rude word in the dialog's list,
  and one kind one. README.md gives that limit.
- **Should a pasted note's direction marks be dropped?** With U+202E before "love", the window shows
  "Al, I love the way you smile. Jo" as "Al, I oJ .elims uoy yaw eht evol", though the sheet has it in
  order. A note that's only a zero-width space can be flown, and gets "I can make out 1 word".
