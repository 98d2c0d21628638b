# Reviews

## 2027-01-09, at 3d2e697

I played the built site in headless Chromium. All five stories were flown to an ending, and in all
fifteen flights the words at the window were the ones that a separate model worked out from the
saved marks. These showed nothing wrong either: keys while a dialog is open, double clicks, a flight
that's abandoned or replaces a letter, storage that's blocked or is full with a second tab open,
markup, emoji and Hebrew in a note, a paste of 105,000 characters, and eight of nine screen sizes.
I didn't listen to the sound, or try a real phone or another browser.

### Bugs, worst first

**1. After a crash, a kept letter's hearts are lost, and the page opens on the wrong note.**
- Input: in a new profile, win three hearts on The cake's opening note. Kill the browser (SIGKILL)
  about two seconds after the reply shows, start it again and open the page.
- Right: the letter survives, so its button should have three hearts and the page should open the
  warm note. README.md says that the hearts are the opening note's best, and that the page begins at
  the note that The cake is waiting on.
- Seen, four times of four: Letters has the letter with three hearts, but the button has none, even
  after a reload. The first page to open offers the opening note again, with no warning. Flying that
  dry replaced the letter, which left no trace of the three hearts.
- After one flight, a kill at about four seconds lost nothing. After three flights in a row, a kill
  at about four seconds lost The trumpet's hearts, and opened a note that The cake had settled.

**2. A note of one's own comes back after its tab is closed.**
- Input: in "Write your own", type "You stupid oaf, I hate you", and cancel. Close the tab, press
  Ctrl+Shift+T in another, and open "Write your own" in the tab that returns.
- Right: an empty box. README.md says "The note goes when its tab is closed, so that an angry one
  isn't left behind."
- Seen: the whole note is there, for whoever uses the browser next. It's also there after the
  browser is quit and restores its last session. A newly opened tab doesn't have it.

**3. On a small phone held sideways, the flat copy covers the buttons of two stories.**
- Input: open the page on a touch screen of 568 by 320, and tap the middle of button 4 or 5.
- Right: The job or The question opens, as it does at 600 by 360.
- Seen: nothing happens. The sheet lies over the lower half of both buttons, and cuts through their
  numbers and hearts. The screen's edge also cuts through the figures of both tallies.

**4. Insults that an apostrophe or a single quote joins are forgiven.**
- Input: deliver "Dear Sam, you lazy'stupid man" or "Dear Sam, you‘stupid’man" dry.
- Right: no hearts, as for "Dear Sam, you lazy,stupid man". README.md says that words that
  punctuation joins each count, and makes no exception.
- Seen: the dialog lists no rude word, and each earns two hearts and "Come round when the rain
  stops."

### For the owner to decide

These are limits that README.md gives or implies. I saw each of them.

- **Should one damaged letter cost every story?** With fifteen letters saved, I spoiled one's
  chapter name. All fifteen went from Letters, and the page said nothing. The endings stayed.
- **Should the page say when endings are lost?** With the endings' save cut short, an ending whose
  letters had been replaced went from "1 of 4" to "0 of 4", silently. README.md says that an ending
  stays found, and doesn't give this exception.
- **Should a washed signature still be greeted?** The ticket greets the name that the note is signed
  with, but SPEC.md lets the reply use only what survives. A three-heart flight of the trumpet lost
  just the "4" of its signature, and got no greeting.
- **Should more denials count?** "I don´t love you", with the accent that some keyboards offer for
  an apostrophe, earns two hearts. So does "I shouldn't've loved you". "neither kind nor good nor
  sweet nor lovely nor nice" earns three.
- **Is the greeting's rule right at its edges?** "Sorry about the cigarette ash." gets "Dear Ash,",
  and "Love, Mary-Jo" gets "Dear Jo,". "Love, Jo xx" and "Love, Jo <3" get no greeting.

### What's called proved

In a scratch copy I planted four slips at once, and all 118 claims still passed: saving a letter
dropped the story's earlier ones, the warm and the sore note changed texts, the third notes and the
endings each changed places, and a name could be the end of a longer word. README.md now says that
those jobs are only tested.
