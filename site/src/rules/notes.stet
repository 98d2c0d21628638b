// The notes that open the stories, from the easiest to the hardest. Each has just enough kind words
// to be forgiven, and reads well once its rude words are gone.
import ./choice { Choice }
import ./flight { Flight }
import ./letter { Letter }
import ./weather { Rain, Route, Shower }

pub type Hour = afternoon | sunset | dusk | night | dawn

pub data Note {
  title: Text,
  recipient: Text,
  text: Text,
  hour: Hour,
  route: Route,
  choice: Choice? = none,
}

pub fn Note.letter(self) -> Letter {
  Letter.write(@text) else panic("a note has to fit on the sheet")
}

pub fn Note.flight(self, seed: Int) -> Flight { Flight(@letter(), @route, seed) }

// The plane flies this far before the first shower, between two showers, and after the last.
const first_dry_stretch = 30.0
const dry_stretch = 22.0
const last_dry_stretch = 35.0

// Each shower is given with its length.
pub fn route_through(showers: [(Rain, F64)], wind: F64) -> Route {
  var placed = List<Shower>(), start = first_dry_stretch
  for (rain, length) in showers {
    placed.push(Shower { rain, start, end: start + length })
    start += length + dry_stretch
  }

  Route { length: start - dry_stretch + last_dry_stretch, wind, showers: placed }
}

pub const all: List<Note> = [
  Note {
    title: "The cake",
    recipient: "Sam",
    text: "Dear Sam, you ate my cake, you greedy, thieving, wonderful friend. I will never forgive "
      + "you. Bring your stupid face round on Sunday, and I shall bake you another. Love, your "
      + "hungry flatmate, Jo",
    hour: :sunset,
    route: route_through([(:drizzle, 60.0), (:drizzle, 60.0), (:shower, 45.0)], 0.02),
  },
  Note {
    title: "The trumpet",
    recipient: "Mr Pike",
    text: "Mr Pike, your ghastly trumpet is hardly the sweetest sound on our street. Please don't "
      + "play it tonight. You are a pompous, tuneless, gifted man and I am not glad to live next "
      + "door. Thanks, Flat 4",
    hour: :dusk,
    route: route_through([(:drizzle, 60.0), (:shower, 50.0), (:shower, 50.0)], 0.05),
  },
  Note {
    title: "The scarf",
    recipient: "Nell",
    text: "Nell, you spoiled, selfish darling, keep my wretched scarf. It looks horribly lovely on "
      + "you. I am not proud to be your sister, and I never miss your smug laugh. Come home soon. "
      + "Hugs, Bea",
    hour: :afternoon,
    route: route_through(
      [(:shower, 45.0), (:downpour, 18.0), (:drizzle, 60.0), (:shower, 40.0)],
      0.07,
    ),
  },
  Note {
    title: "The job",
    recipient: "Ms Vane",
    text: "Ms Vane, you are a petty, clueless, brilliant boss, and I cannot enjoy this miserable "
      + "job. I rarely admire your idiotic ideas. Do not expect me on Monday, happy as ever. Rot. "
      + "Warmly, Desk Nine",
    hour: :night,
    route: route_through(
      [(:drizzle, 60.0), (:downpour, 20.0), (:shower, 50.0), (:drizzle, 55.0)],
      0.09,
    ),
  },
  Note {
    title: "The question",
    recipient: "Robin",
    text: "Robin, you vain, cowardly, gorgeous thing. Turnip! I never loved our walks. Your "
      + "dreadful poems bring me no joy. You asked a ridiculous question, and I will not marry "
      + "you. Idiot. Kisses, Ash",
    hour: :dawn,
    route: route_through(
      [(:downpour, 18.0), (:drizzle, 60.0), (:shower, 45.0), (:downpour, 20.0), (:shower, 40.0)],
      0.11,
    ),
  },
]
