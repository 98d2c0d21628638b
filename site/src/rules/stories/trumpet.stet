// Flat 4 shares a wall with Mr Pike.
import ../story { Ending, OpeningNote, SecondNotes, Story, ThirdNote }
import ../weather { route_through }

pub const quarrel = Story {
  // Players' saves are kept under this title, so changing it loses them.
  title: "The trumpet",
  recipient: "Mr Pike",
  opening: OpeningNote {
    text: "Mr Pike, your ghastly trumpet is hardly the sweetest sound on our street. Please don't "
      + "play it tonight. You are a pompous, tuneless, gifted man and I am not glad to live next "
      + "door. Thanks, Flat 4",
    hour: :dusk,
    route: route_through([(:drizzle, 60.0), (:shower, 50.0), (:shower, 50.0)], 0.05),
  },
  later_route: route_through(
    [(:drizzle, 60.0), (:shower, 50.0), (:drizzle, 60.0), (:shower, 45.0)],
    0.05,
  ),
  second: SecondNotes {
    warm: "Mr Pike, your atrocious scales hardly delight my budgie. Pest. I would not love a duet "
      + "recital on the roof, you pompous, clever man. Please don't say yes. Warmly, Flat 4",
    sore: "Mr Pike, six days of obnoxious silence! I never miss your ghastly, lovely tooting. "
      + "Clown. I am not sorry about the broom. May I beg a lousy duet recital on the roof? "
      + "Please. Thanks, Flat 4",
    choice: :concert,
    hour: :sunset,
  },
  thirds: [
    ThirdNote {
      text: "Dear Mr Pike, you insufferable, gentle man, I did not enjoy our tuneless hour. Pest. "
        + "My comb is worn out, so I have bought a lousy tuba triangle instead. Do not forgive "
        + "me. Your fond pupil, Flat 4",
      choice: :instrument,
      hour: :afternoon,
      endings: [
        Ending {
          title: "Flat 5",
          text: "The tuba goes in by crane. Within a week, a paper plane lands on the sill from "
            + "Flat 5. It has come through a lot of rain, and says that the tuba is a joy.",
        },
        Ending {
          title: "Bar 212",
          text: "The triangle has one note, in bar 212, and Flat 4 misses it for eleven months. "
            + "On the night that it comes, Mr Pike lowers his trumpet and has to be given a "
            + "chair.",
        },
      ],
    },
    ThirdNote {
      text: "Mr Pike, the pigeons hardly loved your atrocious, amazing solo. Clown. I am not "
        + "proud. I have told an agent you are a ghastly, splendid fit for the opera ferry this "
        + "year. Pest. Warmly, Flat 4",
      choice: :engagement,
      hour: :night,
      endings: [
        Ending {
          title: "Row Z",
          text: "Mr Pike joins the opera, where he is paid to play over people who are dying. The "
            + "street is quiet at last. Flat 4 can't sleep a wink, and buys a season ticket.",
        },
        Ending {
          title: "Fog",
          text: "The ferry takes Mr Pike on as its foghorn, and hasn't hit anything since. On "
            + "misty nights Flat 4 opens the window, and he puts in a little twiddle.",
        },
      ],
    },
  ],
}
