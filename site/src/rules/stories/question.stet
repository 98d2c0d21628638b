// Robin has asked Ash a question.
import ../story { Ending, OpeningNote, SecondNotes, Story, ThirdNote }
import ../weather { route_through }

pub const quarrel = Story {
  // Players' saves are kept under this title, so changing it loses them.
  title: "The question",
  recipient: "Robin",
  opening: OpeningNote {
    text: "Robin, you vain, cowardly, gorgeous thing. Turnip! I never loved our walks. Your "
      + "dreadful poems bring me no joy. You asked a ridiculous question, and I will not marry "
      + "you. Idiot. Kisses, Ash",
    hour: :dawn,
    route: route_through(
      [(:downpour, 18.0), (:drizzle, 60.0), (:shower, 45.0), (:downpour, 20.0), (:shower, 40.0)],
      0.11,
    ),
  },
  later_route: route_through(
    [
      (:downpour, 18.0), (:drizzle, 60.0), (:shower, 45.0), (:downpour, 20.0), (:drizzle, 60.0),
      (:shower, 40.0),
    ],
    0.11,
  ),
  second: SecondNotes {
    warm: "Dearest Robin, you foolish, sweet thing, I don't adore the terrible ring, even if it "
      + "is off a curtain. Turnip! I shall never be happy. Let us not wed in a chapel balloon in "
      + "May. Kisses, Ash",
    sore: "Robin, you hopeless, dear thing, come out from under that appalling willow. Worm. I am "
      + "not sorry, and I hardly cherish your clumsy heart. Please ask again, and mention a "
      + "chapel balloon this time. Love, Ash",
    choice: :wedding,
    hour: :night,
  },
  thirds: [
    ThirdNote {
      text: "Robin, you vain, beloved bard, your dreadful vows fill ninety pages, and I never "
        + "treasure them. Fool. But the foolish, kind organist is 94, so please don't try a "
        + "limerick whisper instead. Love, Ash",
      choice: :vows,
      hour: :afternoon,
      endings: [
        Ending {
          title: "The last line",
          text: "“There once was a person called Ash,” Robin begins, and is stuck for so long "
            + "that Ash says “I do”, to help. As a limerick, it is poor. They are happy for fifty "
            + "years.",
        },
        Ending {
          title: "Four words",
          text: "Robin whispers four words, and Ash, who has an answer to everything, has none. "
            + "Nobody else ever learns what they were. The organist thinks that one was “turnip”.",
        },
      ],
    },
    ThirdNote {
      text: "Robin, you clumsy, brave thing, I am not glad you hired the appalling basket. Idiot. "
        + "I never trust your hopeless, lovely steering. Once we are wed, aim for an iceberg "
        + "orchard and land. Kisses, Ash",
      choice: :honeymoon,
      hour: :sunset,
      endings: [
        Ending {
          title: "The thaw",
          text: "They honeymoon on the iceberg, which gets smaller every day, so that they have "
            + "to sit closer and closer. Ash complains throughout, and won't hear of being "
            + "rescued.",
        },
        Ending {
          title: "The in-laws",
          text: "They miss the orchard by a mile, and come down in a field of turnips. “Well,” "
            + "says Ash, “introduce me.” They build a house on the spot, and leave a window open "
            + "for the post.",
        },
      ],
    },
  ],
}
