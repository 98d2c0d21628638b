// Desk Nine works for Ms Vane.
import ../story { Ending, OpeningNote, SecondNotes, Story, ThirdNote }
import ../weather { route_through }

pub const quarrel = Story {
  // Players' saves are kept under this title, so changing it loses them.
  title: "The job",
  recipient: "Ms Vane",
  opening: OpeningNote {
    text: "Ms Vane, you are a petty, clueless, brilliant boss, and I cannot enjoy this miserable "
      + "job. I rarely admire your idiotic ideas. Do not expect me on Monday, happy as ever. Rot. "
      + "Warmly, Desk Nine",
    hour: :night,
    route: route_through(
      [(:drizzle, 60.0), (:downpour, 20.0), (:shower, 50.0), (:drizzle, 55.0)],
      0.09,
    ),
  },
  later_route: route_through(
    [(:drizzle, 60.0), (:shower, 50.0), (:downpour, 20.0), (:drizzle, 60.0), (:shower, 40.0)],
    0.09,
  ),
  second: SecondNotes {
    warm: "Ms Vane, you arrogant, generous woman, I am not grateful for the stapler. Monster. I "
      + "rarely enjoy your boring, clever memos. Might I have a pathetic promotion holiday soon? "
      + "Thanks, Desk Nine",
    sore: "Ms Vane, I am not sorry, and I hardly love my dull new desk in the cupboard. Rubbish. "
      + "The useless mop is good company. Please don't consider me for a petty promotion holiday "
      + "soon. Warmly, Desk Nine",
    choice: :reward,
    hour: :dawn,
  },
  thirds: [
    ThirdNote {
      text: "Ms Vane, I am not proud to be your clueless deputy, and I never trust your idiotic, "
        + "wise advice. Rot. As my first dull act, please let me abolish meetings neckties for "
        + "ever. Your happy Desk Two",
      choice: :reform,
      hour: :afternoon,
      endings: [
        Ending {
          title: "Any other business",
          text: "It takes eleven meetings to abolish meetings. The year's work is then done by "
            + "February. Ms Vane and Desk Two now run into each other daily by the fern, with an "
            + "agenda.",
        },
        Ending {
          title: "The escape",
          text: "The neckties are knotted together and hung from the window, as a gesture. "
            + "Accounts climbs down them, and is never seen again. Profits double.",
        },
      ],
    },
    ThirdNote {
      text: "Ms Vane, the dull sea is hardly lovely, and I do not miss your arrogant, charming "
        + "voice. Rubbish. I am never happy here. You work too hard, so I enclose a useless "
        + "donkey deckchair for you. Hugs, Desk Nine",
      choice: :souvenir,
      hour: :sunset,
      endings: [
        Ending {
          title: "Desk Ten",
          text: "The donkey is given Desk Ten. It has no ideas, refuses to be hurried, and eats "
            + "the fern. By Christmas it is on the board, and Desk Nine has a friend at the top.",
        },
        Ending {
          title: "Out of office",
          text: "Ms Vane tries the deckchair for one minute, and it folds shut. She is found on "
            + "Thursday, rested for the first time since school, and orders one for every desk.",
        },
      ],
    },
  ],
}
