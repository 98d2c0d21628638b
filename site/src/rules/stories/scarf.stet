// Bea and Nell are sisters.
import ../story { Ending, OpeningNote, SecondNotes, Story, ThirdNote }
import ../weather { route_through }

pub const quarrel = Story {
  // Players' saves are kept under this title, so changing it loses them.
  title: "The scarf",
  recipient: "Nell",
  opening: OpeningNote {
    text: "Nell, you spoiled, selfish darling, keep my wretched scarf. It looks horribly lovely on "
      + "you. I am not proud to be your sister, and I never miss your smug laugh. Come home soon. "
      + "Hugs, Bea",
    hour: :afternoon,
    route: route_through(
      [(:shower, 45.0), (:downpour, 18.0), (:drizzle, 60.0), (:shower, 40.0)],
      0.07,
    ),
  },
  later_route: route_through(
    [(:shower, 45.0), (:drizzle, 60.0), (:downpour, 18.0), (:drizzle, 60.0), (:shower, 40.0)],
    0.07,
  ),
  second: SecondNotes {
    warm: "Darling Nell, you horrid, funny girl, I am not happy you wrote. Brat. I never loved "
      + "sharing a bunk with you. Shall we take up knitting skating like two hideous old aunts? "
      + "Toad. Kisses, Bea",
    sore: "Nell, you told Mother. Traitor! I am not sorry, you spiteful, precious goose, and I "
      + "don't care about you. Snob. She says we must take up knitting skating until we are nice. "
      + "Your ugly, fond sister, Bea",
    choice: :hobby,
    hour: :dusk,
  },
  thirds: [
    ThirdNote {
      text: "Nell, you smug, clever thing, our hideous muffler is ninety feet long, and I am not "
        + "proud. Brat. I never treasure each ugly stitch. Let us put it on the giraffe "
        + "lighthouse today. Love and hugs, Bea",
      choice: :muffler,
      hour: :dawn,
      endings: [
        Ending {
          title: "The other giraffe",
          text: "The giraffe, who has had a sore throat for years, wears it for one happy week. "
            + "Then her sister takes it. Bea and Nell watch from the bench, holding hands.",
        },
        Ending {
          title: "A hazard to shipping",
          text: "It goes round the lighthouse twice. The stripes are so cheerful that ships come "
            + "closer to look, and the sisters get their first joint letter, from the coastguard.",
        },
      ],
    },
    ThirdNote {
      text: "Nell, you selfish, brave girl, no thanks for breaking my fall. Toad. I hardly admire "
        + "your horrid, beautiful crutches. While you mend, you may borrow my wretched diary "
        + "tortoise for a week. Love, Bea",
      choice: :loan,
      hour: :sunset,
      endings: [
        Ending {
          title: "Nine volumes",
          text: "Nell reads the diary, all nine volumes, and finds that she is on every page. She "
            + "sends them back with the spelling corrected, and the scarf as a bookmark.",
        },
        Ending {
          title: "Expected in June",
          text: "Nell and the tortoise take their walks together, and are well matched. Of course "
            + "she keeps him. He sets off back to Bea that night, wearing the scarf, and is "
            + "expected in June.",
        },
      ],
    },
  ],
}
