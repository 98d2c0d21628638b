// Jo and Sam share a kitchen.
import ../story { Ending, OpeningNote, SecondNotes, Story, ThirdNote }
import ../weather { route_through }

pub const quarrel = Story {
  // Players' saves are kept under this title, so changing it loses them.
  title: "The cake",
  recipient: "Sam",
  opening: OpeningNote {
    text: "Dear Sam, you ate my cake, you greedy, thieving, wonderful friend. I will never forgive "
      + "you. Bring your stupid face round on Sunday, and I shall bake you another. Love, your "
      + "hungry flatmate, Jo",
    hour: :sunset,
    route: route_through([(:drizzle, 60.0), (:drizzle, 60.0), (:shower, 45.0)], 0.02),
  },
  later_route: route_through(
    [(:drizzle, 60.0), (:drizzle, 60.0), (:shower, 45.0), (:drizzle, 55.0)],
    0.03,
  ),
  second: SecondNotes {
    warm: "Dear Sam, you greedy, sweet thing. Goblin! I am not glad we made up. I shall bake a "
      + "lemon ginger sponge, and you may never lick the spoon. Pig. Please wear your revolting "
      + "apron. Love, Jo",
    sore: "Sam, so you are sulking. Rat. I am not sorry I shouted, and I hardly miss your gross, "
      + "happy humming. There is a lemon ginger loaf outside your smelly door. Please don't eat "
      + "it. Love, Jo",
    choice: :flavor,
    hour: :afternoon,
  },
  thirds: [
    ThirdNote {
      text: "Dear Sam, your extra zest was hardly brilliant. Weasel. One slice is left, and I "
        + "cannot trust your greedy, wise head. Let us not take it to the vicar landlord before "
        + "you crack. Thief! Hugs, Jo",
      choice: :last_slice,
      hour: :dusk,
      endings: [
        Ending {
          title: "The sermon",
          text: "The vicar eats the slice, goes very quiet, and preaches on it three Sundays "
            + "running. Sam, who appears in the sermon as Temptation, has it framed.",
        },
        Ending {
          title: "The rent",
          text: "The landlord eats it on the stairs, weeps, and mends the boiler that he has been "
            + "ignoring since March. The rent is now payable in sponge.",
        },
      ],
    },
    ThirdNote {
      text: "Sam, you smelly, generous cook, I am not proud of your nine jars of spice. Pig. The "
        + "firemen never loved it. What our revolting kitchen needs is a padlock shopfront at "
        + "once. Slob. Thanks, friend. Jo",
      choice: :kitchen,
      hour: :night,
      endings: [
        Ending {
          title: "Three in the morning",
          text: "Jo padlocks the fridge and posts the key to an aunt. A week of peace follows. "
            + "Then they meet in the dark, each holding a hacksaw, and go halves.",
        },
        Ending {
          title: "Jo & Sam's",
          text: "The shopfront is the kitchen window, with a sign. The queue goes round the "
            + "canal, and is mostly firemen. Nothing has been sold yet, as Sam does the tasting.",
        },
      ],
    },
  ],
}
