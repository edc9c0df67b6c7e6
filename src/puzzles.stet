// The puzzles, in the order that they're played.
import ./town { Boat, Mail }

// `drawing` is the map, as chart.stet describes it. The round starts at its landing A.
pub data Puzzle { title: Text, story: Text, drawing: Text, boats: List<Boat>, mail: List<Mail> }

const ring: Str = embed "charts/ring.txt"
const locks: Str = embed "charts/locks.txt"
const mere: Str = embed "charts/mere.txt"
const city: Str = embed "charts/city.txt"

pub const drawings: List<Text> = [ring, locks, mere, city]

fn parcel(name: Str, to: Size) -> Mail { Mail { name, to } }

fn reply(name: Str, to: Size, answers: Size) -> Mail { Mail { name, to, answers } }

pub const puzzles: List<Puzzle> = [
  Puzzle {
    title: "First Post",
    story: "Otter only calls at the island. Walk to the Bakery, and ride Heron across.",
    drawing: ring,
    boats: [Boat("Heron", "~~B~C~~EE"), Boat("Otter", "C~DD~")],
    mail: [parcel("Seeds", to: 0), parcel("Teapot", to: 1)],
  },
  Puzzle {
    title: "By Return",
    story: "A reply (↳) goes into your bag when you deliver the mail above it.",
    drawing: ring,
    boats: [Boat("Heron", "A~B~C~~EE~"), Boat("Otter", "~EED~C~")],
    mail: [
      parcel("Chess set", to: 1),
      reply("Pawn to e4", to: 0, answers: 0),
      reply("I resign", to: 1, answers: 1),
    ],
  },
  Puzzle {
    title: "Market Day",
    story: "The first boat that you can catch isn't always the one to ride.",
    drawing: ring,
    boats: [Boat("Heron", "~A~B~~E"), Boat("Otter", "DE~~C~"), Boat("Mabel", "~BB~C~D~")],
    mail: [
      parcel("Flour", to: 0),
      parcel("Plums", to: 1),
      reply("Plum jam", to: 0, answers: 1),
      parcel("Wool", to: 2),
    ],
  },
  Puzzle {
    title: "Twin Locks",
    story: "Two rings of canal, and only one bridge. Your boots may beat a boat.",
    drawing: locks,
    boats: [Boat("Kettle", "BC~D~AA"), Boat("Wren", "FGC~E~F"), Boat("Drifter", "~D~GF")],
    mail: [
      parcel("Coal", to: 0),
      parcel("Birdseed", to: 1),
      parcel("Accordion", to: 2),
      reply("Earplugs", to: 0, answers: 2),
    ],
  },
  Puzzle {
    title: "Round Robin",
    story: "One piece of news, and nobody can keep it to themselves.",
    drawing: locks,
    boats: [Boat("Kettle", "D~CBA~D"), Boat("Wren", "~GF~E"), Boat("Drifter", "B~E~CB")],
    mail: [
      parcel("Secret", to: 1),
      reply("Rumor", to: 0, answers: 0),
      reply("Scandal", to: 2, answers: 1),
      reply("Apology", to: 1, answers: 2),
    ],
  },
  Puzzle {
    title: "The Mere",
    story: "Four boats cross the lake, and the island is the place to change.",
    drawing: mere,
    boats: [
      Boat("Swift", "HEAG"),
      Boat("Coot", "~BFFC"),
      Boat("Bittern", "~H~DC~"),
      Boat("Lily", "A~BF~A"),
    ],
    mail: [
      parcel("Fish hooks", to: 0),
      reply("Smoked eel", to: 2, answers: 0),
      parcel("Lamp oil", to: 1),
      parcel("Paints", to: 2),
      reply("Portrait", to: 3, answers: 3),
    ],
  },
  Puzzle {
    title: "Regatta",
    story: "A challenge is going round the lake, and Lily has to hear the answer.",
    drawing: mere,
    boats: [
      Boat("Swift", "EEGA"),
      Boat("Coot", "FC~BB"),
      Boat("Bittern", "E~D~H"),
      Boat("Lily", "D~HHGG~~CD"),
    ],
    mail: [
      parcel("Trophy", to: 3),
      reply("Challenge", to: 1, answers: 0),
      reply("Wager", to: 0, answers: 1),
      parcel("New oars", to: 2),
      reply("Entry form", to: 3, answers: 3),
    ],
  },
  Puzzle {
    title: "Old Town",
    story: "A full bag, three bridges, and four boats that never wait for each other.",
    drawing: city,
    boats: [
      Boat("Duchess", "EA~GG~"),
      Boat("Tuppence", "~CB~DD"),
      Boat("Magpie", "HHII~DF~"),
      Boat("Juniper", "BE~HG~~"),
    ],
    mail: [
      parcel("Hatbox", to: 0),
      parcel("Ledger", to: 1),
      parcel("Summons", to: 2),
      reply("The spoons", to: 0, answers: 2),
      parcel("Bill", to: 3),
      reply("Excuses", to: 1, answers: 4),
    ],
  },
  Puzzle {
    title: "The Wedding",
    story: "Magpie has a question for Duchess, and the whole canal is getting ready.",
    drawing: city,
    boats: [
      Boat("Duchess", "EEA~GG~"),
      Boat("Tuppence", "CBB~FDD~"),
      Boat("Magpie", "~D~IH"),
      Boat("Juniper", "GH~FE~"),
    ],
    mail: [
      parcel("Ring", to: 2),
      reply("Proposal", to: 0, answers: 0),
      reply("Invitation", to: 1, answers: 1),
      parcel("Sugar", to: 3),
      reply("Cake", to: 2, answers: 3),
      reply("Top slice", to: 0, answers: 4),
    ],
  },
]
