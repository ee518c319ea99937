// The towns as they're drawn, from the easiest to the hardest.

pub data Blueprint {
  name: Text,
  // Each letter is a junction. The lines between them are lanes ─│, streets ━┃, avenues ═║ and
  // alleys ┄┆.
  drawing: Text,
  // The letters of a home and of the workplace that its drivers go to.
  commutes: List<Text>,
  // The surveyor's closures, which set the target, each as the letters at a road's ends. The first
  // is the new shortcut.
  closures: List<Text>,
}

pub const blueprints: List<Blueprint> = [
  Blueprint {
    name: "Little Wending",
    drawing: """
      a───b   c━━━d
      ┆   │   ┃   │
      e   f═══g═══h
      ║   ┆       ┆
      i═══j───k───l
      """,
    commutes: ["al"],
    closures: ["fj"],
  },
  Blueprint {
    name: "Tarry Green",
    drawing: """
      a───b───c═══d═══e
      ┆       ┆   ┃   ┆
      f═══g═══h───i───j
      ║   ║   │   ┆   ┃
      k═══l───m───n═══o
      """,
    commutes: ["ae", "jf"],
    closures: ["ch"],
  },
  Blueprint {
    name: "Long Dawdling",
    drawing: """
      a───b═══c┄┄┄d───e
      │   ┆   ║   ║   ║
      f   g───h───i┄┄┄j
      │   ║       ║   │
      k═══l   m═══n━━━o
      ┆   ┃   ║       │
      p═══q   r━━━s┄┄┄t
      """,
    commutes: ["tp", "ar"],
    closures: ["bg", "st"],
  },
  Blueprint {
    name: "Market Snarling",
    drawing: """
      a───b┄┄┄c───d   e───f
      ┃   ┆   │   │   │   │
      g━━━h   i───j───k───l
      │       │   ┃   │   │
      m━━━n┄┄┄o═══p   q━━━r
      │       │   ║   ┆   │
      s┄┄┄t───u   v═══w───x
      """,
    commutes: ["nx", "mr", "cl"],
    closures: ["qw", "rx"],
  },
  Blueprint {
    name: "Idle Cross",
    drawing: """
      a───b   c━━━d═══e───f
      │   │   │       ┆   │
      g━━━h   i═══j───k───l
      │   │   ║   ┆   ┃   ┆
      m┄┄┄n═══o   p═══q═══r
      ┃   ┆       │       │
      s───t───u───v───w┄┄┄x
      """,
    commutes: ["xm", "eg", "qm"],
    closures: ["jp", "ef", "kl"],
  },
  Blueprint {
    name: "Nether Crawley",
    drawing: """
      a───b───c┄┄┄d───e┄┄┄f
      ┃       ║   ┃       ┃
      g───h───i   j───k───l
          ┃   ┃       │
      m┄┄┄n───o───p───q═══r
      │   ┃   ┆   ┆   ┆   ┆
      s───t═══u═══v═══w───x
      """,
    commutes: ["vc", "tx", "rn"],
    closures: ["qw", "nt", "ms", "ou"],
  },
  Blueprint {
    name: "Bumper St Mary",
    drawing: """
      a───b━━━c   d───e───f
      │   ┆   │   │       ║
      g   h───i───j───k═══l
      ┆   │   ║       ┃
      m═══n━━━o┄┄┄p═══q┄┄┄r
      ┆       │   ┆   │   │
      s━━━t┄┄┄u═══v───w───x
      """,
    commutes: ["mf", "tr", "uf", "gr"],
    closures: ["pv", "jk", "ms", "io", "hn"],
  },
  Blueprint {
    name: "Great Standstill",
    drawing: """
      a━━━b═══c   d───e┄┄┄f
      ┆       ┃   │   ┆   ┆
      g───h───i───j───k   l
      ┃   ┆       │   │   │
      m═══n═══o═══p═══q───r
      │   │   ┃   ┆   ┆   │
      s───t   u───v═══w───x
      """,
    commutes: ["sq", "of", "wm", "aq"],
    closures: ["hn", "ms", "pv", "qw", "lr", "qr"],
  },
]
