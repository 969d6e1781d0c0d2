import ./drawing { Drawing, dots, eye, fill, glow, line }

pub const cloak = Drawing {
  length: 105.0,
  tempo: 2.0,
  squeeze: 0.1,
  parts: [
    fill(0xd6455c, "M26-10q2-20 16-18q2 12-8 22zM26 10q2 20 16 18q2-12-8-22z")
      .hinged(30.0, 0.0, 0.12),
    fill(0x9c1f3d, "M4-15q-18-16-40-15q8 10-6 15q10 8-3 15q13 7 3 15q14 5 6 15q22 1 40-15z"),
    line(0xd6455c, 1.4, "M0-11l-34-18M0-5l-40-10M0 0h-43M0 5l-40 10M0 11l-34 18"),
    fill(0xc42f4b, "M-2-15q40-8 48 15q-8 23-48 15q-8-15 0-30z"),
    glow(0x8fd8ff, 3.6, dots([
      (-36, -30), (-42, -15), (-45, 0), (-42, 15), (-36, 30), (34, -8), (34, 8),
    ])),
  ] + eye(9, -2, 12.0),
}

pub const angler = Drawing {
  length: 120.0,
  tempo: 3.0,
  parts: [
    fill(0x8a6a70, "M-28 6q-10-14-20-13q-4 13 0 26q10 1 20-13z").hinged(-28.0, 6.0, 0.22),
    fill(0x2a1420, "M8 6l22-12l6 18l-12 6z"),
    fill(0xa8837f, "M-32 6q8-26 36-26q20 0 28 14l-22 14q14 8 28 2q-4 24-34 24q-26 0-36-28z"),
    fill(0xffffff, "M30-5l-1 9l-3-6l-2 8l-3-5l-2 7l-3-4zM37 11l-2-10l-3 11l-3-8l-2 9l-4-6l-2 5z"),
    fill(0x7a5a64, "M-6 12q-12-6-16 2q4 10 16 3z").hinged(-6.0, 14.0, 0.3),
    line(0xa8837f, 1.4, "M12-19q14-24 29-8").hinged(12.0, -19.0, 0.1),
    glow(0xffe98a, 7.0, dots([(42, -24)])).hinged(12.0, -19.0, 0.1),
  ] + eye(15, -9, 7.0),
}

pub const eel = Drawing {
  length: 210.0,
  tempo: 2.0,
  parts: [
    line(0x8f7bb8, 1.2, "M-22-3q-10 7-17 2t-10 1").hinged(-22.0, -3.0, 0.3),
    fill(0x8f7bb8, "M22-10q-14-3-25 1q-10 1-20 5l1 2q10-3 20-2q12 0 22 5z"),
    fill(0x35203f, "M18-6l30-6q-5 8-1 16z"),
    fill(0xb891c9, "M14-6l34 10q-4 17-19 15q-14-3-15-25z").hinged(16.0, -6.0, 0.1),
    line(0x8f6aa6, 0.6, "M19-1q4 14 14 17M25 0q4 10 14 12").hinged(16.0, -6.0, 0.1),
    fill(0x8f7bb8, "M12-10q20-6 37-3l-1 2l-34 7z"),
  ] + eye(43, -13, 2.8),
}

pub const chain = Drawing {
  length: 220.0,
  tempo: 1.0,
  squeeze: 0.12,
  parts: [
    fill(0xcfe8ff, "M34-8q6-12 15-7q1 10-12 12z", opacity: 0.4),
    glow(0x8fa8ff, 0.5, "M42-10q-12 10-22 10t-22-8t-24 0t-22 8"),
    glow(
      0x6f86e8,
      0.25,
      "M30-2q-3 9 0 18M20 0q3 12-1 24M10-2q-3 9 0 19M0-7q3 12-1 25M-10-11q-3 10 0 20M-20-11q3 13-1 26M-30-5q-3 9 0 18M-40-1q3 10-1 20",
    ),
    glow(0xffc2f2, 2.2, dots([(42, -10), (20, 0), (0, -7), (-20, -11), (-40, -1)])),
    glow(0x8ffff0, 1.7, dots([(30, -2), (10, -2), (-10, -11), (-30, -5), (-48, 0)])),
  ],
}

pub const octopus = Drawing {
  length: 100.0,
  tempo: 2.6,
  squeeze: 0.06,
  parts: [
    fill(0xff9f94, "M-16-20q-14-16-24-6q4 14 22 14z").hinged(-17.0, -16.0, 0.4),
    fill(0xff9f94, "M16-20q14-16 24-6q-4 14-22 14z").hinged(17.0, -16.0, -0.4),
    fill(
      0xffc4a8,
      "M0-32q24 0 24 28q0 12 14 22q-4 10-15 4q-5 13-15 5q-8 10-16 0q-10 8-15-5q-11 6-15-4q14-10 14-22q0-28 24-28z",
    ),
    line(0xe89484, 1.4, "M-16 10l-6 11M-6 13l-2 13M6 13l2 13M16 10l6 11M-2 3q4 3 8 0"),
  ]
    + eye(-9, -6, 10.0)
    + eye(13, -6, 10.0),
}

pub const jelly = Drawing {
  length: 125.0,
  tempo: 2.0,
  squeeze: 0.09,
  parts: [
    line(
      0x3fb0ff,
      0.9,
      "M-24-6q-6 14-1 22t-4 18M-14-5q4 14-1 24t1 19M14-5q-4 14 1 24t-1 19M24-6q6 14 1 22t4 18",
    ).hinged(0.0, -8.0, 0.08),
    line(0x45dcff, 3.4, "M-5-6q-5 9 0 17t-2 17M5-6q5 9 0 17t2 20").hinged(0.0, -8.0, -0.12),
    fill(0x1f6bff, "M-28-8q0-28 28-28t28 28q-5 6-11 2q-6 5-11 1q-6 4-12 0q-5 4-11-1q-6 4-11-2z"),
    fill(0x48c4ff, "M-16-14q0-15 16-15t16 15q-16 5-32 0z"),
  ],
}

pub const snailfish = Drawing {
  length: 115.0,
  tempo: 3.0,
  parts: [
    fill(0xe8c8e6, "M8-14q-30-6-57 14q28 18 57 12z", opacity: 0.6).hinged(8.0, 0.0, 0.13),
    fill(0xffe3ec, "M12-13q-26 4-56 13q30 7 56 12z").hinged(8.0, 0.0, 0.13),
    fill(0xffe3ec, "M4-12q42-12 44 12q-2 20-44 11z"),
    fill(0xf5b3c8, "M22 5q-4 20-22 20q0-14 12-22z").hinged(18.0, 4.0, 0.25),
    line(0xb87f98, 1.0, "M46 4q-5 4-10 1"),
  ] + eye(36, -5, 5.0),
}

pub const sea_pig = Drawing {
  length: 90.0,
  tempo: 2.4,
  parts: [
    line(0xf09ab4, 7.0, "M-26 12l-2 13M0 14v12M24 12l3 13").hinged(0.0, -30.0, 0.06),
    line(0xffb8cc, 7.0, "M-14 14l-1 12M12 14l1 12").hinged(0.0, -30.0, -0.06),
    line(0xffb8cc, 3.4, "M18-12q2-14 12-21M8-14q-2-13 3-21M-20-12q-4-10-12-14")
      .hinged(0.0, 0.0, 0.06),
    line(0xf088a8, 3.0, "M38 5l9-3M38 8l10 3M36 10l7 8"),
    fill(0xffc4d4, "M-40 3q0-21 38-21q42 0 42 23q0 14-40 14t-40-16z"),
    line(0xffe8ef, 3.0, "M-26-7q18-9 40-4"),
  ],
}
