import ./drawing { Drawing, dots, eye, fill, line }

pub const sprat = Drawing {
  length: 38.0,
  tempo: 11.0,
  parts: [
    fill(0xffd84d, "M-26 0l-22-15q6 15 0 30z").hinged(-26.0, 0.0, 0.3),
    fill(0xffd84d, "M10-10l-16-11l-4 14z"),
    fill(0xf2f8ff, "M-32 0q44-27 80 0q-36 27-80 0z"),
    fill(0x5fb4e6, "M-32 0q42-26 76-3q-38-6-76 3z"),
    line(0xffc928, 3.5, "M-24 1q26-3 50 0"),
  ] + eye(34, -2, 8.0),
}

pub const turtle = Drawing {
  length: 135.0,
  tempo: 1.9,
  parts: [
    fill(0x7d9a66, "M20 4q10 12 0 26q-2-14-10-22z").hinged(16.0, 5.0, -0.3),
    fill(0xa9c287, "M-24 3q-16 0-23 12q15 2 27-6z").hinged(-24.0, 5.0, 0.2),
    fill(0xb9cf94, "M22-5q8-1 12-5q12-4 15 6q-1 7-13 7q-6 3-14 4z"),
    fill(0xf3e6b5, "M-34 2q30 20 62 0z"),
    fill(0x8a6b48, "M-38 3q10-26 38-25q22 1 30 22q-32 9-68 3z"),
    fill(0x6cb56a, "M-21-16q20-13 39-1q-4 6-10 2q-5 6-12 1q-8 5-17-2z"),
    line(0xd9bf8a, 1.2, "M-34-1q30 5 61-3M-22 0l4-9l10-2l6 5l10-5l9 3l3 6M-2-6v6"),
    fill(0xb9cf94, "M22 4q0 20-32 29q15-13 19-28z").hinged(16.0, 5.0, 0.42),
    line(0x55703f, 0.9, "M48-2q-4 2-8 1"),
  ] + eye(41, -6, 4.0),
}

pub const wrasse = Drawing {
  length: 58.0,
  tempo: 7.0,
  parts: [
    fill(0xff8a2a, "M-26 0q-10-16-22-18q7 18 0 36q12-2 22-18z").hinged(-26.0, 0.0, 0.25),
    fill(0xff8a2a, "M24-16q-20-20-48-4l6 14zM10 16q-14 14-32 4l4-12z"),
    fill(0xff3524, "M-32 0q18-22 44-21q24 2 36 22q-12 19-36 20q-26 0-44-21z"),
    line(0xffb347, 4.0, "M16-17q-6 17 0 34M0-17q-5 17 0 34M-15-11q-3 11 0 22"),
  ] + eye(32, -5, 9.0),
}

pub const sailjack = Drawing {
  length: 200.0,
  tempo: 5.0,
  parts: [
    fill(0x1f5fd0, "M-35 0q-5-11-14-16q5 16 0 32q9-5 14-16z").hinged(-35.0, 0.0, 0.16),
    fill(0x2468e8, "M22-5q2-17-8-21q-4 3-9 0q-4 4-10 3q-2 5-9 5q-3 8-12 15z"),
    line(0x55c8ff, 0.6, "M17-7l-3-17M10-7l-5-17M3-7l-8-14M-5-6l-8-10"),
    fill(0x8fdcff, "M-38 0q40-15 70-2l18 1l-18 2q-28 14-70-1z"),
    fill(0x1a4cb0, "M-38 0q40-15 70-2l18 1q-44-1-88 1z"),
    fill(0x1a4cb0, "M17 3q-5 9-14 11q5-6 8-11z").hinged(14.0, 3.0, 0.15),
  ] + eye(25, -1, 3.0),
}

pub const ray = Drawing {
  length: 150.0,
  tempo: 2.0,
  squeeze: 0.16,
  parts: [
    line(0x9d8fd8, 1.3, "M-12 0q-18 4-37-2").hinged(-12.0, 0.0, 0.14),
    fill(
      0xa594e6,
      "M42-5q-16-4-24-15q-8-11-24-16q8 18-4 30l-8 3v6l8 3q12 12 4 30q16-5 24-16q8-11 24-15q6-5 0-10z",
    ),
    fill(0xc9bdf7, "M-14 0q30-16 57 0q-27 16-57 0z"),
    line(0xffffff, 2.4, dots([
      (4, -24), (9, -16), (1, -13), (18, -11), (4, 24), (9, 16), (1, 13), (18, 11),
    ])),
  ]
    + eye(34, -5, 4.0)
    + eye(34, 5, 4.0),
}
