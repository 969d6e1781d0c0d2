import ./drawing { Drawing, dots, eye, fill, glow, line }

pub const krill = Drawing {
  length: 34.0,
  tempo: 12.0,
  parts: [
    line(0xffd0c4, 2.5, "M20 4l-3 15M10 4l-4 16M0 4l-5 15M-10 5l-5 13").hinged(5.0, 0.0, 0.12),
    line(0xffd0c4, 2.0, "M32-8q8-14 17-18M34-5q8-3 15-1"),
    fill(0xffb3b0, "M38-4q-14-16-44-10q-22 5-32 20l-11 6l13 8l3-10q22-10 43-4q20 2 28-10z"),
    glow(0x7dffd9, 7.0, dots([(16, 3), (-4, 1), (-22, 3)])),
  ] + eye(29, -7, 9.0),
}

pub const comb = Drawing {
  length: 80.0,
  tempo: 1.8,
  squeeze: 0.05,
  parts: [
    glow(0x8fb8ff, 0.6, "M-8 14q-16 8-14 14t-18 10M8 14q14 8 8 14t12 11").hinged(0.0, 10.0, 0.2),
    fill(0xcfe8ff, "M0-36q22 4 22 32q0 20-12 24q-10-7-20 0q-12-4-12-24q0-28 22-32z", opacity: 0.3),
    glow(0x6df5ff, 1.5, "M-3-33q-24 16-12 47M3-33q24 16 12 47"),
    glow(0xff8df0, 2.6, dots([(-3, -26), (-5, -19), (-7, -11), (-7, -3), (-7, 5), (-6, 12)])),
    glow(0xa8ff9a, 2.6, dots([(3, -26), (5, -19), (7, -11), (7, -3), (7, 5), (6, 12)])),
  ],
}

pub const lanternfish = Drawing {
  length: 50.0,
  tempo: 8.0,
  parts: [
    fill(0xc99a86, "M-28 0l-20-15l6 15l-6 15z").hinged(-28.0, 0.0, 0.28),
    fill(0xc99a86, "M14-12l-14-13l-8 16zM-4 10l-12 10l-3-14z"),
    fill(0xe0a583, "M-34 0q30-17 60-15q20 2 22 15q-4 14-24 15q-30 1-58-15z"),
    line(0xffe3d0, 2.0, "M22-10q-7 10 0 19"),
    glow(0x6fe3ff, 4.6, dots([(30, 10), (18, 11), (6, 10), (-6, 8), (-18, 4)])),
  ] + eye(34, -3, 13.0),
}

pub const squid = Drawing {
  length: 125.0,
  tempo: 3.6,
  squeeze: 0.06,
  parts: [
    line(0xff7a66, 2.2, "M-14-3q-12-8-24-5M-14 0q-14-2-26 2M-14 3q-10 8-22 7")
      .hinged(-12.0, 0.0, 0.13),
    line(0xff9a80, 1.3, "M-14-2q-18-1-34-12M-14 2q-20 1-34 13").hinged(-12.0, 0.0, -0.16),
    fill(0xff7a66, "M50 0l-22-15l-6 15l6 15z"),
    fill(0xf0483c, "M-4-8q28-3 52 8q-24 11-52 8zM-2 6q-15 2-15-6t15-6z"),
    line(0xffc2a8, 1.8, dots([(4, -3), (10, 3), (16, -2), (23, 2), (30, -1)])),
  ] + eye(-9, -1, 7.0),
}

pub const hatchet = Drawing {
  length: 54.0,
  tempo: 7.0,
  parts: [
    fill(0xa9bfd6, "M-30-6l-18-13l4 13l-4 13z").hinged(-30.0, -6.0, 0.25),
    fill(0xa9bfd6, "M14-22l-12-14l-8 18z"),
    fill(0xe6f0fa, "M-34-9q20-3 34-13q26-8 40 4l4 16q-4 34-28 36q-18 0-28-30l-22-6z"),
    fill(0x7489ab, "M-34-9q20-3 34-13q26-8 40 4q-36-2-74 12z"),
    line(0xa3b6d0, 2.0, "M0 2l4 20M10 2l3 25M20 4l1 23M42-4l-8 14"),
  ] + eye(28, -11, 15.0),
}

pub const prawn = Drawing {
  length: 76.0,
  tempo: 7.0,
  parts: [
    line(0xff7060, 1.0, "M32-8q20-28-50-28M34-5q26 22-14 40").hinged(32.0, -6.0, 0.04),
    line(0xff7060, 1.7, "M22 3l5 9l-3 9M15 4l2 10l-4 9M8 4l-1 10l-5 8M-4 2l-3 10M-13 3l-2 9")
      .hinged(8.0, 0.0, 0.08),
    fill(0xff5546, "M-33 12l-9 18l10-3l8 5l-1-20z").hinged(-29.0, 12.0, 0.15),
    fill(0xf01e32, "M49-14l-19 2q-20-9-42-3q-22 8-22 30h10q4-14 22-12q26 6 37-9z"),
    line(0xff8f80, 1.2, "M4-16q-4 9 0 18M-9-14q-1 9 3 16M-20-9q1 8 7 13M-29 1q3 5 9 7"),
  ] + eye(29, -8, 6.0),
}

pub const whale = Drawing {
  length: 400.0,
  tempo: 1.2,
  parts: [
    fill(0x75839f, "M-35 0q-6-9-14-9q1 6 5 9q-4 3-5 9q8 0 14-9z").hinged(-35.0, 0.0, 0.22),
    fill(0xc9d2e2, "M20 8l23 3q0 2-4 2l-20-1z"),
    fill(0x8593b0, "M-39 0q14-4 22-8l3-4l4 2q22-4 50-4q9 0 9 11q0 11-6 11h-20l-2 4q-32 3-60-12z"),
    fill(0x9eabc6, "M-8-9q22-4 48-4q6 0 7 5q-28-3-55-1z"),
    line(0x66738f, 0.5, "M-20-2q4 2 8 0M-12 3q4 2 8 0M-5-3q4 2 8 0M23 8q-3 0-4-2"),
    line(0xffffff, 0.9, dots([(28, 9), (31, 9), (34, 10), (37, 10), (40, 10)])),
    fill(0x66738f, "M13 7q-2 9-11 11q0-7 4-11z").hinged(10.0, 7.0, 0.2),
  ] + eye(18, 2, 2.4),
}

pub const dragon = Drawing {
  length: 150.0,
  tempo: 3.4,
  parts: [
    fill(0x35579a, "M-30-2l-6-7l-3 7l-10-6l3 8l-3 8l10-6l3 7l6-6z").hinged(-30.0, 0.0, 0.22),
    fill(0x3f62a8, "M-36 0q30-8 66-9q14-1 19 6l-15 3l14 6q-8 5-20 2q-34-2-64-8z"),
    line(0xffffff, 0.7, "M46-2v4M42-1v3M38-1v2M45 5l1-3M41 3v-2"),
    glow(0x7fb4ff, 1.5, dots([(24, 5), (16, 5), (8, 4), (0, 3), (-8, 2), (-16, 2), (-24, 1)])),
    line(0x6f8fd0, 0.6, "M38 8q2 12-8 17").hinged(38.0, 8.0, 0.25),
    glow(0xff5d73, 3.0, dots([(30, 25)])).hinged(38.0, 8.0, 0.25),
    glow(0xff3355, 3.2, "M30-1l2-.5"),
  ] + eye(37, -5, 3.8),
}
