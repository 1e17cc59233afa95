// The twelve houses of the village. Each is a little crooked on purpose, and survey.tests says why.
import ./house { House }
import ./plans { Plan, door, fir, roof, round_window, square_window, wall }

pub const houses: List<House> = [
  sliding_roof,
  bakers_cottage,
  candle_chapel,
  reindeer_barn,
  peppermint_row,
  sugar_mill,
  toffee_bridge,
  observatory,
  cocoa_express,
  tall_fir,
  marzipan_keep,
  nutcracker_hall,
].map(plan => plan.build())

const sliding_roof = Plan {
  name: "The Sliding Roof",
  story: "Four sticks in a ring will always fold. Three never will.",
  gumdrops: [(229, 556), (577, 563), (227, 342), (574, 328), (309, 165), (487, 173)],
  panels: [wall("ABDC"), roof("CDFE")],
  windows: [
    door(400, 520, 28, 40), square_window(278, 448, 24, 26), square_window(522, 448, 24, 26),
    round_window(400, 288, 22),
  ],
  bag: 80,
  recipe: "AD CF",
}

const bakers_cottage = Plan {
  name: "Baker's Cottage",
  story: "Icing can't cover a window, but a steady room holds up its neighbor.",
  gumdrops: [
    (136, 557), (460, 557), (667, 563), (147, 359), (471, 359), (678, 365), (264, 180), (552, 181),
  ],
  panels: [wall("ABED"), wall("BCFE"), roof("DEFHG")],
  windows: [square_window(340, 452, 52, 40), door(212, 505, 30, 55), round_window(280, 285, 30)],
  bag: 80,
  recipe: "CE EH",
}

const candle_chapel = Plan {
  name: "Candle Chapel",
  story: "When every room has a window, prop it up from outside.",
  gumdrops: [
    (85, 564), (214, 558), (385, 558), (683, 560), (228, 395), (399, 395), (697, 397), (230, 223),
    (360, 223), (303, 70), (477, 286), (628, 281),
  ],
  panels: [wall("BCFE"), wall("CDGF"), wall("EFIH"), roof("HIJ"), roof("FGLK")],
  windows: [
    door(300, 505, 30, 55), square_window(475, 475, 24, 36), square_window(595, 475, 24, 36),
    round_window(300, 303, 32),
  ],
  bag: 90,
  recipe: "AE GK IK",
}

const reindeer_barn = Plan {
  name: "Reindeer Barn",
  story: "One big room and one big window. Work round the edges.",
  gumdrops: [(215, 556), (573, 562), (177, 370), (633, 369), (248, 206), (537, 199), (395, 103)],
  panels: [wall("ABDFGEC")],
  windows: [round_window(400, 335, 54), door(400, 524, 36, 36)],
  bag: 200,
  recipe: "AG BF BG CG",
}

const peppermint_row = Plan {
  name: "Peppermint Row",
  story: "Neighbors share their walls, and their wobbles. Don't pay for one twice.",
  gumdrops: [
    (85, 559), (311, 559), (487, 556), (702, 564), (92, 410), (318, 410), (494, 407), (709, 415),
    (98, 255), (324, 255), (500, 252), (715, 260), (190, 151), (342, 107), (447, 109), (618, 151),
  ],
  panels: [
    wall("ABFE"), wall("BCGF"), wall("CDHG"), wall("EFJI"), wall("FGKJ"), wall("GHLK"), roof("IJM"),
    roof("JKON"), roof("KLP"),
  ],
  windows: [
    door(200, 512, 26, 48), door(400, 512, 26, 48), square_window(400, 335, 36, 30),
    square_window(600, 335, 36, 30), round_window(400, 185, 24),
  ],
  bag: 100,
  recipe: "CH FI MN",
}

const sugar_mill = Plan {
  name: "Sugar Mill",
  story: "Three sails hang from one gumdrop, and the wind is getting up.",
  gumdrops: [
    (270, 561), (538, 556), (321, 419), (478, 417), (395, 253), (357, 54), (459, 50), (619, 242),
    (593, 355), (205, 347), (184, 247),
  ],
  panels: [wall("ABDC"), wall("CDE"), roof("EFG"), roof("EHI"), roof("EJK")],
  windows: [door(400, 512, 30, 48), round_window(400, 368, 22)],
  bag: 105,
  recipe: "BI CJ DI GH",
}

const toffee_bridge = Plan {
  name: "Toffee Bridge",
  story: "Icing can run over a stick. It just can't cross other icing.",
  gumdrops: [
    (84, 557), (232, 558), (560, 559), (722, 563), (82, 400), (230, 401), (403, 345), (568, 419),
    (730, 423), (72, 230), (220, 231), (393, 175), (558, 249), (720, 253), (152, 97), (642, 126),
  ],
  panels: [
    wall("ABFE"), wall("CDIH"), wall("EFKJ"), wall("FGLK"), wall("GHML"), wall("HINM"), roof("JKO"),
    roof("MNP"),
  ],
  windows: [
    door(160, 508, 28, 52), square_window(160, 315, 24, 30), square_window(640, 345, 24, 30),
    round_window(480, 302, 24), round_window(320, 287, 24),
  ],
  bag: 105,
  recipe: "DH HP LO",
}

const observatory = Plan {
  name: "The Observatory",
  story: "The shortest brace isn't always a bargain. See what it cuts off.",
  gumdrops: [
    (172, 557), (396, 556), (616, 560), (176, 413), (400, 412), (620, 416), (189, 254), (270, 142),
    (404, 92), (528, 139), (613, 252),
  ],
  panels: [wall("ABED"), wall("BCFE"), roof("DEFKJIHG")],
  windows: [door(290, 512, 28, 48), round_window(400, 262, 46)],
  bag: 160,
  recipe: "BF EG EK GI IK",
}

const cocoa_express = Plan {
  name: "Cocoa Express",
  story: "The wheels are sugar glass, so they count as windows.",
  gumdrops: [
    (109, 561), (329, 562), (635, 563), (103, 443), (323, 444), (629, 445), (113, 189), (320, 202),
    (349, 298), (511, 304), (628, 304), (479, 147), (660, 151), (747, 561),
  ],
  panels: [wall("ABED"), wall("BCFE"), wall("DEIHG"), fir("EFKJI"), roof("JKML")],
  windows: [
    round_window(220, 510, 42), round_window(425, 515, 38), round_window(545, 515, 38),
    square_window(215, 290, 46, 42), round_window(545, 375, 24),
  ],
  bag: 130,
  recipe: "EJ FN HL IL JM",
}

const tall_fir = Plan {
  name: "The Tall Fir",
  story: "Every branch tips on the one below. Mind the elves' windows.",
  gumdrops: [
    (328, 561), (469, 559), (339, 448), (480, 446), (155, 427), (658, 424), (309, 331), (487, 327),
    (213, 291), (598, 287), (337, 187), (462, 195), (399, 57),
  ],
  panels: [wall("ABDC"), fir("ECDFHG"), fir("IGHJLK"), fir("KLM")],
  windows: [
    round_window(400, 388, 24), round_window(312, 395, 17), round_window(418, 255, 19),
    round_window(528, 405, 17),
  ],
  bag: 140,
  recipe: "AE BC DH EI FJ GK HL",
}

const marzipan_keep = Plan {
  name: "Marzipan Keep",
  story: "Thick walls, thin icing. A brace in one tower can steady the other.",
  gumdrops: [
    (82, 559), (246, 560), (548, 559), (709, 562), (95, 407), (259, 408), (561, 407), (722, 410),
    (85, 274), (249, 275), (555, 267), (716, 270), (62, 138), (259, 151), (551, 147), (732, 138),
    (349, 181), (462, 178), (154, 46), (640, 50),
  ],
  panels: [
    wall("ABFE"), wall("BCGF"), wall("CDHG"), wall("EFJI"), wall("GHLK"), wall("FGKRQJ"),
    wall("IJNM"), wall("KLPO"), roof("MNS"), roof("OPT"),
  ],
  windows: [
    door(400, 505, 50, 55), square_window(170, 485, 18, 30), square_window(170, 342, 18, 30),
    square_window(635, 208, 18, 26), round_window(400, 310, 44),
  ],
  bag: 135,
  recipe: "DG GL IN KQ NQ OR",
}

const nutcracker_hall = Plan {
  name: "Nutcracker Hall",
  story: "The grandest house in the village, and the last of the icing.",
  gumdrops: [
    (61, 562), (237, 560), (557, 557), (737, 557), (67, 423), (243, 421), (406, 383), (559, 420),
    (739, 420), (68, 275), (244, 273), (568, 274), (748, 274), (96, 161), (199, 153), (598, 166),
    (706, 168), (303, 138), (406, 53), (501, 129),
  ],
  panels: [
    wall("ABFE"), wall("BCHGF"), wall("CDIH"), wall("EFKJ"), wall("HIML"), wall("FGHLTSRK"),
    roof("JKON"), roof("LMQP"),
  ],
  windows: [
    door(400, 508, 42, 52), square_window(150, 485, 34, 28), square_window(650, 345, 34, 28),
    round_window(400, 235, 52),
  ],
  bag: 170,
  recipe: "DH GK GL JO LQ OR PT RT",
}
