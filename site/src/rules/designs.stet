// The sketches that a learner transfers. Their paths are SVG's, with absolute commands only, in
// centimeters on the wall. In an outline, a star marks each point that she has to place.

pub data Sketch { outline: Text, color: Literal, coats: List<Coat>, strokes: List<Stroke> }

// An area of color, which is cut off at the outline.
pub data Coat { color: Literal, path: Text }

// A line of the brush. One with no length is a dot.
pub data Stroke { color: Literal = "#1f2733", width: Int = 3, path: Text }

pub type Design = whale | wren | fox | goldfish | snail | moth

pub table sketch_of(design: Design) -> Sketch {
  :whale    => whale
  :wren     => wren
  :fox      => fox
  :goldfish => goldfish
  :snail    => snail
  :moth     => moth
}

const cream: Literal = "#fbf1dc"

const whale = Sketch {
  outline: """
    M *70,230 C 64,192 76,158 *105,135 C 125,118 150,110 *180,110
    C 205,110 232,116 *255,128 C 278,140 296,158 *315,175 C 335,193 355,205 *375,203
    C 405,200 428,175 *432,145 C 400,138 378,108 *378,70 C 410,72 440,84 *455,108
    C 472,84 505,76 *535,80 C 530,118 505,143 *472,150 C 474,168 473,185 *468,202
    C 460,230 446,254 *425,272 C 410,285 392,296 *370,303 C 350,309 328,313 305,315
    C 310,330 318,342 *330,352
    C 295,356 262,342 *245,316 C 225,316 205,314 *185,311 C 163,307 143,301 *125,292
    C 97,278 75,258 70,230 Z
    """,
  color: "#3f8fa3",
  coats: [
    Coat {
      color: "#d9efe9",
      path: "M 50,226 C 120,252 170,250 205,236 C 260,290 390,290 480,200 L 470,330 L 60,330 Z",
    },
    Coat {
      color: "#2c6d82",
      path: "M 232,272 C 250,258 282,266 296,290 L 305,315 L 350,370 L 245,360 L 245,316 Z",
    },
  ],
  strokes: [
    Stroke { path: "M 72,234 C 125,251 172,249 205,236" },
    Stroke { color: "#8fbfc0", path: "M 112,264 Q 160,282 214,274 M 150,290 Q 185,298 222,294" },
    Stroke {
      color: "#8fd0d4",
      width: 9,
      path: "M 232,152 L 232,152 M 258,160 L 258,160 M 246,180 L 246,180 M 278,186 L 278,186",
    },
    Stroke {
      color: "#6db9cc",
      width: 7,
      path: "M 160,98 Q 156,56 126,62 M 166,98 Q 172,50 202,60",
    },
    Stroke { width: 14, path: "M 186,206 L 186,206" },
  ],
}

const wren = Sketch {
  outline: """
    M *345,78 C 360,60 385,52 *410,55 C 436,58 458,74 *468,98
    L *524,116 L *470,140 C 474,162 473,185 *467,205
    C 460,232 446,257 *425,275 C 408,290 388,302 *365,307 C 344,312 322,312 *300,308
    C 280,304 262,296 *245,285 C 227,274 212,261 *195,250 C 172,236 148,226 *125,210
    C 104,196 86,180 *72,160 Q 72,134 *88,114 Q 102,96 *126,90
    C 142,108 157,126 *175,140 C 192,154 210,165 *230,165 C 255,165 277,152 *295,135
    C 314,117 328,98 345,78 Z
    """,
  color: "#b9743a",
  coats: [
    Coat {
      color: "#f6d9a4",
      path: "M 490,130 C 420,130 400,170 396,210 C 380,270 290,280 200,240 L 220,340 L 490,340 Z",
    },
    Coat {
      color: "#7d4526",
      path: "M 196,206 C 260,200 300,160 346,166 C 392,176 384,240 330,254 C 280,264 230,240 196,206 Z",
    },
    Coat { color: "#f0b429", path: "M 468,90 Q 456,118 470,144 L 540,130 L 540,100 Z" },
  ],
  strokes: [
    Stroke { color: "#e2ad72", path: "M 240,216 Q 290,216 330,194 M 268,234 Q 312,234 346,212" },
    Stroke { color: "#7d4526", path: "M 96,150 L 168,208 M 112,122 L 180,184" },
    Stroke { color: cream, width: 5, path: "M 382,98 Q 410,78 444,90" },
    Stroke { width: 5, path: "M 322,312 L 316,356 L 340,358 M 362,309 L 372,356 L 396,356" },
    Stroke { width: 15, path: "M 426,108 L 426,108" },
  ],
}

const fox = Sketch {
  outline: """
    M *150,45 Q 180,52 *205,70 Q 230,88 *250,112
    Q 300,98 *350,112 Q 370,88 *395,70 Q 420,52 *450,45
    Q 460,78 *458,110 Q 456,142 *445,170 Q 462,208 *492,232
    Q 464,254 *430,265 Q 396,276 *372,300 Q 350,324 *328,348
    Q 300,366 *272,348 Q 250,324 *228,300 Q 204,276 *170,265
    Q 136,254 *108,232 Q 138,208 *155,170 Q 144,142 *142,110 Q 140,78 150,45 Z
    """,
  color: "#e8853a",
  coats: [
    Coat {
      color: cream,
      path: "M 90,226 C 200,190 270,240 282,330 L 318,330 C 330,240 400,190 510,226 L 400,380 L 200,380 Z",
    },
    Coat {
      color: "#6b3526",
      path: "M 168,76 Q 204,94 222,124 Q 196,134 178,154 Q 164,116 168,76 Z M 432,76 Q 396,94 378,124 Q 404,134 422,154 Q 436,116 432,76 Z",
    },
    Coat {
      color: "#1f2733",
      path: "M 276,320 Q 300,308 324,320 Q 318,344 300,346 Q 282,344 276,320 Z",
    },
  ],
  strokes: [
    Stroke { width: 7, path: "M 214,196 Q 240,192 256,218 M 386,196 Q 360,192 344,218" },
    Stroke {
      color: "#c4622a",
      width: 5,
      path: "M 300,128 L 300,168 M 280,134 L 284,158 M 320,134 L 316,158",
    },
  ],
}

const goldfish = Sketch {
  outline: """
    M *70,82 Q 110,88 *140,112 Q 170,138 *195,172
    Q 232,146 *270,125 Q 284,88 *280,48 C 330,48 370,66 *395,98
    C 460,104 516,146 *540,205 Q 522,244 *490,268 Q 458,292 *420,300
    C 402,332 372,350 *335,352 Q 342,326 *335,300 Q 290,290 *250,265
    Q 222,248 *195,228 Q 170,264 *140,290 Q 110,312 *70,318
    Q 74,284 *88,255 Q 100,226 *120,200 Q 100,174 *88,145 Q 74,116 70,82 Z
    """,
  color: "#e2642f",
  coats: [
    Coat {
      color: "#f5a93c",
      path: "M 195,172 L 270,125 Q 330,94 395,98 L 560,80 L 560,300 L 420,300 Q 376,308 335,300 L 240,290 L 195,228 Q 180,200 195,172 Z",
    },
    Coat { color: "#fbd58c", path: "M 470,100 C 420,160 420,240 466,300 L 570,260 L 570,120 Z" },
  ],
  strokes: [
    Stroke {
      color: "#e2642f",
      width: 4,
      path: "M 388,140 Q 362,160 386,180 Q 360,200 386,220 Q 362,240 388,260 M 334,160 Q 308,180 332,200 Q 308,220 334,240 M 280,180 Q 254,200 280,220",
    },
    Stroke {
      color: "#fbd58c",
      path: "M 104,116 Q 140,146 164,184 M 104,284 Q 140,254 164,216 M 302,68 L 304,96 M 334,74 L 338,90",
    },
    Stroke { path: "M 538,206 Q 524,216 508,214" },
    Stroke { width: 16, path: "M 480,180 L 480,180" },
  ],
}

const snail = Sketch {
  outline: """
    M *188,85 Q 216,66 *250,65 Q 284,64 *312,80
    Q 348,100 *364,135 Q 378,166 *374,200 Q 372,236 *394,250
    Q 420,236 *425,195 C 428,168 444,150 *468,150 C 494,150 512,166 *515,190
    Q 516,224 *505,255 Q 496,292 *475,315 Q 452,340 *415,340
    Q 360,346 *310,338 Q 280,334 *250,342 Q 218,348 *188,338
    Q 126,348 *65,335 Q 112,300 *166,282 Q 138,252 *130,212 C 122,160 146,112 188,85 Z
    """,
  color: "#a9c46c",
  coats: [
    Coat {
      color: "#a8577e",
      path: "M 166,282 C 220,322 330,316 380,240 L 400,40 L 100,40 L 100,260 Z",
    },
  ],
  strokes: [
    Stroke {
      color: "#f4cfd6",
      width: 8,
      path: "M 340,244 C 366,170 322,96 254,96 C 190,96 152,156 164,208 C 176,264 250,284 288,244 C 322,206 300,144 254,144 C 216,144 200,186 218,210 C 236,230 266,212 256,188",
    },
    Stroke {
      color: "#6f8f3f",
      width: 6,
      path: "M 456,150 Q 452,118 436,96 M 486,152 Q 496,120 514,102",
    },
    Stroke { width: 16, path: "M 435,93 L 435,93 M 516,99 L 516,99" },
    Stroke { path: "M 468,208 Q 488,224 510,212" },
  ],
}

const moth = Sketch {
  outline: """
    M *130,180 C 100,150 84,104 *85,58 Q 130,46 *175,55
    C 226,66 270,92 *300,128 Q 326,98 *360,80 Q 390,62 *425,55
    Q 470,46 *515,58 Q 516,94 *505,125 Q 494,158 *470,180
    Q 442,200 *405,205 Q 444,224 *450,262 Q 450,304 *415,325
    Q 386,338 *355,322 Q 318,300 *300,255 Q 282,300 *245,322
    Q 214,338 *185,325 Q 150,304 *150,262 Q 156,224 *195,205 Q 158,200 130,180 Z
    """,
  color: "#eab948",
  coats: [
    Coat {
      color: "#4f9c86",
      path: "M 60,30 L 540,30 L 540,190 L 405,205 L 300,190 L 195,205 L 60,190 Z",
    },
  ],
  strokes: [
    Stroke { color: cream, width: 58, path: "M 168,120 L 168,120 M 432,120 L 432,120" },
    Stroke { color: "#28544e", width: 28, path: "M 172,122 L 172,122 M 428,122 L 428,122" },
    Stroke { color: "#c8622f", width: 36, path: "M 212,270 L 212,270 M 388,270 L 388,270" },
    Stroke { color: "#4a3330", width: 28, path: "M 300,134 L 300,262" },
    Stroke { color: "#4a3330", path: "M 296,124 Q 290,76 266,56 M 304,124 Q 310,76 334,56" },
  ],
}
