// The shapes that get scribbled on a wall. Each path is drawn round the origin, to this radius.
pub const glyph_radius = 10.0

pub table Glyph | noun: Str       | path: Str {
  spiral        | "spiral"        | "M0 1Q3 0 2-2Q-1-5-4-1Q-5 5 1 5Q7 4 6-3Q3-10-4-8Q-11-3-8 5Q-5 10 2 9"
  star          | "star"          | "M-6 8Q-3-1 0-10Q3 0 6 8Q-2 3-9-3Q0-4 9-3Q2 3-7 7"
  heart         | "heart"         | "M0 9C-14-1-7-13 0-3C6-13 14-2-1 8"
  zigzag        | "zigzag"        | "M-10 4L-6-5L-3 5L1-5L4 4L7-5L10 3"
  cross         | "cross"         | "M-7-7Q-1-2 7 7M7-8Q0 1-7 7"
  ring          | "ring"          | "M2-9C-11-10-12 8 0 9C11 9 12-7-2-7"
  triangle      | "triangle"      | "M-1-9Q4-2 9 6Q0 5-8 6Q-5-2 1-9"
  box           | "box"           | "M-7-6Q0-8 7-7Q6 0 7 7Q0 6-6 7Q-7 0-6-8"
  arrow         | "arrow"         | "M-9 4Q-1 2 9-4M1-7L9-4L6 4"
  moon          | "moon"          | "M3-9C-12-8-10 12 6 8C-3 6-4-4 3-9"
  hash          | "hash"          | "M-2-9L-4 9M4-9L2 9M-9-3L9-4M-9 4L8 3"
  eye           | "eye"           | "M-10 0Q0-11 10 0Q0 10-10 0M0-2C-3-2-3 2 0 2C3 2 3-2 0-2"
  loops         | "coil"          | "M-10 4C0 6 0-7-4-6C-8-4-3 6 2 5C8 3 7-7 4-6C0-4 4 6 10 3"
  bolt          | "bolt"          | "M4-10L-5 1L5-1L-4 10"
  crown         | "crown"         | "M-7 6L-9-5L-4 0L0-8L4 0L9-5L7 6Q0 5-7 6"
  smile         | "smile"         | "M-3-7L-3-2M3-7L4-2M-8 1Q0 13 8 0"
  house         | "house"         | "M-9 0L0-9L9 0M-6-2L-6 7L6 7L6-2"
  drop          | "drop"          | "M0-10C-3-3-7 0-6 4C-4 11 5 10 6 4C6 0 2-4 0-10"
  ladder        | "ladder"        | "M-4-9L-5 9M4-9L5 9M-4-5L4-5M-4 0L4 0M-5 5L5 5"
  flag          | "flag"          | "M-4 10L-5-9Q1-6 9-4Q2-1-4 1"
  bow           | "bow"           | "M-8-5L8 5L8-6L-8 6Z"
  cloud         | "cloud"         | "M-6 5C-12 4-10-3-5-2C-5-9 4-9 4-3C11-5 12 5 6 5Z"
  arch          | "arch"          | "M-9 5C-9-11 9-11 9 5M-4 5C-4-3 4-3 4 5"
  fork          | "fork"          | "M0-9L0 10M-7-7C-8 6 8 6 7-7"
  spark         | "asterisk"      | "M0-9L0 9M-8-5L8 4M8-5L-8 5"
  tick          | "tick"          | "M-9 0L-3 7Q1-2 8-7"
  query         | "question mark" | "M-5-4C-5-12 8-10 5-3Q0 0 0 4M0 9L0 9"
  letter_a      | "A"             | "M-7 8L0-10L6 8M-6 3L6 1"
  letter_b      | "B"             | "M-4 9L-5-8C7-12 7-1-2-1C11-2 8 10-5 8"
  letter_e      | "E"             | "M5-8L-5-8L-5 8L6 7M-5 0L3-1"
  letter_k      | "K"             | "M-5-9L-5 9M6-8L-5 2M-2-1L6 8"
  letter_r      | "R"             | "M-5 9L-5-8C9-11 8 2-4 1L6 8"
  letter_s      | "S"             | "M5-7C-3-13-10-3 0 0C10 3 3 13-6 7"
  two           | "2"             | "M-6-4C-5-12 9-10 4-2Q0 4-6 8L7 7"
  four          | "4"             | "M3 10L3-9L-7 3L8 3"
  seven         | "7"             | "M-6-7L6-8Q1 0-2 10M-3 1L5 1"
}
