// The word lists, lines and opening moves that several scenes share.
import ./players { ask, expect_carved_at, join_ann_and_bo }

// ## Word lists

pub const ox_and_fox = "ox\nfox\n"
pub const sample_words: [u8] = embed "../../words.txt"

// ## Lines

pub const moon = "the moon is a slow wheel over the water"
pub const rain = "and the rain read it aloud to the stones"
pub const heron = "a heron stands in the shallows"

// ## Games

// bo's line is booked for 12 steps after the x, so its two o's are 13 and 14 from it.
pub fn preview_an_ox() {
  join_ann_and_bo()
  _ = ask("ann", "write box")
  expect ask("bo", "preview oo")
    == "  ox       step 19, spoke 2, by bo, ann\n  ox       step 21, spoke 3, by bo, ann\n"
      + "ok: it would make 2 words if you `write` within 12 ticks\n"
}

// Takes a new stone to step 93, with ann and bo joined.
pub fn write_moon_and_rain() {
  join_ann_and_bo()
  _ = ask("ann", "write {moon}")
  _ = ask("bo", "preview {rain}")
  expect_carved_at(93, rain, ask("bo", "write"))
}

pub const rain_with_words = "  (2) bo: {rain}\n"
  + "    the      step 91, spoke 11, by bo, ann\n"
  + "    sea      step 123, spoke 10, by bo, ann\n"

pub fn expect_three_lines_read_back() {
  expect ask("bo", "mine") == "{rain_with_words}ok: 1 of 1 shown\n"
  expect ask("bo", "lines")
    == "  (1) ann: {moon}\n{rain_with_words}  (3) ann: {heron}\n"
      + "    soil     step 106, spoke 3, by ann, bo\n"
      + "    sea      step 114, spoke 6, by ann, bo\n"
      + "ok: 3 of 3 shown\n"
}
