// The stone: one groove that winds from the hub to the rim, and the letters that are in it.
import ./verse { Author, Verse }

pub const spoke_count = 12
pub const turn_count = 7
pub const slot_count = 336

// The blanks that go before each line. A line never has two in a row, so they mark where it begins.
pub const line_gap = 2

pub type Spoke = Int where 0 <= it < spoke_count
pub type Turn = Int where 0 <= it < turn_count  // Turn 0 is at the hub.

// The innermost turn holds 12 letters, the next 24, and so on.
pub fn turn_size(turn: Turn) -> Int { spoke_count * (turn + 1) }

// The slot where a spoke crosses a turn. Slots are counted along the groove from the hub.
pub fn slot_at(spoke: Spoke, turn: Turn) -> Int {
  slots_in_earlier_turns = turn * turn_size(turn) / 2
  slots_in_earlier_turns + spoke * (turn + 1)
}

pub data Letter { glyph: u8, author: Author }

// What a verse's character puts in a slot. A space leaves it blank.
pub fn letter_of(verse: Verse, index: Int) -> Letter? {
  glyph = verse.line[index]
  if glyph == ' ' { none } else { Letter { glyph, author: verse.author } }
}

pub type Stone {
  pub readonly slots: List<Letter?> = List.filled(slot_count, none),
  pub readonly steps: Size = 0,  // how far the text has moved since the stone was new
}
  claim @slots.size == slot_count

pub fn Stone.new() -> Stone { Stone {} }

// Takes one step. Everything moves outward by a slot, and what was at the rim falls off.
pub fn Stone.feed(edit self, take letter: Letter?) {
  _ = @slots.pop()
  @slots.insert(0, letter)
  @steps += 1
}

pub fn Stone.at(self, spoke: Spoke, turn: Turn) -> read Letter? { @slots[slot_at(spoke, turn)] }
