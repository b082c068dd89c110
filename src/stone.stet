// The stone: one groove that winds from the hub to the rim, and the letters that are in it.
import ./verse { Author, Verse }

pub const spoke_count = 12
pub const turn_count = 7
pub const slot_count = 336

// The blanks that go before each line. A line never has two in a row, so they mark where it begins.
pub const line_gap = 2

pub type Spoke = Int where 0 <= it < spoke_count
pub type Turn = Int where 0 <= it < turn_count  // Turn 0 is at the hub.

// The innermost turn holds 12 letters, the next 24, and so on.
pub fn turn_size(turn: Turn) -> Int { spoke_count * (turn + 1) }

// For claims: where each turn begins, and where the last one ends.
const turn_starts = [0, 12, 36, 72, 120, 180, 252, 336]

// The slot where a spoke crosses a turn. Slots are counted along the groove from the hub.
pub fn slot_at(spoke: Spoke, turn: Turn) -> Int {
  // A spoke is straight, since it's the same fraction of the way round each turn.
  claim 12 * (result - turn_starts[turn]) == spoke * (turn_starts[turn + 1] - turn_starts[turn])
  claim 0 <= result < slot_count

  slots_in_earlier_turns = turn * turn_size(turn) / 2
  slots_in_earlier_turns + spoke * (turn + 1)
}

pub data Letter { glyph: u8, author: Author }

// What a verse's character puts in a slot. A space leaves it blank.
pub fn letter_of(verse: Verse, index: Int) -> Letter? {
  glyph = verse.line[index]
  if glyph == ' ' { none } else { Letter { glyph, author: verse.author } }
}

// Claims speak of a tape, which is everything that's fed in, oldest first, and is blank beyond its
// ends. This is what a slot holds once `step` of its entries have gone in.
pub spec fn in_slot(tape: [Letter?], step: Int, slot: Int) -> Letter? {
  index = step - 1 - slot
  if 0 <= index < tape.size { tape[index] } else { none }
}

pub type Stone {
  pub readonly slots: List<Letter?> = List.filled(slot_count, none),
  pub readonly steps: Size = 0,  // how far the text has moved since the stone was new
  pub readonly tape: ProofOnly<List<Letter?>> = proof_only([]),
}
  // **Order.** The groove holds just the latest entries, in order, with the newest at the hub.
  claim @slots.size == slot_count and @tape.size == @steps
  claim every slot in 0..slot_count { @slots[slot] == in_slot(@tape, @steps, slot) }

pub fn Stone.new() -> Stone { Stone {} }

// Takes one step. Everything moves outward by a slot, and what was at the rim falls off.
pub fn Stone.feed(edit self, take letter: Letter?) {
  claim @tape == old @tape + [letter]

  @tape = proof_only(@tape + [letter])
  _ = @slots.pop()
  @slots.insert(0, letter)
  @steps += 1
}

pub fn Stone.at(self, spoke: Spoke, turn: Turn) -> read Letter? { @slots[slot_at(spoke, turn)] }
