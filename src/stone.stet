// The stone: one groove that winds from the hub to the rim, and the letters that are in it.
import ./verse { Author, Verse }

pub const spoke_count = 12
pub const turn_count = 7
pub const slot_count = 336

// The blanks that go before each line. A line never has two in a row, so they mark where it begins.
pub const line_gap = 2

pub type Spoke = Int where 0 <= it < spoke_count
pub type Turn = Int where 0 <= it < turn_count  // Turn 0 is at the hub.

// The innermost turn holds 12 letters, the next 24, and so on.
pub fn turn_size(turn: Turn) -> Int { spoke_count * (turn + 1) }

// For claims: where each turn begins, and where the last one ends.
const turn_starts = [0, 12, 36, 72, 120, 180, 252, 336]

// The slot where a spoke crosses a turn. Slots are counted along the groove from the hub.
pub fn slot_at(spoke: Spoke, turn: Turn) -> Int {
  // A spoke is straight, since it's the same fraction of the way round each turn.
  claim 12 * (result - turn_starts[turn]) == spoke * (turn_starts[turn + 1] - turn_starts[turn])
  claim 0 <= result < slot_count

  slots_in_earlier_turns = turn * turn_size(turn) / 2
  slots_in_earlier_turns + spoke * (turn + 1)
}

pub data Letter { glyph: u8, author: Author }

// What a verse's character puts in a slot. A space leaves it blank.
pub fn letter_of(verse: Verse, index: Int) -> Letter? {
  glyph = verse.line[index]
  if glyph == ' ' { none } else { Letter { glyph, author: verse.author } }
}

// Claims speak of a tape, which is everything that's fed in, oldest first, and is blank beyond its
// ends. This is what a slot holds once `step` of its entries have gone in.
pub spec fn in_slot(tape: [Letter?], step: Int, slot: Int) -> Letter? {
  index = step - 1 - slot
  if 0 <= index < tape.size { tape[index] } else { none }
}

// Someone other than `author` has put in a letter since the stone had taken `step` steps.
pub spec fn has_rival(tape: [Letter?], author: Author, step: Size) -> Bool {
  any index in step..tape.size { tape[index] is some(letter) and letter.author != author }
}

pub type Stone {
  pub readonly slots: List<Letter?> = List.filled(slot_count, none),
  pub readonly steps: Size = 0,  // how far the text has moved since the stone was new
  pub readonly tape: ProofOnly<List<Letter?>> = proof_only([]),
  newest_author: Author? = none,  // who wrote the newest letter, even if it has left the rim
  newest_step: Size = 0,          // when that went in
  rival_step: Size = 0,           // when the newest letter by anyone else did
}
  // **Order.** The groove holds just the latest entries, in order, with the newest at the hub.
  claim @slots.size == slot_count and @tape.size == @steps
  claim every slot in 0..slot_count { @slots[slot] == in_slot(@tape, @steps, slot) }

  claim @rival_step <= @newest_step <= @steps
  claim @newest_author == in_slot(@tape, @newest_step, 0)?.author
  claim @newest_step == 0 or @newest_author is not none
  claim every index in @newest_step..@steps { @tape[index] is none }
  claim @rival_step == 0
    or (@tape[@rival_step - 1] is some(letter) and letter.author != @newest_author)
  claim every index in @rival_step..@steps {
    if @tape[index] is some(letter) { letter.author == @newest_author }
  }

pub fn Stone.new() -> Stone { Stone {} }

// Takes one step. Everything moves outward by a slot, and what was at the rim falls off.
pub fn Stone.feed(edit self, take letter: Letter?) {
  claim @tape == old @tape + [letter]

  @tape = proof_only(@tape + [letter])
  if letter is some(newest) {
    if newest.author != @newest_author {
      @newest_author = newest.author
      @rival_step = @newest_step
    }

    @newest_step = @steps + 1
  }

  _ = @slots.pop()
  @slots.insert(0, letter)
  @steps += 1
}

pub fn Stone.at(self, spoke: Spoke, turn: Turn) -> read Letter? { @slots[slot_at(spoke, turn)] }

// Whether someone else has added text, which is all that releases the wall from a preview.
pub fn Stone.has_rival_since(self, author: Author, step: Size) -> Bool {
  claim result == has_rival(@tape, author, step)

  step < if author == @newest_author { @rival_step } else { @newest_step }
}

// ## Resting

// How many slots at the hub have to be blank for the stone to rest. With none, it never does.
pub type Rest = Int where line_gap <= it <= slot_count

pub spec fn rests_at(tape: [Letter?], step: Int, rest: Rest?) -> Bool {
  rest is some(count) and every slot in 0..count { in_slot(tape, step, slot) is none }
}

pub spec fn ends_in_gap(tape: [Letter?], step: Int) -> Bool {
  in_slot(tape, step, 0) is none and in_slot(tape, step, 1) is none
}

// How many more ticks would move the stone, or none if they all would.
pub fn Stone.ticks_until_rest(self, rest: Rest?) -> Size? {
  claim (result is none) == (rest is none)
  claim if result is some(ticks) {
    rests_at(@tape, @steps + ticks, rest)
      and every step in @steps..@steps + ticks { not rests_at(@tape, step, rest) }
  }

  blanks = try rest
  newest_slot = @slots[..blanks].find_where(slot => slot is not none) else return 0
  blanks - newest_slot
}

pub fn Stone.is_resting(self, rest: Rest?) -> Bool {
  claim result == rests_at(@tape, @steps, rest)

  // A line that goes straight in can't run into the one before it.
  claim if result { ends_in_gap(@tape, @steps) }

  @ticks_until_rest(rest) == 0
}

// ## Saving

// All that a stone holds, apart from its tape.
pub data SavedStone {
  slots: List<Letter?>,
  steps: Size,
  newest_author: Author?,
  newest_step: Size,
  rival_step: Size,
}

// Whether some tape could have led to this.
pub fn SavedStone.is_possible(self) -> Bool {
  if @slots.size != slot_count or @newest_step > @steps { return false }
  if (@newest_author is none) != (@newest_step == 0) { return false }
  if @rival_step != 0 and @rival_step >= @newest_step { return false }

  every slot in 0..slot_count {
    step = @steps - slot  // when it went in
    author = @slots[slot]?.author
    if step <= 0 or step > @newest_step {
      author is none
    } else if step == @newest_step {
      author == @newest_author
    } else if step > @rival_step {
      author is none or author == @newest_author
    } else {
      step < @rival_step or (author is not none and author != @newest_author)
    }
  }
}

pub fn Stone.saved(self) -> SavedStone {
  claim result.is_possible()

  SavedStone {
    slots: @slots,
    steps: @steps,
    newest_author: @newest_author,
    newest_step: @newest_step,
    rival_step: @rival_step,
  }
}

// Once the rival's letter has left the rim, their name isn't saved. Any name but the newest
// author's can stand in for it, and one of these two always differs.
spec fn someone_other_than(author: Author) -> Author {
  if author == "a" { "b" } else { "a" }
}

// What went in at a step, on one of the tapes that lead to this stone. Past the rim, all that
// matters is when the newest letter and the newest by anyone else went in.
spec fn SavedStone.fed_at(self, step: Int) -> Letter? {
  if 0 <= @steps - step < @slots.size { return @slots[@steps - step] }
  author = try @newest_author
  if step == @newest_step { return Letter { glyph: '?', author } }
  if step != @rival_step { return none }
  Letter { glyph: '?', author: someone_other_than(author) }
}

pub fn restore(saved: SavedStone) -> Stone {
  require saved.is_possible()
  claim result.saved() == saved

  Stone {
    slots: saved.slots,
    steps: saved.steps,
    tape: proof_only(range_list(0, saved.steps).map(index => saved.fed_at(index + 1))),
    newest_author: saved.newest_author,
    newest_step: saved.newest_step,
    rival_step: saved.rival_step,
  }
}

// **A restored stone is the one that was saved.** It even knows whether someone else has added text
// that has since left the rim.
pub proof fn restoring_changes_nothing(stone: Stone, author: Author, step: Size) {
  claim restore(stone.saved()).slots == stone.slots and restore(stone.saved()).steps == stone.steps
  claim restore(stone.saved()).has_rival_since(author, step) == has_rival(stone.tape, author, step)
}
