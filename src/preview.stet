// Shows what a line would bring into alignment.
//
// Which letters meet depends on how far apart they are in the groove, and that would change with
// every tick that the writer spent thinking. So a preview is for a place a little way ahead.
// Writing the line pushes in whatever blanks the ticks haven't yet, and it lands in that same
// place. It's never beyond where the stone will rest, since a line goes straight in there.
import bytes { Bytes }
import ./dictionary { Dictionary }
import ./harvest { Word, is_harvestable }
import ./motion
import ./stone { Letter, Rest, Stone, ends_in_gap, rests_at, slot_at, slot_count }
import ./verse { Verse }

pub const ticks_to_decide = 12

type Blanks = u8 where it <= ticks_to_decide

// A place for a line, which is promised only while the text just creeps toward it.
pub type Booking {
  pub readonly made_at: Size,
  pub readonly is_warning: Bool,  // It came with a line that was held back, and wasn't asked for.

  // The blanks that go before the line. Bookings that were saved without this all had 12.
  blanks: Blanks = 12,
}

pub Booking is Bytes

pub fn book(stone: Stone, rest: Rest? = none, is_warning: Bool = false) -> Booking {
  // The place is where 12 ticks would bring the stone.
  claim result.start() == stone.steps + 12 or rests_at(stone.tape, result.start(), rest)
  claim result.is_in_reach(stone.tape, rest)

  // However short the rest, a line there can't run into the one before it.
  claim ends_in_gap(stone.tape, result.start())

  blanks = min(stone.ticks_until_rest(rest) else ticks_to_decide, ticks_to_decide)
  Booking { made_at: stone.steps, is_warning, blanks: u8(blanks) }
}

// The number of steps that come before the line's first character.
pub fn Booking.start(self) -> Size {
  claim @made_at <= result <= @made_at + 12

  @made_at + @blanks
}

// A booking holds until its place has gone by, or a letter goes in ahead of it.
pub fn Booking.holds(self, stone: Stone) -> Bool {
  claim result
    == (@made_at <= stone.steps <= @start()
      and every index in @made_at..stone.steps { stone.tape[index] is none })

  steps_since = stone.steps - @made_at
  0 <= steps_since <= @blanks and stone.slots[..steps_since].all(slot => slot is none)
}

// Ticks would bring the stone from `before` all the way to this place, without resting.
pub spec fn Booking.is_in_reach(self, before: [Letter?], rest: Rest?) -> Bool {
  every step in @made_at..@start() { not rests_at(before, step, rest) }
}

pub proof fn rests_at_its_place(booking: Booking, stone: Stone, rest: Rest?) {
  require booking.holds(stone)
  claim if booking.is_in_reach(stone.tape[..booking.made_at], rest) and stone.is_resting(rest) {
    booking.start() == stone.steps
  }
}

// A word belongs to the line that gave it its first letter. That's its newest, so text that comes
// after a line can't add to that line's words, or spoil one.
pub fn is_made_by(word: Word, verse: Verse, start: Size) -> Bool {
  spec first_letter_index = word.step - 1 - slot_at(word.spoke, word.turn)  // on the tape
  claim result == (0 <= first_letter_index - start < verse.line.size)

  start < word.entry_step() <= start + verse.line.size
}

// `future` is a tape on which the verse went in next after `before`, at `start`. Anything may
// follow.
pub spec fn goes_in_next(future: [Letter?], before: [Letter?], verse: Verse, start: Size) -> Bool {
  0 <= start + verse.line.size <= future.size
    and motion.is_carved(future[..start + verse.line.size], before, verse, start)
}

// **Previews.** In every such future, `words` are exactly the words that the verse makes, each once
// and in the order of harvesting.
pub spec fn foretells(
  words: [Word],
  before: [Letter?],
  list: Dictionary,
  verse: Verse,
  start: Size,
) -> Bool {
  harvest.is_in_order(words) and every future: List<Letter?> {
    if goes_in_next(future, before, verse, start) {
      every word: Word {
        words.has(word) == (is_made_by(word, verse, start) and is_harvestable(word, future, list))
      }
    }
  }
}

// Only ticks have followed step `end`, and they've brought the stone to rest.
pub spec fn comes_to_rest(future: [Letter?], end: Size, rest: Rest?) -> Bool {
  rests_at(future, future.size, rest)
    and every step in end..future.size { future[step] is none and not rests_at(future, step, rest) }
}

pub data Preview {
  booking: Booking,
  words: List<Word>,    // every word that the verse would make on its way to the rim
  has_deadline: Bool,   // Ticks can take the stone past its place.
  waiting_count: Size,  // the words that would still be on their way when the stone rests
}

// Finds the verse a place, and plays it out there on a copy of the stone.
pub fn forecast(
  stone: Stone,
  list: Dictionary,
  rest: Rest?,
  verse: Verse,
  is_warning: Bool,
) -> Preview {
  claim result.booking == book(stone, rest, is_warning)
  claim foretells(result.words, stone.tape, list, verse, result.booking.start())

  // It has a deadline unless its place is where the stone rests.
  claim result.has_deadline == not rests_at(stone.tape, result.booking.start(), rest)

  // **The words that must wait** are those beyond the step where ticks alone would leave the stone.
  claim if rest is none { result.waiting_count == 0 }
  claim every future: List<Letter?> {
    if goes_in_next(future, stone.tape, verse, result.booking.start())
        and comes_to_rest(future, result.booking.start() + verse.line.size, rest) {
      result.waiting_count == result.words.count(word => word.step > future.size)
    }
  }

  booking = book(stone, rest, is_warning)
  start = booking.start()
  var trial = copy stone
  var found = motion.carve(edit trial, list, verse, start)
  resting_step: Size? = trial.ticks_until_rest(rest).map(ticks => trial.steps + ticks)
  prove every future: List<Letter?> {
    if goes_in_next(future, stone.tape, verse, start)
        and comes_to_rest(future, start + verse.line.size, rest) {
      resting_step == future.size
    }
  }

  later = motion.creep(edit trial, list, trial.steps + slot_count)
  found.append(later)

  prove every future: List<Letter?> {
    if goes_in_next(future, stone.tape, verse, start) {
      every word: Word {
        if is_made_by(word, verse, start) {
          is_harvestable(word, future, list) == is_harvestable(word, trial.tape, list)
        }
      }
    }
  } by {
    if goes_in_next(future, stone.tape, verse, start) {
      // Whatever follows the line, it makes the words that it made when only blanks did.
      futures_agree(future, trial.tape, stone.tape, list, verse, start)
    }
  }

  words = found.filter(word => is_made_by(word, verse, start))
  waiting_count = if resting_step is some(step) { words.count(word => word.step > step) } else { 0 }
  has_deadline = stone.ticks_until_rest(rest) != start - stone.steps
  Preview { booking, words, has_deadline, waiting_count }
}

// At any time, the line's words in the whole harvest are just those that were shown with a step
// that has come. Once it has left the rim, they're the very list that was shown.
pub proof fn preview_comes_true(
  shown: [Word],
  harvested: [Word],
  before: [Letter?],
  future: [Letter?],
  list: Dictionary,
  verse: Verse,
  start: Size,
) {
  require foretells(shown, before, list, verse, start), goes_in_next(future, before, verse, start)
  require harvest.is_harvest(harvested, future, list, 0, future.size)

  spec made = harvested.filter(word => is_made_by(word, verse, start))
  claim made == shown.filter(word => word.step <= future.size)
  claim if start + verse.line.size + slot_count <= future.size { made == shown }

  harvest.order_is_unique(made, shown.filter(word => word.step <= future.size))
}

proof fn futures_agree(
  a: [Letter?],
  b: [Letter?],
  before: [Letter?],
  list: Dictionary,
  verse: Verse,
  start: Size,
) {
  require goes_in_next(a, before, verse, start), goes_in_next(b, before, verse, start)
  claim every word: Word {
    if is_made_by(word, verse, start) {
      is_harvestable(word, a, list) == is_harvestable(word, b, list)
    }
  } by {
    if is_made_by(word, verse, start) {
      spec end = start + verse.line.size
      prove a[..end] == b[..end]
    }
  }
}
