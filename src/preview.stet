// Shows what a line would bring into alignment.
//
// Which letters meet depends on how far apart they are in the groove, and that would change with
// every tick that the writer spent thinking. So a preview is for a place a little way ahead.
// Writing the line pushes in whatever blanks the ticks haven't yet, and it lands in that same
// place.
import ./dictionary { Dictionary }
import ./harvest { Word }
import ./motion
import ./stone { Stone }
import ./verse { Verse }

pub const ticks_to_decide = 12

// A place for a line, which is promised only while the text just creeps toward it.
pub type Booking { made_at: Size }

pub fn book(disk: Stone) -> Booking { Booking { made_at: disk.steps } }

// The number of steps that come before the line's first character.
pub fn Booking.start(self) -> Size { @made_at + ticks_to_decide }

// A booking holds until its place has gone by, or a letter goes in ahead of it.
pub fn Booking.holds(self, disk: Stone) -> Bool {
  steps_since = disk.steps - @made_at
  0 <= steps_since <= ticks_to_decide and disk.slots[..steps_since].all(slot => slot is none)
}

// A word belongs to the line that gave it its first letter. That's its newest, so text that comes
// after a line can't add to that line's words, or spoil one.
pub fn is_made_by(word: Word, verse: Verse, start: Size) -> Bool {
  entered_at = word.step - stone.slot_at(word.spoke, word.turn)
  start < entered_at <= start + verse.line.size
}

// Every word that the verse would make on its way to the rim. It's played out on a copy of the
// stone.
pub fn forecast(disk: Stone, list: Dictionary, verse: Verse, start: Size) -> List<Word> {
  var future = copy disk
  var words = motion.carve(edit future, list, verse, start)
  words.append(motion.creep(edit future, list, future.steps + stone.slot_count))
  words.filter(word => is_made_by(word, verse, start))
}
