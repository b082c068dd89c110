// Finds the words that lie on the spokes.
import ./dictionary { Dictionary }
import ./stone { Letter, Spoke, Stone, Turn, turn_count }

// A word, and when and where it lay. Its first letter was on `turn`, and the rest followed outward.
pub data Word { step: Size, spoke: Spoke, turn: Turn, letters: List<Letter> }

fn spelling(letters: [Letter]) -> List<u8> { letters.map(letter => letter.glyph) }

pub fn Word.text(self) -> Text { spelling(@letters).utf8_lossy() }

fn has_two_authors(letters: [Letter]) -> Bool {
  letters.any(letter => letter.author != letters[0].author)
}

// The words that begin where a spoke crosses a turn, shortest first.
fn words_from(disk: Stone, list: Dictionary, spoke: Spoke, turn: Turn) -> List<Word> {
  var words = List<Word>(), letters = List<Letter>()
  for outer in turn..turn_count {
    letter = disk.at(spoke, outer) else break
    letters.push(letter)
    if has_two_authors(letters) and list.words.has(spelling(letters)) {
      words.push(Word { step: disk.steps, spoke, turn, letters })
    }
  }

  words
}

// The words that lie on the stone now, spoke by spoke and from hub to rim.
pub fn find_words(disk: Stone, list: Dictionary) -> List<Word> {
  var words = List<Word>()
  for spoke in 0..stone.spoke_count {
    for turn in 0..turn_count { words.append(words_from(disk, list, spoke, turn)) }
  }

  words
}
