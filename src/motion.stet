// The ways that the text moves. It goes a step at a time, and the spokes are read after each step,
// so a word that lines up partway through a push isn't missed.
import ./dictionary { Dictionary }
import ./harvest { Word }
import ./stone { Letter, Stone }
import ./verse { Verse }

fn step(edit disk: Stone, list: Dictionary, take letter: Letter?) -> List<Word> {
  disk.feed(letter)
  harvest.find_words(disk, list)
}

// Feeds in blanks until the stone has taken `steps` steps in all. Returns the words that lined up.
pub fn creep(edit disk: Stone, list: Dictionary, steps: Size) -> List<Word> {
  var words = List<Word>()
  while disk.steps < steps { words.append(step(edit disk, list, none)) }
  words
}

// Feeds in a verse once the stone has taken `start` steps. Returns the words that lined up.
pub fn carve(edit disk: Stone, list: Dictionary, verse: Verse, start: Size) -> List<Word> {
  require disk.steps <= start

  var words = creep(edit disk, list, start)
  for index in 0..verse.line.size {
    words.append(step(edit disk, list, stone.letter_of(verse, index)))
  }

  words
}
