// The ways that the text moves. It goes a step at a time, and the spokes are read after each step,
// so a word that lines up partway through a push isn't missed.
import ./dictionary { Dictionary }
import ./harvest { Word, harvests_join, is_harvest }
import ./stone { Letter, Stone }
import ./verse { Verse }

// `tape` is `before`, then blanks up to `start`, and then the verse with nothing in between.
pub spec fn is_carved(tape: [Letter?], before: [Letter?], verse: Verse, start: Int) -> Bool {
  before.size <= start
    and tape.size == start + verse.line.size
    and tape[..before.size] == before
    and every index in before.size..start { tape[index] is none }
    and every index in 0..verse.line.size {
      if verse.line[index] == ' ' {
        tape[start + index] is none
      } else {
        tape[start + index] == Letter { glyph: verse.line[index], author: verse.author }
      }
    }
}

fn step(edit disk: Stone, list: Dictionary, take letter: Letter?) -> List<Word> {
  claim disk.tape == old disk.tape + [letter]
  claim is_harvest(result, disk.tape, list, old disk.steps, disk.steps)

  disk.feed(letter)
  harvest.find_words(disk, list)
}

// Feeds in blanks until the stone has taken `steps` steps in all. Returns the words that lined up.
pub fn creep(edit disk: Stone, list: Dictionary, steps: Size) -> List<Word> {
  claim disk.steps == max(old disk.steps, steps) and disk.tape[..old disk.steps] == old disk.tape
  claim every index in old disk.steps..disk.steps { disk.tape[index] is none }
  claim is_harvest(result, disk.tape, list, old disk.steps, disk.steps)

  var words = List<Word>()
  while disk.steps < steps {
    spec before = disk.tape
    found = step(edit disk, list, none)
    proof harvests_join(words, found, before, disk.tape, list, old disk.steps)
    words.append(found)
  }

  words
}

// Feeds in a verse once the stone has taken `start` steps. Returns the words that lined up.
pub fn carve(edit disk: Stone, list: Dictionary, verse: Verse, start: Size) -> List<Word> {
  require disk.steps <= start
  claim is_carved(disk.tape, old disk.tape, verse, start)
  claim is_harvest(result, disk.tape, list, old disk.steps, disk.steps)

  var words = creep(edit disk, list, start)
  for index in 0..verse.line.size {
    found = step(edit disk, list, stone.letter_of(verse, index))
    words.append(found)
  }

  words
}
