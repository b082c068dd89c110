// The ways that the text moves. It goes a step at a time, and the spokes are read after each step,
// so a word that lines up partway through a push isn't missed.
import ./dictionary { Dictionary }
import ./harvest { Word, harvests_join, is_harvest }
import ./stone { Letter, Stone, letter_of }
import ./verse { Verse }

// `tape` is `before`, then blanks up to `start`, and then the verse with nothing in between.
pub spec fn is_carved(tape: [Letter?], before: [Letter?], verse: Verse, start: Int) -> Bool {
  before.size <= start
    and tape.size == start + verse.line.size
    and tape[..before.size] == before
    and every index in before.size..start { tape[index] is none }
    and every index in 0..verse.line.size {
      if verse.line[index] == ' ' {
        tape[start + index] is none
      } else {
        tape[start + index] == Letter { glyph: verse.line[index], author: verse.author }
      }
    }
}

fn step(edit stone: Stone, list: Dictionary, take letter: Letter?) -> List<Word> {
  claim stone.tape == old stone.tape + [letter]
  claim is_harvest(result, stone.tape, list, old stone.steps, stone.steps)

  stone.feed(letter)
  harvest.find_words(stone, list)
}

// Feeds in blanks until the stone has taken `steps` steps in all. Returns the words that lined up.
pub fn creep(edit stone: Stone, list: Dictionary, steps: Size) -> List<Word> {
  claim stone.steps == max(old stone.steps, steps)
    and stone.tape[..old stone.steps] == old stone.tape
  claim every index in old stone.steps..stone.steps { stone.tape[index] is none }
  claim is_harvest(result, stone.tape, list, old stone.steps, stone.steps)

  var words = List<Word>()
  while stone.steps < steps {
    spec before = stone.tape
    found = step(edit stone, list, none)
    proof harvests_join(words, found, before, stone.tape, list, old stone.steps)
    words.append(found)
  }

  words
}

// Feeds in a verse once the stone has taken `start` steps. Returns the words that lined up.
pub fn carve(edit stone: Stone, list: Dictionary, verse: Verse, start: Size) -> List<Word> {
  require stone.steps <= start
  claim is_carved(stone.tape, old stone.tape, verse, start)
  claim is_harvest(result, stone.tape, list, old stone.steps, stone.steps)

  var words = creep(edit stone, list, start)
  for index in 0..verse.line.size {
    found = step(edit stone, list, letter_of(verse, index))
    words.append(found)
  }

  words
}
