// Finds the words that lie on the spokes.
part harvest_rules

import ./dictionary { Dictionary }
import ./stone { Letter, Spoke, Stone, Turn, in_slot, slot_at, spoke_count, turn_count }

// A word, and when and where it lay. Its first letter was on `turn`, and the rest followed outward.
pub data Word { step: Size, spoke: Spoke, turn: Turn, letters: List<Letter> }

// The step at which the word's first letter went in. That's its newest, being nearest the hub.
pub fn Word.entry_step(self) -> Int { @step - slot_at(@spoke, @turn) }

fn spelling(letters: [Letter]) -> List<u8> { letters.map(letter => letter.glyph) }

pub fn Word.text(self) -> Text { spelling(@letters).utf8_lossy() }

fn has_two_authors(letters: [Letter]) -> Bool {
  letters.any(letter => letter.author != letters[0].author)
}

// The words that begin where a spoke crosses a turn, shortest first.
fn words_from(stone: Stone, list: Dictionary, spoke: Spoke, turn: Turn) -> List<Word> {
  claim every word in result {
    (word.step, word.spoke, word.turn) == (stone.steps, spoke, turn)
      and is_harvestable(word, stone.tape, list)
  }

  claim every word: Word {
    if (word.step, word.spoke, word.turn) == (stone.steps, spoke, turn)
        and is_harvestable(word, stone.tape, list) {
      result.has(word)
    }
  }

  claim is_in_order(result)

  var words = List<Word>(), letters = List<Letter>()
  for outer in turn..turn_count {
    invariant letters.size == outer - turn
    invariant lay_on_spoke(Word { step: stone.steps, spoke, turn, letters }, stone.tape)
    invariant is_in_order(words)
    invariant every word in words {
      (word.step, word.spoke, word.turn) == (stone.steps, spoke, turn)
        and word.letters.size <= letters.size
        and is_harvestable(word, stone.tape, list)
    }

    invariant every word: Word {
      if (word.step, word.spoke, word.turn) == (stone.steps, spoke, turn)
          and word.letters.size <= letters.size
          and is_harvestable(word, stone.tape, list) {
        words.has(word)
      }
    }

    letter = stone.at(spoke, outer) else break
    letters.push(letter)
    if has_two_authors(letters) and list.words.has(spelling(letters)) {
      words.push(Word { step: stone.steps, spoke, turn, letters })
    }
  }

  words
}

// The words that lie on the stone now, spoke by spoke and from hub to rim.
pub fn find_words(stone: Stone, list: Dictionary) -> List<Word> {
  claim is_harvest(result, stone.tape, list, stone.steps - 1, stone.steps)

  var words = List<Word>()
  for spoke in 0..spoke_count {
    invariant is_in_order(words)

    for turn in 0..turn_count {
      invariant every word in words {
        word.step == stone.steps
          and (word.spoke < spoke or (word.spoke == spoke and word.turn < turn))
      }

      invariant every word: Word {
        if word.step == stone.steps
            and (word.spoke < spoke or (word.spoke == spoke and word.turn < turn))
            and is_harvestable(word, stone.tape, list) {
          words.has(word)
        }
      }

      words.append(words_from(stone, list, spoke, turn))
    }
  }

  words
}
