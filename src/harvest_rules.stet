// What it means to harvest correctly, in terms of the tape. None of this is built.
part of harvest

// At its step, each of the word's letters was on its spoke, one turn further out than the last.
pub spec fn lay_on_spoke(word: Word, tape: [Letter?]) -> Bool {
  word.turn + word.letters.size <= turn_count and every i in 0..word.letters.size {
    in_slot(tape, word.step, slot_at(word.spoke, word.turn + i)) == word.letters[i]
  }
}

// What the spec calls a harvested word.
pub spec fn is_harvestable(word: Word, tape: [Letter?], list: Dictionary) -> Bool {
  lay_on_spoke(word, tape)
    and list.words.has(word.letters.map(letter => letter.glyph))
    and any i in 1..word.letters.size { word.letters[i].author != word.letters[0].author }
}

// The order of harvesting. No word comes before itself, so a list in this order has no repeats.
pub spec fn comes_before(a: Word, b: Word) -> Bool {
  if a.step != b.step { return a.step < b.step }
  if a.spoke != b.spoke { return a.spoke < b.spoke }
  if a.turn != b.turn { return a.turn < b.turn }
  a.letters.size < b.letters.size
}

pub spec fn is_in_order(words: [Word]) -> Bool {
  every i in 0..words.size {
    every j in 0..i { comes_before(words[j], words[i]) }
  }
}

// **The harvest.** `words` has each word that lined up after step `from` and by step `to`, once,
// and nothing else.
pub spec fn is_harvest(
  words: [Word],
  tape: [Letter?],
  list: Dictionary,
  from: Int,
  to: Int,
) -> Bool {
  is_in_order(words)
    and (every word in words { from < word.step <= to and is_harvestable(word, tape, list) })
    and every word: Word {
      if from < word.step <= to and is_harvestable(word, tape, list) { words.has(word) }
    }
}

// Nothing that's fed in after a word's first letter has any bearing on it.
pub proof fn later_text_is_ignored(
  word: Word,
  tape: [Letter?],
  longer: [Letter?],
  list: Dictionary,
) {
  require tape.size <= longer.size and longer[..tape.size] == tape, word.entry_step() <= tape.size
  claim is_harvestable(word, tape, list) == is_harvestable(word, longer, list)
}

pub proof fn harvests_join(
  first: [Word],
  second: [Word],
  tape: [Letter?],
  longer: [Letter?],
  list: Dictionary,
  from: Int,
) {
  require from <= tape.size <= longer.size and longer[..tape.size] == tape
  require is_harvest(first, tape, list, from, tape.size)
  require is_harvest(second, longer, list, tape.size, longer.size)
  claim is_harvest(first + second, longer, list, from, longer.size)
}

// The same words can be put in order in only one way.
pub proof fn order_is_unique(a: [Word], b: [Word]) {
  require is_in_order(a), is_in_order(b), every word: Word { a.has(word) == b.has(word) }
  claim a == b

  if a.size > 0 {
    prove a[0] == b[0]  // Each is in the other's list, so neither can come before the other.
    order_is_unique(a[1..], b[1..])
  }
}
