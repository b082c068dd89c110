import ./stone { Letter }

// Its words are the numbers from 1 to `size`.
fn counting_poem(size: Int, max_stanzas: StanzaLimit = 100) -> Poem {
  var poem = Poem.new(max_stanzas)
  for number in 1..=size {
    letters = "{number}".bytes.map(glyph => Letter { glyph, author: "ann" })
    poem.add(Word { step: number, spoke: 0, turn: 0, letters })
  }

  poem
}

test "a stanza has lines of three, five and three words" {
  expect counting_poem(0).page(none) == []
  expect counting_poem(15).page(none)
    == ["(1)", "  1 2 3", "  4 5 6 7 8", "  9 10 11", "(2)", "  12 13 14", "  15"]
}

test "a page has the latest four stanzas, or begins where it's asked to" {
  poem = counting_poem(66)
  expect poem.page(none).filter(line => line.starts_with("(")) == ["(3)", "(4)", "(5)", "(6)"]
  expect poem.page(1).filter(line => line.starts_with("(")) == ["(1)", "(2)", "(3)", "(4)"]
  expect poem.page(6) == ["(6)", "  56 57 58", "  59 60 61 62 63", "  64 65 66"]
  expect poem.page(each(0, 7, Int.min_value(), Int.max_value())) fails :no_such_stanza
}

test "a full poem forgets its oldest stanza, and the rest keep their numbers" {
  expect counting_poem(22, max_stanzas: 2).page(1)[1] == "  1 2 3"

  poem = counting_poem(23, max_stanzas: 2)
  expect poem.page(1) fails :no_such_stanza
  expect poem.page(none) == ["(2)", "  12 13 14", "  15 16 17 18 19", "  20 21 22", "(3)", "  23"]
}

// Each word's first letter is at the hub, so it went in at the word's own step.
test "a line's words leave out those whose stanza has been forgotten" {
  verse = Verse { author: "ann", line: "moth" }
  expect counting_poem(22, max_stanzas: 2).made_by(verse, start: 9).map(word => word.text())
    == ["10", "11", "12", "13"]

  poem = counting_poem(23, max_stanzas: 2)
  expect poem.made_by(verse, start: 9).map(word => word.text()) == ["12", "13"]
  expect poem.made_by(verse, start: each(0, 7, 23)) == []
}
