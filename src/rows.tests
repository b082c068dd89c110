import shared_state { Tx }
import ./stone { Letter }

fn list() -> Dictionary { dictionary.parse("ox") }

fn reloaded(state: Wall) -> Wall {
  var loader = Loader.new(list().fingerprint())
  each_row(state, list().fingerprint(), row => {
    loader.add(bytes.try_decode<Row>(bytes.encode(row)) else panic("a row can't be read"))
  })

  loader.add(:restart)
  loader.finish(list())
}

test "stanzas and lines keep their numbers after older ones have been forgotten" {
  var gathered = Poem.new(), carved = Archive.new()
  letters = [Letter { glyph: 'o', author: "bo" }, Letter { glyph: 'x', author: "ann" }]
  for _ in 0..110_012 { gathered.add(Word { step: 0, spoke: 0, turn: 0, letters }) }
  for number in 1..=10_002 { carved.add(Verse { author: "ann", line: "{number}" }, 0) }

  before = wall.resume(list(), Stone.new(), gathered, carved, Writers.new())
  after = reloaded(reloaded(before))
  expect after.poem.word_count == 110_012 and after.poem.page(none) == before.poem.page(none)
  expect after.poem.page(3) == before.poem.page(3)
  expect after.poem.page(2) fails :no_such_stanza
  expect after.archive.page(none, 1) == before.archive.page(none, 1)
  expect after.archive.page(none, 1).carvings[0].number == 3
}

test "a name that was dropped is still warned after a restart" {
  var before =
    wall.resume(list(), Stone.new(), Poem.new(), Archive.new(), Writers.new(max_names: 0))
  verse = Verse { author: "ann", line: "moth" }
  before.join("ann")
  _ = before.preview(verse)
  before.leave("ann")

  var after = reloaded(before), tx = Tx.for_test()
  after.join("ann")
  expect after.write(edit tx, verse) is :maybe_forgotten(_)
}

test "rows have to begin with one heading, which is for the same list" {
  heading = Heading { fingerprint: list().fingerprint(), forgotten_stanzas: 0, forgotten_lines: 0 }
  var other = Loader.new(dictionary.parse("fox").fingerprint())
  expect other.add(:heading(heading)) fails :other_list

  var loader = Loader.new(list().fingerprint())
  expect loader.add(:restart) fails :damaged
  loader.add(:heading(heading))
  expect loader.add(:heading(heading)) fails :damaged
}
