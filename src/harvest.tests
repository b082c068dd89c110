import ./stone { slot_count }

// Makes a stone with `glyphs` on one spoke from the hub outward, and nothing else. Each letter's
// author is named by the letter in the same place of `authors`.
fn stone_with(spoke: Spoke, glyphs: Str, authors: Str) -> Stone {
  var slots: List<Letter?> = List.filled(slot_count, none)
  for turn, glyph in glyphs.bytes {
    if glyph == ' ' { continue }
    slots[slot_at(spoke, turn)] = Letter { glyph, author: authors[turn..turn + 1] }
  }

  var stone = Stone.new()
  for slot in reverse slots { stone.feed(slot) }
  stone
}

fn found(glyphs: Str, authors: Str) -> List<Text> {
  list = dictionary.parse("stone\ntone\nton\nox\nlantern")
  find_words(stone_with(each(0, 5, 11), glyphs, authors), list).map(word => word.text())
}

test "every word on a spoke is found, even inside another" {
  expect found("stoneox", "abababa") == ["stone", "ton", "tone", "ox"]
  expect found("lantern", "aaaaaab") == ["lantern"]
}

test "a word needs two authors among its own letters" {
  expect found("stoneox", "aaaaabb") == []
  expect found("stone", "baaaa") == ["stone"]
  expect found("stone", "aaaab") == ["stone", "tone"]
}

test "a word doesn't cross a blank, or read toward the hub" {
  expect found("to ne", "ab ab") == []
  expect found("enots", "ababa") == []
}

test "a word knows where it lay" {
  [word] = find_words(stone_with(4, "  ox", "  ab"), dictionary.parse("ox")) else panic("no word")
  expect (word.step, word.spoke, word.turn) == (336, 4, 2)
  expect word.letters.map(letter => letter.author) == ["a", "b"]
}
