// Turns what's on the wall into lines of text.
import ./archive { Carving }
import ./harvest { Word }
import ./news { Update }
import ./stone { Letter, Spoke, Stone, line_gap, spoke_count, turn_count }

// Players count spokes from 1.
pub fn spoke_label(spoke: Spoke) -> Text { "{spoke + 1}" }

// Each name once, in the order of the letters.
fn author_names(letters: [Letter]) -> Text {
  Set.of(letters.map(letter => letter.author)).keys().join(", ")
}

pub fn word(found: Word) -> Text {
  place = "step {found.step}, spoke {spoke_label(found.spoke)}"
  "{found.text().pad_end(turn_count)}  {place}, by {author_names(found.letters)}"
}

// A line, with the words that it has made under it.
pub fn carving(carved: Carving, words: [Word]) -> List<Text> {
  ["({carved.number}) {carved.verse.author}: {carved.verse.line}"] + words.map(it => "  {word(it)}")
}

pub fn update(latest: Update) -> List<Text> {
  var lines = List<Text>()
  if latest.missed > 0 {
    lines.push("you fell behind, and missed {latest.missed} of these")
  }

  for event in latest.events {
    lines.push(match event {
      :carved(verse) => "{verse.author} carves \"{verse.line}\""
      :found(found) => word(found)
    })
  }

  lines
}

expect update(Update { missed: 3, events: [] }) == ["you fell behind, and missed 3 of these"]

fn read_spoke(stone: Stone, spoke: Spoke) -> Text {
  var glyphs = "", letters = List<Letter>()
  for turn in 0..turn_count {
    crossing = stone.at(spoke, turn)
    glyphs.push_char(Char(crossing?.glyph else '.'))
    if crossing is some(letter) { letters.push(letter) }
  }

  "{spoke_label(spoke).pad_start(2)}  {glyphs}  {author_names(letters)}".trim_end()
}

pub fn spokes(stone: Stone) -> List<Text> {
  List.filled_by(spoke_count, spoke => read_spoke(stone, spoke))
}

// Reads the groove from the rim inward, which is the order that it was written in.
pub fn verses(stone: Stone) -> List<Text> {
  var lines = List<Text>(), blanks = line_gap
  for slot in reverse stone.slots {
    letter = slot else {
      blanks += 1
      continue
    }

    if blanks >= line_gap { lines.push("{letter.author}:") }
    edit line = lines[lines.size - 1]
    if blanks > 0 { line.add(" ") }
    line.push_char(Char(letter.glyph))
    blanks = 0
  }

  lines
}
