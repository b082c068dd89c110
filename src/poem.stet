// The second poem, which is the harvested words in the order that they were found.
import shared_state { Table, Visitor }
import ./harvest { Word }
import ./preview { is_made_by }
import ./refusal { Refusal }
import ./stone
import ./verse { Verse }

const line_sizes = [3, 5, 3]  // in words
const stanza_size = line_sizes.sum()
const stanzas_per_page = 4

pub type StanzaLimit = Size where it >= 1

// When the poem is full, its oldest stanza is forgotten.
pub type Poem {
  words: Table<Int, Word> = Table(),  // by position. A Queue has no claims for a proof to use.
  pub readonly word_count: Size,      // counts the words that have been forgotten too
  pub readonly forgotten_stanzas: Size,
  max_stanzas: StanzaLimit,
  resumed_after: Size,                        // the stanzas that were forgotten before a restart
  pub readonly added: ProofOnly<List<Word>>,  // every word, oldest first
}
  claim @word_count == @added.size and @first_kept() <= @word_count

  // It holds just the latest words, each in its place.
  claim every position: Int {
    if @first_kept() <= position < @word_count {
      @words.get(position) == @added[position]
    } else {
      @words.get(position) is none
    }
  }

  // They're in the order of their steps, which is how a line's words are looked up.
  claim every later in @first_kept()..@word_count {
    every earlier in @first_kept()..later { @added[earlier].step <= @added[later].step }
  }

  // It keeps as many stanzas as fit.
  claim @forgotten_stanzas == max(@resumed_after, (@word_count + 10) / 11 - @max_stanzas)

pub fn Poem.new(max_stanzas: StanzaLimit = 10_000, resumed_after: Size = 0) -> Poem {
  spec unknown = Word { step: 0, spoke: 0, turn: 0, letters: [] }
  word_count = resumed_after * stanza_size
  Poem {
    word_count,
    forgotten_stanzas: resumed_after,
    max_stanzas,
    resumed_after,
    added: proof_only(range_list(0, word_count).map(_ => unknown)),
  }
}

pub fn Poem.visit_tables(edit self, edit visitor: Visitor) { @words.visit(edit visitor) }

pub fn Poem.first_kept(self) -> Int { @forgotten_stanzas * stanza_size }

pub fn Poem.stanza_count(self) -> Int { @word_count.ceil_div(stanza_size) }

pub fn Poem.add(edit self, take word: Word) {
  require @word_count == @first_kept() or @words.at(@word_count - 1).step <= word.step
  claim @added == old @added + [word]

  @added = proof_only(@added + [word])
  @words.put(@word_count, word)
  @word_count += 1

  first = @forgotten_stanzas * stanza_size
  if @word_count - first > @max_stanzas * stanza_size {
    for position in first..first + stanza_size { @words.remove(position) }
    @forgotten_stanzas += 1
  }
}

pub fn Poem.at(self, position: Int) -> read Word { @words.at(position) }

// Those of the words at positions `from..to` that have been found.
fn Poem.words_between(self, from: Int, to: Int) -> List<Word> {
  proved require @first_kept() <= from <= to
  claim result == @added[min(from, @word_count)..min(to, @word_count)]

  var words = List<Word>()
  for position in from..to {
    if @words.get(position) is some(word) { words.push(word) }
  }

  words
}

// Where the kept words that were found after `step` begin.
fn Poem.position_after(self, step: Int) -> Int {
  claim @first_kept() <= result <= @word_count
  claim every position in @first_kept()..@word_count {
    (position >= result) == (@added[position].step > step)
  }

  var low = @first_kept(), high = @word_count
  while low < high {
    middle = low + (high - low) / 2
    if @words.at(middle).step > step { high = middle } else { low = middle + 1 }
  }

  low
}

// The kept words that a verse has made, if it went in after `start` steps.
pub fn Poem.made_by(self, verse: Verse, start: Size) -> List<Word> {
  claim result == @added[@first_kept()..].filter(word => is_made_by(word, verse, start))

  gone_at = start + verse.line.size + stone.slot_count
  from = @position_after(start)
  to = @position_after(gone_at)

  // No word comes of a line that has left the rim.
  prove @added[to..].filter(word => is_made_by(word, verse, start)) == []

  var words = List<Word>()
  for position in from..to {
    invariant words == @added[@first_kept()..position].filter(it => is_made_by(it, verse, start))

    word = @words.at(position)
    if is_made_by(word, verse, start) { words.push(word) }
  }

  words
}

// Stanzas are numbered from 1, and the last may be unfinished.
fn Poem.stanza(self, number: Int) -> List<Text> {
  proved require number > @forgotten_stanzas

  var lines: List<Text> = ["({number})"], position = (number - 1) * stanza_size
  for size in line_sizes {
    words = @words_between(position, position + size)
    if not words.is_empty() { lines.push("  {words.map(word => word.text()).join(" ")}") }
    position += size
  }

  lines
}

// A few stanzas that begin with number `from`, or else the latest ones.
pub fn Poem.page(self, from: Int?) -> List<Text> {
  oldest = @forgotten_stanzas + 1
  newest = @stanza_count()
  if from is some(number) and not (oldest <= number <= newest) { fail Refusal.no_such_stanza }

  first = from else max(oldest, newest - stanzas_per_page + 1)
  var lines = List<Text>()
  for number in first..=min(newest, first + stanzas_per_page - 1) { lines.append(@stanza(number)) }
  lines
}
