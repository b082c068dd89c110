// The second poem, which is the harvested words in the order that they were found.
import shared_state { Queue, Visitor }
import ./harvest { Word }
import ./refusal { Refusal }

const line_sizes = [3, 5, 3]  // in words
const stanza_size = line_sizes.sum()
const stanzas_per_page = 4

// When the poem is full, its oldest stanza is forgotten.
pub type Poem { words: Queue<Word> = Queue(), forgotten_stanzas: Size = 0, max_stanzas: Size }

pub fn Poem.new(max_stanzas: Size = 10_000) -> Poem { Poem { max_stanzas } }

pub fn Poem.visit_tables(edit self, edit visitor: Visitor) { @words.visit(edit visitor) }

// Counts the words that have been forgotten too.
pub fn Poem.word_count(self) -> Int { @forgotten_stanzas * stanza_size + @words.size() }

pub fn Poem.stanza_count(self) -> Int { @word_count().ceil_div(stanza_size) }

pub fn Poem.add(edit self, take word: Word) {
  @words.push_back(word)
  if @words.size() > @max_stanzas * stanza_size {
    for _ in 0..stanza_size { @words.pop_front() }
    @forgotten_stanzas += 1
  }
}

// Those of the words at positions `from..to` that have been found and aren't forgotten.
fn Poem.words_between(self, from: Int, to: Int) -> List<Word> {
  forgotten = @forgotten_stanzas * stanza_size
  var words = List<Word>()
  for position in from..to {
    if @words.get(position - forgotten) is some(word) { words.push(word) }
  }

  words
}

// Stanzas are numbered from 1, and the last may be unfinished.
fn Poem.stanza(self, number: Int) -> List<Text> {
  var lines: List<Text> = ["({number})"], position = (number - 1) * stanza_size
  for size in line_sizes {
    words = @words_between(position, position + size)
    if not words.is_empty() { lines.push("  {words.map(word => word.text()).join(" ")}") }
    position += size
  }

  lines
}

// A few stanzas that begin with number `from`, or else the latest ones.
pub fn Poem.page(self, from: Int?) -> List<Text> {
  oldest = @forgotten_stanzas + 1
  newest = @stanza_count()
  if from is some(number) and not (oldest <= number <= newest) { fail Refusal.no_such_stanza }

  first = from else max(oldest, newest - stanzas_per_page + 1)
  var lines = List<Text>()
  for number in first..=min(newest, first + stanzas_per_page - 1) { lines.append(@stanza(number)) }
  lines
}
