// The state that all connections share. A change runs on a draft, so if it fails or panics, the
// wall stays as it was and the other connections carry on.
import shared_state { SharedState, Table, Visitor }
import ./dictionary { Dictionary }
import ./harvest { Word }
import ./motion
import ./poem { Poem }
import ./refusal { Refusal }
import ./stone { Stone }
import ./verse { Author, Verse }

pub shared port Shared = SharedState<Wall>

data Present {}

pub type Wall {
  list: Frozen<Dictionary>,  // frozen, so that a change doesn't copy it
  pub readonly stone: Stone = Stone.new(),
  pub readonly poem: Poem = Poem.new(),
  writers: Table<Author, Present> = Table(),
}

fn Wall.visit_tables(edit self, edit visitor: Visitor) {
  @poem.visit_tables(edit visitor)
  @writers.visit(edit visitor)
}

pub fn new(take list: Dictionary) -> SharedState<Wall> {
  shared_state.new(Wall { list: Frozen.of(list) }, Wall.visit_tables)
}

pub fn Wall.join(edit self, author: Author) {
  if @writers.has(author) { fail Refusal.name_taken }
  @writers.put(author, Present {})
}

pub fn Wall.leave(edit self, author: Author) { @writers.remove(author) }

fn Wall.gather(edit self, words: [Word]) {
  for word in words { @poem.add(word) }
}

pub fn Wall.tick(edit self) {
  words = motion.creep(edit @stone, @list.value, @stone.steps + 1)
  @gather(words)
}

// Returns the words that the push brought into line.
pub fn Wall.write(edit self, verse: Verse) -> List<Word> {
  words = motion.carve(edit @stone, @list.value, verse, @stone.steps + stone.line_gap)
  @gather(words)
  words
}
