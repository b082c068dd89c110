// The state that all connections share. A change runs on a draft, so if it fails or panics, the
// wall stays as it was and the other connections carry on.
import shared_state { SharedState, Table, Visitor }
import ./refusal { Refusal }
import ./stone { Stone }
import ./verse { Author, Verse }

pub shared port Shared = SharedState<Wall>

data Present {}

pub type Wall { pub readonly stone: Stone = Stone.new(), writers: Table<Author, Present> = Table() }

fn Wall.visit_tables(edit self, edit visitor: Visitor) { @writers.visit(edit visitor) }

pub fn new() -> SharedState<Wall> { shared_state.new(Wall {}, Wall.visit_tables) }

pub fn Wall.join(edit self, author: Author) {
  if @writers.has(author) { fail Refusal.name_taken }
  @writers.put(author, Present {})
}

pub fn Wall.leave(edit self, author: Author) { @writers.remove(author) }

pub fn Wall.tick(edit self) { @stone.feed(none) }

pub fn Wall.write(edit self, verse: Verse) {
  for _ in 0..stone.line_gap { @stone.feed(none) }
  for index in 0..verse.line.size { @stone.feed(stone.letter_of(verse, index)) }
}
