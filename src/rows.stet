// A wall as the rows that are saved, and how they're read back.
//
// A row says what the wall came to hold, and not which command did it. So loading searches for no
// words, and takes time only in proportion to the bytes. The whole wall and a single change are
// written in the same way.
import bytes { Bytes }
import ./archive { Archive }
import ./dictionary { Dictionary, Fingerprint }
import ./harvest { Word }
import ./poem { Poem }
import ./stone { Rest, SavedStone, Stone }
import ./verse { Author, Verse }
import ./wall { Wall }
import ./writers { Writer, Writers }

// The first row. The stanzas and lines that follow it are numbered on from those that were
// forgotten.
pub data Heading { fingerprint: Fingerprint, forgotten_stanzas: Size, forgotten_lines: Size }

// Saved walls have the word list's fingerprint under this name.
Heading is Bytes { fingerprint as "list" }

pub type Row =
  | heading(Heading)
  | stone(SavedStone)
  | line(verse: Verse, start: Size)  // As in play, it releases those who were away.
  | word(Word)
  | name(author: Author, writer: Writer?)
  | dropped_at(step: Size)
  | restart  // Everyone who was here has left.

pub Row is Bytes

// How far a wall had got. The stone, the poem and the archive only ever go on from there.
pub data Mark { steps: Size, word_count: Size, line_count: Size }

pub fn mark(state: Wall) -> Mark {
  Mark {
    steps: state.stone.steps,
    word_count: state.poem.word_count,
    line_count: state.archive.count,
  }
}

// What one change has done since `before`. `names` are those who have come, gone, previewed or
// written since then.
pub fn each_change(state: Wall, before: Mark, names: [Author], put: fn(Row)) {
  if state.stone.steps != before.steps { put(:stone(state.stone.saved())) }
  for position in before.line_count..state.archive.count {
    carving = state.archive.at(position)
    put(:line(carving.verse, carving.start))
  }

  for position in before.word_count..state.poem.word_count { put(:word(state.poem.at(position))) }
  for author in names { put(:name(author, state.writers.row(author))) }
  if state.writers.dropped_at is some(step) { put(:dropped_at(step)) }
}

pub fn each_row(state: Wall, fingerprint: Fingerprint, put: fn(Row)) {
  forgotten_lines = state.archive.forgotten
  put(:heading(Heading {
    fingerprint,
    forgotten_stanzas: state.poem.forgotten_stanzas,
    forgotten_lines,
  }))

  oldest = Mark { steps: 0, word_count: state.poem.first_kept(), line_count: forgotten_lines }
  each_change(state, oldest, state.writers.names(), put)
}

pub type Unusable = other_list | damaged

// The parts of a wall whose rows are being read.
pub type Loader {
  fingerprint: Fingerprint,
  pub readonly has_begun: Bool = false,
  stone: Stone = Stone.new(),
  poem: Poem = Poem.new(),
  archive: Archive = Archive.new(),
  writers: Writers = Writers.new(),
}

pub fn Loader.new(fingerprint: Fingerprint) -> Loader { Loader { fingerprint } }

pub fn Loader.add(edit self, take row: Row) {
  if @has_begun == (row is :heading(_)) { fail Unusable.damaged }

  match take row {
    :heading(heading) => {
      if heading.fingerprint != @fingerprint { fail Unusable.other_list }
      @poem = Poem.new(resumed_after: heading.forgotten_stanzas)
      @archive = Archive.new(resumed_after: heading.forgotten_lines)
      @has_begun = true
    }
    :stone(saved) => {
      if not saved.is_possible() { fail Unusable.damaged }
      @stone = stone.restore(saved)
    }
    :line(verse, start) => {
      @archive.add(verse, start)
      @writers.release_absent(@stone)
    }
    :word(word) => @poem.add(word)
    :name(author, writer) => @writers.restore(author, writer)
    :dropped_at(step) => @writers.restore_dropped_at(step)
    :restart => @writers.leave_all(@stone)
  }
}

pub fn Loader.finish(take self, take list: Dictionary, rest: Rest? = none) -> Wall {
  wall.resume(list, take @stone, take @poem, take @archive, take @writers, rest)
}
