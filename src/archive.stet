// The lines that have been carved, so that they can be read back after they've left the stone.
import shared_state { Table, Visitor }
import ./verse { Author, Verse }

const lines_per_page = 5

// Lines are numbered from 1. `start` is how many steps came before the first character.
pub data Carving { number: Size, verse: Verse, start: Size }

fn Carving.is_by(self, author: Author?) -> Bool { author is none or @verse.author == author }

// When the archive is full, its oldest line is forgotten.
pub type Archive {
  latest: Table<Int, Carving> = Table(),  // by position, which is one less than the number
  pub readonly count: Size,               // counts the lines that have been forgotten too
  pub readonly forgotten: Size,
  max_lines: Size,
  resumed_after: Size,                           // the lines that were forgotten before a restart
  pub readonly added: ProofOnly<List<Carving>>,  // every line, oldest first
}
  claim @count == @added.size and @forgotten == max(@resumed_after, @count - @max_lines)
  claim @forgotten <= @count

  // It holds just the latest lines, and they keep their numbers.
  claim every position: Int {
    if @forgotten <= position < @count {
      @latest.get(position) == @added[position] and @added[position].number == position + 1
    } else {
      @latest.get(position) is none
    }
  }

pub fn Archive.new(max_lines: Size = 10_000, resumed_after: Size = 0) -> Archive {
  spec unknown = Carving { number: 0, verse: Verse { author: "?", line: "?" }, start: 0 }
  Archive {
    count: resumed_after,
    forgotten: resumed_after,
    max_lines,
    resumed_after,
    added: proof_only(range_list(0, resumed_after).map(_ => unknown)),
  }
}

pub fn Archive.visit_tables(edit self, edit visitor: Visitor) { @latest.visit(edit visitor) }

pub fn Archive.add(edit self, verse: Verse, start: Size) {
  claim @added == old @added + [Carving { number: @count, verse, start }]

  carving = Carving { number: @count + 1, verse, start }
  @added = proof_only(@added + [carving])
  @latest.put(@count, carving)
  @count += 1
  if @count - @forgotten > @max_lines {
    @latest.remove(@forgotten)
    @forgotten += 1
  }
}

pub fn Archive.at(self, position: Int) -> read Carving { @latest.at(position) }

// `total` counts all the lines that the page was chosen from.
pub data Page { carvings: List<Carving>, total: Size }

// A few lines from number `from` on, or else the latest ones. With an author, only theirs count.
pub fn Archive.page(self, author: Author?, from: Int?) -> Page {
  spec kept = @added[@forgotten..].filter(it => author is none or it.verse.author == author)
  claim result.total == kept.size
  claim match from {
    some(number) => result.carvings == kept.filter(it => it.number >= number).first_items(5)
    none => result.carvings == kept.last_items(5)
  }

  first = from else 1
  var positions = List<Int>(), total = 0
  for position in @forgotten..@count {
    invariant every earlier in positions { @forgotten <= earlier < position }
    invariant total == @added[@forgotten..position].filter(it => it.is_by(author)).size
    invariant positions.map(it => @added[it])
      == @added[@forgotten..position]
        .filter(it => it.is_by(author))
        .filter(it => it.number >= first)

    carving = @latest.at(position)
    if not carving.is_by(author) { continue }
    total += 1
    if carving.number >= first { positions.push(position) }
  }

  shown = if from is none {
    positions.last_items(lines_per_page)
  } else {
    positions.first_items(lines_per_page)
  }

  Page { carvings: shown.map(position => @latest.at(position)), total }
}
