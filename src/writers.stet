// Who is here, and what each name has previewed. A preview belongs to the author and not to their
// connection, so it's still there if they come back.
import bytes { Bytes }
import shared_state { Table, Visitor }
import ./preview { Booking }
import ./refusal { Refusal }
import ./stone { Letter, Stone, has_rival }
import ./verse { Author, Line, Verse }

const max_bookings = 250  // for each name

// A wall that's short of room still keeps this many bookings for each name that's here, and for
// each of the latest names to leave.
const few_bookings = 10
const latest_to_leave = 100

// Names give way together, or the little that each keeps would be spread over the pages that were
// freed, and hold on to them.
const batch_size = 25

pub type Writer {
  bookings: Map<Line, Booking> = Map(),  // for the lines that were previewed, oldest first
  forgotten_at: Size? = none,  // when the latest preview that didn't fit there was made
  left_at: Size? = none,  // none while they're connected
  departure: Size = 0,  // Those who left later have higher numbers, even at the same step.
}

pub Writer is Bytes

// Past `max_names`, a name is dropped as it leaves, even if it has previews. If it has a warning,
// the name that has been away the longest gives way instead.
pub type Writers {
  by_name: Table<Author, Writer> = Table(),
  pub readonly dropped_at: Size? = none,  // when that last happened
  max_names: Size,
  last_departure: Size = 0,
}

pub fn Writers.new(max_names: Size = 10_000) -> Writers { Writers { max_names } }

pub fn Writers.visit_tables(edit self, edit visitor: Visitor) { @by_name.visit(edit visitor) }

pub fn Writers.is_here(self, author: Author) -> Bool {
  @by_name.get(author) is some(writer) and writer.left_at is none
}

// The place that was kept for this line by this author.
pub fn Writers.booking(self, verse: Verse) -> Booking? {
  (try @by_name.get(verse.author)).bookings.get(verse.line)
}

// Whether someone else has added text since this line was held back. A line gets one warning, so
// that a busy wall can't keep it out.
pub fn Writers.is_overtaken(self, verse: Verse, disk: Stone) -> Bool {
  @booking(verse) is some(booked)
    and booked.is_warning
    and disk.has_rival_since(verse.author, booked.made_at)
}

// A name that isn't known may be one that was dropped.
fn Writers.forgotten_at(self, author: Author) -> Size? {
  if @by_name.get(author) is some(writer) { writer.forgotten_at } else { @dropped_at }
}

// Whether this author may still be owed a preview that's no longer kept. If so, a line that has no
// booking can't be told from that one.
pub fn Writers.may_have_forgotten(self, author: Author, disk: Stone) -> Bool {
  claim result == (@forgotten_at(author) is some(step) and not has_rival(disk.tape, author, step))

  @forgotten_at(author) is some(step) and not disk.has_rival_since(author, step)
}

// A preview can't be lost unnoticed. Its booking is kept, or it's known that it may have been
// forgotten, or someone else has added text since.
pub spec fn Writers.answers_for(self, verse: Verse, booking: Booking, tape: [Letter?]) -> Bool {
  if booking.made_at > tape.size { return false }
  if @by_name.get(verse.author)?.left_at is some(step) and step < booking.made_at { return false }
  if @booking(verse) is some(kept) { return kept == booking }
  (@forgotten_at(verse.author) is some(step) and booking.made_at <= step)
    or has_rival(tape, verse.author, booking.made_at)
}

// Since `before`, no booking has been made up or lost unnoticed, apart from the one for `changed`.
pub spec fn Writers.follows(self, before: Writers, tape: [Letter?], changed: Verse?) -> Bool {
  every verse: Verse {
    if verse != changed {
      (@booking(verse) is none or @booking(verse) == before.booking(verse))
        and every booking: Booking {
          if before.answers_for(verse, booking, tape) { @answers_for(verse, booking, tape) }
        }
    }
  }
}

// Since `before`, nothing has changed for any other name, nor how many there are.
pub spec fn Writers.spares_others(self, before: Writers, author: Author) -> Bool {
  @dropped_at == before.dropped_at
    and @max_names == before.max_names
    and @by_name.size() == before.by_name.size()
    and every other: Author {
      other == author or identical(@by_name.get(other), before.by_name.get(other))
    }
}

// Whoever was here `before` still is, with the same bookings, apart from the one for `changed`.
pub spec fn Writers.keeps_those_here(self, before: Writers, changed: Verse?) -> Bool {
  every verse: Verse {
    if before.is_here(verse.author) {
      @is_here(verse.author) and (verse == changed or @booking(verse) == before.booking(verse))
    }
  }
}

pub fn Writers.join(edit self, author: Author) {
  claim fails == (old self).is_here(author) and @is_here(author)
  claim every verse: Verse { @booking(verse) == (old self).booking(verse) }
  claim every tape: List<Letter?> { @follows(old self, tape, changed: none) }

  if @is_here(author) { fail Refusal.name_taken }
  writer = @by_name.get(author) else Writer { forgotten_at: @dropped_at }
  @by_name.put(author, Writer { ..writer, left_at: none })
}

pub fn Writers.leave(edit self, author: Author, disk: Stone) {
  claim not @is_here(author)
  claim every verse: Verse {
    if verse.author != author or (old @by_name).size() <= @max_names {
      @booking(verse) == (old self).booking(verse)
    }
  }

  // However many names there are, leaving costs nobody a warning.
  claim every verse: Verse {
    if (old self).booking(verse) is some(booked) and booked.is_warning { @booking(verse) == booked }
  }

  claim if (old @dropped_at else 0) <= disk.steps { @follows(old self, disk.tape, changed: none) }

  writer = @by_name.get(author) else return  // A cleanup may run twice.
  if writer.bookings.is_empty() and writer.forgotten_at == @dropped_at {
    @by_name.remove(author)  // Joining again would make the same row.
  } else if @by_name.size() > @max_names and not writer.bookings.any((_, it) => it.is_warning) {
    @drop_name(author, disk)
  } else {
    @last_departure += 1
    @by_name.put(author, Writer { ..writer, left_at: disk.steps, departure: @last_departure })
  }
}

fn Writer.without(self, line: Line) -> Writer {
  claim every other: Line {
    result.bookings.get(other) == if other == line { none } else { @bookings.get(other) }
  }

  var kept = copy self
  kept.bookings.retain((other, _) => other != line)
  kept
}

// Whether a booking that was made at this step may be one of those that were forgotten.
spec fn Writer.has_forgotten_up_to(self, step: Size) -> Bool {
  @forgotten_at is some(latest) and step <= latest
}

// The line has the booking that it had `before`, or that one is known to be forgotten.
spec fn Writer.accounts_for(self, before: Writer, line: Line) -> Bool {
  if @bookings.get(line) is some(kept) { return before.bookings.get(line) == kept }
  before.bookings.get(line) is not some(lost) or @has_forgotten_up_to(lost.made_at)
}

// Forgets all but the latest `count` bookings. Those go in a new Map, since the old one would hold
// on to its room.
fn Writer.with_latest(self, count: Size) -> Writer {
  claim result.left_at == @left_at and every line: Line { result.accounts_for(self, line) }
  claim if @forgotten_at is some(step) { result.has_forgotten_up_to(step) }

  var kept = Writer { ..self, bookings: Map() }, excess = @bookings.size - count
  for line, booking in @bookings {
    invariant every other: Line {
      if _rest.has(other) { not kept.bookings.has(other) } else { kept.accounts_for(self, other) }
    }

    if excess > 0 {
      kept.forgotten_at = max(kept.forgotten_at else 0, booking.made_at)
      excess -= 1
    } else {
      kept.bookings[line] = booking
    }
  }

  kept
}

// Forgets all of a name's bookings, and the name too.
fn Writers.drop_name(edit self, author: Author, disk: Stone) {
  @by_name.remove(author)
  @dropped_at = disk.steps
}

pub fn Writers.book(edit self, verse: Verse, booking: Booking) {
  require @is_here(verse.author)
  claim @booking(verse) == booking and @spares_others(old self, verse.author)

  // Nothing is forgotten while there's room.
  claim if (old @by_name).at(verse.author).bookings.size < 250 {
    @forgotten_at(verse.author) == (old self).forgotten_at(verse.author) and every other: Verse {
      other == verse or @booking(other) == (old self).booking(other)
    }
  }

  claim every tape: List<Letter?> { @follows(old self, tape, changed: verse) }

  before = @by_name.at(verse.author)
  has_room = before.bookings.size < max_bookings or before.bookings.has(verse.line)
  var writer = if has_room {
    before.without(verse.line)
  } else {
    before.with_latest(max_bookings - 1)
  }

  writer.bookings[verse.line] = booking
  @by_name.put(verse.author, writer)
}

// A carved line has used its booking up.
pub fn Writers.unbook(edit self, verse: Verse) {
  claim @booking(verse) is none and @keeps_those_here(old self, changed: verse)
  claim every tape: List<Letter?> { @follows(old self, tape, changed: verse) }

  @by_name.put(verse.author, @by_name.at(verse.author).without(verse.line))
}

// Nothing is owed to those who left before someone else added text.
pub fn Writers.release_absent(edit self, disk: Stone) {
  claim @follows(old self, disk.tape, changed: none)
  claim @keeps_those_here(old self, changed: none)

  for author in @by_name.keys() {
    if @by_name.at(author).left_at is some(step) and disk.has_rival_since(author, step) {
      @by_name.remove(author)
    }
  }
}

// ## Making room

// Up to `count` of the names that have a rank, lowest first. Memory is short, so this lists no
// more.
fn Writers.lowest(self, count: Int, rank: fn(Writer) -> Int?) -> List<Author> {
  var found = List<(Int, Author)>()
  @by_name.each((name, writer) => {
    ranked = rank(writer) else return
    entry = (ranked, name)
    position = found.partition_point(other => other < entry)
    if position < count {
      found.insert(position, entry)
      found.truncate(count)
    }
  })

  found.map(entry => entry.1)
}

// The next few of those who have been away the longest, leaving out the `spared` who left last.
fn Writers.longest_away(self, spared: Size) -> List<Author> {
  if @by_name.size() <= spared { return [] }
  away = @by_name.count((_, writer) => writer.left_at is not none)
  @lowest(min(away - spared, batch_size), writer => writer.left_at.map(_ => writer.departure))
}

// The next few to give way. If memory is short, the largest hoards go first.
pub fn Writers.next_to_give_way(self, is_short_of_memory: Bool) -> List<Author> {
  if not is_short_of_memory { return @longest_away(spared: @max_names) }

  hoarders = @lowest(batch_size, writer => {
    if writer.bookings.size > few_bookings { -writer.bookings.size } else { none }
  })

  if hoarders.is_empty() { @longest_away(spared: latest_to_leave) } else { hoarders }
}

// Whoever was here `before` with at most ten bookings has lost nothing.
pub spec fn Writers.spares_the_modest(self, before: Writers) -> Bool {
  every author: Author {
    if before.by_name.get(author) is some(writer)
        and writer.left_at is none
        and writer.bookings.size <= 10 {
      identical(@by_name.get(author), writer)
    }
  }
}

// A hoarder keeps just their latest few previews. Any other name is dropped, if it's away.
pub fn Writers.give_way(edit self, author: Author, disk: Stone) {
  claim @spares_the_modest(old self)
  claim @dropped_at == old @dropped_at or @dropped_at == disk.steps
  claim if (old @dropped_at else 0) <= disk.steps { @follows(old self, disk.tape, changed: none) }

  writer = @by_name.get(author) else return
  if writer.bookings.size > few_bookings {
    @by_name.put(author, writer.with_latest(few_bookings))
  } else if writer.left_at is not none {
    @drop_name(author, disk)
  }
}

// ## Saving

pub fn Writers.names(self) -> List<Author> { @by_name.keys() }

pub fn Writers.row(self, author: Author) -> Writer? { @by_name.get(author) }

pub fn Writers.restore(edit self, author: Author, take row: Writer?) {
  @last_departure = max(@last_departure, row?.departure else 0)
  if take row is some(writer) { @by_name.put(author, writer) } else { @by_name.remove(author) }
}

// A restart in an older build's log may drop names that it didn't then, so the later step is kept.
pub fn Writers.restore_dropped_at(edit self, step: Size) {
  @dropped_at = max(@dropped_at else 0, step)
}

// A restart loses every connection. Those without previews go first, since that makes room for the
// others. The order is fixed, so that loading the wall again drops the same names.
pub fn Writers.leave_all(edit self, disk: Stone) {
  here = @by_name.keys_where((_, writer) => writer.left_at is none)
  for author in here.sorted_by(name => (not @by_name.at(name).bookings.is_empty(), name)) {
    @leave(author, disk)
  }
}
