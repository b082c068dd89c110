// Who is here, and what each name has previewed. A preview belongs to the author and not to their
// connection, so it's still there if they come back.
part room

import bytes { Bytes }
import serving
import shared_state { Table, Visitor }
import server/config
import ./preview { Booking }
import ./refusal { Refusal }
import ./stone { Letter, Stone, has_rival }
import ./verse { Author, Line, Verse }

// What the wall keeps for one name.
pub type Writer {
  bookings: Map<Line, Booking> = Map(),  // for the lines that were previewed, oldest first
  forgotten_at: Size? = none,  // when the latest preview that didn't fit there was made
  left_at: Size? = none,  // none while they're connected
  departure: Size = 0,  // Those who left later have higher numbers, even at the same step.
}

pub Writer is Bytes

pub type Writers {
  by_name: Table<Author, Writer> = Table(),
  pub readonly dropped_at: Size? = none,  // when a name was last dropped to make room
  max_names: Size,
  last_departure: Size = 0,
}

pub fn Writers.new(max_names: Size = name_limit) -> Writers { Writers { max_names } }

pub fn Writers.visit_tables(edit self, edit visitor: Visitor) { @by_name.visit(edit visitor) }

pub fn Writers.is_here(self, author: Author) -> Bool {
  @by_name.get(author) is some(writer) and writer.left_at is none
}

// The place that was kept for this line by this author.
pub fn Writers.booking(self, verse: Verse) -> Booking? {
  (try @by_name.get(verse.author)).bookings.get(verse.line)
}

// Whether someone else has added text since this line was held back. A line gets one warning, so
// that a busy wall can't keep it out.
pub fn Writers.is_overtaken(self, verse: Verse, stone: Stone) -> Bool {
  @booking(verse) is some(booked)
    and booked.is_warning
    and stone.has_rival_since(verse.author, booked.made_at)
}

// A name that isn't known may be one that was dropped.
fn Writers.forgotten_at(self, author: Author) -> Size? {
  if @by_name.get(author) is some(writer) { writer.forgotten_at } else { @dropped_at }
}

// Whether this author may still be owed a preview that's no longer kept. If so, a line that has no
// booking can't be told from that one.
pub fn Writers.may_have_forgotten(self, author: Author, stone: Stone) -> Bool {
  claim result == (@forgotten_at(author) is some(step) and not has_rival(stone.tape, author, step))

  @forgotten_at(author) is some(step) and not stone.has_rival_since(author, step)
}

// A preview can't be lost unnoticed. Its booking is kept, or it's known that it may have been
// forgotten, or someone else has added text since.
pub spec fn Writers.answers_for(self, verse: Verse, booking: Booking, tape: [Letter?]) -> Bool {
  if booking.made_at > tape.size { return false }
  if @by_name.get(verse.author)?.left_at is some(step) and step < booking.made_at { return false }
  if @booking(verse) is some(kept) { return kept == booking }
  (@forgotten_at(verse.author) is some(step) and booking.made_at <= step)
    or has_rival(tape, verse.author, booking.made_at)
}

// Since `before`, no booking has been made up or lost unnoticed, apart from the one for `changed`.
pub spec fn Writers.follows(self, before: Writers, tape: [Letter?], changed: Verse?) -> Bool {
  every verse: Verse {
    if verse != changed {
      (@booking(verse) is none or @booking(verse) == before.booking(verse))
        and every booking: Booking {
          if before.answers_for(verse, booking, tape) { @answers_for(verse, booking, tape) }
        }
    }
  }
}

// Since `before`, nothing has changed for any other name, nor how many there are.
pub spec fn Writers.spares_others(self, before: Writers, author: Author) -> Bool {
  @dropped_at == before.dropped_at
    and @max_names == before.max_names
    and @by_name.size() == before.by_name.size()
    and every other: Author {
      other == author or identical(@by_name.get(other), before.by_name.get(other))
    }
}

// Whoever was here `before` still is, with the same bookings, apart from the one for `changed`.
pub spec fn Writers.keeps_those_here(self, before: Writers, changed: Verse?) -> Bool {
  every verse: Verse {
    if before.is_here(verse.author) {
      @is_here(verse.author) and (verse == changed or @booking(verse) == before.booking(verse))
    }
  }
}

pub fn Writers.join(edit self, author: Author) {
  claim fails == (old self).is_here(author) and @is_here(author)
  claim every verse: Verse { @booking(verse) == (old self).booking(verse) }
  claim every tape: List<Letter?> { @follows(old self, tape, changed: none) }

  if @is_here(author) { fail Refusal.name_taken }
  writer = @by_name.get(author) else Writer { forgotten_at: @dropped_at }
  @by_name.put(author, Writer { ..writer, left_at: none })
}

pub fn Writers.leave(edit self, author: Author, stone: Stone) {
  claim not @is_here(author)
  claim every verse: Verse {
    if verse.author != author or (old @by_name).size() <= @max_names {
      @booking(verse) == (old self).booking(verse)
    }
  }

  // However many names there are, leaving costs nobody a warning.
  claim every verse: Verse {
    if (old self).booking(verse) is some(booked) and booked.is_warning { @booking(verse) == booked }
  }

  claim if (old @dropped_at else 0) <= stone.steps { @follows(old self, stone.tape, changed: none) }

  writer = @by_name.get(author) else return  // A cleanup may run twice.
  if writer.bookings.is_empty() and writer.forgotten_at == @dropped_at {
    @by_name.remove(author)  // Joining again would make the same row.
  } else if @has_no_room_to_keep(writer) {
    @drop_name(author, stone)
  } else {
    @last_departure += 1
    @by_name.put(author, Writer { ..writer, left_at: stone.steps, departure: @last_departure })
  }
}

fn Writer.without(self, line: Line) -> Writer {
  claim every other: Line {
    result.bookings.get(other) == if other == line { none } else { @bookings.get(other) }
  }

  var kept = copy self
  kept.bookings.retain((other, _) => other != line)
  kept
}

pub fn Writers.book(edit self, verse: Verse, booking: Booking) {
  require @is_here(verse.author)
  claim @booking(verse) == booking and @spares_others(old self, verse.author)

  // Nothing is forgotten while there's room.
  claim if (old @by_name).at(verse.author).bookings.size < 250 {
    @forgotten_at(verse.author) == (old self).forgotten_at(verse.author) and every other: Verse {
      other == verse or @booking(other) == (old self).booking(other)
    }
  }

  claim every tape: List<Letter?> { @follows(old self, tape, changed: verse) }

  var writer = @by_name.at(verse.author).with_room_for(verse.line)
  writer.bookings[verse.line] = booking
  @by_name.put(verse.author, writer)
}

// A carved line has used its booking up.
pub fn Writers.unbook(edit self, verse: Verse) {
  claim @booking(verse) is none and @keeps_those_here(old self, changed: verse)
  claim every tape: List<Letter?> { @follows(old self, tape, changed: verse) }

  @by_name.put(verse.author, @by_name.at(verse.author).without(verse.line))
}

// Nothing is owed to those who left before someone else added text.
pub fn Writers.release_absent(edit self, stone: Stone) {
  claim @follows(old self, stone.tape, changed: none)
  claim @keeps_those_here(old self, changed: none)

  for author in @by_name.keys() {
    if @by_name.at(author).left_at is some(step) and stone.has_rival_since(author, step) {
      @by_name.remove(author)
    }
  }
}

// ## Saving

pub fn Writers.names(self) -> List<Author> { @by_name.keys() }

pub fn Writers.row(self, author: Author) -> Writer? { @by_name.get(author) }

pub fn Writers.restore(edit self, author: Author, take row: Writer?) {
  @last_departure = max(@last_departure, row?.departure else 0)
  if take row is some(writer) { @by_name.put(author, writer) } else { @by_name.remove(author) }
}

// A restart in an older build's log may drop names that it didn't then, so the later step is kept.
pub fn Writers.restore_dropped_at(edit self, step: Size) {
  @dropped_at = max(@dropped_at else 0, step)
}

// A restart loses every connection. Those without previews go first, since that makes room for the
// others. The order is fixed, so that loading the wall again drops the same names.
pub fn Writers.leave_all(edit self, stone: Stone) {
  here = @by_name.keys_where((_, writer) => writer.left_at is none)
  for author in here.sorted_by(name => (not @by_name.at(name).bookings.is_empty(), name)) {
    @leave(author, stone)
  }
}
