// When the wall makes room, and who gives way. It can run out of memory, of names, and of bookings
// for one name, and it only ever gives up previews and the names that are away.
part of writers

// ## When

// The wall's share of the memory limit, in percent, decides what happens:
//
// - Past 50, it's short of room. A push can find thousands of words, and needs several copies.
// - At 70, previews are refused. The server library sets that share.
// - Past 72, it's nearly full, and can't wait for a write to make room.
// - At 75, a change that adds anything panics. The runtime sets that share.
const short_of_room_percent = 50
const nearly_full_percent = 72

// A preview that's asked for never makes another name's give way.
pub fn has_room_for_a_preview() -> Bool { config.has_memory_for_growth() }

// The server has loaded the wall, or is about to make a change to it.
pub type Occasion = start | write | other_change

pub type Shortage = memory | names

// A wall that's being loaded, or the one that the connections share.
pub trait Crowded {
  next_to_give_way(self, shortage: Shortage) -> List<Author>
  give_way(edit self, names: [Author])
}

// Before a write, or whenever the wall is nearly full, names give way until it has enough memory
// and is within the limit on names, or no more may go.
pub fn make_room<W: Crowded>(edit wall: W, occasion: Occasion) {
  if occasion is not :write and not serving.lasts_past(nearly_full_percent, 0) { return }

  loop {
    is_short_of_room = serving.lasts_past(short_of_room_percent, 0)

    // A start leaves the limit on names to a later change, as if there had been no restart.
    if occasion is :start and not is_short_of_room { return }
    names = wall.next_to_give_way(if is_short_of_room { :memory } else { :names })
    if names.is_empty() { return }
    wall.give_way(names)
  }
}

// ## Who gives way

const max_bookings = 250  // for each name
const name_limit = 10_000

// A wall that's short of room still keeps this many bookings for each name that's here, and for
// each of the latest names to leave.
const few_bookings = 10
const latest_to_leave = 100

// Names give way together, or the little that each keeps would be spread over the pages that were
// freed, and hold on to them.
const batch_size = 25

// A line's new booking takes the place of its last one, or else of the oldest if the name is full.
fn Writer.with_room_for(self, line: Line) -> Writer {
  is_one_too_many = @bookings.size >= max_bookings and not @bookings.has(line)
  if is_one_too_many { @with_latest(max_bookings - 1) } else { @without(line) }
}

// Past the limit on names, one is dropped as it leaves, even if it has previews. If it has a
// warning it stays, and the name that has been away the longest gives way before the next write.
fn Writers.has_no_room_to_keep(self, leaver: Writer) -> Bool {
  @by_name.size() > @max_names and not leaver.bookings.any((_, booking) => booking.is_warning)
}

// The largest hoards go first, if that would help, and then those who have been away the longest.
pub fn Writers.next_to_give_way(self, shortage: Shortage) -> List<Author> {
  if shortage is :names { return @longest_away(spared: @max_names) }

  hoarders = @lowest(batch_size, writer => {
    if writer.bookings.size > few_bookings { -writer.bookings.size } else { none }
  })

  if hoarders.is_empty() { @longest_away(spared: latest_to_leave) } else { hoarders }
}

// The next few of those who have been away the longest, leaving out the `spared` who left last.
fn Writers.longest_away(self, spared: Size) -> List<Author> {
  if @by_name.size() <= spared { return [] }
  away = @by_name.count((_, writer) => writer.left_at is not none)
  @lowest(min(away - spared, batch_size), writer => writer.left_at.map(_ => writer.departure))
}

// Up to `count` of the names that have a rank, lowest first. Memory is short, so this lists no
// more.
fn Writers.lowest(self, count: Int, rank: fn(Writer) -> Int?) -> List<Author> {
  var found = List<(Int, Author)>()
  @by_name.each((name, writer) => {
    ranked = rank(writer) else return
    entry = (ranked, name)
    position = found.partition_point(other => other < entry)
    if position < count {
      found.insert(position, entry)
      found.truncate(count)
    }
  })

  found.map(entry => entry.1)
}

// ## What they lose

// Whoever was here `before` with at most ten bookings has lost nothing.
pub spec fn Writers.spares_the_modest(self, before: Writers) -> Bool {
  every author: Author {
    if before.by_name.get(author) is some(writer)
        and writer.left_at is none
        and writer.bookings.size <= 10 {
      identical(@by_name.get(author), writer)
    }
  }
}

// A hoarder keeps just their latest few previews. Any other name is dropped, if it's away.
pub fn Writers.give_way(edit self, author: Author, stone: Stone) {
  claim @spares_the_modest(old self)
  claim @dropped_at == old @dropped_at or @dropped_at == stone.steps
  claim if (old @dropped_at else 0) <= stone.steps { @follows(old self, stone.tape, changed: none) }

  writer = @by_name.get(author) else return
  if writer.bookings.size > few_bookings {
    @by_name.put(author, writer.with_latest(few_bookings))
  } else if writer.left_at is not none {
    @drop_name(author, stone)
  }
}

// Whether a booking that was made at this step may be one of those that were forgotten.
spec fn Writer.has_forgotten_up_to(self, step: Size) -> Bool {
  @forgotten_at is some(latest) and step <= latest
}

// The line has the booking that it had `before`, or that one is known to be forgotten.
spec fn Writer.accounts_for(self, before: Writer, line: Line) -> Bool {
  if @bookings.get(line) is some(kept) { return before.bookings.get(line) == kept }
  before.bookings.get(line) is not some(lost) or @has_forgotten_up_to(lost.made_at)
}

// Forgets all but the latest `count` bookings. Those go in a new Map, since the old one would hold
// on to its room.
fn Writer.with_latest(self, count: Size) -> Writer {
  claim result.left_at == @left_at and every line: Line { result.accounts_for(self, line) }
  claim if @forgotten_at is some(step) { result.has_forgotten_up_to(step) }

  var kept = Writer { ..self, bookings: Map() }, excess = @bookings.size - count
  for line, booking in @bookings {
    invariant every other: Line {
      if _rest.has(other) { not kept.bookings.has(other) } else { kept.accounts_for(self, other) }
    }

    if excess > 0 {
      kept.forgotten_at = max(kept.forgotten_at else 0, booking.made_at)
      excess -= 1
    } else {
      kept.bookings[line] = booking
    }
  }

  kept
}

// Forgets all of a name's bookings, and the name too.
fn Writers.drop_name(edit self, author: Author, stone: Stone) {
  @by_name.remove(author)
  @dropped_at = stone.steps
}
