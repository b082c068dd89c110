// What has happened lately. Each watcher reads it at their own pace, so a slow one delays nobody.
import shared_state { Table, Visitor }
import ./harvest { Word }
import ./verse { Verse }

// One push has to fit, or even a prompt watcher would miss some of it. That's at most 72 steps,
// each with 21 words on each of 12 spokes.
const max_events = 20_000

pub type Event = carved(Verse) | found(Word)

pub spec fn words_in(events: [Event]) -> [Word] {
  events.filter_map(event => if event is :found(word) { word } else { none })
}

pub type News {
  latest: Table<Int, Event> = Table(),  // by position
  pub readonly count: Size = 0,
  pub readonly added: ProofOnly<List<Event>> = proof_only([]),  // every event, oldest first
}
  claim @count == @added.size
  claim every position: Int {
    if max(0, @count - max_events) <= position < @count {
      @latest.get(position) == @added[position]
    } else {
      @latest.get(position) is none
    }
  }

pub fn News.new() -> News { News {} }

pub fn News.visit_tables(edit self, edit visitor: Visitor) { @latest.visit(edit visitor) }

pub fn News.add(edit self, take event: Event) {
  claim @added == old @added + [event]

  @added = proof_only(@added + [event])
  @latest.put(@count, event)
  if @count >= max_events { @latest.remove(@count - max_events) }
  @count += 1
}

pub data Update { missed: Size, events: List<Event> }

// What's next for a watcher who knows of the first `seen` events, up to `limit` of them.
pub fn News.since(self, seen: Size, limit: Size) -> Update {
  require seen <= @count
  claim result.missed == max(0, @count - seen - 20_000)
  claim result.events == @added[seen + result.missed..min(seen + result.missed + limit, @count)]

  first = max(seen, @count - max_events)
  var events = List<Event>()
  for position in first..first + min(@count - first, limit) {
    events.push(@latest.get(position) else panic("the latest events are kept"))
  }

  Update { missed: first - seen, events }
}
