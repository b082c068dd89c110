// What has happened lately. Each watcher reads it at their own pace, so a slow one delays nobody.
import shared_state { Queue, Visitor }
import ./harvest { Word }
import ./verse { Verse }

// One push has to fit, or even a prompt watcher would miss some of it. That's at most 72 steps,
// each with 21 words on each of 12 spokes.
const max_events = 20_000

pub type Event = carved(Verse) | found(Word)

pub type News { latest: Queue<Event> = Queue(), pub readonly count: Size = 0 }

pub fn News.new() -> News { News {} }

pub fn News.visit_tables(edit self, edit visitor: Visitor) { @latest.visit(edit visitor) }

pub fn News.add(edit self, take event: Event) {
  @latest.push_back(event)
  @count += 1
  if @latest.size() > max_events { @latest.pop_front() }
}

pub data Update { missed: Size, events: List<Event> }

// What's next for a watcher who knows of the first `seen` events, up to `limit` of them.
pub fn News.since(self, seen: Size, limit: Size) -> Update {
  unseen = @count - seen
  kept = min(unseen, @latest.size())
  first = @latest.size() - kept
  var events = List<Event>()
  for index in first..first + min(kept, limit) {
    events.push(@latest.get(index) else panic("the index is in range"))
  }

  Update { missed: unseen - kept, events }
}
