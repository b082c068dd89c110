// What has happened lately. Each watcher reads it at their own pace, so a slow one delays nobody.
import shared_state { Queue, Visitor }
import ./harvest { Word }
import ./verse { Verse }

const max_events = 1000

pub type Event = carved(Verse) | found(Word)

pub type News { latest: Queue<Event> = Queue(), pub readonly count: Size = 0 }

pub fn News.new() -> News { News {} }

pub fn News.visit_tables(edit self, edit visitor: Visitor) { @latest.visit(edit visitor) }

pub fn News.add(edit self, take event: Event) {
  @latest.push_back(event)
  @count += 1
  if @latest.size() > max_events { @latest.pop_front() }
}

pub data Update { missed: Size, events: List<Event> }

// What's new to a watcher who knows of the first `seen` events.
pub fn News.since(self, seen: Size) -> Update {
  unseen = @count - seen
  kept = min(unseen, @latest.size())
  var events = List<Event>()
  for index in @latest.size() - kept..@latest.size() {
    events.push(@latest.get(index) else panic("the index is in range"))
  }

  Update { missed: unseen - kept, events }
}
