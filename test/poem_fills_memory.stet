// Gives the built server too little memory for a full poem, and fills it.
import net
import tasks
import ./harness { ask, try_ask }

// Their long names make each word take more room.
fn join_writers() -> List<net.Conn> {
  var writers = List<net.Conn>()
  for i in 0..7 { writers.push(harness.join("{i}".repeat(16))) }
  writers
}

// The ticks go on finding words after there's no room for another.
fn poem_outlasts_full_memory() {
  server = harness.start(tick: "10ms", memory: "32M")
  reader = harness.join("reader")

  // The lines get shorter as writers are cut off, to fill the last of the room.
  var writers = join_writers()
  for _ in 0..40 {
    line = "a".repeat(writers.size)
    writers.retain(writer => try_ask(writer, "write {line}") is not none)
  }

  if not writers.is_empty() { panic("the memory should have filled up") }

  _ = tasks.sleep(2s)
  if not ask(reader, "poem").contains("aaa") { panic("the poem has no words") }
  harness.stop(server)
}

fn main() {
  harness.save_words(harness.runs_of_a)
  poem_outlasts_full_memory()
}
