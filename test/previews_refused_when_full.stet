// Fills the built server's memory with previews until one is refused. A write then makes room.
import ./harness { Crowd, ask }
import ./hoarders

fn main() {
  if not harness.has_many_addresses() { return }
  harness.save_words(hoarders.filler_words(150_000))
  server = harness.start(tick: "1s", memory: "18M")

  var crowd = Crowd {}
  hoarded = hoarders.hoard(edit crowd, max_names: 250, previews_each: 250)
  if hoarded.count < 9 { panic("there should have been room for more previews") }

  // A newcomer can still write, and that frees what the hoarders left.
  newcomer = harness.join("ann")
  _ = ask(newcomer, "write moth")
  _ = ask(newcomer, "preview moon")
  harness.stop(server)
}
