// However previews have filled the built server's memory, a line gets in if it otherwise would.
import ./harness { Crowd, ask }
import ./hoarders { hoard, save_long_list, write_a_long_poem }

fn outlast(previews_each: Size, stays: Bool) {
  server = harness.start(tick: "1h", memory: "18M")
  var crowd = Crowd {}
  hoarded = hoard(edit crowd, max_names: 10_000, previews_each, stays: stays)
  write_a_long_poem(edit crowd)
  for client in hoarded.here { _ = ask(client, "quit") }
  harness.stop(server)
}

fn main() {
  if not harness.has_many_addresses() { return }
  save_long_list()
  outlast(previews_each: 250, stays: true)
  outlast(previews_each: 2, stays: false)
}
