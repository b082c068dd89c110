// Fills the built server with previews, and starts it again with too little memory for them.
import ./harness { Crowd }
import ./hoarders { hoard, save_long_list, write_a_long_poem }

fn main() {
  if not harness.has_many_addresses() { return }
  save_long_list()

  server = harness.start(tick: "1h", memory: "21M", folder: "wall")
  var crowd = Crowd {}
  _ = hoard(edit crowd, max_names: 10_000, previews_each: 250, stays: true)
  harness.kill(server)

  restarted = harness.start(tick: "1h", memory: "18M", folder: "wall")
  write_a_long_poem(edit crowd)
  harness.stop(restarted)
}
