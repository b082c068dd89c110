// However previews have filled the built server's memory, a line gets in if it otherwise would.
import io
import net
import ./harness { Crowd, ask }
import ./hoarders

// They come in turn until a preview is refused. Returns those who have stayed.
fn hoard(edit crowd: Crowd, previews_each: Size, stays: Bool) -> List<net.Conn> {
  var here = List<net.Conn>()
  for number in 0..10_000 {
    client = crowd.join("n{number}")
    has_room = hoarders.preview_numbers(client, previews_each, width: 60)
    if stays { here.push(client) } else { _ = ask(client, "quit") }
    if not has_room { return here }
  }

  panic("the memory should have filled up")
}

// A wall with no previews has room for the words of these lines, and a few more.
fn write_a_long_poem(edit crowd: Crowd) {
  for number in 0..9 {
    _ = hoarders.insist(crowd.join("poet{number}"), "a".repeat(12))
  }
}

fn outlast(previews_each: Size, stays: Bool) {
  server = harness.start(tick: "1h", memory: "16M")
  var crowd = Crowd {}
  here = hoard(edit crowd, previews_each, stays)
  write_a_long_poem(edit crowd)
  for client in here { _ = ask(client, "quit") }
  harness.stop(server)
}

fn restart_with_less_memory() {
  server = harness.start(tick: "1h", memory: "19M", folder: "wall")
  var crowd = Crowd {}
  _ = hoard(edit crowd, previews_each: 250, stays: true)
  harness.kill(server)

  restarted = harness.start(tick: "1h", memory: "16M", folder: "wall")
  write_a_long_poem(edit crowd)
  harness.stop(restarted)
}

fn main() {
  if not harness.has_many_addresses() { return }

  // The list takes up much of the memory, so that the rest fills sooner.
  runs = List.filled_by(7, i => "a".repeat(i + 1))
  io.save("words.txt", (runs + List.filled_by(140_000, i => "b{i}")).join("\n"))

  outlast(previews_each: 250, stays: true)
  outlast(previews_each: 2, stays: false)
  restart_with_less_memory()
}
