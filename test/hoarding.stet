// Fills the built server's memory with previews, from many addresses.
import io
import net
import ./harness { Crowd, ask, try_ask }

// Returns false once a preview is refused.
fn hoard(client: net.Conn) -> Bool {
  for number in 0..250 {
    reply = try_ask(client, "preview {number.zero_pad(60)}") else panic("the server hung up")
    if reply == "no: the wall has no room for a preview, but you may still `write`\n" {
      return false
    }

    if not reply.starts_with("ok: ") { panic("a preview was refused: {reply}") }
  }

  true
}

fn main() {
  if not harness.has_many_addresses() { return }

  // The list takes up much of the memory, so that the rest fills sooner.
  io.save("words.txt", List.filled_by(150_000, i => "a{i}").join("\n"))
  server = harness.start(tick: "1s", memory: "18M")

  var crowd = Crowd {}
  for number in 1..=250 {
    client = crowd.join("hoarder{number}")
    has_room = hoard(client)
    _ = ask(client, "quit")
    if not has_room and number < 10 { panic("there should have been room for more previews") }
    if not has_room { break }
    if number == 250 { panic("the memory should have filled up") }
  }

  // A newcomer can still write, and that frees what the hoarders left.
  newcomer = harness.join("ann")
  _ = ask(newcomer, "write moth")
  _ = ask(newcomer, "preview moon")
  harness.stop(server)
}
