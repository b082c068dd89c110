// Gives the built server a huge word list, a hundred players and the lines that make most words.
import net
import ./harness { ask, try_ask }

fn largest_word_list() -> List<Text> {
  harness.runs_of_a + List.filled_by(500_000, i => (i * 7919).to_radix(36, 1))
}

fn word_lines(reply: Str) -> List<Text> {
  reply.lines().filter(line => line.starts_with("  ")).map(line => "{line}")
}

// Each writer previews and writes the longest line, and the push has to begin what was previewed.
fn write_longest_lines(writers: [net.Conn]) {
  for writer in writers {
    shown = word_lines(ask(writer, "preview {"a".repeat(60)}"))
    made = word_lines(ask(writer, "write"))
    if shown.first_items(made.size) != made { panic("a preview didn't come true") }
  }
}

// Every writer is warned, and then each of them has the others' lines go in first.
fn write_on_a_busy_wall(writers: [net.Conn]) {
  line = "a".repeat(60)
  for writer in writers[1..] { _ = ask(writer, "preview {line}") }
  _ = ask(writers[0], "write {line}")
  for writer in writers[1..] {
    reply = try_ask(writer, "write") else panic("the server hung up")
    if not reply.contains("no: the stone has moved on") { panic("a line got no warning") }
  }

  _ = ask(writers[0], "write {line}")
  for writer in writers[1..] {
    if not ask(writer, "write").ends_with(", but someone else wrote first\n") {
      panic("a writer wasn't told that someone else wrote first")
    }
  }
}

fn main() {
  harness.save_words(largest_word_list())
  server = harness.start(tick: "1h", memory: "1G")

  var clients = List<net.Conn>()
  for i in 0..100 { clients.push(harness.join("writer{i}")) }

  // The watchers read nothing, and mustn't hold up the others.
  for client in clients[50..] { _ = ask(client, "watch") }
  write_longest_lines(clients[..50])
  write_on_a_busy_wall(clients[..10])

  for line in ["look", "spin -5", "spokes", "verses", "help"] { _ = ask(clients[0], line) }
  if not ask(clients[0], "poem").contains("aaa") { panic("the poem has no words") }

  if try_ask(clients[0], "poem 1") != "no: the poem has no such stanza\n" {
    panic("the poem should have filled up")
  }

  harness.stop(server)
}
