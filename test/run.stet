// Tries the built server, for what a simulation can't show: real sockets, speed and memory.
//
// It runs in an empty folder, with the program's path in PROGRAM and a free port in PORT.
import exec
import io
import net
import settings
import unix

// Reads up to the end of one reply.
fn read_reply(client: net.Conn) -> Text {
  var text = ""
  loop {
    text.add((client.next() else panic("the server hung up after: {text}")).utf8_lossy())
    (before, after) = (text.strip_suffix("\n") else continue).cut_last('\n')
    last = after else before
    if last.starts_with("ok: ") or last.starts_with("no: ") { return text }
  }
}

// Sends a command that has to succeed, and returns its reply.
fn ask(client: net.Conn, line: Str) -> Text {
  client.add("{line}\n".bytes)
  reply = read_reply(client)
  if reply.lines().any(it => it.starts_with("no: ")) { panic("`{line}` was refused: {reply}") }
  reply
}

// Half a million words, among them every run of a's. So a stone full of a's has a word nearly
// everywhere that one can be.
fn largest_word_list() -> Text {
  runs = List.filled_by(7, i => "a".repeat(i + 1))
  (runs + List.filled_by(500_000, i => (i * 7919).to_radix(36, 1))).join("\n")
}

fn word_lines(reply: Str) -> List<Text> {
  reply.lines().filter(line => line.starts_with("  ")).map(line => "{line}")
}

// Each writer previews and writes the longest line, and the push has to begin what was previewed.
fn write_longest_lines(writers: [net.Conn]) {
  for writer in writers {
    shown = word_lines(ask(writer, "preview {"a".repeat(60)}"))
    made = word_lines(ask(writer, "write"))
    if shown.first_items(made.size) != made { panic("a preview didn't come true") }
  }
}

fn main() {
  program = Env.get("PROGRAM") else panic("PROGRAM isn't set")
  port = settings.port("PORT") else panic("PORT isn't set")
  io.save("words.txt", largest_word_list())
  command = exec.any_program(program, [
    "--listen",
    "127.0.0.1:{port}",
    "--words",
    "words.txt",
    "--tick",
    "1h",
  ])
  :started(server) = exec.start(command, exec.Start { output: :pipe, error: :inherit })
    else panic("the server didn't start")
  if Exec.stream(server, :output)?.next() is none { panic("the server didn't start") }

  var clients = List<net.Conn>()
  for _ in 0..100 { clients.push(net.connect("127.0.0.1", port)) }
  for i, client in clients {
    _ = read_reply(client)
    _ = ask(client, "join writer{i}")
  }

  // The watchers read nothing, and mustn't hold up the others.
  for client in clients[50..] { _ = ask(client, "watch") }
  write_longest_lines(clients[..50])

  for line in ["look", "spin -5", "spokes", "verses", "help"] { _ = ask(clients[0], line) }
  if not ask(clients[0], "poem").contains("aaa") { panic("the poem has no words") }

  clients[0].add("poem 1\n".bytes)
  if not read_reply(clients[0]).starts_with("no: ") { panic("the poem should have filled up") }

  // On Windows, :term is a kill.
  stopped = exec.stop(server, :term, 10s)
  if stopped is not :exited(0) and Process.system() is not :windows {
    panic("the server didn't stop cleanly")
  }
}
