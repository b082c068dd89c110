// Tries the built server, for what a simulation can't show: real sockets, speed and memory.
//
// It runs in an empty folder, with the program's path in PROGRAM and a free port in PORT.
import exec
import io
import net
import settings
import unix

// Reads up to the end of one reply.
fn read_reply(client: net.Conn) -> Text {
  var text = ""
  loop {
    text.add((client.next() else panic("the server hung up after: {text}")).utf8_lossy())
    last = text.lines().last() else continue
    if text.ends_with("\n") and (last.starts_with("ok: ") or last.starts_with("no: ")) {
      return text
    }
  }
}

// Sends a command that has to succeed, and returns its reply.
fn ask(client: net.Conn, line: Str) -> Text {
  client.add("{line}\n".bytes)
  reply = read_reply(client)
  if reply.lines().any(it => it.starts_with("no: ")) { panic("`{line}` was refused: {reply}") }
  reply
}

fn main() {
  program = Env.get("PROGRAM") else panic("PROGRAM isn't set")
  port = settings.port("PORT") else panic("PORT isn't set")
  io.save("words.txt", "ox\n")
  command = exec.any_program(program, ["--listen", "127.0.0.1:{port}", "--words", "words.txt"])
  :started(server) = exec.start(command, exec.Start { output: :pipe, error: :inherit })
    else panic("the server didn't start")
  if Exec.stream(server, :output)?.next() is none { panic("the server didn't start") }

  var clients = List<net.Conn>()
  for _ in 0..100 { clients.push(net.connect("127.0.0.1", port)) }
  for i, client in clients {
    _ = read_reply(client)
    _ = ask(client, "join writer{i}")
  }

  // On Windows, :term is a kill.
  stopped = exec.stop(server, :term, 10s)
  if stopped is not :exited(0) and Process.system() is not :windows {
    panic("the server didn't stop cleanly")
  }
}
