// What the scripts share. Each runs in an empty folder, with the program's path in PROGRAM and a
// free port in PORT.
import exec
import io
import net
import settings
import sockets
import tasks
import unix

pub const sample_words: [u8] = embed "../words.txt"
pub const moon = "the moon is a slow wheel over the water"
pub const rain = "and the rain read it aloud to the stones"
pub const heron = "a heron stands in the shallows"
pub const resting = ", and the stone is resting\n"

// With these in the list, a stone full of a's has a word nearly everywhere that one can be.
pub const runs_of_a: List<Text> = List.filled_by(7, i => "a".repeat(i + 1))

pub fn save_words(words: [Text]) { io.save("words.txt", words.join("\n")) }

fn server_port() -> net.Port { settings.port("PORT") else panic("PORT isn't set") }

// Starts the server on the list in words.txt, and waits until it's listening.
pub fn start(tick: Literal, memory: Setting, folder: Str? = none, rest: Int? = none) -> exec.Child {
  program = Env.get("PROGRAM") else panic("PROGRAM isn't set")
  var options: List<Text> = ["--listen", "127.0.0.1:{server_port()}", "--words", "words.txt"]
  options += ["--tick", tick]
  if folder is some(name) { options += ["--data", name] }
  if rest is some(count) { options += ["--rest", "{count}"] }
  command = exec.any_program(program, options)
  limit = exec.EnvVar { name: "STET_MEMORY", value: memory }
  :started(server) = exec.start(command, exec.Start {
    output: :pipe,
    error: :inherit,
    settings: [limit],
  }) else panic("the server didn't start")

  if Exec.stream(server, :output)?.next() is none { panic("the server didn't start") }
  server
}

pub fn stop(server: exec.Child, signal: unix.SignalKind = :term) {
  // On Windows, :term is a kill.
  stopped = exec.stop(server, signal, 10s)
  if stopped is not :exited(0) and Process.system() is not :windows {
    panic("the server didn't stop cleanly")
  }
}

pub fn kill(server: exec.Child) {
  if exec.stop(server, :kill, 10s) is :timed_out { panic("the server outlived a kill") }
}

// Reads up to the end of one reply, or returns none if the server hangs up.
fn read_reply(client: net.Conn) -> Text? {
  var text = ""
  loop {
    bytes = client.next() catch _ { none }
    text.add((try bytes).utf8_lossy())
    (before, after) = (text.strip_suffix("\n") else continue).cut_last('\n')
    last = after else before
    if last.starts_with("ok: ") or last.starts_with("no: ") { return text }
  }
}

pub fn try_ask(client: net.Conn, line: Str) -> Text? {
  client.add("{line}\n".bytes) catch _ { return none }
  read_reply(client)
}

// Sends a command that has to succeed, and returns its reply.
pub fn ask(client: net.Conn, line: Str) -> Text {
  reply = try_ask(client, line) else panic("the server hung up at `{line}`")
  if reply.lines().any(it => it.starts_with("no: ")) { panic("`{line}` was refused: {reply}") }
  reply
}

pub fn expect_carved(reply: Str, step: Int) {
  if not reply.contains("ok: step {step}, carved") { panic("not carved at step {step}: {reply}") }
}

pub fn wait_for_rest(client: net.Conn, time_limit: Duration = 10s) {
  began = Clock.monotonic()
  while not ask(client, "verses").ends_with(resting) {
    if Clock.monotonic() - began > time_limit { panic("the stone didn't come to rest") }
    _ = tasks.sleep(10ms)
  }
}

pub fn join(name: Str) -> net.Conn { greet(net.connect("127.0.0.1", server_port()), name) }

// Not every system has more than one loopback address. If this one doesn't, the script is skipped.
pub fn has_many_addresses() -> Bool {
  :ok(socket) = Sockets.open(:ipv4) else panic("there's no socket")
  if Sockets.bind(socket, "127.1.0.1", 0) is :done { return true }

  file = Env.get("SKIP_FILE") else panic("SKIP_FILE isn't set")
  io.save("{file}", "this system has just one loopback address")
  false
}

// Players who each come from a loopback address of their own, so that each has its own pace.
pub data Crowd { count: Size = 0 }

pub fn Crowd.join(edit self, name: Str) -> net.Conn {
  address = net.any_host("127.1.{@count / 250}.{@count % 250 + 1}")
  @count += 1
  :ok(client) = Sockets.open(:ipv4) else panic("there's no socket")
  :done = Sockets.bind(client, address, 0) else panic("there's no such address")
  :connected = Sockets.connect(client, "127.0.0.1", server_port()) else panic("nobody is listening")
  greet(client, name)
}

// Joins, sends a command that has to succeed, and quits.
pub fn Crowd.visit(edit self, name: Str, line: Str) {
  client = @join(name)
  _ = ask(client, line)
  _ = ask(client, "quit")
}

fn greet(take client: net.Conn, name: Str) -> net.Conn {
  _ = read_reply(client)
  _ = ask(client, "join {name}")
  client
}
