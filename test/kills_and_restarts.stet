// Kills the built server as it saves a wall, and starts it again on the fullest poem.
import io
import net
import tasks
import ./harness { ask, try_ask }

// Returns each reply that came before the kill.
fn keep_writing(writer: net.Conn, name: Str) -> Text {
  var replies = ""
  for number in 0..150 {
    replies.add(try_ask(writer, "write aa {name} {number}") else break)
    _ = tasks.sleep(2ms)
  }

  replies
}

// Returns the whole lines that came before the kill.
fn keep_listening(watcher: net.Conn) -> Text {
  var heard = ""
  while (watcher.next() catch _ { none }) is some(bytes) { heard.add(bytes.utf8_lossy()) }
  heard.cut_last('\n').0
}

fn number_after(prefix: Str, text: Str) -> Int? {
  (try (try text.cut_text(prefix).1).split_in(ascii_set(" ,")).first()).to_int()
}

fn read_poem(reader: net.Conn) -> List<Text> {
  count = number_after(" in ", ask(reader, "poem")) else panic("the stanzas weren't counted")
  var words = List<Text>()
  for first in 1..=count by 4 {
    for row in ask(reader, "poem {first}").lines() {
      if row.starts_with("    ") { words += row.words().map(word => "{word}") }
    }
  }

  words
}

fn read_lines(reader: net.Conn) -> List<Text> {
  count = number_after(" of ", ask(reader, "lines")) else panic("the lines weren't counted")
  var lines = List<Text>()
  for first in 1..=count by 5 {
    for row in ask(reader, "lines {first}").lines() {
      if row.starts_with("  (") and row.cut_text(": ").1 is some(line) { lines.push(line) }
    }
  }

  lines
}

fn kill_during_play(after: Duration) {
  folder = "killed-{after.ms()}"
  server = harness.start(tick: "10ms", memory: "256M", folder: folder)
  players = [harness.join("watcher"), harness.join("ann"), harness.join("bo")]
  _ = ask(players[0], "watch")
  told = tasks.map_index(4, role => match role {
    0 => keep_listening(players[0])
    1 => keep_writing(players[1], "ann")
    2 => keep_writing(players[2], "bo")
    else => {
      _ = tasks.sleep(after)
      harness.kill(server)
      ""
    }
  })

  restarted = harness.start(tick: "1h", memory: "256M", folder: folder)
  reader = harness.join("ann")
  lines = read_lines(reader)
  if Set.of(lines).size != lines.size { panic("a line was repeated") }

  step = number_after("ok: step ", ask(reader, "verses")) else panic("there's no step")
  for row in told.join("\n").lines() {
    if row.split('"').get(1) is some(line) and not lines.has(line) { panic("lost: {row}") }
    if number_after("step ", row) is some(shown) and shown > step { panic("taken back: {row}") }
  }

  found = told[0].lines().filter(row => row.contains(", by "))
  heard: List<Text> = found.map(row => "{row.words().list()[1]}")
  if read_poem(reader).first_items(heard.size) != heard { panic("the poem isn't what was heard") }
  harness.stop(restarted)
}

fn folder_size(folder: Path) -> Int {
  io.list_names(folder).sum(name => io.stat("{folder}/{name}")?.size else panic("{name} is gone"))
}

// The longest names and words make the largest rows, and these lines fill the poem many times over.
fn restart_full_poem() {
  server = harness.start(tick: "1h", memory: "256M", folder: "full")
  var writers = List<net.Conn>()
  for i in 0..7 { writers.push(harness.join("{i}".repeat(16))) }
  for number in 0..100 {
    _ = ask(writers[number % 7], "write {"a".repeat(60)}")
    if folder_size("full") > 40_000_000 { panic("the folder has kept growing") }
  }

  questions = ["poem", "lines", "lines 1", "lines 88", "verses", "look"]
  before = questions.map(question => ask(writers[0], question))
  harness.kill(server)

  began = Clock.monotonic()
  restarted = harness.start(tick: "1h", memory: "256M", folder: "full")
  if Clock.monotonic() - began > 10s { panic("the start took too long") }

  reader = harness.join("reader")
  if questions.map(question => ask(reader, question)) != before { panic("an answer has changed") }
  if try_ask(reader, "poem 1") != "no: the poem has no such stanza\n" {
    panic("the poem should have filled up")
  }

  // These are still here at the shutdown, which has to be clean all the same.
  var crowd = List<net.Conn>()
  for i in 0..250 { crowd.push(harness.join("guest{i}")) }
  harness.stop(restarted)
}

// The full wall is given the longest rest, so every letter has to leave the rim first.
fn rest_full_wall() {
  server = harness.start(tick: "1ms", memory: "256M", folder: "full", rest: 336)
  writer = harness.join("ann")
  harness.wait_for_rest(writer, time_limit: 1m)

  step = 100 * 62 + 336
  _ = ask(writer, "preview {"a".repeat(60)}")
  _ = tasks.sleep(100ms)
  for verb in ["look", "spin", "verses", "spokes"] {
    reply = ask(writer, verb)
    if number_after("ok: step ", reply) != step or not reply.ends_with(harness.resting) {
      panic("the stone isn't resting at step {step}: {reply}")
    }
  }

  if number_after("ok: step ", ask(writer, "write")) != step + 60 {
    panic("the line didn't go straight in")
  }

  harness.stop(server)
}

fn main() {
  harness.save_words(harness.runs_of_a)
  for after in [5ms, 37ms, 120ms, 260ms, 400ms] { kill_during_play(after) }
  restart_full_poem()
  rest_full_wall()
}
