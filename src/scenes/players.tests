// What the scenes' players do, and how their replies are read. A connection is known by a name.
import server/scenarios { close, wait, write_bytes, write_bytes_until }

// ## Talking

fn is_whole_reply(text: Str) -> Bool {
  last = text.lines().last() else return false
  text.ends_with("\n") and (last.starts_with("ok: ") or last.starts_with("no: "))
}

fn send_and_read(connection: Str, text: Str) -> Text {
  reply = write_bytes_until(connection, text, 5s, it => is_whole_reply(it.bytes().utf8_lossy()))
  reply.bytes().utf8_lossy()
}

// Sends one command on the named connection, and returns its reply.
pub fn ask(connection: Str, line: Str) -> Text { send_and_read(connection, "{line}\n") }

// What arrives within a second, without being asked for.
pub fn hear(connection: Str) -> Text { write_bytes(connection, "", 1s).bytes().utf8_lossy() }

// Sends the same line many times at once, and returns the replies.
pub fn flood(connection: Str, line: Str, count: Int) -> Text {
  write_bytes(connection, "{line}\n".repeat(count), 1s).bytes().utf8_lossy()
}

pub fn preview_numbers(name: Str, count: Int) {
  _ = write_bytes(name, List.filled_by(count, i => "preview {i}\n").join(""), 1s)
}

pub fn connect(connection: Str) {
  expect send_and_read(connection, "").contains("Spiral Inscription")
}

pub fn join(name: Str) {
  connect(name)
  expect ask(name, "join {name}") == "ok: welcome, {name}\n"
}

pub fn join_ann_and_bo() {
  join("ann")
  join("bo")
}

pub fn reconnect(name: Str) {
  close(name)
  wait(1s)
  join(name)
}

pub fn rejoin() {
  for name in ["ann", "bo"] {
    close(name)
    join(name)
  }
}

// ## Reading replies

pub const overtaken = ", but someone else wrote first"
pub const resting = ", and the stone is resting"

// Whether the reply holds a line back because its preview is out of date.
pub fn is_held_back(reply: Str) -> Bool { reply.contains("no: the stone has moved on since your") }

// The step that a reply gives as the stone's, or 0 if it gives none.
pub fn stone_step(reply: Str) -> Int {
  rest = reply.cut_text("ok: step ").1 else return 0
  rest.cut(',').0.to_int() else panic("that isn't a step")
}

// The rows that stand for words, without their margins.
pub fn word_rows(text: Str) -> List<Text> {
  text.lines().filter(row => row.contains(", by ")).map(row => "{row.trim_prefix("*").trim()}")
}

// Expects the line to be carved, without the ending that says that someone else wrote first.
pub fn expect_carved_at(step: Int, line: Str, reply: Str) {
  expect reply.contains("ok: step {step}, carved \"{line}\"")
  expect not reply.contains(overtaken)
}

// Lets 400 ticks of 10ms go by first.
pub fn expect_rest_at(step: Int) {
  wait(4s)
  expect ask("ann", "verses")
    .ends_with("ok: step {step}, the lines on the stone, oldest first{resting}\n")
}
