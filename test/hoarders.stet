// Ways to fill the built server's memory with previews, and then with lines that are held back.
import net
import ./harness { Crowd, ask, heron, moon, rain, try_ask, wait_for_rest }

// Words that no line makes. They take up much of the memory, so that the rest fills sooner.
pub fn filler_words(count: Size) -> List<Text> { List.filled_by(count, i => "b{i}") }

const no_room = "no: the wall has no room for a preview, but you may still `write`\n"

// Returns false once a preview is refused.
fn preview_numbers(client: net.Conn, count: Size, width: Size) -> Bool {
  for number in 0..count {
    reply = try_ask(client, "preview {number.zero_pad(width)}") else panic("the server hung up")
    if reply == no_room { return false }
    if not reply.starts_with("ok: ") { panic("a preview was refused: {reply}") }
  }

  true
}

pub data Hoarders {
  count: Size,           // how many came before the one who was refused
  here: List<net.Conn>,  // those who have stayed
}

// n0, n1 and so on come in turn until a preview is refused, which has to be within `max_names`.
pub fn hoard(
  edit crowd: Crowd,
  max_names: Size,
  previews_each: Size,
  width: Size = 60,
  stays: Bool = false,
) -> Hoarders {
  var here = List<net.Conn>()
  for number in 0..max_names {
    client = crowd.join("n{number}")
    has_room = preview_numbers(client, previews_each, width)
    if stays { here.push(client) } else { _ = ask(client, "quit") }
    if not has_room { return Hoarders { count: number, here } }
  }

  panic("the memory should have filled up")
}

fn have_lines_held_back(client: net.Conn) {
  for number in 0..250 {
    reply = try_ask(client, "write {number.zero_pad(60)}") else panic("the server hung up")
    if not reply.starts_with("no: ") { panic("a line wasn't held back: {reply}") }
  }
}

// Returns the reply that carved the line, which has to be the first or the second.
fn insist(client: net.Conn, line: Str) -> Text {
  first = try_ask(client, "write {line}") else panic("the server hung up at a write")
  if first.contains("no: ") { ask(client, "write") } else { first }
}

// Names that have pushed out a preview swap their short lines for long ones.
pub fn hoarders_come_back(memory: Setting, folder: Str?) {
  var server = harness.start(tick: "10ms", memory: memory, folder: folder, rest: 6)
  var crowd = Crowd {}
  ann = crowd.join("ann")
  _ = ask(ann, "write {moon}")
  wait_for_rest(ann)
  _ = ask(ann, "quit")

  count = hoard(edit crowd, max_names: 1100, previews_each: 251, width: 1).count
  for number in 0..min(count, 300) {
    client = crowd.join("n{number}")
    have_lines_held_back(client)
    _ = ask(client, "quit")
  }

  if folder is not none {
    harness.kill(server)
    server = harness.start(tick: "10ms", memory: memory, folder: folder, rest: 6)
  }

  harness.expect_carved(insist(crowd.join("bo"), rain), step: 85)
  harness.stop(server)
}

// Once a name has been dropped, new ones have each of their lines held back.
pub fn newcomers_stay(memory: Setting, newcomers: Size) {
  server = harness.start(tick: "10ms", memory: memory, rest: 6)
  var crowd = Crowd {}, here = List<net.Conn>()
  ann = crowd.join("ann")
  _ = ask(ann, "write {moon}")
  wait_for_rest(ann)

  for number in 0..=10_000 { crowd.visit("n{number}", "preview x") }
  _ = hoard(edit crowd, max_names: 1100, previews_each: 249)
  for number in 0..newcomers {
    here.push(crowd.join("m{number}"))
    have_lines_held_back(here[number])
  }

  harness.expect_carved(ask(ann, "write {heron}"), step: 75)
  wait_for_rest(ann)
  harness.expect_carved(insist(crowd.join("bo"), rain), step: 121)
  harness.stop(server)
}

pub fn save_long_list() {
  harness.save_words(harness.runs_of_a + filler_words(140_000))
}

// With that list and no previews, 18 MB has room for the words of these lines and a few more.
pub fn write_a_long_poem(edit crowd: Crowd) {
  for number in 0..10 { _ = insist(crowd.join("poet{number}"), "a".repeat(12)) }
}
