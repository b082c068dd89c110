// Tries the built server near the limit on names.
import io
import net
import unix
import ./harness { Crowd, ask, heron, moon, rain, try_ask }

fn leave_previews(folder: Str) {
  server = harness.start(tick: "1h", memory: "256M", folder: folder, rest: 6)
  var crowd = Crowd {}
  ann = crowd.join("ann")
  _ = ask(ann, "write {moon}")
  _ = ask(ann, "quit")
  for number in 0..9900 { crowd.visit("n{number}", "preview x") }
  harness.kill(server)
}

fn stop_with_a_preview(folder: Str, signal: unix.SignalKind) {
  server = harness.start(tick: "1h", memory: "256M", folder: folder, rest: 6)
  var crowd = Crowd {}, here = List<net.Conn>()
  here.push(crowd.join("bo"))
  _ = ask(here[0], "preview {rain}")
  for number in 0..200 { here.push(crowd.join("r{number}")) }
  if signal is :kill { harness.kill(server) } else { harness.stop(server, signal) }

  restarted = harness.start(tick: "1h", memory: "256M", folder: folder, rest: 6)
  harness.expect_carved(ask(crowd.join("bo"), "write {rain}"), step: 85)
  harness.expect_carved(ask(crowd.join("cy"), "write {heron}"), step: 117)
  harness.stop(restarted)
}

// Sends one `write` on a connection of its own.
fn write_once(edit crowd: Crowd, name: Str, line: Str) -> Text {
  client = crowd.join(name)
  reply = try_ask(client, "write {line}") else panic("the server hung up")
  _ = ask(client, "quit")
  reply
}

fn reconnect_between_writes(folder: Str) {
  server = harness.start(tick: "1h", memory: "256M", folder: folder, rest: 6)
  var crowd = Crowd {}
  for number in 9900..=10_000 { crowd.visit("n{number}", "preview x") }

  // n0 has been away the longest, so it makes way for these newcomers.
  for (name, line) in [("bo", rain), ("cy", heron), ("n0", "x")] {
    if not write_once(edit crowd, name, line).contains("may have been forgotten") {
      panic("{name} should have been held back")
    }
  }

  harness.expect_carved(write_once(edit crowd, "bo", rain), step: 85)
  harness.stop(server)
}

fn main() {
  if not harness.has_many_addresses() { return }
  io.save("words.txt", harness.sample_words)
  leave_previews("full")

  signals: List<unix.SignalKind> = [:kill, :term, :int]
  for number, signal in signals {
    io.make_folders("copy-{number}")
    for name in io.list_names("full") { io.save("copy-{number}/{name}", io.read("full/{name}")) }
    stop_with_a_preview("copy-{number}", signal)
  }

  reconnect_between_writes("full")
}
