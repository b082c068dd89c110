// Stops the built server near the limit on names, by each signal in turn.
import io
import net
import unix
import ./harness { Crowd, ask, heron, moon, rain }

fn leave_previews(folder: Str) {
  server = harness.start(tick: "1h", memory: "256M", folder: folder, rest: 6)
  var crowd = Crowd {}
  ann = crowd.join("ann")
  _ = ask(ann, "write {moon}")
  _ = ask(ann, "quit")
  for number in 0..9900 { crowd.visit("n{number}", "preview x") }
  harness.kill(server)
}

fn stop_with_a_preview(folder: Str, signal: unix.SignalKind) {
  server = harness.start(tick: "1h", memory: "256M", folder: folder, rest: 6)
  var crowd = Crowd {}, here = List<net.Conn>()
  here.push(crowd.join("bo"))
  _ = ask(here[0], "preview {rain}")
  for number in 0..200 { here.push(crowd.join("r{number}")) }
  if signal is :kill { harness.kill(server) } else { harness.stop(server, signal) }

  restarted = harness.start(tick: "1h", memory: "256M", folder: folder, rest: 6)
  harness.expect_carved(ask(crowd.join("bo"), "write {rain}"), step: 85)
  harness.expect_carved(ask(crowd.join("cy"), "write {heron}"), step: 117)
  harness.stop(restarted)
}

fn main() {
  if not harness.has_many_addresses() { return }
  io.save("words.txt", harness.sample_words)
  leave_previews("full")

  signals: List<unix.SignalKind> = [:kill, :term, :int]
  for number, signal in signals {
    io.make_folders("copy-{number}")
    for name in io.list_names("full") { io.save("copy-{number}/{name}", io.read("full/{name}")) }
    stop_with_a_preview("copy-{number}", signal)
  }
}
