// A small form of slow/held_back.stet.
import io
import ./harness
import ./hoarders

fn main() {
  if not harness.has_many_addresses() { return }

  // The list takes up much of the memory, so that the rest fills sooner.
  io.save("words.txt", List.filled_by(100_000, i => "a{i}").join("\n"))
  hoarders.newcomers_stay(memory: "16M", newcomers: 25)
}
