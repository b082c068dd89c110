// A small form of slow/held_back.stet.
import ./harness
import ./hoarders

fn main() {
  if not harness.has_many_addresses() { return }
  harness.save_words(hoarders.filler_words(100_000))
  hoarders.newcomers_stay(memory: "16M", newcomers: 25)
}
