// Lines that are held back bring previews that can't be refused, and those mustn't lock writers
// out. This is a small form of the script of the same name in slow/.
import ./harness
import ./hoarders

fn main() {
  if not harness.has_many_addresses() { return }
  harness.save_words(hoarders.filler_words(100_000))
  hoarders.newcomers_stay(memory: "16M", newcomers: 25)
}
