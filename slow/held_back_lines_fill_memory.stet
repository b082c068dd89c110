// Hoards previews and held-back lines on a wall with 32 MB. It takes about ten minutes. Build it,
// and run it in an empty folder, with the server's path in PROGRAM and a free port in PORT.
import io
import /test/harness
import /test/hoarders

fn main() {
  io.save("words.txt", harness.sample_words)
  hoarders.hoarders_come_back(memory: "32M", folder: none)
  hoarders.hoarders_come_back(memory: "32M", folder: "wall")
  hoarders.newcomers_stay(memory: "32M", newcomers: 50)
}
