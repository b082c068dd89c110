// The host's word list.
import sha256
import ./stone

const byte_order_mark = "\u{feff}"

pub type Dictionary { pub readonly words: Set<List<u8>> }

// A word needs two letters to have two authors, and it has to fit on a spoke.
fn could_be_found(word: [u8]) -> Bool {
  2 <= word.size <= stone.turn_count and word.all(byte => byte is '!'..='~')
}

// Reads a word from each line, in any case, and leaves out those that could never be found.
pub fn parse(contents: [u8]) -> Dictionary {
  var words = Set<List<u8>>()
  for line in (contents.strip_prefix(byte_order_mark) else contents).split('\n') {
    word = line.trim().lower_ascii()
    if could_be_found(word) { words.add(word) }
  }

  Dictionary { words }
}

// Stands for a list's words, in any order.
pub type Fingerprint = [u8; 32]

pub fn Dictionary.fingerprint(self) -> Fingerprint {
  var hash = sha256.Sha256.new()
  for word in @words.keys().sorted() { hash.add(concat([word, "\n"])) }
  hash.digest()
}

expect parse("ox\nmoon").fingerprint() == parse("MOON\na\nox\nlanterns\nOx\n").fingerprint()
expect parse("ab\ncdef").fingerprint() != parse(each("ab", "abcd\nef")).fingerprint()

test "a list may come from any editor, and may have words that don't fit" {
  list = parse("\u{feff}Moon\r\n\n  ox \nmoon\na\nlantern\nlanterns\ncafé\nice age\nit's")
  expect list.words.map(word => word.utf8_lossy()) == ["moon", "ox", "lantern", "it's"]
}
