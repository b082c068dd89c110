// Parses one line from a player.
import ./refusal { Refusal }
import ./verse { Author, Line }

pub type Command =
  | join(Author)
  | preview(Line)
  | write(Line?)
  | look
  | spin(spokes: Int)
  | verses
  | spokes
  | poem(from: Int?)
  | lines(from: Int?)
  | mine(from: Int?)
  | watch
  | unwatch
  | help
  | quit

pub const help: List<Text> = [
  "join NAME      choose the name that you write under",
  "preview LINE   see the words that a line would make",
  "write [LINE]   carve a line at the hub, or the one that you just previewed",
  "look           see the disk, with the letters that are on spokes in capitals",
  "spin [N]       turn your view clockwise by N spokes, or by one",
  "verses         read the lines that are still on the stone",
  "spokes         read each spoke from hub to rim",
  "poem [N]       read the latest of the harvested poem, or from stanza N",
  "lines [N]      read the latest lines and the words that they made, or from line N",
  "mine [N]       the same, for only the lines that were written under your name",
  "watch          hear of each new line and word as it comes, until you `unwatch`",
  "quit           leave",
]

fn parse_number(text: Str) -> Int { text.to_int() else fail Refusal.bad_number }

pub fn parse(line: [u8]) -> Command {
  // Control characters could redraw another player's terminal.
  if not line.all(byte => byte is ' '..='~' | '\t') { fail Refusal.not_ascii }

  text = line.utf8_lossy().words().list().join(" ")
  (verb, argument) = text.cut(' ')
  match (verb.lower_ascii()[..], argument) {
    ("join", name) => :join(verse.parse_author(name else ""))
    ("preview", words) => :preview(verse.parse_line(words else ""))
    ("write", some(words)) => :write(verse.parse_line(words))
    ("write", none) => :write(none)
    ("look", none) => :look
    ("spin", number) => :spin(parse_number(number else "1"))
    ("verses", none) => :verses
    ("spokes", none) => :spokes
    ("poem", none) => :poem(none)
    ("poem", some(number)) => :poem(parse_number(number))
    ("lines", none) => :lines(none)
    ("lines", some(number)) => :lines(parse_number(number))
    ("mine", none) => :mine(none)
    ("mine", some(number)) => :mine(parse_number(number))
    ("watch", none) => :watch
    ("unwatch", none) => :unwatch
    ("help", none) => :help
    ("quit", none) => :quit
    else => fail Refusal.unknown_command
  }
}

expect parse("  JOIN \t Ann ") == :join("ann")
expect parse("write  the   Moon ") == :write("the moon")
expect parse(each("poem one", "poem 99999999999999999999")) fails :bad_number
expect parse(each("lines 1.5", "mine 1 2")) fails :bad_number
expect parse(each("dance", "quit now")) fails :unknown_command
expect parse(each("join \u{1b}[2J", "join zoë", "join a\rb")) fails :not_ascii
