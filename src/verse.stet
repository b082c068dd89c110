// What writers bring to the stone.
import ./refusal { Refusal }

// A writer's name. It's in lower case, so that Ann and ann are one author.
pub type Author = Text where 1 <= it.size <= 16

// The stone has no capitals either.
pub type Line = Text where 1 <= it.size <= 60

pub data Verse { author: Author, line: Line }

pub fn parse_author(name: Str) -> Author {
  if not name.bytes.all(byte => byte.is_letter() or byte.is_digit()) { fail Refusal.bad_name }
  Author.of(name.lower_ascii()) else fail Refusal.bad_name
}

expect parse_author("Ann2") == "ann2"
expect parse_author(each("", "ann bo", "ann,bo", "a".repeat(17))) fails :bad_name

pub fn parse_line(text: Str) -> Line { Line.of(text.lower_ascii()) else fail Refusal.bad_line }

expect parse_line("O Moon!") == "o moon!"
expect parse_line("a".repeat(60)).size == 60
expect parse_line(each("", "a".repeat(61))) fails :bad_line
