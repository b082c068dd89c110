import ./stone { Letter, letter_of }

// Joins, previews "moth" and leaves.
fn Writers.drop_in(edit self, author: Author, stone: Stone) {
  @join(author)
  @book(Verse { author, line: "moth" }, preview.book(stone))
  @leave(author, stone)
}

test "a name that has left is kept until someone else adds text" {
  var writers = Writers.new(), stone = Stone.new()
  writers.join("ann")
  writers.drop_in("bo", stone)
  stone.feed(none)
  writers.release_absent(stone)
  expect writers.by_name.keys().sorted() == ["ann", "bo"]

  stone.feed(Letter { glyph: 'a', author: "ann" })
  writers.release_absent(stone)
  expect writers.by_name.keys() == ["ann"]
}

test "a crowd that only joins and leaves holds back nobody's line" {
  var writers = Writers.new()
  stone = Stone.new()
  for number in 0..=10_000 {
    writers.join("guest{number}")
    writers.leave("guest{number}", stone)
  }

  expect not writers.may_have_forgotten("ann", stone)
  writers.drop_in("bo", stone)
  expect writers.booking(Verse { author: "bo", line: "moth" }) is not none
}

type Player = ann | bo | cy
type Room = Int where 0 <= it <= 3
type Move = join_or_leave | preview | write

fn Writers.play(edit self, move: Move, verse: Verse, stone: Stone) {
  if not @is_here(verse.author) { return @join(verse.author) }
  match move {
    :join_or_leave => @leave(verse.author, stone)
    :preview => @book(verse, preview.book(stone))
    :write => {
      @unbook(verse)
      @release_absent(stone)
    }
  }
}

test "a visitor who previews nothing makes no difference to the players" (
  room: Room,
  moves: [(Player, Move); 20],
) {
  var quiet = Writers.new(room), visited = Writers.new(room), stone = Stone.new()
  for number, (player, move) in moves {
    visited.join("guest{number}")
    visited.leave("guest{number}", stone)

    verse = Verse { author: player.name, line: "a" }
    stone.feed(if move is :write { letter_of(verse, 0) } else { none })
    quiet.play(move, verse, stone)
    visited.play(move, verse, stone)

    for other in Player.all {
      line = Verse { author: other.name, line: "a" }
      expect visited.booking(line) == quiet.booking(line)
      expect visited.may_have_forgotten(other.name, stone)
        == quiet.may_have_forgotten(other.name, stone)
    }
  }
}

test "at a restart, those without previews make room for those who have some" {
  var writers = Writers.new(max_names: 1)
  stone = Stone.new()
  previewer = each("ann", "bo", "cy")
  for name in ["ann", "bo", "cy"] { writers.join(name) }
  writers.book(Verse { author: previewer, line: "moth" }, preview.book(stone))

  writers.leave_all(stone)
  expect writers.names() == [previewer] and not writers.is_here(previewer)
  expect writers.booking(Verse { author: previewer, line: "moth" }) is not none
}
