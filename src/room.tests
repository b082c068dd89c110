fn Writers.book_numbers(edit self, author: Author, count: Size, stone: Stone) {
  for number in 0..count {
    @book(Verse { author, line: "{number}" }, preview.book(stone))
  }
}

// Goes on until nobody else may give way. Returns those who did, in order.
fn Writers.make_room(edit self, stone: Stone, shortage: Shortage = :memory) -> List<Author> {
  var all = List<Author>()
  loop {
    names = @next_to_give_way(shortage)
    if names.is_empty() { return all }
    for name in names { @give_way(name, stone) }
    all += names
  }
}

test "a full name forgets just its oldest preview, and none for a line that it has" {
  var writers = Writers.new()
  stone = Stone.new()
  writers.join("ann")
  writers.book_numbers("ann", 250, stone)
  writers.book(Verse { author: "ann", line: "0" }, preview.book(stone))
  expect not writers.may_have_forgotten("ann", stone)

  writers.book(Verse { author: "ann", line: "moth" }, preview.book(stone))
  expect writers.may_have_forgotten("ann", stone)
  expect writers.by_name.at("ann").bookings.keys()
    == List.filled_by(248, i => "{i + 2}") + ["0", "moth"]
}

test "past 10,000 names, one that leaves is dropped, and is warned if it comes back" {
  var writers = Writers.new(), stone = Stone.new()
  writers.join("ann")
  for number in 2..=10_000 { writers.drop_in("guest{number}", stone) }
  expect writers.booking(Verse { author: "guest10000", line: "moth" }) is not none
  expect not writers.may_have_forgotten("bo", stone)

  writers.drop_in("bo", stone)
  expect writers.by_name.size() == 10_000
  writers.join("bo")
  expect writers.booking(Verse { author: "bo", line: "moth" }) is none
  expect writers.may_have_forgotten("bo", stone)
  expect not writers.may_have_forgotten("ann", stone)

  stone.feed(Letter { glyph: 'a', author: "bo" })
  expect writers.may_have_forgotten("bo", stone)
  stone.feed(Letter { glyph: 'a', author: "ann" })
  expect not writers.may_have_forgotten("bo", stone)
}

test "the largest hoards give way first, and then the names that left longest ago" {
  var writers = Writers.new()
  stone = Stone.new()
  for (name, count) in [("ann", 10), ("bo", 11), ("cy", 250), ("di", 12)] {
    writers.join(name)
    writers.book_numbers(name, count, stone)
  }

  writers.leave("di", stone)
  for number in reverse 0..102 { writers.drop_in("guest{number}", stone) }
  expect writers.make_room(stone) == ["cy", "di", "bo", "di", "guest101", "guest100"]
}

type Hoard = Size where it <= 30

test "once all have given way, little is left, and no preview is lost unnoticed" (
  hoards: [(Hoard, Bool); 4],
) {
  var writers = Writers.new()
  stone = Stone.new()
  for number, (count, stays) in hoards {
    writers.join("n{number}")
    writers.book_numbers("n{number}", count, stone)
    if not stays { writers.leave("n{number}", stone) }
  }

  _ = writers.make_room(stone)
  for number, (count, stays) in hoards {
    author: Author = "n{number}"
    expect writers.is_here(author) == stays
    expect writers.may_have_forgotten(author, stone) == (count > 10)
    for line in 0..count {
      is_kept = writers.booking(Verse { author, line: "{line}" }) is not none
      expect is_kept == (line >= count - 10)
    }
  }
}

test "past the limit on names, one with a warning takes the place of the longest away" {
  var writers = Writers.new(max_names: 2)
  stone = Stone.new()
  for name in ["cy", "bo"] { writers.drop_in(name, stone) }
  writers.join("ann")
  writers.book(Verse { author: "ann", line: "moth" }, preview.book(stone, is_warning: true))
  expect writers.make_room(stone, :names).is_empty()

  if each("quit", "restart") == "quit" {
    writers.leave("ann", stone)
  } else {
    writers.leave_all(stone)
  }

  expect writers.make_room(stone, :names) == ["cy"]
  expect writers.names().sorted() == ["ann", "bo"] and writers.may_have_forgotten("cy", stone)
}
