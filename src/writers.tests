import ./stone { Letter }

// Joins, previews "moth" and leaves.
fn Writers.drop_in(edit self, author: Author, disk: Stone) {
  @join(author)
  @book(Verse { author, line: "moth" }, preview.book(disk))
  @leave(author, disk)
}

test "past 10,000 names, one that leaves is dropped, and is warned if it comes back" {
  var writers = Writers.new(), disk = Stone.new()
  writers.join("ann")
  for number in 2..=10_000 { writers.drop_in("guest{number}", disk) }
  expect writers.booking(Verse { author: "guest10000", line: "moth" }) is not none
  expect not writers.may_have_forgotten("bo", disk)

  writers.drop_in("bo", disk)
  expect writers.by_name.size() == 10_000
  writers.join("bo")
  expect writers.booking(Verse { author: "bo", line: "moth" }) is none
  expect writers.may_have_forgotten("bo", disk)
  expect not writers.may_have_forgotten("ann", disk)

  disk.feed(Letter { glyph: 'a', author: "bo" })
  expect writers.may_have_forgotten("bo", disk)
  disk.feed(Letter { glyph: 'a', author: "ann" })
  expect not writers.may_have_forgotten("bo", disk)
}

test "a name that has left is kept until someone else adds text" {
  var writers = Writers.new(), disk = Stone.new()
  writers.join("ann")
  writers.drop_in("bo", disk)
  disk.feed(none)
  writers.release_absent(disk)
  expect writers.by_name.keys().sorted() == ["ann", "bo"]

  disk.feed(Letter { glyph: 'a', author: "ann" })
  writers.release_absent(disk)
  expect writers.by_name.keys() == ["ann"]
}

test "a crowd that only joins and leaves holds back nobody's line" {
  var writers = Writers.new()
  disk = Stone.new()
  for number in 0..=10_000 {
    writers.join("guest{number}")
    writers.leave("guest{number}", disk)
  }

  expect not writers.may_have_forgotten("ann", disk)
  writers.drop_in("bo", disk)
  expect writers.booking(Verse { author: "bo", line: "moth" }) is not none
}
