// ann and bo take turns, with ann first.
fn archive_of(size: Int) -> Archive {
  var archive = Archive.new()
  for number in 1..=size {
    archive.add(Verse { author: if number % 2 == 1 { "ann" } else { "bo" }, line: "{number}" }, 0)
  }

  archive
}

fn Page.numbers(self) -> List<Int> { @carvings.map(carving => carving.number) }

test "a page has the latest five lines, or the first five from a number on" {
  archive = archive_of(7)
  expect archive.page(none, none).numbers() == [3, 4, 5, 6, 7]
  expect archive.page(none, each(1, 0, Int.min_value())).numbers() == [1, 2, 3, 4, 5]
  expect archive.page(none, 6).numbers() == [6, 7]
  expect archive.page(none, each(8, Int.max_value())) == Page { carvings: [], total: 7 }
  expect archive.page("ann", 2).numbers() == [3, 5, 7]
  expect archive.page("cy", none) == Page { carvings: [], total: 0 }
}

test "past 10,000 lines the oldest is forgotten, and the rest keep their numbers" {
  expect archive_of(10_000).page(none, 1).numbers() == [1, 2, 3, 4, 5]

  archive = archive_of(10_003)
  expect archive.page(none, 1).numbers() == [4, 5, 6, 7, 8]
  expect archive.page(none, 1).carvings[0].verse.line == "4"
  expect archive.page(none, none).total == 10_000
  expect archive.page("bo", none).numbers() == [9994, 9996, 9998, 10_000, 10_002]
  expect archive.page("bo", 1).total == 5000
}
