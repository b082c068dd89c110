fn numbered(number: Int) -> Event { :carved(Verse { author: "ann", line: "{number}" }) }

test "a watcher who falls too far behind learns how much they missed" {
  var news = News.new()
  for number in 1..=20_005 { news.add(numbered(number)) }

  expect news.since(20_005, 9) == Update { missed: 0, events: [] }
  expect news.since(20_003, 9) == Update { missed: 0, events: [numbered(20_004), numbered(20_005)] }
  expect news.since(5, 1) == Update { missed: 0, events: [numbered(6)] }
  expect news.since(2, 30_000)
    == Update { missed: 3, events: List.filled_by(20_000, i => numbered(i + 6)) }
}
