fn numbered(number: Int) -> Event { :carved(Verse { author: "ann", line: "{number}" }) }

test "a watcher who falls too far behind learns how much they missed" {
  var news = News.new()
  for number in 1..=1005 { news.add(numbered(number)) }

  expect news.since(1005) == Update { missed: 0, events: [] }
  expect news.since(1003) == Update { missed: 0, events: [numbered(1004), numbered(1005)] }
  expect news.since(5).missed == 0
  expect news.since(2) == Update { missed: 3, events: List.filled_by(1000, i => numbered(i + 6)) }
}
