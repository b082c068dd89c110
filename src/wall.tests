// Plays generated games on a Wall and on a slow model, which is written from the spec's words and
// calls none of the wall's code.
import bytes
import ./news { Update }
import ./rows { Loader, Row }
import ./view

const listed: List<Text> = ["ab", "aa", "bab", "abb", "abba", "bbaab", "aaaaaa", "abababa"]

// ## The model

data Mark { glyph: u8, author: Text, line_number: Int }
data Sighting { step: Int, spoke: Int, text: Text, authors: List<Text>, line_number: Int }

// `tape` is all that was ever fed in, oldest first.
type Model { tape: List<Mark?> = [], sightings: List<Sighting> = [], rest: Rest? = none }

// Walks out from the hub, past turns of 12, 24 and so on, and reads a twelfth of the way round
// each.
fn Model.read_spoke(self, spoke: Int) -> List<Mark?> {
  var marks = List<Mark?>(), passed = 0
  for size in [12, 24, 36, 48, 60, 72, 84] {
    age = passed + size * spoke / 12
    marks.push(if age < @tape.size { @tape[@tape.size - 1 - age] } else { none })
    passed += size
  }

  marks
}

fn Model.feed(edit self, take mark: Mark?) {
  @tape.push(mark)
  for spoke in 0..12 {
    marks = @read_spoke(spoke)
    for from in 0..7 {
      for text in listed.sorted_by(text => text.size) {
        if from + text.size > 7 { continue }
        if not every i in 0..text.size { marks[from + i]?.glyph == text[i] } { continue }
        used: List<Mark> = marks[from..from + text.size].filter_map(it => it)
        authors: List<Text> = used.map(it => it.author)
        if Set.of(authors).size < 2 { continue }
        line_number = used[0].line_number
        @sightings.push(Sighting { step: @tape.size, spoke, text, authors, line_number })
      }
    }
  }
}

fn Model.is_resting(self) -> Bool {
  @rest is some(count) and @tape.last_items(count).all(mark => mark is none)
}

fn Model.tick(edit self) {
  if not @is_resting() { @feed(none) }
}

// Where a line goes if no place is kept for it.
fn Model.next_start(self) -> Int {
  @tape.size + if @is_resting() { 0 } else { 2 }
}

fn Model.step_after(self, ticks: Int) -> Int {
  var later = Model { tape: @tape, rest: @rest }
  for _ in 0..ticks { later.tick() }
  later.tape.size
}

fn Model.write(edit self, verse: Verse, start: Int, line_number: Int) {
  while @tape.size < start { @feed(none) }
  for glyph in verse.line.bytes {
    @feed(if glyph == ' ' { none } else { Mark { glyph, author: verse.author, line_number } })
  }
}

// `start` is where 12 ticks would have brought the stone.
data Seen { made_at: Int, start: Int, words: List<Word>, was_held_back: Bool }

fn Model.see(self, take words: List<Word>, was_held_back: Bool = false) -> Seen {
  Seen { made_at: @tape.size, start: @step_after(12), words, was_held_back }
}

// Where a line that was previewed goes, or none if that's no longer possible.
fn Model.booked_start(self, seen: Seen) -> Int? {
  is_clear = @tape[seen.made_at..].all(mark => mark is none)
  if is_clear and @tape.size <= seen.start { seen.start } else { none }
}

fn Model.has_text_by_others(self, author: Str, since: Int) -> Bool {
  @tape[since..].any(slot => slot is some(mark) and mark.author != author)
}

// What's left of each line on the stone, oldest first. A line has no two blanks in a row.
fn Model.verses(self) -> List<Text> {
  var lines = List<Text>(), line_number = 0
  on_stone = @tape.last_items(336)
  for index, slot in on_stone {
    mark = slot else continue
    if mark.line_number != line_number { lines.push("{mark.author}:") }
    edit line = lines[lines.size - 1]
    if mark.line_number != line_number or on_stone[index - 1] is none { line.add(" ") }
    line.push(mark.glyph)
    line_number = mark.line_number
  }

  lines
}

// The whole poem as it's printed, in stanzas of 3, 5 and 3 words.
fn Model.poem(self) -> List<Text> {
  var lines = List<Text>()
  for position, sighting in @sightings {
    if position % 11 == 0 { lines.push("({position / 11 + 1})") }
    if position % 11 is 0 | 3 | 8 { lines.push(" ") }
    lines[lines.size - 1].add(" {sighting.text}")
  }

  lines
}

// ## The game

type Player = ann | bo | cy
type Piece = a | b | ab | ba | spaced
type Ticks = Int where 0 <= it <= 14
type ShortRest = Int where 2 <= it <= 20  // on either side of the 12 ticks of a preview
type Repeats = Int where 1 <= it <= 20

// A few pieces that repeat make lines that are long, and often cross in words.
data Draft { player: Player, pieces: [Piece; 3], repeats: Repeats }

// What happens while a writer thinks. The line may be one of their own.
data Delay { line: Draft?, ticks: Ticks }

type Move =
  | wait(Ticks)
  | write(Draft)
  | preview(Draft, then_wait: Ticks, rival: Draft?)  // and then write it
  | ponder(Draft)                                    // preview it, and leave it for later
  | write_pondered(choice: u8, reconnect_first: Bool)
  | insist(Draft, delays: [Delay; 3])  // preview it, and try after each delay
  | leave(Player)
  | restart(from_whole: Bool)  // from the rows of each change so far, or of the whole wall
  | restart_with(rest: ShortRest?)

fn Draft.verse(self) -> Verse {
  phrase = @pieces.map(piece => if piece is :spaced { "a b" } else { piece.name }).join("")
  Verse { author: @player.name, line: phrase.repeat(@repeats).first_bytes(60).trim() }
}

fn matches(words: [Word], sightings: [Sighting]) -> Bool {
  words.map(it => "{it.step} {it.spoke} {it.text()} {it.letters.map(letter => letter.author)}")
    == sightings.map(it => "{it.step} {it.spoke} {it.text} {it.authors}")
}

type Game {
  wall: Wall,
  model: Model,
  line_count: Int = 0,
  carved: List<Verse> = [],
  here: Set<Author> = Set(),
  pondered: Map<Verse, Seen> = Map(),      // the latest preview of each line that isn't carved yet
  promises: Map<Int, List<Word>> = Map(),  // each previewed line's number, and what was shown
  saved: List<List<u8>> = [bytes.encode(new_heading())],
}

fn fingerprint() -> dictionary.Fingerprint { dictionary.parse(listed.join("\n")).fingerprint() }

fn new_heading() -> Row {
  :heading(rows.Heading { fingerprint: fingerprint(), forgotten_stanzas: 0, forgotten_lines: 0 })
}

fn Game.save(edit self, before: rows.Mark, names: [Author]) {
  rows.each_change(@wall, before, names, row => @saved.push(bytes.encode(row)))
}

// The model only hears that everyone has left.
fn Game.restart(edit self, from_whole: Bool) {
  if from_whole {
    @saved.clear()
    rows.each_row(@wall, fingerprint(), row => @saved.push(bytes.encode(row)))
  }

  @saved.push(bytes.encode(Row.restart))
  var loader = Loader.new(fingerprint())
  for row in @saved {
    loader.add(bytes.try_decode<Row>(row) else panic("a row can't be read"))
  }

  @wall = loader.finish(dictionary.parse(listed.join("\n")), @model.rest)
  @here = Set()
}

fn Game.restart_with(edit self, rest: Rest?) {
  @model.rest = rest
  @restart(from_whole: false)
}

// Runs one action, and expects the stone and the newly found words to be the model's.
fn Game.compare_after(edit self, names: [Author], action: fn(edit Wall, edit Model)) {
  news_before = @wall.news.count
  found_before = @model.sightings.size
  before = rows.mark(@wall)
  action(edit @wall, edit @model)
  @save(before, names)

  on_stone = @model.tape.last_items(336).reversed().map(mark => mark?.glyph)
  expect @wall.stone.slots[..on_stone.size].map(slot => slot?.glyph) == on_stone
  Update { missed, events } = @wall.news.since(news_before, limit: Size.max_items())
  expect missed == 0
  words: List<Word> = events.filter_map(it => if it is :found(word) { word } else { none })
  expect matches(words, @model.sightings[found_before..])
  expect @wall.poem.word_count == @model.sightings.size
}

fn Game.wait(edit self, ticks: Int) {
  var tx = Tx.for_test()
  for _ in 0..ticks {
    @compare_after([], (wall, model) => {
      wall.tick(edit tx)
      model.tick()
    })
  }
}

fn Game.join(edit self, author: Author) {
  if @here.add(author) { @wall.join(author) }
  @save(rows.mark(@wall), [author])
}

fn Game.leave(edit self, author: Author) {
  if @here.has(author) { @wall.leave(author) }
  @save(rows.mark(@wall), [author])
  @here.retain(other => other != author)
}

fn Game.ponder(edit self, verse: Verse) {
  @join(verse.author)
  var words = List<Word>()
  @compare_after([verse.author], (wall, _) => { words = wall.preview(verse).words })
  @pondered[verse] = @model.see(words)
}

fn Game.write(edit self, verse: Verse) {
  @join(verse.author)
  seen = @pondered.get(verse) else return @expect_carved(verse, @model.next_start())
  if seen.was_held_back and @model.has_text_by_others(verse.author, since: seen.made_at) {
    return @expect_carved(verse, @model.next_start(), was_overtaken: true)
  }

  start = @model.booked_start(seen) else return @expect_fresh_preview(verse)
  @expect_carved(verse, start)
  @promises[@line_count] = seen.words
}

fn Game.expect_carved(edit self, verse: Verse, start: Int, was_overtaken: Bool = false) {
  var tx = Tx.for_test()
  @line_count += 1
  number = @line_count
  @carved.push(verse)
  @compare_after([verse.author], (wall, model) => {
    found_before = model.sightings.size
    model.write(verse, start, number)
    found = model.sightings[found_before..]

    :carved(push) = wall.write(edit tx, verse) else panic("the line wasn't carved")
    expect matches(push.own_words, found.filter(it => it.line_number == number))
    expect push.older_word_count == found.count(it => it.line_number != number)
    expect push.was_overtaken == was_overtaken
  })

  @pondered.retain((other, _) => other != verse and @here.has(other.author))
}

fn Game.expect_fresh_preview(edit self, verse: Verse) {
  var tx = Tx.for_test(), words = List<Word>()
  @compare_after([verse.author], (wall, _) => {
    :out_of_date(fresh) = wall.write(edit tx, verse) else panic("the line got no fresh preview")
    words = fresh.words
  })

  @pondered[verse] = @model.see(words, was_held_back: true)
}

fn Game.preview_and_write(edit self, verse: Verse, ticks: Int, rival: Draft?) {
  @ponder(verse)
  if rival is some(draft) { @write(draft.verse()) }
  @wait(ticks)
  @write(verse)
}

fn Game.insist(edit self, verse: Verse, delays: [Delay]) {
  @ponder(verse)
  for delay in delays {
    if delay.line is some(draft) { @write(draft.verse()) }
    @wait(delay.ticks)
    @write(verse)
    if not @pondered.has(verse) { return }
  }
}

fn Game.write_pondered(edit self, choice: u8, reconnect_first: Bool) {
  if @pondered.is_empty() { return }
  verse = @pondered.keys()[choice % @pondered.size]
  if reconnect_first { @leave(verse.author) }
  @write(verse)
}

// Turns every page, as a reader would.
fn Game.read_poem(self) -> List<Text> {
  var lines = List<Text>()
  for first in 1..=@wall.poem.stanza_count() by 4 { lines.append(@wall.poem.page(first)) }
  lines
}

// Every line can be read back, with the words that it has made so far.
fn Game.compare_lines(self) {
  for index, verse in @carved {
    page = @wall.archive.page(verse.author, from: index + 1)
    expect page.total == @carved.count(other => other.author == verse.author)
    carving = page.carvings[0]
    expect carving.number == index + 1 and carving.verse == verse
    made = @model.sightings.filter(it => it.line_number == carving.number)
    expect matches(@wall.words_of(carving), made)
  }
}

// Plays until the stone is empty again, and then holds the poem and each preview to what happened.
fn play(moves: [Move], rest: Rest? = none) -> Game {
  var game = Game { wall: new(dictionary.parse(listed.join("\n")), rest), model: Model { rest } }
  for move in moves {
    match move {
      :wait(ticks) => game.wait(ticks)
      :write(draft) => game.write(draft.verse())
      :preview(draft, ticks, rival) => game.preview_and_write(draft.verse(), ticks, rival)
      :ponder(draft) => game.ponder(draft.verse())
      :write_pondered(choice, reconnect_first) => game.write_pondered(choice, reconnect_first)
      :insist(draft, delays) => game.insist(draft.verse(), delays)
      :leave(player) => game.leave(player.name)
      :restart(from_whole) => game.restart(from_whole)
      :restart_with(other) => game.restart_with(other)
    }

    expect view.verses(game.wall.stone) == game.model.verses()
  }

  game.compare_lines()
  if game.model.rest is not none { game.restart_with(rest: none) }
  game.wait(336)
  game.compare_lines()
  expect game.wall.stone.slots.all(slot => slot is none)
  expect game.read_poem() == game.model.poem()
  for number, words in game.promises {
    expect matches(words, game.model.sightings.filter(it => it.line_number == number))
  }

  game
}

test "the wall agrees with the model, and previews come true" (moves: [Move; 12]) {
  set_time_limit(120s)
  _ = play(moves)
}

test "they agree on a stone that rests" (rest: ShortRest, moves: [Move; 8]) {
  set_time_limit(120s)
  _ = play(moves, rest)
}

test "they agree on a preview, however the rest changes before its line is written" {
  set_time_limit(120s)
  mine = Draft { player: :bo, pieces: [:a, :b, :ab], repeats: 4 }
  other = Draft { player: :ann, pieces: [:ba, :a, :b], repeats: 3 }
  rests: List<ShortRest?> = [none, 2, 12, 13]
  retry: Move = :write_pondered(0, false)
  before: List<Move> = [:write(other), :wait(each(0, 2)), :ponder(mine)]
  after: List<Move> = [:restart_with(rests[each(0..4)]), :wait(each(0, 3, 13)), retry, retry]
  _ = play(before + after, rests[each(0..4)])
}

test "they agree on a full stone, with words that reach from the hub to the rim" {
  game = play(List.filled_by(12, i => {
    draft = Draft { player: Player.all[i % 3], pieces: [:a, :b, :ab], repeats: 15 }
    :preview(
      Draft { ..draft, pieces: if i % 4 == 0 { draft.pieces } else { [:a, :a, :ba] } },
      i,
      none,
    )
  }))

  expect game.model.sightings.any(it => it.text.size == 7)
  expect game.promises.size == 12
}

test "they agree on a held-back line, whoever writes before each try and however late it is" {
  mine = Draft { player: :bo, pieces: [:a, :b, :ab], repeats: 4 }
  other = Draft { player: :ann, pieces: [:ba, :a, :b], repeats: 3 }
  lines: List<Draft?> = [none, other, Draft { ..other, player: :bo }]
  _ = play([
    :write(other),
    :insist(mine, [
      Delay { line: other, ticks: 0 },
      Delay { line: lines[each(0..3)], ticks: each(12, 13) },
      Delay { line: lines[each(0..3)], ticks: 0 },
    ]),
  ])
}

test "they agree on a warned line, wherever two restarts come" {
  mine = Draft { player: :bo, pieces: [:a, :b, :ab], repeats: 4 }
  other = Draft { player: :ann, pieces: [:ba, :a, :b], repeats: 3 }
  retry: Move = :write_pondered(0, false)
  var moves: List<Move> = [:ponder(mine), :write(other), retry, :write(other), retry, retry]
  position = each(1..5)
  moves.insert(position + each(0, 1), :restart(each(false, true)))
  moves.insert(position, :restart(each(false, true)))
  _ = play(moves)
}

test "a watcher misses nothing of a push that makes over a thousand words" {
  by_bo = Draft { player: :bo, pieces: [:a, :a, :ab], repeats: 14 }
  by_ann = Draft { player: :ann, pieces: [:a, :a, :a], repeats: 8 }
  _ = play([
    :write(Draft { ..by_bo, repeats: 11 }),
    :write(by_ann),
    :write(Draft { ..by_ann, repeats: 2 }),
    :write(by_bo),
  ])
}

// ## A crowded wall

type Room = Int where 0 <= it <= 3
type Guest = Int where 0 <= it <= 5
type Visit = previews | writes | previews_and_stays

test "whatever others have left behind, a newcomer's line is in by its second write" (
  room: Room,
  visits: [(Guest, Visit); 8],
  reconnects: Bool,
) {
  var crowded = Wall { ..new(dictionary.parse("ox")), writers: Writers.new(max_names: room) }
  var tx = Tx.for_test()
  for (number, visit) in visits {
    guest = Verse { author: "guest{number}", line: "x" }
    if not crowded.writers.is_here(guest.author) { crowded.join(guest.author) }
    if visit is :writes { _ = crowded.write(edit tx, guest) } else { _ = crowded.preview(guest) }
    if visit is not :previews_and_stays { crowded.leave(guest.author) }
  }

  verse = Verse { author: "bo", line: "moth" }
  crowded.join("bo")
  if crowded.write(edit tx, verse) is :carved(_) { return }
  if reconnects {
    crowded.leave("bo")
    crowded.join("bo")
  }

  expect crowded.write(edit tx, verse) is :carved(_)
}
