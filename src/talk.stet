// Handles one connection: it reads each line, runs its command, and sends the reply.
import net
import tasks
import server/listener
import server/rate
import ./archive { Archive }
import ./command { Command }
import ./keeper
import ./picture
import ./preview { Preview, ticks_to_decide }
import ./refusal { Refusal }
import ./stone { Spoke, spoke_count }
import ./verse { Author, Line, Verse }
import ./view
import ./wall { Push, Wall }
import ./writers

const max_line_size = 1024
const max_news_per_send = 100

// Writes from one address. It's far above what people type, and stops a flood from washing out the
// poem.
const write_pace = rate.Rate { name: "writes", n: 60, per: 1m, burst: 300 }

// Previews are counted apart, so that they can't hold up anyone's line.
const preview_pace = rate.Rate { ..write_pace, name: "previews" }

pub const options: listener.Options = listener.Options {
  idle_timeout: forever,  // A poet may think for hours. TCP keepalive drops a dead connection.
  read_timeout: 10m,
  shutdown_timeout: 4s,
  files_per_connection: 0,
  memory_per_connection: 64 << 10,
  limits: tasks.Limits { cpu: :per_slice(10s), memory: 64 << 20 },
}

// However the connection ends, its HeldName is dropped, and that frees the name.
unique type HeldName { name: Author } cleanup leave(name)

// At a shutdown, everyone stays on the wall, as after a kill. The next start has them leave in the
// order that costs the fewest previews.
fn leave(name: Author) {
  if listener.is_stopping() { return }
  keeper.change(name, must_save: false, (wall, _) => wall.leave(name))
}

// What belongs to one connection, and nobody else sees.
type Session {
  source: u64,  // stands for the client's address
  held: HeldName? = none,
  last_previewed: Line? = none,  // what a bare `write` means, until any other line is offered
  top: Spoke = 0,                // the spoke that points up in this player's view
  news_seen: Size? = none,       // none unless they're watching
  has_quit: Bool = false,
}

pub fn handle_connection(edit connection: listener.Connection) {
  var session = Session { source: connection.source() }
  connection.send(ok("this is the Spiral Inscription, so `join NAME` or ask for `help`"))
  while not session.has_quit {
    connection.send(session.take_news())
    connection.mark_idle()
    line = session.next_line(edit connection) else continue
    if line.trim().is_empty() { continue }
    reply = session.run(command.parse(line)) catch refusal { session.refuse(refusal) }
    connection.send(reply)
  }
}

// Waits for a line, or returns none if there's something else to do first.
fn Session.next_line(edit self, edit connection: listener.Connection) -> List<u8>? {
  {
    seen = @news_seen else return connection.read_line(max_line_size)
    connection.read_line_or(max_line_size, wall.news_added, () => news_count() > seen)
  } catch :too_long {
    connection.skip_line()
    connection.send(@refuse(:too_long))
    none
  }
}

fn news_count() -> Size { keeper.read(wall => wall.news.count) }

fn Session.take_news(edit self) -> Text {
  seen = @news_seen else return ""
  update = keeper.read(wall => wall.news.since(seen, max_news_per_send))
  @news_seen = seen + update.missed + update.events.size
  view.update(update).map(line => "* {line}\n").join("")
}

// A reply's body is indented, so that nothing a player writes can pass for its last line.
fn ok(summary: Str, body: [Text] = []) -> Text { "{indented(body)}ok: {summary}\n" }

fn Session.refuse(edit self, refusal: Refusal) -> Text {
  // A line that couldn't be read was still offered in place of the last one.
  if refusal is :too_long | :not_ascii | :bad_line { @last_previewed = none }
  "no: {refusal.message}\n"
}

fn indented(body: [Text]) -> Text { body.map(line => "  {line}\n").join("") }

fn Session.run(edit self, request: Command) -> Text {
  // Only `write` can move the text, and a command that just reads leaves the wall alone.
  claim Wall.tick never called
  claim if request is not :write(_) { Wall.write never called }
  claim if succeeds and request is not :write(_) | :join(_) | :preview(_) {
    keeper.change never called and keeper.make_room never called
  }

  // A line is tried once, so one that's held back waits until its writer has seen why.
  claim Session.write.calls.size <= 1

  // A connection's name is the one that it asked for, and no other command changes it.
  claim before Session.join(_, name) { request == :join(name) }
  claim if request is not :join(_) { @held?.name == (old @held)?.name }

  // The line that's previewed or written is the one that was sent.
  claim before Session.preview(_, line) { request == :preview(line) }
  claim before Session.write(_, line) {
    request is :write(given) and line == (given else old @last_previewed)
  }

  // `mine` asks for the lines of this connection's name, and `lines` for everyone's.
  claim before read_lines(author, from) {
    request == if author is none { :lines(from) } else { :mine(from) }
      and (author is none or author == (old @held)?.name)
  }

  match request {
    :join(name) => @join(name)
    :preview(line) => @preview(line)
    :write(some(line)) => @write(line)
    :write(none) => @write(@last_previewed else fail Refusal.no_preview)
    :look => @look()
    :spin(spokes) => {
      @top = (@top + spokes.floor_mod(spoke_count)) % spoke_count
      @look()
    }
    :verses => show("the lines on the stone, oldest first", wall => view.verses(wall.stone))
    :spokes => show("the spokes, from hub to rim", wall => view.spokes(wall.stone))
    :poem(from) => read_poem(from)
    :lines(from) => read_lines(none, from)
    :mine(from) => read_lines(@name(), from)
    :watch => {
      @news_seen = @news_seen else news_count()
      ok("watching")
    }
    :unwatch => {
      @news_seen = none
      ok("not watching")
    }
    :help => ok("those are the commands", command.help)
    :quit => {
      @has_quit = true
      ok("farewell")
    }
  }
}

fn Session.join(edit self, name: Author) -> Text {
  claim @held?.name == if succeeds { name } else { (old @held)?.name }
  claim before Wall.join(_, author) { author == name }

  if @held is not none { fail Refusal.already_joined }
  keeper.change(name, must_save: false, (wall, _) => wall.join(name))
  @held = HeldName { name }
  ok("welcome, {name}")
}

fn Session.name(self) -> Author { @held?.name else fail Refusal.not_joined }

// Every line that's written or previewed comes through here, once.
fn Session.sign(edit self, line: Line, pace: rate.Rate) -> Verse {
  if line != @last_previewed { @last_previewed = none }
  author = @name()
  if not rate.spend(pace, "{@source}", 1) { fail Refusal.too_fast }
  Verse { author, line }
}

fn count_words(count: Int) -> Text { count.with_noun("word", "words") }

fn summary(shown: Preview) -> Text {
  when = if shown.has_deadline { "within {ticks_to_decide} ticks" } else { "it next" }
  waiting = if shown.waiting_count == 0 {
    ""
  } else {
    ", though {shown.waiting_count} must wait for later lines"
  }

  "it would make {count_words(shown.words.size)} if you `write` {when}{waiting}"
}

fn Session.preview(edit self, line: Line) -> Text {
  claim before Wall.preview(_, verse) { verse.line == line and verse.author == (old @held)?.name }

  // A preview that was asked for starts over.
  claim before Wall.preview(_, _, is_warning) { not is_warning }

  // It's saved before it's shown.
  claim before keeper.change(author, must_save) { must_save and author == (old @held)?.name }

  verse = @sign(line, preview_pace)
  if not writers.has_room_for_a_preview() { fail Refusal.no_room }
  shown = keeper.change(verse.author, (wall, _) => wall.preview(verse))
  @last_previewed = line
  ok(summary(shown), shown.words.map(view.word))
}

fn Session.write(edit self, line: Line) -> Text {
  claim before Wall.write(_, _, verse) { verse.line == line and verse.author == (old @held)?.name }

  // Everyone who may give way for this line has done so.
  claim before Wall.write(_) { last writers.Writers.next_to_give_way returned [] }

  claim keeper.change.calls.size <= 1
  claim before keeper.change(author, must_save) { must_save and author == (old @held)?.name }

  verse = @sign(line, write_pace)
  (outcome, step) = keeper.change(verse.author, occasion: :write, (wall, tx) => {
    claim Wall.write.calls.size == 1

    (wall.write(edit tx, verse), wall.stone.steps)
  })

  @last_previewed = if outcome is :carved(_) { none } else { line }
  match outcome {
    :carved(push) => carved(line, step, push)
    :out_of_date(fresh) => not_carved("the stone has moved on since your preview", fresh)
    :maybe_forgotten(fresh) => not_carved("a preview of that line may have been forgotten", fresh)
  }
}

fn carved(line: Line, step: Size, push: Push) -> Text {
  hurried = if push.older_word_count == 0 {
    ""
  } else {
    ", which also pushed {count_words(push.older_word_count)} from older lines into the poem"
  }

  overtaken = if push.was_overtaken { ", but someone else wrote first" } else { "" }
  ok("step {step}, carved \"{line}\"{hurried}{overtaken}", push.own_words.map(view.word))
}

fn not_carved(reason: Str, fresh: Preview) -> Text {
  "{indented(fresh.words.map(view.word))}no: {reason}, and now {summary(fresh)}\n"
}

fn Session.look(self) -> Text {
  show("spoke {view.spoke_label(@top)} is at the top", wall => picture.draw(wall.stone, @top))
}

fn show(title: Str, draw: pure fn(Wall) -> List<Text>) -> Text {
  keeper.read(wall => {
    resting = if wall.is_resting() { ", and the stone is resting" } else { "" }
    ok("step {wall.stone.steps}, {title}{resting}", draw(wall))
  })
}

fn read_poem(from: Int?) -> Text {
  keeper.read(wall => {
    words = count_words(wall.poem.word_count)
    stanzas = wall.poem.stanza_count().with_noun("stanza", "stanzas")
    ok("the poem has {words} in {stanzas}", wall.poem.page(from))
  })
}

fn read_lines(author: Author?, from: Int?) -> Text {
  claim before Archive.page(_, name, number) { name == author and number == from }

  keeper.read(wall => {
    page = wall.archive.page(author, from)
    rows = page.carvings.flat_map(carving => view.carving(carving, wall.words_of(carving)))
    ok("{page.carvings.size} of {page.total} shown", rows)
  })
}

// The listener calls this whenever a connection ends, unless handle_connection returned normally.
pub fn send_goodbye(socket: net.Conn, reason: listener.EndReason) {
  match reason {
    :full => _ = Net.write(socket, "no: the wall is too crowded, so try later\n")
    :draining => _ = Net.write(socket, "* the wall is closing\n")
    :idle | :too_long | :stopped(_) | :closed | :aborted => {}
  }
}
