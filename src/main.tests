// These tests run the real main on a simulated network and clock, so a wait takes no time and a
// race can be repeated.
import runtime
import tasks
import server/scenarios { checkpoint, close, kill, power_loss, send_sigterm, start, wait }
import server/scenarios { write_bytes }
import ./command
import ./scenes/players { ask, connect, expect_carved_at, expect_rest_at, flood, hear }
import ./scenes/players { is_held_back, join, join_ann_and_bo, overtaken, preview_numbers }
import ./scenes/players { reconnect, rejoin, resting, stone_step, word_rows }
import ./scenes/samples { expect_three_lines_read_back, heron, moon, ox_and_fox, preview_an_ox }
import ./scenes/samples { rain, rain_with_words, sample_words, write_moon_and_rain }

// ## Running the server

// Unless it's told otherwise, the text only creeps when a test waits for it, and never rests.
pub fn flags(
  tick: Str = "1m",
  rest: Int? = none,
  is_saved: Bool = false,
  words_file: Str = "words.txt",
) -> List<Text> {
  var all: List<Text> = ["--listen", "127.0.0.1:8090", "--words", words_file, "--tick", tick]
  if is_saved { all += ["--data", "wall"] }
  if rest is some(count) { all += ["--rest", "{count}"] }
  all
}

// The machine has just the list in words.txt, and the scene starts the server itself.
pub fn with_machine(words: [u8], scene: fn()) {
  scenarios.run(main, autostart: false, files: [("words.txt", words)], scene)
}

pub fn with_server(words: [u8], options: [Text] = flags(), scene: fn()) {
  with_machine(words, () => {
    start(options)
    scene()
  })
}

// However the server ends, ann and bo join the next one.
pub fn restart() {
  match each("kill", "power cut", "shutdown") {
    "kill" => kill()
    "power cut" => power_loss()
    else => send_sigterm()
  }

  start([])
  rejoin()
}

pub fn kill_and_start(options: [Text]) {
  kill()
  start(options)
  rejoin()
}

pub fn files_on_disk() -> Map<Text, List<u8>> {
  scenarios.main_host().edit_disk(disk => disk.files)
}

// ## Connections

test "a name belongs to one connection until it leaves" with scenarios {
  with_server(ox_and_fox, () => {
    join("ann")
    expect ask("ann", "join bo") == "no: you have already joined\n"

    connect("other")
    expect ask("other", "join ANN") == "no: someone here has that name\n"
    close("ann")
    wait(1s)
    expect ask("other", "join ANN") == "ok: welcome, ann\n"
  })
}

test "of those who ask for a name at once, one gets it" with scenarios {
  with_server(ox_and_fox, () => {
    for i in 0..3 { connect("client-{i}") }
    replies = simulate(only: [], () => tasks.map_index(3, i => ask("client-{i}", "join ann")))
    expect replies.count(reply => reply == "ok: welcome, ann\n") == 1
  })
}

test "a mistake leaves the connection open, and quit closes it" with scenarios {
  with_server(ox_and_fox, () => {
    connect("a")
    expect ask("a", "") == ""
    expect ask("a", "dance") == "no: that isn't a command, so try `help`\n"
    expect ask("a", "x".repeat(5000)) == "no: that is far too long to be a command\n"
    expect ask("a", "help\r").contains("  join NAME")

    reply = write_bytes("a", "quit\nhelp\n", 1s)
    expect reply.bytes() == "ok: farewell\n"
    expect reply.is_closed()
  })
}

test "a shutdown says goodbye, and doesn't wait for an idle player" with scenarios {
  with_server(ox_and_fox, () => {
    join("ann")
    since = checkpoint()
    send_sigterm()
    expect since.exit_codes() == [0]
    expect checkpoint().at - since.at < 1000
    expect write_bytes("ann", "", 1s).bytes() == "* the wall is closing\n"
  })
}

test "the server won't start with a tick of no time, or with no word to find" with scenarios {
  (words, options, reason) =
    each(("ox\n", "--tick 0s", "more than 0s"), ("a\nlanterns\n", "", "no word of 2 to 7"))
  with_machine(words, () => {
    outcome = scenarios.run_command("--listen 127.0.0.1:8090 --words words.txt {options}")
    expect outcome.exit_code == 2 and outcome.stderr.contains(reason)
  })
}

test "the server says why if its word list is missing, or its address is in use" with scenarios {
  with_server(ox_and_fox, () => {
    (options, reason) = each(
      ("--listen 127.0.0.1:8091 --words missing.txt", "missing.txt"),
      ("--listen 127.0.0.1:8090 --words words.txt", "in use"),
    )
    outcome = scenarios.run_command(options)
    expect outcome.exit_code == 1 and outcome.stderr.contains(reason)
  })
}

test "a player who hasn't joined is told what's wrong with a command first" with scenarios {
  with_server(sample_words, () => {
    connect("a")
    expect ask("a", "mine x") == "no: that needs a whole number\n"
    expect ask("a", "preview x") == "no: `join NAME` first\n"
    expect ask("a", "preview") == "no: a line is 1 to 60 characters\n"
    expect ask("a", "write") == "no: give a line, or `preview` one first\n"
    expect ask("a", "unwatch") == "ok: not watching\n"
  })
}

// ## Writing

test "a line goes in at the hub, and each tick moves it outward" with scenarios {
  with_server(ox_and_fox, () => {
    join("ann")
    expect ask("ann", "write Moth") == "ok: step 6, carved \"moth\"\n"
    expect ask("ann", "spokes").starts_with("   1  h......  ann\n   2  t......  ann\n")

    wait(1m)
    expect ask("ann", "spokes").starts_with("   1  .......\n   2  h......  ann\n")
    expect ask("ann", "verses") == "  ann: moth\nok: step 7, the lines on the stone, oldest first\n"
  })
}

test "a run of spaces counts as one of a line's 60 characters" with scenarios {
  with_server(sample_words, () => {
    join("ann")
    expect ask("ann", "WRITE O   Moon,{" ".repeat(70)}RISE!")
      == "ok: step 15, carved \"o moon, rise!\"\n"
    expect ask("ann", "mine -3") == "  (1) ann: o moon, rise!\nok: 1 of 1 shown\n"
  })
}

test "anyone may read, but a writer needs a name" with scenarios {
  with_server(ox_and_fox, () => {
    connect("a")
    expect ask("a", "write moth") == "no: `join NAME` first\n"
    expect ask("a", "verses") == "ok: step 0, the lines on the stone, oldest first\n"
  })
}

test "lines that are written at once aren't mixed" with scenarios {
  with_server(ox_and_fox, () => {
    names = ["ann", "bo", "cy"]
    for name in names { join(name) }
    _ = simulate(only: [], () => tasks.map(names, name => ask(name, "write {name} was here")))

    expect ask("ann", "verses").lines().sorted()[..3]
      == ["  ann: ann was here", "  bo: bo was here", "  cy: cy was here"]
  })
}

// ## Harvesting

// The last o goes in 12 steps after the x, which is one turn at the first spoke.
test "a push harvests a word that two authors share" with scenarios {
  with_server(ox_and_fox, () => {
    join_ann_and_bo()
    _ = ask("ann", "write box")
    expect ask("bo", "write hello echo")
      == "  ox       step 17, spoke 1, by bo, ann\nok: step 17, carved \"hello echo\"\n"
  })
}

test "an author can't make a word alone, even by coming back" with scenarios {
  with_server(ox_and_fox, () => {
    join("ann")
    _ = ask("ann", "write box")
    close("ann")
    wait(1s)

    connect("again")
    _ = ask("again", "join Ann")
    expect ask("again", "write hello echo") == "ok: step 17, carved \"hello echo\"\n"
  })
}

test "the poem gathers words from pushes and from ticks, once each" with scenarios {
  with_server(ox_and_fox, () => {
    join_ann_and_bo()
    expect ask("ann", "poem") == "ok: the poem has 0 words in 0 stanzas\n"
    expect ask("ann", "poem 1") == "no: the poem has no such stanza\n"

    _ = ask("ann", "write box")
    _ = ask("bo", "write hello echo")
    expect ask("ann", "poem") == "  (1)\n    ox\nok: the poem has 1 word in 1 stanza\n"

    // This o is 13 steps from the x, so they meet on the second spoke, a tick later.
    _ = ask("ann", "write box")
    _ = ask("bo", "write hello, echo")
    expect ask("ann", "poem").contains("    ox\n")
    wait(1m)
    expect ask("ann", "poem").contains("    ox ox\n")
  })
}

// ## Looking

test "a spin turns only that player's view" with scenarios {
  with_server(ox_and_fox, () => {
    join("ann")
    connect("bo")
    _ = ask("ann", "write the moon is a slow wheel")
    upright = ask("bo", "look")
    expect upright.ends_with("ok: step 26, spoke 1 is at the top\n")

    expect ask("ann", "spin").ends_with("spoke 2 is at the top\n")
    expect ask("ann", "spin -3").ends_with("spoke 11 is at the top\n")
    expect ask("bo", "look") == upright
    expect ask("ann", "spin {Int.max_value()}").ends_with("spoke 6 is at the top\n")
    expect ask("ann", "spin 7") == upright
  })
}

// ## Previews

test "a preview comes true, however many of its ticks the writer takes" with scenarios {
  with_server(ox_and_fox, () => {
    preview_an_ox()
    wait(1m * each(0, 1, 12))
    expect ask("bo", each("write", "write OO"))
      == "  ox       step 19, spoke 2, by bo, ann\nok: step 19, carved \"oo\"\n"

    // A later line brings the second word sooner, and can't spoil it.
    expect ask("ann", "write hush")
      == "ok: step 25, carved \"hush\", which also pushed 1 word from older lines into the poem\n"
    expect ask("bo", "poem").contains("    ox ox\n")
    expect ask("bo", "write") == "no: give a line, or `preview` one first\n"
  })
}

test "previews change nothing, and the writer may go back to an earlier one" with scenarios {
  with_server(ox_and_fox, () => {
    preview_an_ox()
    before = ask("ann", "look")
    wait(1s)
    _ = ask("bo", "preview another thought")
    _ = ask("ann", "preview of foxes")
    expect ask("ann", "look") == before
    expect ask("ann", "poem") == "ok: the poem has 0 words in 0 stanzas\n"

    wait(1m)
    _ = ask("bo", "preview and a third")
    expect ask("bo", "write oo").starts_with("  ox       step 19, spoke 2")
  })
}

test "a line whose preview is out of date gets a new one, and isn't carved" with scenarios {
  with_server(ox_and_fox, () => {
    preview_an_ox()
    match each("too late", "ann", "bo") {
      "too late" => wait(13m)
      writer => _ = ask(writer, "write a")
    }

    fresh = ask("bo", "write oo").lines().map(line => "{line}")
    expect fresh[2].starts_with("no: the stone has moved on since your preview")
    expect not ask("bo", "verses").contains("oo")

    expect ask("bo", "write").contains("carved \"oo\"")
    _ = ask("ann", "write {"-".repeat(60)}")
    expect ask("bo", "poem").contains("    ox ox\n")
  })
}

test "a bare write doesn't carve an old draft when the new one was refused" with scenarios {
  with_server(ox_and_fox, () => {
    join("ann")
    _ = ask("ann", "preview a first draft")
    expect ask("ann", "preview it’s better now").starts_with("no: the stone takes only")
    expect ask("ann", "write") == "no: give a line, or `preview` one first\n"

    // The old draft still has its place, if it's asked for by name.
    expect ask("ann", "write a first draft") == "ok: step 25, carved \"a first draft\"\n"
  })
}

test "a bare write never means an earlier line than the last one that was offered" with scenarios {
  with_server(ox_and_fox, () => {
    preview_an_ox()
    verb = each("preview", "write")
    line = each("a".repeat(61), "a".repeat(5000), "zoë", "too fast")
    if line == "too fast" { _ = flood("ann", "{verb} a", 301) }
    expect ask("bo", "{verb} {line}").starts_with("no: ")

    wait(1s)
    expect ask("bo", "write") == "no: give a line, or `preview` one first\n"
  })
}

test "a mistake that offers no other line leaves a bare write its meaning" with scenarios {
  with_server(ox_and_fox, () => {
    preview_an_ox()
    mistake = each("wirte", "poem 9", "spin x", "join cy", "write")
    if mistake == "write" { _ = flood("ann", "write a", 301) }
    expect ask("bo", mistake).starts_with("no: ")

    wait(2s)
    if mistake == "write" {
      expect ask("bo", "write").contains("no: the stone has moved on")
    }

    expect ask("bo", "write").contains("carved \"oo\"")
  })
}

test "a preview comes true after its writer reconnects" with scenarios {
  with_server(ox_and_fox, () => {
    preview_an_ox()
    reconnect("bo")
    wait(1m * each(0, 12))
    expect ask("bo", "write oo")
      == "  ox       step 19, spoke 2, by bo, ann\nok: step 19, carved \"oo\"\n"
  })
}

test "a writer who comes back too late gets a fresh preview" with scenarios {
  with_server(ox_and_fox, () => {
    preview_an_ox()
    close("bo")
    wait(each(13m, 400m))
    join("bo")
    expect ask("bo", "write oo").contains("no: the stone has moved on since your preview")
  })
}

test "a preview keeps a place only for its own line and its own author, once" with scenarios {
  with_server(ox_and_fox, () => {
    preview_an_ox()
    match each("author", "line", "twice") {
      "author" => {
        expect ask("ann", "write oo") == "ok: step 9, carved \"oo\"\n"
      }
      "line" => {
        expect ask("bo", "write uu") == "ok: step 9, carved \"uu\"\n"
      }
      else => {
        _ = ask("bo", "write oo")
        expect ask("bo", "write oo").contains("ok: step 23, carved \"oo\"")
      }
    }
  })
}

test "of those who preview together and then write at once, one gets the place" with scenarios {
  with_server(ox_and_fox, () => {
    names = ["ann", "bo", "cy"]
    for name in names {
      join(name)
      _ = ask(name, "preview mine")
    }

    replies = simulate(only: [], () => tasks.map(names, name => ask(name, "write")))
    expect replies.count(reply => reply == "ok: step 16, carved \"mine\"\n") == 1
    expect replies.count(reply => reply.starts_with("no: the stone has moved on")) == 2
  })
}

test "others who preview, spin and come and go at the same time can't spoil a preview"
    with scenarios {
  with_server(ox_and_fox, () => {
    preview_an_ox()
    connect("cy")
    scripts = [
      ("ann", ["preview oo", "spin", "preview box"]),
      ("bo", ["preview another", "write oo"]),
      ("cy", ["join cy", "preview oo", "quit"]),
    ]
    replies = simulate(only: [], () => tasks.map(scripts, ((name, lines)) => {
      lines.map(line => ask(name, line))
    }))

    expect replies.all(script => script.all(reply => not reply.contains("no: ")))
    expect replies[1][1] == "  ox       step 19, spoke 2, by bo, ann\nok: step 19, carved \"oo\"\n"
  })
}

// ## Lines that were held back

fn held_back_with(word_count: Int) -> Text {
  "no: the stone has moved on since your preview, and now it would make {word_count} words"
    + " if you `write` within 12 ticks\n"
}

// Ends at step 73, where ann has spoiled bo's preview of `rain` and his line has been held back.
fn hold_rain_back() {
  join_ann_and_bo()
  _ = ask("ann", "write {moon}")
  _ = ask("bo", "preview {rain}")
  expect ask("ann", "write {heron}").contains("ok: step 73, carved")
  expect ask("bo", "write").ends_with(held_back_with(8))
}

// This is bo's reply if ann has written just "and waits" since his warning.
fn expect_rain_overtaken(reply: Str) {
  expect word_rows(reply) == [
    "rate     step 101, spoke 2, by bo, ann",
    "tear     step 107, spoke 2, by bo, ann",
    "test     step 121, spoke 5, by bo, ann",
    "awe      step 126, spoke 7, by bo, ann",
  ]
  expect reply.ends_with("\nok: step 126, carved \"{rain}\", but someone else wrote first\n")
}

test "a held-back line is carved at once if someone else writes first again" with scenarios {
  with_server(sample_words, () => {
    hold_rain_back()
    expect ask("ann", "write and waits").contains("ok: step 84, carved")
    expect_rain_overtaken(ask("bo", each("write", "write {rain}")))
  })
}

test "a held-back line goes where its fresh preview said if nobody else writes" with scenarios {
  with_server(sample_words, () => {
    hold_rain_back()
    reply = ask("bo", "write")
    expect word_rows(reply)
      == ["ash      step 94, spoke 9, by bo, ann", "the      step 108, spoke 4, by bo, ann"]
    expect reply.ends_with("\nok: step 125, carved \"{rain}\"\n")
  })
}

test "asking for a preview starts over, so the line can be held back once more" with scenarios {
  with_server(sample_words, () => {
    hold_rain_back()
    _ = ask("bo", "preview {rain}")
    _ = ask("ann", "write and waits")
    expect ask("bo", "write").ends_with(held_back_with(9))
    expect_carved_at(136, rain, ask("bo", "write"))
  })
}

test "a writer's own line holds back the one that they were warned of again" with scenarios {
  with_server(sample_words, () => {
    hold_rain_back()
    _ = ask("bo", "write and waits")
    expect is_held_back(ask("bo", "write {rain}"))
    expect_carved_at(136, rain, ask("bo", "write"))
  })
}

test "a writer who is too late is held back again, and that is a warning too" with scenarios {
  with_server(sample_words, () => {
    hold_rain_back()
    wait(13m)
    expect is_held_back(ask("bo", "write"))
    _ = ask("ann", "write and waits")
    reply = ask("bo", "write")
    expect reply.contains("ok: step 139, carved") and reply.ends_with("{overtaken}\n")
  })
}

test "each line has its own warning" with scenarios {
  with_server(sample_words, () => {
    hold_rain_back()
    _ = ask("bo", "preview reeds")
    _ = ask("ann", "write and waits")
    expect is_held_back(ask("bo", "write reeds"))
    expect_rain_overtaken(ask("bo", "write {rain}"))
  })
}

test "a warning belongs to the name, and outlasts its connection" with scenarios {
  with_server(sample_words, () => {
    hold_rain_back()
    expect ask("bo", "quit") == "ok: farewell\n"
    reconnect("bo")
    _ = ask("ann", "write and waits")
    expect_rain_overtaken(ask("bo", "write {rain}"))
  })
}

test "once someone else has written, no wait or line of the writer's own holds it back"
    with scenarios {
  with_server(sample_words, () => {
    hold_rain_back()

    // After 400 ticks, ann's line has left the rim.
    (before, after) = each((0, 1), (13, 0), (0, 400))
    wait(1m * before)
    _ = ask("ann", "write and waits")
    wait(1m * after, jumps: 500)  // With fewer jumps than ticks, some would be missed.
    _ = ask("bo", "write reeds")

    reply = ask("bo", "write {rain}")
    expect reply.contains("ok: step {133 + before + after}, carved")
    expect reply.ends_with("{overtaken}\n")

    // That has used the warning up.
    expect_carved_at(175 + before + after, rain, ask("bo", "write {rain}"))
  })
}

test "that someone else wrote first comes after the words that a line hurried" with scenarios {
  with_server(ox_and_fox, () => {
    preview_an_ox()
    _ = ask("ann", "preview hush")
    wait(13m)
    expect is_held_back(ask("ann", "write"))
    _ = ask("bo", "write a")
    _ = ask("ann", "write box")
    _ = ask("bo", "write hello, echo")
    expect ask("ann", "write hush")
      == "ok: step 45, carved \"hush\", which also pushed 1 word from older lines into the poem"
        + ", but someone else wrote first\n"
  })
}

test "a refused preview, or another name's, doesn't start a line over" with scenarios {
  with_server(sample_words, () => {
    hold_rain_back()
    _ = flood("ann", "preview {rain}", 300)
    expect flood("bo", "preview {rain}", 5).starts_with("no: the chisel")
    _ = ask("ann", "write and waits")
    expect_rain_overtaken(ask("bo", "write {rain}"))
  })
}

test "a warning goes with its preview, and then the line is carved as a new one" with scenarios {
  with_server(sample_words, () => {
    hold_rain_back()
    if each("away", "pushed out") == "away" {
      _ = ask("bo", "quit")
      _ = ask("ann", "write and waits")
      reconnect("bo")
    } else {
      preview_numbers("bo", 250)
      _ = ask("ann", "write and waits")
    }

    expect_carved_at(126, rain, ask("bo", "write {rain}"))
  })
}

test "a line that was held back because it may have been forgotten is warned too" with scenarios {
  with_server(ox_and_fox, () => {
    join_ann_and_bo()
    preview_numbers("bo", 251)
    expect ask("bo", "write 0").starts_with("no: a preview of that line may have been forgotten")
    _ = ask("ann", "write a")
    expect ask("bo", "write") == "ok: step 6, carved \"0\", but someone else wrote first\n"
  })
}

test "of those who preview and write at once, nobody is held back twice" with scenarios {
  with_server(ox_and_fox, () => {
    names = ["ann", "bo", "cy"]
    for name in names { join(name) }
    _ = simulate(only: [], () => tasks.map(names, name => {
      for number in 0..3 {
        _ = ask(name, "preview {name} {number}")
        var reply = ask(name, "write")
        if is_held_back(reply) { reply = ask(name, "write") }
        expect reply.contains("carved \"{name} {number}\"")
      }
    }))

    expect ask("ann", "verses").count("\n") == 9 + 1
  })
}

// ## Reading back

test "a line is listed with its words, even one that a later line brought" with scenarios {
  with_server(sample_words, () => {
    write_moon_and_rain()
    _ = ask("ann", "write {heron}")
    expect_three_lines_read_back()
  })
}

// The rows for these lines, if ann and bo took turns to write 111, 222 and so on.
fn digit_rows(numbers: [Int]) -> Text {
  numbers.map(n => "  ({n}) {if n % 2 == 1 { "ann" } else { "bo" }}: {n * 111}\n").join("")
}

test "lines and mine show five lines at a time, oldest first" with scenarios {
  with_server(ox_and_fox, () => {
    join_ann_and_bo()
    for n in 1..=7 {
      _ = ask(if n % 2 == 1 { "ann" } else { "bo" }, "write {n * 111}")
    }

    connect("reader")
    expect ask("reader", "lines") == "{digit_rows([3, 4, 5, 6, 7])}ok: 5 of 7 shown\n"
    expect ask("reader", "lines 2") == "{digit_rows([2, 3, 4, 5, 6])}ok: 5 of 7 shown\n"
    expect ask("reader", "lines 0") == "{digit_rows([1, 2, 3, 4, 5])}ok: 5 of 7 shown\n"
    expect ask("reader", "lines 8") == "ok: 0 of 7 shown\n"
    expect ask("ann", "mine 2") == "{digit_rows([3, 5, 7])}ok: 3 of 4 shown\n"
    expect ask("reader", "lines x") == "no: that needs a whole number\n"
    expect ask("reader", "mine") == "no: `join NAME` first\n"

    help = ask("reader", "help")
    expect help.contains("  lines [N]") and help.contains("  mine [N]")
  })
}

test "a line that was held back isn't listed until it's carved" with scenarios {
  with_server(sample_words, () => {
    hold_rain_back()
    expect ask("bo", "mine") == "ok: 0 of 0 shown\n"
    _ = ask("bo", "write")
    expect ask("bo", "mine").starts_with("  (3) bo: {rain}\n")
  })
}

test "whoever takes a name has its earlier lines too, and makes no words with them" with scenarios {
  with_server(sample_words, () => {
    join("bo")
    expect_carved_at(42, rain, ask("bo", "write {rain}"))
    _ = ask("bo", "quit")

    connect("stranger")
    expect ask("stranger", "join bo") == "ok: welcome, bo\n"
    expect_carved_at(53, "not by bo", ask("stranger", "write not by bo"))
    expect ask("stranger", "mine") == "  (1) bo: {rain}\n  (2) bo: not by bo\nok: 2 of 2 shown\n"
  })
}

// ## Restarts

test "after a restart the wall goes on where it stopped, whatever the tick" with scenarios {
  with_server(sample_words, flags(is_saved: true), () => {
    write_moon_and_rain()
    kill()
    wait(5m)
    start(flags(tick: "10s", is_saved: true))
    rejoin()
    expect ask("ann", "verses")
      == "  ann: {moon}\n  bo: {rain}\nok: step 93, the lines on the stone, oldest first\n"
    expect ask("ann", "poem") == "  (1)\n    the\nok: the poem has 1 word in 1 stanza\n"

    wait(300s)
    restart()
    expect ask("ann", "verses").contains("ok: step 123, ")
    expect ask("ann", "poem") == "  (1)\n    the sea\nok: the poem has 2 words in 1 stanza\n"
    expect ask("ann", "lines 2") == "{rain_with_words}ok: 1 of 2 shown\n"
  })
}

test "a preview outlasts a restart, but a bare write needs one on its connection" with scenarios {
  with_server(sample_words, flags(is_saved: true), () => {
    join_ann_and_bo()
    _ = ask("ann", "write {moon}")
    _ = ask("bo", "preview {rain}")
    restart()
    expect ask("bo", "write") == "no: give a line, or `preview` one first\n"
    expect ask("bo", "write {rain}")
      == "  the      step 91, spoke 11, by bo, ann\nok: step 93, carved \"{rain}\"\n"
  })
}

// Saved by the last build without `--rest`, after ann wrote `moon` and bo previewed `rain`. Most of
// the log's unused room has been cut off.
const wall_before_rest: [(Str, [u8])] = embed "wall_before_rest/"

fn copy_wall_before_rest() {
  for (name, contents) in wall_before_rest { scenarios.write_file("wall/{name}", contents) }
}

test "a folder from before `--rest` opens, and its preview still has its place" with scenarios {
  with_machine(sample_words, () => {
    copy_wall_before_rest()
    start(flags(is_saved: true))
    join("bo")
    wait(1m * each(0, 12))
    expect ask("bo", "write {rain}")
      == "  the      step 91, spoke 11, by bo, ann\nok: step 93, carved \"{rain}\"\n"
  })
}

test "a warning outlasts a restart" with scenarios {
  with_server(sample_words, flags(is_saved: true), () => {
    hold_rain_back()
    restart()
    _ = ask("ann", "write and waits")
    if each(false, true) { restart() }
    expect_rain_overtaken(ask("bo", "write {rain}"))
  })
}

// What a player is doing as the server is told to stop.
type Pose = idle | typing | watching | not_reading

test "a clean stop leaves the folder just as a kill would" with scenarios {
  set_time_limit(120s)
  with_server(sample_words, flags(tick: "100ms", is_saved: true), () => {
    join_ann_and_bo()

    // Comings and goings are saved by the hundred.
    for number in 0..each(0, 120) { join("guest{number}") }
    _ = ask("ann", "write {moon}")
    _ = ask("bo", "preview {rain}")
    match each(Pose.all) {
      :idle => {}
      :typing => _ = write_bytes("ann", "write slow", 10ms)
      :watching => _ = ask("ann", "watch")
      :not_reading => _ = write_bytes("ann", "look\n".repeat(500), 0s)
    }

    before = files_on_disk()
    send_sigterm()
    expect files_on_disk() == before
  })
}

test "a warning that was lost while its writer was away doesn't come back" with scenarios {
  with_server(sample_words, flags(is_saved: true), () => {
    hold_rain_back()
    if each("quit", "lost at a restart") == "quit" {
      _ = ask("bo", "quit")
    } else {
      kill()
      start([])
      close("ann")
      join("ann")
    }

    _ = ask("ann", "write and waits")
    restart()
    expect_carved_at(126, rain, ask("bo", "write {rain}"))
  })
}

test "a restart doesn't change which preview is forgotten next, or that one was" with scenarios {
  with_server(sample_words, flags(is_saved: true), () => {
    join_ann_and_bo()
    preview_numbers("ann", 251)
    restart()
    expect ask("ann", "write 0").starts_with("no: a preview of that line may have been forgotten")
    expect ask("ann", "write 2") == "ok: step 13, carved \"2\"\n"
    expect ask("ann", "write 1").starts_with("no: a preview of that line may have been forgotten")
  })
}

test "lines are read back after a restart" with scenarios {
  with_server(sample_words, flags(is_saved: true), () => {
    write_moon_and_rain()
    restart()
    _ = ask("ann", "write {heron}")
    expect_three_lines_read_back()
  })
}

test "without --data, a restart begins a new wall, and no file is made" with scenarios {
  with_server(ox_and_fox, () => {
    join_ann_and_bo()
    _ = ask("ann", "write {moon}")
    expect ask("ann", "mine") == "  (1) ann: {moon}\nok: 1 of 1 shown\n"
    restart()
    expect ask("ann", "verses").starts_with("ok: step 0, ")
    expect ask("ann", "lines") == "ok: 0 of 0 shown\n"
    expect scenarios.main_host().edit_disk(disk => disk.files.keys()) == ["words.txt"]
  })
}

// ## Refusing to start

fn expect_refusal(reason: Str, options: Str = "--words words.txt --data wall") {
  before = files_on_disk()
  outcome = scenarios.run_command("--listen 127.0.0.1:8091 {options}")
  expect outcome.exit_code == 1 and outcome.stderr.contains(reason)
  expect files_on_disk() == before
}

test "a folder belongs to one server at a time, and to its word list" with scenarios {
  with_server(sample_words, flags(is_saved: true), () => {
    join("ann")
    _ = ask("ann", "write {moon}")
    expect_refusal("another server is using the folder")
    expect ask("ann", "preview {heron}").contains("ok: ")
    kill()

    words = sample_words.utf8_lossy().lines().map(word => "{word}")
    scenarios.write_file("fewer.txt", words.filter(word => word != "sea").join("\n"))
    expect_refusal("the word list differs", "--words fewer.txt --data wall")

    scenarios.write_file("same.txt", (words.reversed() + ["a", words[0]]).join("\n").upper_ascii())
    start(flags(is_saved: true, words_file: "same.txt"))
    connect("reader")
    expect ask("reader", "verses")
      == "  ann: {moon}\nok: step 41, the lines on the stone, oldest first\n"
  })
}

test "a wall that's damaged, or isn't there, is left alone" with scenarios {
  with_server(sample_words, flags(is_saved: true), () => {
    write_moon_and_rain()
    kill()

    var saved = scenarios.read_file_bytes("wall/wall.0") else panic("the wall wasn't saved")
    saved[(saved.find_bytes("slow wheel") else panic("the line wasn't saved"))] = 'g'
    scenarios.write_file("wall/wall.0", saved)
    expect_refusal("can't read or write the wall")
    expect_refusal("can't read or write the wall", "--words words.txt --data words.txt")

    scenarios.write_file("letters/ann.txt", "dear bo")
    expect_refusal("can't read a wall", "--words words.txt --data letters")
  })
}

test "a folder with just hidden files and lost+found begins a new wall" with scenarios {
  with_machine(sample_words, () => {
    scenarios.write_file("wall/.keep", "")
    scenarios.main_host().edit_disk(disk => { disk.folders["wall/lost+found"] = true })
    start(flags(is_saved: true))
    join("ann")
    expect_carved_at(41, moon, ask("ann", "write {moon}"))

    kill()
    start([])
    connect("reader")
    expect ask("reader", "lines") == "  (1) ann: {moon}\nok: 1 of 1 shown\n"
    expect files_on_disk().has("wall/.keep")
    expect scenarios.main_host().edit_disk(disk => disk.folders.has("wall/lost+found"))
  })
}

test "a server that can't write doesn't start, and the wall waits for one that can" with scenarios {
  with_server(sample_words, flags(is_saved: true), () => {
    write_moon_and_rain()
    kill()

    scenarios.set_disk_fault(each(:full, :error))
    outcome = scenarios.run_command(flags(is_saved: true).join(" "))
    expect outcome.exit_code == 1 and outcome.stderr.contains("can't read or write the wall")

    scenarios.set_disk_fault(:ok)
    start([])
    rejoin()
    _ = ask("ann", "write {heron}")
    expect_three_lines_read_back()
  })
}

// ## Crashes

test "if a save fails, the server stops before anyone sees the change" with scenarios {
  with_server(sample_words, flags(is_saved: true), () => {
    write_moon_and_rain()
    _ = ask("bo", "watch")
    since = checkpoint()
    scenarios.set_disk_fault(:error)
    match each("write", "preview", "tick") {
      "tick" => wait(1m)
      verb => { expect ask("ann", "{verb} {heron}") == "" }
    }

    expect hear("bo") == ""
    expect since.exit_codes() == [1] and since.was_logged("the wall can't be saved")

    scenarios.set_disk_fault(:ok)
    power_loss()
    start([])
    rejoin()
    expect ask("ann", "verses").contains("ok: step 93, ")
  })
}

test "whatever fails, nothing that was shown is taken back or repeated" with scenarios {
  set_time_limit(120s)

  // Recovery can take a minute, in which no line may leave the rim.
  with_server(sample_words, flags(tick: "1s", is_saved: true), () => {
    join_ann_and_bo()
    connect("cy")
    _ = ask("cy", "watch")
    _ = ask("ann", "write {moon}")

    // A blank line stands for listening, which lasts for a tick.
    scripts = [("ann", ["write {heron}"]), ("bo", ["write {rain}", "verses"]), ("cy", ["", "look"])]
    shown = simulate(() => tasks.map(scripts, ((name, lines)) => {
      lines.map(line => if line == "" { hear(name) } else { ask(name, line) }).join("")
    }))

    told = shown.join("") + hear("cy")

    power_loss()
    start(flags(tick: "1h", is_saved: true))
    connect("reader")
    kept = ask("reader", "lines")
    expect kept.count(moon) == 1
    for line in [rain, heron] {
      expect kept.count(line) == 1 or (kept.count(line) == 0 and not told.contains("\"{line}\""))
      expect ask("reader", "verses").contains(line) == kept.contains(line)
    }

    words = word_rows(kept)
    expect Set.of(words).size == words.size and word_rows(told).all(word => words.has(word))
    expect ask("reader", "poem").contains("the poem has {words.size} word")
    expect told.lines().all(row => stone_step(row) <= stone_step(ask("reader", "verses")))
  })
}

test "a crash while a wall is first made or loaded is no reason to refuse it" with scenarios {
  with_machine(sample_words, () => {
    is_new = each(true, false)
    if not is_new {
      start(flags(is_saved: true))
      write_moon_and_rain()
      kill()
    }

    simulate(() => start(flags(tick: "1h", is_saved: true)))
    power_loss()
    start([])
    connect("reader")
    expect stone_step(ask("reader", "verses")) == if is_new { 0 } else { 93 }
  })
}

fn folder_size() -> Int { files_on_disk().values().sum(contents => contents.size) }

// A stone full of letters with a long name makes large records, so a few lines fill the log.
test "a crash while the whole wall takes the place of its records loses nothing" with scenarios {
  set_time_limit(120s)
  with_server(sample_words, flags(tick: "1h", is_saved: true), () => {
    write_moon_and_rain()
    _ = ask("bo", "preview reeds")
    name = "z".repeat(16)
    line = "z".repeat(60)
    join(name)
    _ = flood(name, "write {line}", 34)
    expect folder_size() > 250_000

    var reply = ""
    if each("no faults", "faults") == "faults" {
      reply = simulate(() => ask(name, "write {line}"))
    } else {
      reply = ask(name, "write {line}")
      expect folder_size() < 50_000
    }

    power_loss()
    start([])
    rejoin()
    expect ask("bo", "mine") == "{rain_with_words}ok: 1 of 1 shown\n"
    expect is_held_back(ask("bo", "write reeds"))
    step = stone_step(ask("bo", "verses"))
    expect step == 93 + 35 * 62 or (step == 93 + 34 * 62 and not reply.contains("ok: "))
    expect ask("bo", "lines").ends_with("ok: 5 of {2 + (step - 93) / 62} shown\n")
  })
}

// ## Resting

test "the stone rests when it's new and after a line, and its views say so" with scenarios {
  with_server(sample_words, flags(tick: "10ms", rest: 6), () => {
    join_ann_and_bo()
    wait(4s)
    expect ask("ann", "verses")
      == "ok: step 0, the lines on the stone, oldest first, and the stone is resting\n"
    expect ask("ann", "write {moon}") == "ok: step 39, carved \"{moon}\"\n"
    expect_rest_at(45)
    expect ask("ann", "verses").starts_with("  ann: {moon}\nok: ")
    for verb in ["look", "spin", "spokes"] { expect ask("ann", verb).ends_with("{resting}\n") }
    for verb in ["poem", "lines", "mine"] { expect not ask("ann", verb).contains(resting) }
  })
}

test "writers who come apart make words together" with scenarios {
  with_server(sample_words, flags(tick: "10ms", rest: 6), () => {
    join_ann_and_bo()
    _ = ask("ann", "write {moon}")
    expect_rest_at(45)
    expect ask("bo", "write {rain}")
      == "  awe      step 63, spoke 9, by bo, ann\nok: step 85, carved \"{rain}\"\n"
    expect_rest_at(91)
    expect_carved_at(121, heron, ask("ann", "write {heron}"))
    expect_rest_at(127)
    expect ask("ann", "lines")
      == "  (1) ann: {moon}\n  (2) bo: {rain}\n"
        + "    awe      step 63, spoke 9, by bo, ann\n"
        + "  (3) ann: {heron}\n"
        + "    reel     step 96, spoke 1, by ann, bo\n"
        + "    red      step 102, spoke 7, by ann, bo\n"
        + "    nail     step 112, spoke 5, by ann, bo\n"
        + "    oath     step 124, spoke 6, by ann, bo\n"
        + "ok: 3 of 3 shown\n"
  })
}

test "until the stone rests, a line gets its two blanks" with scenarios {
  with_server(sample_words, flags(rest: 6), () => {
    join_ann_and_bo()
    expect_carved_at(39, moon, ask("ann", "write {moon}"))
    ticks = each(0, 5)
    wait(1m * ticks)
    expect not ask("ann", "verses").contains(resting)
    expect_carved_at(81 + ticks, rain, ask("bo", "write {rain}"))
  })
}

test "the rest may be kept, changed or left out at a restart" with scenarios {
  with_server(sample_words, flags(tick: "10ms", rest: 6, is_saved: true), () => {
    join_ann_and_bo()
    _ = ask("ann", "write {moon}")
    expect_rest_at(45)
    for (rest, step) in [(6, 45), (10, 49), (2, 49)] {
      kill_and_start(flags(tick: "10ms", rest: rest, is_saved: true))
      expect_rest_at(step)
    }

    expect_carved_at(89, rain, ask("bo", "write {rain}"))
    expect_rest_at(91)
    kill_and_start(flags(is_saved: true))
    wait(3m)
    expect ask("ann", "verses").ends_with("ok: step 94, the lines on the stone, oldest first\n")
  })
}

test "the longest rest lets a line leave the rim, and the shortest doesn't" with scenarios {
  (rest, step, lines) = each((336, 375, ""), (2, 41, "  ann: {moon}\n"))
  with_server(sample_words, flags(tick: "10ms", rest: rest), () => {
    join_ann_and_bo()
    _ = ask("ann", "write {moon}")
    expect_rest_at(step)
    expect ask("ann", "verses").starts_with("{lines}ok: ")
  })
}

test "a bad rest is refused before any folder is made" with scenarios {
  with_machine(sample_words, () => {
    rest = each("1", "337", "x", "0", "-6", "6.5", "18446744073709551622", "")
    outcome = scenarios.run_command("{flags(is_saved: true).join(" ")} --rest {rest}")
    expect outcome.exit_code == 2 and outcome.stderr.contains("--rest")
    expect files_on_disk().keys() == ["words.txt"]
  })
}

test "a rest may be added to a wall that had none" with scenarios {
  with_server(sample_words, flags(is_saved: true), () => {
    join_ann_and_bo()
    expect ask("ann", "verses") == "ok: step 0, the lines on the stone, oldest first\n"
    expect_carved_at(41, moon, ask("ann", "write {moon}"))
    kill_and_start(flags(tick: "10ms", rest: 6, is_saved: true))
    expect_rest_at(47)
  })
}

test "a resting stone writes nothing to disk" with scenarios {
  with_server(sample_words, flags(tick: "10ms", rest: 6, is_saved: true), () => {
    join_ann_and_bo()
    _ = ask("ann", "write {moon}")
    expect_rest_at(45)
    before = files_on_disk()
    wait(24h * 90)
    expect_rest_at(45)
    expect files_on_disk() == before
  })
}

// Pushes the name's only line off the rim, and expects it to have made just the words shown.
fn expect_words_made(name: Str, shown: Str) {
  _ = flood("ann", "write {"-".repeat(60)}", 6)
  expect word_rows(ask(name, "mine")) == word_rows(shown)
}

test "a preview comes true before or during a rest, and lasts as long as the rest" with scenarios {
  with_server(sample_words, flags(rest: 6, is_saved: true), () => {
    join_ann_and_bo()
    _ = ask("ann", "write {moon}")
    wait(1m * each(0, 5, 6))
    shown = ask("bo", "preview {rain}")
    expect shown.starts_with("  awe      step 63, ") and shown.ends_with("`write` it next\n")

    if each(false, true) { kill_and_start([]) }
    wait(1m * each(0, 1, 40))
    expect_carved_at(85, rain, ask("bo", "write {rain}"))
    expect_words_made("bo", shown)
  })
}

test "a preview still runs out if the rest is more than 12 ticks away" with scenarios {
  with_server(sample_words, flags(rest: 13), () => {
    join_ann_and_bo()
    _ = ask("ann", "write {moon}")
    _ = ask("bo", "preview {rain}")
    wait(13m)
    expect is_held_back(ask("bo", "write"))
    expect_carved_at(92, rain, ask("bo", "write"))
  })
}

test "a warned line goes straight in on a resting stone if someone wrote first" with scenarios {
  with_server(sample_words, flags(tick: "10ms", rest: 6), () => {
    join_ann_and_bo()
    _ = ask("bo", "preview {rain}")
    _ = ask("ann", "write {moon}")
    expect_rest_at(45)
    expect is_held_back(ask("bo", "write"))
    _ = ask("ann", "write {heron}")
    expect_rest_at(81)

    reply = ask("bo", "write")
    expect stone_step(reply) == 121 and reply.ends_with("{overtaken}\n")
  })
}

test "a preview from before the rest was added keeps its place and its words" with scenarios {
  with_machine(sample_words, () => {
    copy_wall_before_rest()
    start(flags(tick: "10ms", rest: 6, is_saved: true))
    join_ann_and_bo()
    expect_rest_at(47)
    expect_carved_at(93, rain, ask("bo", "write {rain}"))
    expect_words_made("bo", rain_with_words)
  })
}

test "if the rest is left out, a line is held back once a tick passes its place" with scenarios {
  with_server(sample_words, flags(tick: "10ms", rest: 6, is_saved: true), () => {
    join_ann_and_bo()
    _ = ask("ann", "write {moon}")
    expect_rest_at(45)
    var shown = ask("bo", "preview {rain}")
    kill_and_start(flags(is_saved: true))

    is_late = each(false, true)
    if is_late {
      wait(1m)
      shown = ask("bo", "write {rain}")
      expect is_held_back(shown)
    }

    expect_carved_at(if is_late { 98 } else { 85 }, rain, ask("bo", "write {rain}"))
    expect_words_made("bo", shown)
  })
}

test "if the rest is made longer, a tick passes a preview's place" with scenarios {
  with_server(sample_words, flags(tick: "10ms", rest: 6, is_saved: true), () => {
    join_ann_and_bo()
    _ = ask("ann", "write {moon}")
    expect_rest_at(45)
    _ = ask("bo", "preview {rain}")
    kill_and_start(flags(tick: "10ms", rest: 7, is_saved: true))
    expect_rest_at(46)

    expect ask("bo", "write {rain}")
      == "  sea      step 101, spoke 5, by bo, ann\n"
        + "no: the stone has moved on since your preview, and now it would make 1 word"
        + " if you `write` it next, though 1 must wait for later lines\n"
    expect_carved_at(86, rain, ask("bo", "write"))
  })
}

test "of those who write at once on a resting stone, just one goes straight in" with scenarios {
  with_server(sample_words, flags(tick: "1h", rest: 6), () => {
    join_ann_and_bo()
    join("cy")
    replies = simulate(only: [], () => tasks.map(["ann", "bo", "cy"], it => ask(it, "write moth")))
    expect replies.map(stone_step).sorted() == [4, 10, 16]
  })
}

// ## What a preview promises

test "a preview gives no deadline if its place is where the stone rests" with scenarios {
  with_server(sample_words, flags(tick: "10ms", rest: 6), () => {
    join_ann_and_bo()
    _ = ask("ann", "write {moon}")
    expect_rest_at(45)
    expect ask("bo", "preview {rain}")
      == "  awe      step 63, spoke 9, by bo, ann\nok: it would make 1 word if you `write` it next\n"
    expect_rest_at(45)
    expect_carved_at(85, rain, ask("bo", "write"))
  })
}

test "a preview says how many of its words must wait for later lines" with scenarios {
  with_server(sample_words, flags(tick: "10ms", rest: 6), () => {
    join_ann_and_bo()
    _ = ask("ann", "write {moon}")
    expect_rest_at(45)
    _ = ask("bo", "write {rain}")
    expect_rest_at(91)
    shown = ask("ann", "preview {heron}")
    expect shown
      == "  reel     step 96, spoke 1, by ann, bo\n"
        + "  red      step 102, spoke 7, by ann, bo\n"
        + "  nail     step 112, spoke 5, by ann, bo\n"
        + "  oath     step 124, spoke 6, by ann, bo\n"
        + "  low      step 151, spoke 12, by ann, bo\n"
        + "  ash      step 152, spoke 1, by ann, bo\n"
        + "  low      step 178, spoke 9, by ann, bo\n"
        + "ok: it would make 7 words if you `write` it next, though 3 must wait for later lines\n"

    _ = ask("ann", "write")
    expect_rest_at(127)
    expect word_rows(ask("ann", "mine")) == word_rows(shown)[..4]
  })
}

test "a fresh preview counts the words that wait, but not one at the resting step" with scenarios {
  is_short = each(true, false)
  with_server(sample_words, flags(tick: "1h", rest: if is_short { 6 } else { 12 }), () => {
    join_ann_and_bo()
    _ = ask("ann", "write {moon}")
    _ = ask("bo", "preview {rain}")
    expect_carved_at(71, heron, ask("ann", "write {heron}"))

    fresh = ask("bo", "write")
    opening = "\nno: the stone has moved on since your preview, and now it would make"
    if is_short {
      expect word_rows(fresh) == [
        "the      step 91, spoke 10, by bo, ann",
        "ease     step 115, spoke 6, by bo, ann",
        "dew      step 122, spoke 9, by bo, ann",
        "oats     step 123, spoke 10, by bo, ann",
      ]
      expect fresh.ends_with("{opening} 4 words if you `write` it next\n")
    } else {
      expect word_rows(fresh) == [
        "ash      step 92, spoke 9, by bo, ann",
        "the      step 106, spoke 4, by bo, ann",
        "sea      step 126, spoke 9, by bo, ann",
        "tale     step 127, spoke 9, by bo, ann",
        "ores     step 131, spoke 12, by bo, ann",
        "awe      step 139, spoke 12, by bo, ann",
        "low      step 145, spoke 2, by bo, ann",
        "owl      step 166, spoke 7, by bo, ann",
      ]
      expect fresh.ends_with(
        "{opening} 8 words if you `write` it next, though 3 must wait for later lines\n"
      )
    }
  })
}

test "a preview's deadline and its waiting words each depend on the rest" with scenarios {
  (rest, ending) = each(
    (12, "it next, though 1 must wait for later lines"),
    (13, "within 12 ticks, though 1 must wait for later lines"),
    (29, "within 12 ticks, though 1 must wait for later lines"),
    (30, "within 12 ticks"),
  )

  with_server(sample_words, flags(tick: "1h", rest: rest), () => {
    join_ann_and_bo()
    _ = ask("ann", "write {moon}")
    shown = ask("bo", "preview {rain}")
    expect word_rows(shown)
      == ["the      step 89, spoke 11, by bo, ann", "sea      step 121, spoke 10, by bo, ann"]
    expect shown.ends_with("\nok: it would make 2 words if you `write` {ending}\n")
  })
}

test "without a rest, a preview has a deadline and no word waits" with scenarios {
  with_server(sample_words, () => {
    join_ann_and_bo()
    _ = ask("ann", "write {moon}")
    shown = ask("bo", "preview {rain}")
    expect word_rows(shown)
      == ["the      step 91, spoke 11, by bo, ann", "sea      step 123, spoke 10, by bo, ann"]
    expect shown.ends_with("\nok: it would make 2 words if you `write` within 12 ticks\n")
  })
}

type ShortRest = Int where 2 <= it <= 30  // on either side of the 12 ticks of a preview
type Ticks = Int where 0 <= it <= 14

// ann writes, some ticks pass, and bo is shown a preview, whether he asked or was held back.
fn show_preview(after: Str, ticks: Ticks, line: Str, is_held: Bool) -> Text {
  if is_held { _ = ask("bo", "preview {line}") }
  _ = ask("ann", "write {after}")
  wait(10s * ticks)
  ask("bo", if is_held { "write" } else { "preview {line}" })
}

test "a preview gives a deadline exactly when its writer can be late" (
  rest: ShortRest?,
  ticks: Ticks,
  is_held: Bool,
) with scenarios {
  with_server(sample_words, flags(tick: "10s", rest: rest), () => {
    join_ann_and_bo()
    shown = show_preview(after: "box", ticks, "oo", is_held)
    wait(10s * 13)
    is_late = is_held_back(ask("bo", "write"))
    expect shown.contains("if you `write` within 12 ticks") == is_late
    expect shown.contains("if you `write` it next") == not is_late
  })
}

type Sample = moon | rain | heron

fn Sample.line(self) -> Str {
  match self {
    :moon => moon
    :rain => rain
    :heron => heron
  }
}

// How many words a reply says must wait.
fn waiting_count(reply: Str) -> Int {
  ending = reply.cut_text(", though ").1 else return 0
  count = ending.strip_suffix(" must wait for later lines\n")?.to_int() else panic("it's misworded")
  expect count > 0
  count
}

test "if only ticks follow a line, it makes just the words that weren't said to wait" (
  rest: ShortRest,
  lines: [Sample; 3],
  ticks: Ticks,
  is_held: Bool,
) with scenarios {
  with_server(sample_words, flags(tick: "10s", rest: rest), () => {
    join_ann_and_bo()
    _ = ask("ann", "write {lines[0].line()}")
    shown = show_preview(after: lines[1].line(), ticks, lines[2].line(), is_held)
    expect ask("bo", "write").contains("carved")
    wait(10s * 31)
    expect ask("bo", "verses").ends_with("{resting}\n")

    promised = word_rows(shown)
    expect word_rows(ask("bo", "mine")) == promised[..promised.size - waiting_count(shown)]
  })
}

// ## Watching

test "a watcher hears of each line and word once, in order, until they stop" with scenarios {
  with_server(ox_and_fox, () => {
    preview_an_ox()
    connect("cy")
    expect ask("cy", "watch") == "ok: watching\n"
    expect hear("cy") == ""

    _ = ask("bo", "write")
    expect hear("cy") == "* bo carves \"oo\"\n* ox       step 19, spoke 2, by bo, ann\n"
    wait(2m)
    expect hear("cy") == "* ox       step 21, spoke 3, by bo, ann\n"
    expect hear("ann") == ""

    expect ask("cy", "x".repeat(5000)) == "no: that is far too long to be a command\n"
    expect ask("cy", "unwatch") == "ok: not watching\n"
    _ = ask("bo", "write hush")
    expect hear("cy") == ""
  })
}

test "a watcher hears nothing of a preview, or of a line being held back" with scenarios {
  with_server(sample_words, () => {
    join_ann_and_bo()
    connect("reader")
    _ = ask("ann", "write {moon}")
    expect ask("reader", "watch") == "ok: watching\n"
    _ = ask("bo", "preview {rain}")
    expect ask("reader", "watch") == "ok: watching\n"

    expect_carved_at(73, heron, ask("ann", "write {heron}"))
    expect is_held_back(ask("bo", "write"))
    expect_carved_at(125, rain, ask("bo", "write"))
    expect hear("reader")
      == "* ann carves \"{heron}\"\n"
        + "* bo carves \"{rain}\"\n"
        + "* ash      step 94, spoke 9, by bo, ann\n"
        + "* the      step 108, spoke 4, by bo, ann\n"
  })
}

test "news doesn't spoil a command that's half typed" with scenarios {
  with_server(ox_and_fox, () => {
    join_ann_and_bo()
    _ = ask("bo", "watch")
    expect write_bytes("bo", "write slow", 1s).bytes() == ""
    _ = ask("ann", "write quick")
    expect hear("bo") == "* ann carves \"quick\"\n"
    expect write_bytes("bo", "ly\n", 1s).bytes()
      == "ok: step 15, carved \"slowly\"\n* bo carves \"slowly\"\n"
  })
}

// ## Limits

test "a flood of lines is slowed, even if it reconnects" with scenarios {
  with_server(ox_and_fox, () => {
    join("ann")
    verb = each("write", "preview")
    replies = flood("ann", "{verb} a", 301)
    expect replies.count("ok: ") == 300
    expect replies.ends_with("no: the chisel needs a rest, so wait a second\n")

    join("bo")
    expect ask("bo", "{verb} d").starts_with("no: the chisel")
    wait(1s)
    expect ask("bo", "{verb} d").starts_with("ok: ")
  })
}

test "a neighbor who keeps previewing can't stop a line from being written" with scenarios {
  with_server(ox_and_fox, () => {
    preview_an_ox()
    _ = flood("ann", "preview a", 301)
    expect ask("bo", "write").contains("carved \"oo\"")
  })
}

// The commands come from `help`, so that a new one is tried too.
test "no flood from a neighbor who adds no text changes what a write does" with scenarios {
  with_server(ox_and_fox, () => {
    preview_an_ox()
    verbs = command.help.map(line => line.cut(' ').0).filter(verb => verb != "write")
    _ = flood("ann", "{each(verbs)}{each("", " 1")}", 310)
    expect ask("bo", "write")
      == "  ox       step 19, spoke 2, by bo, ann\nok: step 19, carved \"oo\"\n"
  })
}

test "a name keeps its last 250 previews" with scenarios {
  with_server(ox_and_fox, () => {
    join("ann")
    preview_numbers("ann", 251)
    expect ask("ann", "write 1") == "ok: step 13, carved \"1\"\n"
    expect ask("ann", "write 2").starts_with("no: the stone has moved on")
    expect ask("ann", "write 0").starts_with("no: a preview of that line may have been forgotten")
  })
}

test "a line whose preview was forgotten gets a new one, and still makes its words" with scenarios {
  with_server("the\nsea\n", () => {
    line = "and the rain read it aloud to the stones"
    the = "  the      step 91, spoke 11, by bo, ann\n"
    sea = "  sea      step 123, spoke 10, by bo, ann\n"
    summary = "it would make 2 words if you `write` within 12 ticks\n"
    join_ann_and_bo()
    _ = ask("ann", "write the moon is a slow wheel over the water")
    expect ask("bo", "preview {line}") == "{the}{sea}ok: {summary}"

    preview_numbers("bo", 250)
    if each(false, true) { reconnect("bo") }
    expect ask("bo", "write {line}")
      == "{the}{sea}no: a preview of that line may have been forgotten, and now {summary}"
    expect ask("bo", "write") == "{the}ok: step 93, carved \"{line}\"\n"
    wait(30m)
    expect ask("bo", "poem").contains("    the sea\n")
  })
}

test "a forgotten preview slows only its own writer, until someone else writes" with scenarios {
  with_server(ox_and_fox, () => {
    join_ann_and_bo()
    preview_numbers("bo", 251)
    expect ask("ann", "write a") == "ok: step 3, carved \"a\"\n"

    // This pushes out a preview too, but that one was made before ann's line.
    _ = ask("bo", "preview another")
    expect ask("bo", "write 0") == "ok: step 6, carved \"0\"\n"
  })
}

// Memory is short for one tick.
fn run_short_of_memory() {
  runtime.simulate_memory_shortage(true)
  wait(1m)
  runtime.simulate_memory_shortage(false)
}

test "short of memory, a name keeps its last ten previews, and is told of any other"
    with scenarios {
  with_server(sample_words, flags(is_saved: true), () => {
    join_ann_and_bo()
    _ = ask("ann", "write {moon}")
    _ = ask("bo", "preview {rain}")
    later_previews = each(9, 10)
    preview_numbers("bo", later_previews)
    is_away = each(false, true)
    if is_away { _ = ask("bo", "quit") }

    run_short_of_memory()
    if is_away { reconnect("bo") }
    _ = ask("ann", "preview {heron}")
    if each(false, true) { restart() }

    reply = ask("bo", "write {rain}")
    if later_previews == 9 { return expect_carved_at(93, rain, reply) }
    expect reply.contains("no: a preview of that line may have been forgotten")
    expect_carved_at(94, rain, ask("bo", "write"))
  })
}

test "writers who give way to each other at once each keep their warning" with scenarios {
  with_server(ox_and_fox, () => {
    names = ["ann", "bo", "cy"]
    for name in names {
      join(name)
      preview_numbers(name, 11)
    }

    runtime.simulate_memory_shortage(true)
    _ = simulate(only: [], () => tasks.map(names, name => {
      expect ask(name, "write {name}").starts_with("no: a preview of that line may have been")
    }))

    runtime.simulate_memory_shortage(false)
    replies = simulate(only: [], () => tasks.map(names, name => ask(name, "write")))
    expect replies.count(reply => reply.contains("carved")) == 3
    expect replies.count(reply => reply.contains(overtaken)) == 2
  })
}
