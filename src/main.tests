// These tests run the real main on a simulated network and clock, so a wait takes no time and a
// race can be repeated.
import tasks
import server/scenarios { checkpoint, close, kill, power_loss, send_sigterm, start, wait }
import server/scenarios { write_bytes }
import ./command
import ./scenes/players { ask, connect, flood, join, join_ann_and_bo, rejoin }
import ./scenes/samples { ox_and_fox, preview_an_ox, sample_words }

// ## Running the server

// Unless it's told otherwise, the text only creeps when a test waits for it, and never rests.
pub fn flags(
  tick: Str = "1m",
  rest: Int? = none,
  is_saved: Bool = false,
  words_file: Str = "words.txt",
) -> List<Text> {
  var all: List<Text> = ["--listen", "127.0.0.1:8090", "--words", words_file, "--tick", tick]
  if is_saved { all += ["--data", "wall"] }
  if rest is some(count) { all += ["--rest", "{count}"] }
  all
}

// The machine has just the list in words.txt, and the scene starts the server itself.
pub fn with_machine(words: [u8], scene: fn()) {
  scenarios.run(main, autostart: false, files: [("words.txt", words)], scene)
}

pub fn with_server(words: [u8], options: [Text] = flags(), scene: fn()) {
  with_machine(words, () => {
    start(options)
    scene()
  })
}

// However the server ends, ann and bo join the next one.
pub fn restart() {
  match each("kill", "power cut", "shutdown") {
    "kill" => kill()
    "power cut" => power_loss()
    else => send_sigterm()
  }

  start([])
  rejoin()
}

pub fn kill_and_start(options: [Text]) {
  kill()
  start(options)
  rejoin()
}

pub fn files_on_disk() -> Map<Text, List<u8>> {
  scenarios.main_host().edit_disk(disk => disk.files)
}

// ## Connections

test "a name belongs to one connection until it leaves" with scenarios {
  with_server(ox_and_fox, () => {
    join("ann")
    expect ask("ann", "join bo") == "no: you have already joined\n"

    connect("other")
    expect ask("other", "join ANN") == "no: someone here has that name\n"
    close("ann")
    wait(1s)
    expect ask("other", "join ANN") == "ok: welcome, ann\n"
  })
}

test "of those who ask for a name at once, one gets it" with scenarios {
  with_server(ox_and_fox, () => {
    for i in 0..3 { connect("client-{i}") }
    replies = simulate(only: [], () => tasks.map_index(3, i => ask("client-{i}", "join ann")))
    expect replies.count(reply => reply == "ok: welcome, ann\n") == 1
  })
}

test "a mistake leaves the connection open, and quit closes it" with scenarios {
  with_server(ox_and_fox, () => {
    connect("a")
    expect ask("a", "") == ""
    expect ask("a", "dance") == "no: that isn't a command, so try `help`\n"
    expect ask("a", "x".repeat(5000)) == "no: that is far too long to be a command\n"
    expect ask("a", "help\r").contains("  join NAME")

    reply = write_bytes("a", "quit\nhelp\n", 1s)
    expect reply.bytes() == "ok: farewell\n"
    expect reply.is_closed()
  })
}

test "a shutdown says goodbye, and doesn't wait for an idle player" with scenarios {
  with_server(ox_and_fox, () => {
    join("ann")
    since = checkpoint()
    send_sigterm()
    expect since.exit_codes() == [0]
    expect checkpoint().at - since.at < 1000
    expect write_bytes("ann", "", 1s).bytes() == "* the wall is closing\n"
  })
}

test "the server won't start with a tick of no time, or with no word to find" with scenarios {
  (words, options, reason) =
    each(("ox\n", "--tick 0s", "more than 0s"), ("a\nlanterns\n", "", "no word of 2 to 7"))
  with_machine(words, () => {
    outcome = scenarios.run_command("--listen 127.0.0.1:8090 --words words.txt {options}")
    expect outcome.exit_code == 2 and outcome.stderr.contains(reason)
  })
}

test "the server says why if its word list is missing, or its address is in use" with scenarios {
  with_server(ox_and_fox, () => {
    (options, reason) = each(
      ("--listen 127.0.0.1:8091 --words missing.txt", "missing.txt"),
      ("--listen 127.0.0.1:8090 --words words.txt", "in use"),
    )
    outcome = scenarios.run_command(options)
    expect outcome.exit_code == 1 and outcome.stderr.contains(reason)
  })
}

test "a player who hasn't joined is told what's wrong with a command first" with scenarios {
  with_server(sample_words, () => {
    connect("a")
    expect ask("a", "mine x") == "no: that needs a whole number\n"
    expect ask("a", "preview x") == "no: `join NAME` first\n"
    expect ask("a", "preview") == "no: a line is 1 to 60 characters\n"
    expect ask("a", "write") == "no: give a line, or `preview` one first\n"
    expect ask("a", "unwatch") == "ok: not watching\n"
  })
}

// ## Writing

test "a line goes in at the hub, and each tick moves it outward" with scenarios {
  with_server(ox_and_fox, () => {
    join("ann")
    expect ask("ann", "write Moth") == "ok: step 6, carved \"moth\"\n"
    expect ask("ann", "spokes").starts_with("   1  h......  ann\n   2  t......  ann\n")

    wait(1m)
    expect ask("ann", "spokes").starts_with("   1  .......\n   2  h......  ann\n")
    expect ask("ann", "verses") == "  ann: moth\nok: step 7, the lines on the stone, oldest first\n"
  })
}

test "a run of spaces counts as one of a line's 60 characters" with scenarios {
  with_server(sample_words, () => {
    join("ann")
    expect ask("ann", "WRITE O   Moon,{" ".repeat(70)}RISE!")
      == "ok: step 15, carved \"o moon, rise!\"\n"
    expect ask("ann", "mine -3") == "  (1) ann: o moon, rise!\nok: 1 of 1 shown\n"
  })
}

test "anyone may read, but a writer needs a name" with scenarios {
  with_server(ox_and_fox, () => {
    connect("a")
    expect ask("a", "write moth") == "no: `join NAME` first\n"
    expect ask("a", "verses") == "ok: step 0, the lines on the stone, oldest first\n"
  })
}

test "lines that are written at once aren't mixed" with scenarios {
  with_server(ox_and_fox, () => {
    names = ["ann", "bo", "cy"]
    for name in names { join(name) }
    _ = simulate(only: [], () => tasks.map(names, name => ask(name, "write {name} was here")))

    expect ask("ann", "verses").lines().sorted()[..3]
      == ["  ann: ann was here", "  bo: bo was here", "  cy: cy was here"]
  })
}

// ## Harvesting

// The last o goes in 12 steps after the x, which is one turn at the first spoke.
test "a push harvests a word that two authors share" with scenarios {
  with_server(ox_and_fox, () => {
    join_ann_and_bo()
    _ = ask("ann", "write box")
    expect ask("bo", "write hello echo")
      == "  ox       step 17, spoke 1, by bo, ann\nok: step 17, carved \"hello echo\"\n"
  })
}

test "an author can't make a word alone, even by coming back" with scenarios {
  with_server(ox_and_fox, () => {
    join("ann")
    _ = ask("ann", "write box")
    close("ann")
    wait(1s)

    connect("again")
    _ = ask("again", "join Ann")
    expect ask("again", "write hello echo") == "ok: step 17, carved \"hello echo\"\n"
  })
}

test "the poem gathers words from pushes and from ticks, once each" with scenarios {
  with_server(ox_and_fox, () => {
    join_ann_and_bo()
    expect ask("ann", "poem") == "ok: the poem has 0 words in 0 stanzas\n"
    expect ask("ann", "poem 1") == "no: the poem has no such stanza\n"

    _ = ask("ann", "write box")
    _ = ask("bo", "write hello echo")
    expect ask("ann", "poem") == "  (1)\n    ox\nok: the poem has 1 word in 1 stanza\n"

    // This o is 13 steps from the x, so they meet on the second spoke, a tick later.
    _ = ask("ann", "write box")
    _ = ask("bo", "write hello, echo")
    expect ask("ann", "poem").contains("    ox\n")
    wait(1m)
    expect ask("ann", "poem").contains("    ox ox\n")
  })
}

// ## Resting

test "a bad rest is refused before any folder is made" with scenarios {
  with_machine(sample_words, () => {
    rest = each("1", "337", "x", "0", "-6", "6.5", "18446744073709551622", "")
    outcome = scenarios.run_command("{flags(is_saved: true).join(" ")} --rest {rest}")
    expect outcome.exit_code == 2 and outcome.stderr.contains("--rest")
    expect files_on_disk().keys() == ["words.txt"]
  })
}

// ## Limits

test "a flood of lines is slowed, even if it reconnects" with scenarios {
  with_server(ox_and_fox, () => {
    join("ann")
    verb = each("write", "preview")
    replies = flood("ann", "{verb} a", 301)
    expect replies.count("ok: ") == 300
    expect replies.ends_with("no: the chisel needs a rest, so wait a second\n")

    join("bo")
    expect ask("bo", "{verb} d").starts_with("no: the chisel")
    wait(1s)
    expect ask("bo", "{verb} d").starts_with("ok: ")
  })
}

test "a neighbor who keeps previewing can't stop a line from being written" with scenarios {
  with_server(ox_and_fox, () => {
    preview_an_ox()
    _ = flood("ann", "preview a", 301)
    expect ask("bo", "write").contains("carved \"oo\"")
  })
}

// The commands come from `help`, so that a new one is tried too.
test "no flood from a neighbor who adds no text changes what a write does" with scenarios {
  with_server(ox_and_fox, () => {
    preview_an_ox()
    verbs = command.help.map(line => line.cut(' ').0).filter(verb => verb != "write")
    _ = flood("ann", "{each(verbs)}{each("", " 1")}", 310)
    expect ask("bo", "write")
      == "  ox       step 19, spoke 2, by bo, ann\nok: step 19, carved \"oo\"\n"
  })
}
