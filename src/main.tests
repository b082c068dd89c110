// These tests run the real main on a simulated network and clock, so a wait takes no time and a
// race can be repeated. This file runs the server, and scenes/ has a file for each part of the
// game.
import tasks
import server/scenarios { checkpoint, close, kill, power_loss, send_sigterm, start, wait }
import server/scenarios { write_bytes }
import ./scenes/players { ask, connect, join, rejoin }
import ./scenes/samples { ox_and_fox, sample_words }

// ## Running the server

// Unless it's told otherwise, the text only creeps when a test waits for it, and never rests.
pub fn flags(
  tick: Str = "1m",
  rest: Int? = none,
  is_saved: Bool = false,
  words_file: Str = "words.txt",
) -> List<Text> {
  var all: List<Text> = ["--listen", "127.0.0.1:8090", "--words", words_file, "--tick", tick]
  if is_saved { all += ["--data", "wall"] }
  if rest is some(count) { all += ["--rest", "{count}"] }
  all
}

// The machine has just the list in words.txt, and the scene starts the server itself.
pub fn with_machine(words: [u8], scene: fn()) {
  scenarios.run(main, autostart: false, files: [("words.txt", words)], scene)
}

pub fn with_server(words: [u8], options: [Text] = flags(), scene: fn()) {
  with_machine(words, () => {
    start(options)
    scene()
  })
}

// However the server ends, ann and bo join the next one.
pub fn restart() {
  match each("kill", "power cut", "shutdown") {
    "kill" => kill()
    "power cut" => power_loss()
    else => send_sigterm()
  }

  start([])
  rejoin()
}

pub fn kill_and_start(options: [Text]) {
  kill()
  start(options)
  rejoin()
}

pub fn files_on_disk() -> Map<Text, List<u8>> {
  scenarios.main_host().edit_disk(disk => disk.files)
}

// ## Starting and stopping

test "the server won't start with a tick of no time, or with no word to find" with scenarios {
  (words, options, reason) =
    each(("ox\n", "--tick 0s", "more than 0s"), ("a\nlanterns\n", "", "no word of 2 to 7"))
  with_machine(words, () => {
    outcome = scenarios.run_command("--listen 127.0.0.1:8090 --words words.txt {options}")
    expect outcome.exit_code == 2 and outcome.stderr.contains(reason)
  })
}

test "a bad rest is refused before any folder is made" with scenarios {
  with_machine(sample_words, () => {
    rest = each("1", "337", "x", "0", "-6", "6.5", "18446744073709551622", "")
    outcome = scenarios.run_command("{flags(is_saved: true).join(" ")} --rest {rest}")
    expect outcome.exit_code == 2 and outcome.stderr.contains("--rest")
    expect files_on_disk().keys() == ["words.txt"]
  })
}

test "the server says why if its word list is missing, or its address is in use" with scenarios {
  with_server(ox_and_fox, () => {
    (options, reason) = each(
      ("--listen 127.0.0.1:8091 --words missing.txt", "missing.txt"),
      ("--listen 127.0.0.1:8090 --words words.txt", "in use"),
    )
    outcome = scenarios.run_command(options)
    expect outcome.exit_code == 1 and outcome.stderr.contains(reason)
  })
}

test "a shutdown says goodbye, and doesn't wait for an idle player" with scenarios {
  with_server(ox_and_fox, () => {
    join("ann")
    since = checkpoint()
    send_sigterm()
    expect since.exit_codes() == [0]
    expect checkpoint().at - since.at < 1000
    expect write_bytes("ann", "", 1s).bytes() == "* the wall is closing\n"
  })
}

// ## Connections

test "a name belongs to one connection until it leaves" with scenarios {
  with_server(ox_and_fox, () => {
    join("ann")
    expect ask("ann", "join bo") == "no: you have already joined\n"

    connect("other")
    expect ask("other", "join ANN") == "no: someone here has that name\n"
    close("ann")
    wait(1s)
    expect ask("other", "join ANN") == "ok: welcome, ann\n"
  })
}

test "of those who ask for a name at once, one gets it" with scenarios {
  with_server(ox_and_fox, () => {
    for i in 0..3 { connect("client-{i}") }
    replies = simulate(only: [], () => tasks.map_index(3, i => ask("client-{i}", "join ann")))
    expect replies.count(reply => reply == "ok: welcome, ann\n") == 1
  })
}

test "a mistake leaves the connection open, and quit closes it" with scenarios {
  with_server(ox_and_fox, () => {
    connect("a")
    expect ask("a", "") == ""
    expect ask("a", "dance") == "no: that isn't a command, so try `help`\n"
    expect ask("a", "x".repeat(5000)) == "no: that is far too long to be a command\n"
    expect ask("a", "help\r").contains("  join NAME")

    reply = write_bytes("a", "quit\nhelp\n", 1s)
    expect reply.bytes() == "ok: farewell\n"
    expect reply.is_closed()
  })
}

test "a player who hasn't joined is told what's wrong with a command first" with scenarios {
  with_server(sample_words, () => {
    connect("a")
    expect ask("a", "mine x") == "no: that needs a whole number\n"
    expect ask("a", "preview x") == "no: `join NAME` first\n"
    expect ask("a", "preview") == "no: a line is 1 to 60 characters\n"
    expect ask("a", "write") == "no: give a line, or `preview` one first\n"
    expect ask("a", "unwatch") == "ok: not watching\n"
  })
}
