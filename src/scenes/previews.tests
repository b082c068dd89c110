// What a preview promises, and for how long. held_back.tests goes on from a line's warning.
import runtime
import tasks
import server/scenarios { close, start, wait }
import /src/main { flags, kill_and_start, restart, with_machine, with_server }
import ./players { ask, connect, expect_carved_at, expect_rest_at, flood, is_held_back, join }
import ./players { join_ann_and_bo, preview_numbers, reconnect, resting, word_rows }
import ./samples { heron, moon, ox_and_fox, preview_an_ox, rain, rain_with_words, sample_words }

// Pushes the name's only line off the rim, and expects it to have made just the words shown.
fn expect_words_made(name: Str, shown: Str) {
  _ = flood("ann", "write {"-".repeat(60)}", 6)
  expect word_rows(ask(name, "mine")) == word_rows(shown)
}

// ## Coming true

test "a preview comes true, however many of its ticks the writer takes" with scenarios {
  with_server(ox_and_fox, () => {
    preview_an_ox()
    wait(1m * each(0, 1, 12))
    expect ask("bo", each("write", "write OO"))
      == "  ox       step 19, spoke 2, by bo, ann\nok: step 19, carved \"oo\"\n"

    // A later line brings the second word sooner, and can't spoil it.
    expect ask("ann", "write hush")
      == "ok: step 25, carved \"hush\", which also pushed 1 word from older lines into the poem\n"
    expect ask("bo", "poem").contains("    ox ox\n")
    expect ask("bo", "write") == "no: give a line, or `preview` one first\n"
  })
}

test "previews change nothing, and the writer may go back to an earlier one" with scenarios {
  with_server(ox_and_fox, () => {
    preview_an_ox()
    before = ask("ann", "look")
    wait(1s)
    _ = ask("bo", "preview another thought")
    _ = ask("ann", "preview of foxes")
    expect ask("ann", "look") == before
    expect ask("ann", "poem") == "ok: the poem has 0 words in 0 stanzas\n"

    wait(1m)
    _ = ask("bo", "preview and a third")
    expect ask("bo", "write oo").starts_with("  ox       step 19, spoke 2")
  })
}

test "a line whose preview is out of date gets a new one, and isn't carved" with scenarios {
  with_server(ox_and_fox, () => {
    preview_an_ox()
    match each("too late", "ann", "bo") {
      "too late" => wait(13m)
      writer => _ = ask(writer, "write a")
    }

    fresh = ask("bo", "write oo").lines().map(line => "{line}")
    expect fresh[2].starts_with("no: the stone has moved on since your preview")
    expect not ask("bo", "verses").contains("oo")

    expect ask("bo", "write").contains("carved \"oo\"")
    _ = ask("ann", "write {"-".repeat(60)}")
    expect ask("bo", "poem").contains("    ox ox\n")
  })
}

test "a preview comes true after its writer reconnects" with scenarios {
  with_server(ox_and_fox, () => {
    preview_an_ox()
    reconnect("bo")
    wait(1m * each(0, 12))
    expect ask("bo", "write oo")
      == "  ox       step 19, spoke 2, by bo, ann\nok: step 19, carved \"oo\"\n"
  })
}

test "a writer who comes back too late gets a fresh preview" with scenarios {
  with_server(ox_and_fox, () => {
    preview_an_ox()
    close("bo")
    wait(each(13m, 400m))
    join("bo")
    expect ask("bo", "write oo").contains("no: the stone has moved on since your preview")
  })
}

test "a preview keeps a place only for its own line and its own author, once" with scenarios {
  with_server(ox_and_fox, () => {
    preview_an_ox()
    match each("author", "line", "twice") {
      "author" => {
        expect ask("ann", "write oo") == "ok: step 9, carved \"oo\"\n"
      }
      "line" => {
        expect ask("bo", "write uu") == "ok: step 9, carved \"uu\"\n"
      }
      else => {
        _ = ask("bo", "write oo")
        expect ask("bo", "write oo").contains("ok: step 23, carved \"oo\"")
      }
    }
  })
}

test "of those who preview together and then write at once, one gets the place" with scenarios {
  with_server(ox_and_fox, () => {
    names = ["ann", "bo", "cy"]
    for name in names {
      join(name)
      _ = ask(name, "preview mine")
    }

    replies = simulate(only: [], () => tasks.map(names, name => ask(name, "write")))
    expect replies.count(reply => reply == "ok: step 16, carved \"mine\"\n") == 1
    expect replies.count(reply => reply.starts_with("no: the stone has moved on")) == 2
  })
}

test "others who preview, spin and come and go at the same time can't spoil a preview"
    with scenarios {
  with_server(ox_and_fox, () => {
    preview_an_ox()
    connect("cy")
    scripts = [
      ("ann", ["preview oo", "spin", "preview box"]),
      ("bo", ["preview another", "write oo"]),
      ("cy", ["join cy", "preview oo", "quit"]),
    ]
    replies = simulate(only: [], () => tasks.map(scripts, ((name, lines)) => {
      lines.map(line => ask(name, line))
    }))

    expect replies.all(script => script.all(reply => not reply.contains("no: ")))
    expect replies[1][1] == "  ox       step 19, spoke 2, by bo, ann\nok: step 19, carved \"oo\"\n"
  })
}

// ## A bare write

test "a bare write doesn't carve an old draft when the new one was refused" with scenarios {
  with_server(ox_and_fox, () => {
    join("ann")
    _ = ask("ann", "preview a first draft")
    expect ask("ann", "preview it’s better now").starts_with("no: the stone takes only")
    expect ask("ann", "write") == "no: give a line, or `preview` one first\n"

    // The old draft still has its place, if it's asked for by name.
    expect ask("ann", "write a first draft") == "ok: step 25, carved \"a first draft\"\n"
  })
}

test "a bare write never means an earlier line than the last one that was offered" with scenarios {
  with_server(ox_and_fox, () => {
    preview_an_ox()
    verb = each("preview", "write")
    line = each("a".repeat(61), "a".repeat(5000), "zoë", "too fast")
    if line == "too fast" { _ = flood("ann", "{verb} a", 301) }
    expect ask("bo", "{verb} {line}").starts_with("no: ")

    wait(1s)
    expect ask("bo", "write") == "no: give a line, or `preview` one first\n"
  })
}

test "a mistake that offers no other line leaves a bare write its meaning" with scenarios {
  with_server(ox_and_fox, () => {
    preview_an_ox()
    mistake = each("wirte", "poem 9", "spin x", "join cy", "write")
    if mistake == "write" { _ = flood("ann", "write a", 301) }
    expect ask("bo", mistake).starts_with("no: ")

    wait(2s)
    if mistake == "write" {
      expect ask("bo", "write").contains("no: the stone has moved on")
    }

    expect ask("bo", "write").contains("carved \"oo\"")
  })
}

// ## Previews that are forgotten

test "a name keeps its last 250 previews" with scenarios {
  with_server(ox_and_fox, () => {
    join("ann")
    preview_numbers("ann", 251)
    expect ask("ann", "write 1") == "ok: step 13, carved \"1\"\n"
    expect ask("ann", "write 2").starts_with("no: the stone has moved on")
    expect ask("ann", "write 0").starts_with("no: a preview of that line may have been forgotten")
  })
}

test "a line whose preview was forgotten gets a new one, and still makes its words" with scenarios {
  with_server("the\nsea\n", () => {
    the = "  the      step 91, spoke 11, by bo, ann\n"
    sea = "  sea      step 123, spoke 10, by bo, ann\n"
    summary = "it would make 2 words if you `write` within 12 ticks\n"
    join_ann_and_bo()
    _ = ask("ann", "write {moon}")
    expect ask("bo", "preview {rain}") == "{the}{sea}ok: {summary}"

    preview_numbers("bo", 250)
    if each(false, true) { reconnect("bo") }
    expect ask("bo", "write {rain}")
      == "{the}{sea}no: a preview of that line may have been forgotten, and now {summary}"
    expect ask("bo", "write") == "{the}ok: step 93, carved \"{rain}\"\n"
    wait(30m)
    expect ask("bo", "poem").contains("    the sea\n")
  })
}

test "a forgotten preview slows only its own writer, until someone else writes" with scenarios {
  with_server(ox_and_fox, () => {
    join_ann_and_bo()
    preview_numbers("bo", 251)
    expect ask("ann", "write a") == "ok: step 3, carved \"a\"\n"

    // This pushes out a preview too, but that one was made before ann's line.
    _ = ask("bo", "preview another")
    expect ask("bo", "write 0") == "ok: step 6, carved \"0\"\n"
  })
}

test "a restart doesn't change which preview is forgotten next, or that one was" with scenarios {
  with_server(sample_words, flags(is_saved: true), () => {
    join_ann_and_bo()
    preview_numbers("ann", 251)
    restart()
    expect ask("ann", "write 0").starts_with("no: a preview of that line may have been forgotten")
    expect ask("ann", "write 2") == "ok: step 13, carved \"2\"\n"
    expect ask("ann", "write 1").starts_with("no: a preview of that line may have been forgotten")
  })
}

// Memory is short for one tick.
fn run_short_of_memory() {
  runtime.simulate_memory_shortage(true)
  wait(1m)
  runtime.simulate_memory_shortage(false)
}

test "short of memory, a name keeps its last ten previews, and is told of any other"
    with scenarios {
  with_server(sample_words, flags(is_saved: true), () => {
    join_ann_and_bo()
    _ = ask("ann", "write {moon}")
    _ = ask("bo", "preview {rain}")
    later_previews = each(9, 10)
    preview_numbers("bo", later_previews)
    is_away = each(false, true)
    if is_away { _ = ask("bo", "quit") }

    run_short_of_memory()
    if is_away { reconnect("bo") }
    _ = ask("ann", "preview {heron}")
    if each(false, true) { restart() }

    reply = ask("bo", "write {rain}")
    if later_previews == 9 { return expect_carved_at(93, rain, reply) }
    expect reply.contains("no: a preview of that line may have been forgotten")
    expect_carved_at(94, rain, ask("bo", "write"))
  })
}

// ## Across a restart

test "a preview outlasts a restart, but a bare write needs one on its connection" with scenarios {
  with_server(sample_words, flags(is_saved: true), () => {
    join_ann_and_bo()
    _ = ask("ann", "write {moon}")
    _ = ask("bo", "preview {rain}")
    restart()
    expect ask("bo", "write") == "no: give a line, or `preview` one first\n"
    expect ask("bo", "write {rain}")
      == "  the      step 91, spoke 11, by bo, ann\nok: step 93, carved \"{rain}\"\n"
  })
}

// Saved by the last build without `--rest`, after ann wrote `moon` and bo previewed `rain`. Most of
// the log's unused room has been cut off.
const wall_before_rest: [(Str, [u8])] = embed "wall_before_rest/"

fn copy_wall_before_rest() {
  for (name, contents) in wall_before_rest { scenarios.write_file("wall/{name}", contents) }
}

test "a folder from before `--rest` opens, and its preview still has its place" with scenarios {
  with_machine(sample_words, () => {
    copy_wall_before_rest()
    start(flags(is_saved: true))
    join("bo")
    wait(1m * each(0, 12))
    expect ask("bo", "write {rain}")
      == "  the      step 91, spoke 11, by bo, ann\nok: step 93, carved \"{rain}\"\n"
  })
}

test "a preview from before the rest was added keeps its place and its words" with scenarios {
  with_machine(sample_words, () => {
    copy_wall_before_rest()
    start(flags(tick: "10ms", rest: 6, is_saved: true))
    join_ann_and_bo()
    expect_rest_at(47)
    expect_carved_at(93, rain, ask("bo", "write {rain}"))
    expect_words_made("bo", rain_with_words)
  })
}

test "if the rest is left out, a line is held back once a tick passes its place" with scenarios {
  with_server(sample_words, flags(tick: "10ms", rest: 6, is_saved: true), () => {
    join_ann_and_bo()
    _ = ask("ann", "write {moon}")
    expect_rest_at(45)
    var shown = ask("bo", "preview {rain}")
    kill_and_start(flags(is_saved: true))

    is_late = each(false, true)
    if is_late {
      wait(1m)
      shown = ask("bo", "write {rain}")
      expect is_held_back(shown)
    }

    expect_carved_at(if is_late { 98 } else { 85 }, rain, ask("bo", "write {rain}"))
    expect_words_made("bo", shown)
  })
}

test "if the rest is made longer, a tick passes a preview's place" with scenarios {
  with_server(sample_words, flags(tick: "10ms", rest: 6, is_saved: true), () => {
    join_ann_and_bo()
    _ = ask("ann", "write {moon}")
    expect_rest_at(45)
    _ = ask("bo", "preview {rain}")
    kill_and_start(flags(tick: "10ms", rest: 7, is_saved: true))
    expect_rest_at(46)

    expect ask("bo", "write {rain}")
      == "  sea      step 101, spoke 5, by bo, ann\n"
        + "no: the stone has moved on since your preview, and now it would make 1 word"
        + " if you `write` it next, though 1 must wait for later lines\n"
    expect_carved_at(86, rain, ask("bo", "write"))
  })
}

// ## On a stone that rests

test "a preview comes true before or during a rest, and lasts as long as the rest" with scenarios {
  with_server(sample_words, flags(rest: 6, is_saved: true), () => {
    join_ann_and_bo()
    _ = ask("ann", "write {moon}")
    wait(1m * each(0, 5, 6))
    shown = ask("bo", "preview {rain}")
    expect shown.starts_with("  awe      step 63, ") and shown.ends_with("`write` it next\n")

    if each(false, true) { kill_and_start([]) }
    wait(1m * each(0, 1, 40))
    expect_carved_at(85, rain, ask("bo", "write {rain}"))
    expect_words_made("bo", shown)
  })
}

test "a preview still runs out if the rest is more than 12 ticks away" with scenarios {
  with_server(sample_words, flags(rest: 13), () => {
    join_ann_and_bo()
    _ = ask("ann", "write {moon}")
    _ = ask("bo", "preview {rain}")
    wait(13m)
    expect is_held_back(ask("bo", "write"))
    expect_carved_at(92, rain, ask("bo", "write"))
  })
}

test "a preview gives no deadline if its place is where the stone rests" with scenarios {
  with_server(sample_words, flags(tick: "10ms", rest: 6), () => {
    join_ann_and_bo()
    _ = ask("ann", "write {moon}")
    expect_rest_at(45)
    expect ask("bo", "preview {rain}")
      == "  awe      step 63, spoke 9, by bo, ann\nok: it would make 1 word if you `write` it next\n"
    expect_rest_at(45)
    expect_carved_at(85, rain, ask("bo", "write"))
  })
}

test "a preview says how many of its words must wait for later lines" with scenarios {
  with_server(sample_words, flags(tick: "10ms", rest: 6), () => {
    join_ann_and_bo()
    _ = ask("ann", "write {moon}")
    expect_rest_at(45)
    _ = ask("bo", "write {rain}")
    expect_rest_at(91)
    shown = ask("ann", "preview {heron}")
    expect shown
      == "  reel     step 96, spoke 1, by ann, bo\n"
        + "  red      step 102, spoke 7, by ann, bo\n"
        + "  nail     step 112, spoke 5, by ann, bo\n"
        + "  oath     step 124, spoke 6, by ann, bo\n"
        + "  low      step 151, spoke 12, by ann, bo\n"
        + "  ash      step 152, spoke 1, by ann, bo\n"
        + "  low      step 178, spoke 9, by ann, bo\n"
        + "ok: it would make 7 words if you `write` it next, though 3 must wait for later lines\n"

    _ = ask("ann", "write")
    expect_rest_at(127)
    expect word_rows(ask("ann", "mine")) == word_rows(shown)[..4]
  })
}

test "a fresh preview counts the words that wait, but not one at the resting step" with scenarios {
  is_short = each(true, false)
  with_server(sample_words, flags(tick: "1h", rest: if is_short { 6 } else { 12 }), () => {
    join_ann_and_bo()
    _ = ask("ann", "write {moon}")
    _ = ask("bo", "preview {rain}")
    expect_carved_at(71, heron, ask("ann", "write {heron}"))

    fresh = ask("bo", "write")
    opening = "\nno: the stone has moved on since your preview, and now it would make"
    if is_short {
      expect word_rows(fresh) == [
        "the      step 91, spoke 10, by bo, ann",
        "ease     step 115, spoke 6, by bo, ann",
        "dew      step 122, spoke 9, by bo, ann",
        "oats     step 123, spoke 10, by bo, ann",
      ]
      expect fresh.ends_with("{opening} 4 words if you `write` it next\n")
    } else {
      expect word_rows(fresh) == [
        "ash      step 92, spoke 9, by bo, ann",
        "the      step 106, spoke 4, by bo, ann",
        "sea      step 126, spoke 9, by bo, ann",
        "tale     step 127, spoke 9, by bo, ann",
        "ores     step 131, spoke 12, by bo, ann",
        "awe      step 139, spoke 12, by bo, ann",
        "low      step 145, spoke 2, by bo, ann",
        "owl      step 166, spoke 7, by bo, ann",
      ]
      expect fresh.ends_with(
        "{opening} 8 words if you `write` it next, though 3 must wait for later lines\n"
      )
    }
  })
}

test "a preview's deadline and its waiting words each depend on the rest" with scenarios {
  (rest, ending) = each(
    (12, "it next, though 1 must wait for later lines"),
    (13, "within 12 ticks, though 1 must wait for later lines"),
    (29, "within 12 ticks, though 1 must wait for later lines"),
    (30, "within 12 ticks"),
  )

  with_server(sample_words, flags(tick: "1h", rest: rest), () => {
    join_ann_and_bo()
    _ = ask("ann", "write {moon}")
    shown = ask("bo", "preview {rain}")
    expect word_rows(shown)
      == ["the      step 89, spoke 11, by bo, ann", "sea      step 121, spoke 10, by bo, ann"]
    expect shown.ends_with("\nok: it would make 2 words if you `write` {ending}\n")
  })
}

test "without a rest, a preview has a deadline and no word waits" with scenarios {
  with_server(sample_words, () => {
    join_ann_and_bo()
    _ = ask("ann", "write {moon}")
    shown = ask("bo", "preview {rain}")
    expect word_rows(shown)
      == ["the      step 91, spoke 11, by bo, ann", "sea      step 123, spoke 10, by bo, ann"]
    expect shown.ends_with("\nok: it would make 2 words if you `write` within 12 ticks\n")
  })
}

type ShortRest = Int where 2 <= it <= 30  // on either side of the 12 ticks of a preview
type Ticks = Int where 0 <= it <= 14

// ann writes, some ticks pass, and bo is shown a preview, whether he asked or was held back.
fn show_preview(after: Str, ticks: Ticks, line: Str, is_held: Bool) -> Text {
  if is_held { _ = ask("bo", "preview {line}") }
  _ = ask("ann", "write {after}")
  wait(10s * ticks)
  ask("bo", if is_held { "write" } else { "preview {line}" })
}

test "a preview gives a deadline exactly when its writer can be late" (
  rest: ShortRest?,
  ticks: Ticks,
  is_held: Bool,
) with scenarios {
  with_server(sample_words, flags(tick: "10s", rest: rest), () => {
    join_ann_and_bo()
    shown = show_preview(after: "box", ticks, "oo", is_held)
    wait(10s * 13)
    is_late = is_held_back(ask("bo", "write"))
    expect shown.contains("if you `write` within 12 ticks") == is_late
    expect shown.contains("if you `write` it next") == not is_late
  })
}

type Sample = moon | rain | heron

fn Sample.line(self) -> Str {
  match self {
    :moon => moon
    :rain => rain
    :heron => heron
  }
}

// How many words a reply says must wait.
fn waiting_count(reply: Str) -> Int {
  ending = reply.cut_text(", though ").1 else return 0
  count = ending.strip_suffix(" must wait for later lines\n")?.to_int() else panic("it's misworded")
  expect count > 0
  count
}

test "if only ticks follow a line, it makes just the words that weren't said to wait" (
  rest: ShortRest,
  lines: [Sample; 3],
  ticks: Ticks,
  is_held: Bool,
) with scenarios {
  with_server(sample_words, flags(tick: "10s", rest: rest), () => {
    join_ann_and_bo()
    _ = ask("ann", "write {lines[0].line()}")
    shown = show_preview(after: lines[1].line(), ticks, lines[2].line(), is_held)
    expect ask("bo", "write").contains("carved")
    wait(10s * 31)
    expect ask("bo", "verses").ends_with("{resting}\n")

    promised = word_rows(shown)
    expect word_rows(ask("bo", "mine")) == promised[..promised.size - waiting_count(shown)]
  })
}
