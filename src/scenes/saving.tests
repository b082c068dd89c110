// What `--data` keeps, however the server ends. Previews and warnings have their own files.
import tasks
import server/scenarios { checkpoint, kill, power_loss, send_sigterm, start, wait, write_bytes }
import /src/main { files_on_disk, flags, restart, with_machine, with_server }
import ./players { ask, connect, expect_carved_at, flood, hear, is_held_back, join }
import ./players { join_ann_and_bo, rejoin, stone_step, word_rows }
import ./samples { expect_three_lines_read_back, heron, moon, ox_and_fox, rain, rain_with_words }
import ./samples { sample_words, write_moon_and_rain }

// ## Restarts

test "after a restart the wall goes on where it stopped, whatever the tick" with scenarios {
  with_server(sample_words, flags(is_saved: true), () => {
    write_moon_and_rain()
    kill()
    wait(5m)
    start(flags(tick: "10s", is_saved: true))
    rejoin()
    expect ask("ann", "verses")
      == "  ann: {moon}\n  bo: {rain}\nok: step 93, the lines on the stone, oldest first\n"
    expect ask("ann", "poem") == "  (1)\n    the\nok: the poem has 1 word in 1 stanza\n"

    wait(300s)
    restart()
    expect ask("ann", "verses").contains("ok: step 123, ")
    expect ask("ann", "poem") == "  (1)\n    the sea\nok: the poem has 2 words in 1 stanza\n"
    expect ask("ann", "lines 2") == "{rain_with_words}ok: 1 of 2 shown\n"
  })
}

test "lines are read back after a restart" with scenarios {
  with_server(sample_words, flags(is_saved: true), () => {
    write_moon_and_rain()
    restart()
    _ = ask("ann", "write {heron}")
    expect_three_lines_read_back()
  })
}

// What a player is doing as the server is told to stop.
type Pose = idle | typing | watching | not_reading

test "a clean stop leaves the folder just as a kill would" with scenarios {
  set_time_limit(120s)
  with_server(sample_words, flags(tick: "100ms", is_saved: true), () => {
    join_ann_and_bo()

    // Comings and goings are saved by the hundred.
    for number in 0..each(0, 120) { join("guest{number}") }
    _ = ask("ann", "write {moon}")
    _ = ask("bo", "preview {rain}")
    match each(Pose.all) {
      :idle => {}
      :typing => _ = write_bytes("ann", "write slow", 10ms)
      :watching => _ = ask("ann", "watch")
      :not_reading => _ = write_bytes("ann", "look\n".repeat(500), 0s)
    }

    before = files_on_disk()
    send_sigterm()
    expect files_on_disk() == before
  })
}

test "without --data, a restart begins a new wall, and no file is made" with scenarios {
  with_server(ox_and_fox, () => {
    join_ann_and_bo()
    _ = ask("ann", "write {moon}")
    expect ask("ann", "mine") == "  (1) ann: {moon}\nok: 1 of 1 shown\n"
    restart()
    expect ask("ann", "verses").starts_with("ok: step 0, ")
    expect ask("ann", "lines") == "ok: 0 of 0 shown\n"
    expect scenarios.main_host().edit_disk(disk => disk.files.keys()) == ["words.txt"]
  })
}

// ## Which folders are refused

fn expect_refusal(reason: Str, options: Str = "--words words.txt --data wall") {
  before = files_on_disk()
  outcome = scenarios.run_command("--listen 127.0.0.1:8091 {options}")
  expect outcome.exit_code == 1 and outcome.stderr.contains(reason)
  expect files_on_disk() == before
}

test "a folder belongs to one server at a time, and to its word list" with scenarios {
  with_server(sample_words, flags(is_saved: true), () => {
    join("ann")
    _ = ask("ann", "write {moon}")
    expect_refusal("another server is using the folder")
    expect ask("ann", "preview {heron}").contains("ok: ")
    kill()

    words = sample_words.utf8_lossy().lines().map(word => "{word}")
    scenarios.write_file("fewer.txt", words.filter(word => word != "sea").join("\n"))
    expect_refusal("the word list differs", "--words fewer.txt --data wall")

    scenarios.write_file("same.txt", (words.reversed() + ["a", words[0]]).join("\n").upper_ascii())
    start(flags(is_saved: true, words_file: "same.txt"))
    connect("reader")
    expect ask("reader", "verses")
      == "  ann: {moon}\nok: step 41, the lines on the stone, oldest first\n"
  })
}

test "a wall that's damaged, or isn't there, is left alone" with scenarios {
  with_server(sample_words, flags(is_saved: true), () => {
    write_moon_and_rain()
    kill()

    var saved = scenarios.read_file_bytes("wall/wall.0") else panic("the wall wasn't saved")
    saved[(saved.find_bytes("slow wheel") else panic("the line wasn't saved"))] = 'g'
    scenarios.write_file("wall/wall.0", saved)
    expect_refusal("can't read or write the wall")
    expect_refusal("can't read or write the wall", "--words words.txt --data words.txt")

    scenarios.write_file("letters/ann.txt", "dear bo")
    expect_refusal("can't read a wall", "--words words.txt --data letters")
  })
}

test "a folder with just hidden files and lost+found begins a new wall" with scenarios {
  with_machine(sample_words, () => {
    scenarios.write_file("wall/.keep", "")
    scenarios.main_host().edit_disk(disk => { disk.folders["wall/lost+found"] = true })
    start(flags(is_saved: true))
    join("ann")
    expect_carved_at(41, moon, ask("ann", "write {moon}"))

    kill()
    start([])
    connect("reader")
    expect ask("reader", "lines") == "  (1) ann: {moon}\nok: 1 of 1 shown\n"
    expect files_on_disk().has("wall/.keep")
    expect scenarios.main_host().edit_disk(disk => disk.folders.has("wall/lost+found"))
  })
}

test "a server that can't write doesn't start, and the wall waits for one that can" with scenarios {
  with_server(sample_words, flags(is_saved: true), () => {
    write_moon_and_rain()
    kill()

    scenarios.set_disk_fault(each(:full, :error))
    outcome = scenarios.run_command(flags(is_saved: true).join(" "))
    expect outcome.exit_code == 1 and outcome.stderr.contains("can't read or write the wall")

    scenarios.set_disk_fault(:ok)
    start([])
    rejoin()
    _ = ask("ann", "write {heron}")
    expect_three_lines_read_back()
  })
}

// ## Crashes

test "if a save fails, the server stops before anyone sees the change" with scenarios {
  with_server(sample_words, flags(is_saved: true), () => {
    write_moon_and_rain()
    _ = ask("bo", "watch")
    since = checkpoint()
    scenarios.set_disk_fault(:error)
    match each("write", "preview", "tick") {
      "tick" => wait(1m)
      verb => { expect ask("ann", "{verb} {heron}") == "" }
    }

    expect hear("bo") == ""
    expect since.exit_codes() == [1] and since.was_logged("the wall can't be saved")

    scenarios.set_disk_fault(:ok)
    power_loss()
    start([])
    rejoin()
    expect ask("ann", "verses").contains("ok: step 93, ")
  })
}

test "whatever fails, nothing that was shown is taken back or repeated" with scenarios {
  set_time_limit(120s)

  // Recovery can take a minute, in which no line may leave the rim.
  with_server(sample_words, flags(tick: "1s", is_saved: true), () => {
    join_ann_and_bo()
    connect("cy")
    _ = ask("cy", "watch")
    _ = ask("ann", "write {moon}")

    // A blank line stands for listening, which lasts for a tick.
    scripts = [("ann", ["write {heron}"]), ("bo", ["write {rain}", "verses"]), ("cy", ["", "look"])]
    shown = simulate(() => tasks.map(scripts, ((name, lines)) => {
      lines.map(line => if line == "" { hear(name) } else { ask(name, line) }).join("")
    }))

    told = shown.join("") + hear("cy")

    power_loss()
    start(flags(tick: "1h", is_saved: true))
    connect("reader")
    kept = ask("reader", "lines")
    expect kept.count(moon) == 1
    for line in [rain, heron] {
      expect kept.count(line) == 1 or (kept.count(line) == 0 and not told.contains("\"{line}\""))
      expect ask("reader", "verses").contains(line) == kept.contains(line)
    }

    words = word_rows(kept)
    expect Set.of(words).size == words.size and word_rows(told).all(word => words.has(word))
    expect ask("reader", "poem").contains("the poem has {words.size} word")
    expect told.lines().all(row => stone_step(row) <= stone_step(ask("reader", "verses")))
  })
}

test "a crash while a wall is first made or loaded is no reason to refuse it" with scenarios {
  with_machine(sample_words, () => {
    is_new = each(true, false)
    if not is_new {
      start(flags(is_saved: true))
      write_moon_and_rain()
      kill()
    }

    simulate(() => start(flags(tick: "1h", is_saved: true)))
    power_loss()
    start([])
    connect("reader")
    expect stone_step(ask("reader", "verses")) == if is_new { 0 } else { 93 }
  })
}

fn folder_size() -> Int { files_on_disk().values().sum(contents => contents.size) }

// A stone full of letters with a long name makes large records, so a few lines fill the log.
test "a crash while the whole wall takes the place of its records loses nothing" with scenarios {
  set_time_limit(120s)
  with_server(sample_words, flags(tick: "1h", is_saved: true), () => {
    write_moon_and_rain()
    _ = ask("bo", "preview reeds")
    name = "z".repeat(16)
    line = "z".repeat(60)
    join(name)
    _ = flood(name, "write {line}", 34)
    expect folder_size() > 250_000

    var reply = ""
    if each("no faults", "faults") == "faults" {
      reply = simulate(() => ask(name, "write {line}"))
    } else {
      reply = ask(name, "write {line}")
      expect folder_size() < 50_000
    }

    power_loss()
    start([])
    rejoin()
    expect ask("bo", "mine") == "{rain_with_words}ok: 1 of 1 shown\n"
    expect is_held_back(ask("bo", "write reeds"))
    step = stone_step(ask("bo", "verses"))
    expect step == 93 + 35 * 62 or (step == 93 + 34 * 62 and not reply.contains("ok: "))
    expect ask("bo", "lines").ends_with("ok: 5 of {2 + (step - 93) / 62} shown\n")
  })
}
