// What becomes of a line once it has been held back, and has a fresh preview as its warning.
import runtime
import tasks
import server/scenarios { close, kill, start, wait }
import /src/main { flags, restart, with_server }
import ./players { ask, expect_carved_at, expect_rest_at, flood, is_held_back, join }
import ./players { join_ann_and_bo, overtaken, preview_numbers, reconnect, stone_step, word_rows }
import ./samples { heron, moon, ox_and_fox, preview_an_ox, rain, sample_words }

fn held_back_with(word_count: Int) -> Text {
  "no: the stone has moved on since your preview, and now it would make {word_count} words"
    + " if you `write` within 12 ticks\n"
}

// Ends at step 73, where ann has spoiled bo's preview of `rain` and his line has been held back.
fn hold_rain_back() {
  join_ann_and_bo()
  _ = ask("ann", "write {moon}")
  _ = ask("bo", "preview {rain}")
  expect ask("ann", "write {heron}").contains("ok: step 73, carved")
  expect ask("bo", "write").ends_with(held_back_with(8))
}

// This is bo's reply if ann has written just "and waits" since his warning.
fn expect_rain_overtaken(reply: Str) {
  expect word_rows(reply) == [
    "rate     step 101, spoke 2, by bo, ann",
    "tear     step 107, spoke 2, by bo, ann",
    "test     step 121, spoke 5, by bo, ann",
    "awe      step 126, spoke 7, by bo, ann",
  ]
  expect reply.ends_with("\nok: step 126, carved \"{rain}\", but someone else wrote first\n")
}

// ## The next write

test "a held-back line is carved at once if someone else writes first again" with scenarios {
  with_server(sample_words, () => {
    hold_rain_back()
    expect ask("ann", "write and waits").contains("ok: step 84, carved")
    expect_rain_overtaken(ask("bo", each("write", "write {rain}")))
  })
}

test "a held-back line goes where its fresh preview said if nobody else writes" with scenarios {
  with_server(sample_words, () => {
    hold_rain_back()
    reply = ask("bo", "write")
    expect word_rows(reply)
      == ["ash      step 94, spoke 9, by bo, ann", "the      step 108, spoke 4, by bo, ann"]
    expect reply.ends_with("\nok: step 125, carved \"{rain}\"\n")
  })
}

test "a writer's own line holds back the one that they were warned of again" with scenarios {
  with_server(sample_words, () => {
    hold_rain_back()
    _ = ask("bo", "write and waits")
    expect is_held_back(ask("bo", "write {rain}"))
    expect_carved_at(136, rain, ask("bo", "write"))
  })
}

test "a writer who is too late is held back again, and that is a warning too" with scenarios {
  with_server(sample_words, () => {
    hold_rain_back()
    wait(13m)
    expect is_held_back(ask("bo", "write"))
    _ = ask("ann", "write and waits")
    reply = ask("bo", "write")
    expect reply.contains("ok: step 139, carved") and reply.ends_with("{overtaken}\n")
  })
}

test "once someone else has written, no wait or line of the writer's own holds it back"
    with scenarios {
  with_server(sample_words, () => {
    hold_rain_back()

    // After 400 ticks, ann's line has left the rim.
    (before, after) = each((0, 1), (13, 0), (0, 400))
    wait(1m * before)
    _ = ask("ann", "write and waits")
    wait(1m * after, jumps: 500)  // With fewer jumps than ticks, some would be missed.
    _ = ask("bo", "write reeds")

    reply = ask("bo", "write {rain}")
    expect reply.contains("ok: step {133 + before + after}, carved")
    expect reply.ends_with("{overtaken}\n")

    // That has used the warning up.
    expect_carved_at(175 + before + after, rain, ask("bo", "write {rain}"))
  })
}

test "that someone else wrote first comes after the words that a line hurried" with scenarios {
  with_server(ox_and_fox, () => {
    preview_an_ox()
    _ = ask("ann", "preview hush")
    wait(13m)
    expect is_held_back(ask("ann", "write"))
    _ = ask("bo", "write a")
    _ = ask("ann", "write box")
    _ = ask("bo", "write hello, echo")
    expect ask("ann", "write hush")
      == "ok: step 45, carved \"hush\", which also pushed 1 word from older lines into the poem"
        + ", but someone else wrote first\n"
  })
}

test "a warned line goes straight in on a resting stone if someone wrote first" with scenarios {
  with_server(sample_words, flags(tick: "10ms", rest: 6), () => {
    join_ann_and_bo()
    _ = ask("bo", "preview {rain}")
    _ = ask("ann", "write {moon}")
    expect_rest_at(45)
    expect is_held_back(ask("bo", "write"))
    _ = ask("ann", "write {heron}")
    expect_rest_at(81)

    reply = ask("bo", "write")
    expect stone_step(reply) == 121 and reply.ends_with("{overtaken}\n")
  })
}

test "a line that was held back isn't listed until it's carved" with scenarios {
  with_server(sample_words, () => {
    hold_rain_back()
    expect ask("bo", "mine") == "ok: 0 of 0 shown\n"
    _ = ask("bo", "write")
    expect ask("bo", "mine").starts_with("  (3) bo: {rain}\n")
  })
}

// ## Which lines have a warning

test "each line has its own warning" with scenarios {
  with_server(sample_words, () => {
    hold_rain_back()
    _ = ask("bo", "preview reeds")
    _ = ask("ann", "write and waits")
    expect is_held_back(ask("bo", "write reeds"))
    expect_rain_overtaken(ask("bo", "write {rain}"))
  })
}

test "a line that was held back because it may have been forgotten is warned too" with scenarios {
  with_server(ox_and_fox, () => {
    join_ann_and_bo()
    preview_numbers("bo", 251)
    expect ask("bo", "write 0").starts_with("no: a preview of that line may have been forgotten")
    _ = ask("ann", "write a")
    expect ask("bo", "write") == "ok: step 6, carved \"0\", but someone else wrote first\n"
  })
}

test "asking for a preview starts over, so the line can be held back once more" with scenarios {
  with_server(sample_words, () => {
    hold_rain_back()
    _ = ask("bo", "preview {rain}")
    _ = ask("ann", "write and waits")
    expect ask("bo", "write").ends_with(held_back_with(9))
    expect_carved_at(136, rain, ask("bo", "write"))
  })
}

test "a refused preview, or another name's, doesn't start a line over" with scenarios {
  with_server(sample_words, () => {
    hold_rain_back()
    _ = flood("ann", "preview {rain}", 300)
    expect flood("bo", "preview {rain}", 5).starts_with("no: the chisel")
    _ = ask("ann", "write and waits")
    expect_rain_overtaken(ask("bo", "write {rain}"))
  })
}

test "a warning belongs to the name, and outlasts its connection" with scenarios {
  with_server(sample_words, () => {
    hold_rain_back()
    expect ask("bo", "quit") == "ok: farewell\n"
    reconnect("bo")
    _ = ask("ann", "write and waits")
    expect_rain_overtaken(ask("bo", "write {rain}"))
  })
}

test "a warning goes with its preview, and then the line is carved as a new one" with scenarios {
  with_server(sample_words, () => {
    hold_rain_back()
    if each("away", "pushed out") == "away" {
      _ = ask("bo", "quit")
      _ = ask("ann", "write and waits")
      reconnect("bo")
    } else {
      preview_numbers("bo", 250)
      _ = ask("ann", "write and waits")
    }

    expect_carved_at(126, rain, ask("bo", "write {rain}"))
  })
}

test "a warning outlasts a restart" with scenarios {
  with_server(sample_words, flags(is_saved: true), () => {
    hold_rain_back()
    restart()
    _ = ask("ann", "write and waits")
    if each(false, true) { restart() }
    expect_rain_overtaken(ask("bo", "write {rain}"))
  })
}

test "a warning that was lost while its writer was away doesn't come back" with scenarios {
  with_server(sample_words, flags(is_saved: true), () => {
    hold_rain_back()
    if each("quit", "lost at a restart") == "quit" {
      _ = ask("bo", "quit")
    } else {
      kill()
      start([])
      close("ann")
      join("ann")
    }

    _ = ask("ann", "write and waits")
    restart()
    expect_carved_at(126, rain, ask("bo", "write {rain}"))
  })
}

// ## Writers who act at once

test "of those who preview and write at once, nobody is held back twice" with scenarios {
  with_server(ox_and_fox, () => {
    names = ["ann", "bo", "cy"]
    for name in names { join(name) }
    _ = simulate(only: [], () => tasks.map(names, name => {
      for number in 0..3 {
        _ = ask(name, "preview {name} {number}")
        var reply = ask(name, "write")
        if is_held_back(reply) { reply = ask(name, "write") }
        expect reply.contains("carved \"{name} {number}\"")
      }
    }))

    expect ask("ann", "verses").count("\n") == 9 + 1
  })
}

test "writers who give way to each other at once each keep their warning" with scenarios {
  with_server(ox_and_fox, () => {
    names = ["ann", "bo", "cy"]
    for name in names {
      join(name)
      preview_numbers(name, 11)
    }

    runtime.simulate_memory_shortage(true)
    _ = simulate(only: [], () => tasks.map(names, name => {
      expect ask(name, "write {name}").starts_with("no: a preview of that line may have been")
    }))

    runtime.simulate_memory_shortage(false)
    replies = simulate(only: [], () => tasks.map(names, name => ask(name, "write")))
    expect replies.count(reply => reply.contains("carved")) == 3
    expect replies.count(reply => reply.contains(overtaken)) == 2
  })
}
