// When the stone rests, and where lines go then. previews.tests has what a preview says of it.
import tasks
import server/scenarios { wait }
import /src/main { files_on_disk, flags, kill_and_start, with_server }
import ./players { ask, expect_carved_at, expect_rest_at, join, join_ann_and_bo, resting }
import ./players { stone_step }
import ./samples { heron, moon, rain, sample_words }

// ## In play

test "the stone rests when it's new and after a line, and its views say so" with scenarios {
  with_server(sample_words, flags(tick: "10ms", rest: 6), () => {
    join_ann_and_bo()
    wait(4s)
    expect ask("ann", "verses")
      == "ok: step 0, the lines on the stone, oldest first, and the stone is resting\n"
    expect ask("ann", "write {moon}") == "ok: step 39, carved \"{moon}\"\n"
    expect_rest_at(45)
    expect ask("ann", "verses").starts_with("  ann: {moon}\nok: ")
    for verb in ["look", "spin", "spokes"] { expect ask("ann", verb).ends_with("{resting}\n") }
    for verb in ["poem", "lines", "mine"] { expect not ask("ann", verb).contains(resting) }
  })
}

test "writers who come apart make words together" with scenarios {
  with_server(sample_words, flags(tick: "10ms", rest: 6), () => {
    join_ann_and_bo()
    _ = ask("ann", "write {moon}")
    expect_rest_at(45)
    expect ask("bo", "write {rain}")
      == "  awe      step 63, spoke 9, by bo, ann\nok: step 85, carved \"{rain}\"\n"
    expect_rest_at(91)
    expect_carved_at(121, heron, ask("ann", "write {heron}"))
    expect_rest_at(127)
    expect ask("ann", "lines")
      == "  (1) ann: {moon}\n  (2) bo: {rain}\n"
        + "    awe      step 63, spoke 9, by bo, ann\n"
        + "  (3) ann: {heron}\n"
        + "    reel     step 96, spoke 1, by ann, bo\n"
        + "    red      step 102, spoke 7, by ann, bo\n"
        + "    nail     step 112, spoke 5, by ann, bo\n"
        + "    oath     step 124, spoke 6, by ann, bo\n"
        + "ok: 3 of 3 shown\n"
  })
}

test "the first game in README.md goes as shown, however long its players take" with scenarios {
  with_server(sample_words, flags(tick: "5s", rest: 6), () => {
    pause = each(0s, 7s, 2m)
    awe = "awe      step 63, spoke 9, by bo, ann\n"
    game = [
      ("ann", "write {moon}", "ok: step 39, carved \"{moon}\"\n"),
      ("bo", "preview {rain}", "  {awe}ok: it would make 1 word if you `write` it next\n"),
      ("bo", "write", "  {awe}ok: step 85, carved \"{rain}\"\n"),
      ("bo", "mine", "  (2) bo: {rain}\n    {awe}ok: 1 of 1 shown\n"),
      ("bo", "poem", "  (1)\n    awe\nok: the poem has 1 word in 1 stanza\n"),
    ]

    join_ann_and_bo()
    for (name, line, reply) in game {
      wait(pause)
      expect ask(name, line) == reply
    }
  })
}

test "until the stone rests, a line gets its two blanks" with scenarios {
  with_server(sample_words, flags(rest: 6), () => {
    join_ann_and_bo()
    expect_carved_at(39, moon, ask("ann", "write {moon}"))
    ticks = each(0, 5)
    wait(1m * ticks)
    expect not ask("ann", "verses").contains(resting)
    expect_carved_at(81 + ticks, rain, ask("bo", "write {rain}"))
  })
}

test "the longest rest lets a line leave the rim, and the shortest doesn't" with scenarios {
  (rest, step, lines) = each((336, 375, ""), (2, 41, "  ann: {moon}\n"))
  with_server(sample_words, flags(tick: "10ms", rest: rest), () => {
    join_ann_and_bo()
    _ = ask("ann", "write {moon}")
    expect_rest_at(step)
    expect ask("ann", "verses").starts_with("{lines}ok: ")
  })
}

test "of those who write at once on a resting stone, just one goes straight in" with scenarios {
  with_server(sample_words, flags(tick: "1h", rest: 6), () => {
    join_ann_and_bo()
    join("cy")
    replies = simulate(only: [], () => tasks.map(["ann", "bo", "cy"], it => ask(it, "write moth")))
    expect replies.map(stone_step).sorted() == [4, 10, 16]
  })
}

// ## On a saved wall

test "the rest may be kept, changed or left out at a restart" with scenarios {
  with_server(sample_words, flags(tick: "10ms", rest: 6, is_saved: true), () => {
    join_ann_and_bo()
    _ = ask("ann", "write {moon}")
    expect_rest_at(45)
    for (rest, step) in [(6, 45), (10, 49), (2, 49)] {
      kill_and_start(flags(tick: "10ms", rest: rest, is_saved: true))
      expect_rest_at(step)
    }

    expect_carved_at(89, rain, ask("bo", "write {rain}"))
    expect_rest_at(91)
    kill_and_start(flags(is_saved: true))
    wait(3m)
    expect ask("ann", "verses").ends_with("ok: step 94, the lines on the stone, oldest first\n")
  })
}

test "a rest may be added to a wall that had none" with scenarios {
  with_server(sample_words, flags(is_saved: true), () => {
    join_ann_and_bo()
    expect ask("ann", "verses") == "ok: step 0, the lines on the stone, oldest first\n"
    expect_carved_at(41, moon, ask("ann", "write {moon}"))
    kill_and_start(flags(tick: "10ms", rest: 6, is_saved: true))
    expect_rest_at(47)
  })
}

test "a resting stone writes nothing to disk" with scenarios {
  with_server(sample_words, flags(tick: "10ms", rest: 6, is_saved: true), () => {
    join_ann_and_bo()
    _ = ask("ann", "write {moon}")
    expect_rest_at(45)
    before = files_on_disk()
    wait(24h * 90)
    expect_rest_at(45)
    expect files_on_disk() == before
  })
}
