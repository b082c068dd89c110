// The commands that only read the wall.
import server/scenarios { wait, write_bytes }
import /src/main { with_server }
import ./players { ask, connect, expect_carved_at, hear, is_held_back, join, join_ann_and_bo }
import ./samples { expect_three_lines_read_back, heron, moon, ox_and_fox, preview_an_ox, rain }
import ./samples { sample_words, write_moon_and_rain }

// ## Looking

test "a spin turns only that player's view" with scenarios {
  with_server(ox_and_fox, () => {
    join("ann")
    connect("bo")
    _ = ask("ann", "write the moon is a slow wheel")
    upright = ask("bo", "look")
    expect upright.ends_with("ok: step 26, spoke 1 is at the top\n")

    expect ask("ann", "spin").ends_with("spoke 2 is at the top\n")
    expect ask("ann", "spin -3").ends_with("spoke 11 is at the top\n")
    expect ask("bo", "look") == upright
    expect ask("ann", "spin {Int.max_value()}").ends_with("spoke 6 is at the top\n")
    expect ask("ann", "spin 7") == upright
  })
}

// ## Reading back

test "a line is listed with its words, even one that a later line brought" with scenarios {
  with_server(sample_words, () => {
    write_moon_and_rain()
    _ = ask("ann", "write {heron}")
    expect_three_lines_read_back()
  })
}

// The rows for these lines, if ann and bo took turns to write 111, 222 and so on.
fn digit_rows(numbers: [Int]) -> Text {
  numbers.map(n => "  ({n}) {if n % 2 == 1 { "ann" } else { "bo" }}: {n * 111}\n").join("")
}

test "lines and mine show five lines at a time, oldest first" with scenarios {
  with_server(ox_and_fox, () => {
    join_ann_and_bo()
    for n in 1..=7 {
      _ = ask(if n % 2 == 1 { "ann" } else { "bo" }, "write {n * 111}")
    }

    connect("reader")
    expect ask("reader", "lines") == "{digit_rows([3, 4, 5, 6, 7])}ok: 5 of 7 shown\n"
    expect ask("reader", "lines 2") == "{digit_rows([2, 3, 4, 5, 6])}ok: 5 of 7 shown\n"
    expect ask("reader", "lines 0") == "{digit_rows([1, 2, 3, 4, 5])}ok: 5 of 7 shown\n"
    expect ask("reader", "lines 8") == "ok: 0 of 7 shown\n"
    expect ask("ann", "mine 2") == "{digit_rows([3, 5, 7])}ok: 3 of 4 shown\n"
    expect ask("reader", "lines x") == "no: that needs a whole number\n"
    expect ask("reader", "mine") == "no: `join NAME` first\n"

    help = ask("reader", "help")
    expect help.contains("  lines [N]") and help.contains("  mine [N]")
  })
}

test "whoever takes a name has its earlier lines too, and makes no words with them" with scenarios {
  with_server(sample_words, () => {
    join("bo")
    expect_carved_at(42, rain, ask("bo", "write {rain}"))
    _ = ask("bo", "quit")

    connect("stranger")
    expect ask("stranger", "join bo") == "ok: welcome, bo\n"
    expect_carved_at(53, "not by bo", ask("stranger", "write not by bo"))
    expect ask("stranger", "mine") == "  (1) bo: {rain}\n  (2) bo: not by bo\nok: 2 of 2 shown\n"
  })
}

// ## Watching

test "a watcher hears of each line and word once, in order, until they stop" with scenarios {
  with_server(ox_and_fox, () => {
    preview_an_ox()
    connect("cy")
    expect ask("cy", "watch") == "ok: watching\n"
    expect hear("cy") == ""

    _ = ask("bo", "write")
    expect hear("cy") == "* bo carves \"oo\"\n* ox       step 19, spoke 2, by bo, ann\n"
    wait(2m)
    expect hear("cy") == "* ox       step 21, spoke 3, by bo, ann\n"
    expect hear("ann") == ""

    expect ask("cy", "x".repeat(5000)) == "no: that is far too long to be a command\n"
    expect ask("cy", "unwatch") == "ok: not watching\n"
    _ = ask("bo", "write hush")
    expect hear("cy") == ""
  })
}

test "a watcher hears nothing of a preview, or of a line being held back" with scenarios {
  with_server(sample_words, () => {
    join_ann_and_bo()
    connect("reader")
    _ = ask("ann", "write {moon}")
    expect ask("reader", "watch") == "ok: watching\n"
    _ = ask("bo", "preview {rain}")
    expect ask("reader", "watch") == "ok: watching\n"

    expect_carved_at(73, heron, ask("ann", "write {heron}"))
    expect is_held_back(ask("bo", "write"))
    expect_carved_at(125, rain, ask("bo", "write"))
    expect hear("reader")
      == "* ann carves \"{heron}\"\n"
        + "* bo carves \"{rain}\"\n"
        + "* ash      step 94, spoke 9, by bo, ann\n"
        + "* the      step 108, spoke 4, by bo, ann\n"
  })
}

test "news doesn't spoil a command that's half typed" with scenarios {
  with_server(ox_and_fox, () => {
    join_ann_and_bo()
    _ = ask("bo", "watch")
    expect write_bytes("bo", "write slow", 1s).bytes() == ""
    _ = ask("ann", "write quick")
    expect hear("bo") == "* ann carves \"quick\"\n"
    expect write_bytes("bo", "ly\n", 1s).bytes()
      == "ok: step 15, carved \"slowly\"\n* bo carves \"slowly\"\n"
  })
}
